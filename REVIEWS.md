# Reviews

Each review describes the code as it was then. These of their bugs are still open:
- From the first: 4, 6 and 7, `800-555-0100.it` in 3, and the order numbers in 5.
- From the second: 4, 6 and 7, and all of 5 but the bullets.

## 2027-01-08, at c524da0

I built the server and tried these over HTTP:
- About 150 spellings of numbers, links and senders, and ordinary text that resembles them. I followed the misread ones through to verdicts, warnings and lookups.
- 69 repetitive messages of 100,000 bytes, the longest lookups, full pages of the largest reports, and odd cursors.
- Strangers and reporters on others' routes, repeated and racing requests, and a kill and restart.
- Joining, disputing, settling, splitting and looking up 100,000 reports, the quota's edge, and rules over 10,000 reports with 40 links each.

I saw no panic, lost data or wrong access. All the bugs are in reading details, which isn't proved. I didn't try disk faults, or data from an earlier build.

### Bugs, worst first
Ann, Bob and Cat are reporters at three branches, and each case starts with no related reports.

1. **A look-alike slash in a link's user name makes the decoy count as its site.**
   - Input: Ann files `https://mycu.org∕login@evil.com/a`, whose `∕` is U+2215, and it's called a scam. Bob files `Our newsletter: mycu.org`. Cat looks up `mycu.org`.
   - Right: Ann's detail is evil.com/a, since NOTES.md says that an address loses its user name. Bob and Cat get no verdict.
   - Got: her only detail is mycu.org, and Bob and Cat both get the scam verdict. Such a report doesn't join two others of evil.com/a, so their warning isn't raised.
   - With a `harmless` rule for mycu.org, her link is shown with `is_harmless` true. So is a lookup of `https://mycu.org／login@evil.com/a` (U+FF0F) or `https://mycu.org？x@evil.com/a` (U+FF1F), with 0 and null, even when evil.com/a is a confirmed scam that two employees reported.
2. **A word beside a link, or a scrap of its host, is taken for the whole address.**
   - Input: Ann files `Pay at https://evil.com...now`, which is called a scam. Bob files `Sale at https://shop.com...now on`, and Cat `Vote at https://town.org...now`.
   - Right: three campaigns and no warning, since the hosts differ. README.md's limit only lets a host take in an extra word.
   - Got: each has just the web address `now`. Bob and Cat get the scam verdict, and every branch is warned about `now`.
   - `https://evil.com…now` is the same, and `https://evil.com:Call now` gives `call`. `https://i❤.ws/a`, `https://i😀.ws/b` and `https://i🍕.to/c` all give `i`, with the same false verdicts and warning.
3. **A phone number is missed if its line wraps.**
   - Input: Ann and Bob file `Call 888-555-0100`, which is called a scam. Cat files `Call (888)\n555-0100`, with a line break where an email wrapped at the space.
   - Right: Cat gets the verdict, and there's a warning. The number has its area code, and no listed limit leaves it out.
   - Got: no detail, no verdict and no warning. Tabs between a number's parts lose it too, and `Call 800-555-0100.it is urgent` gives only the web address 800-555-0100.it.
4. **A sender that's a bare phone number is looked up, or marked, as a detail that its reports don't have.**
   - Input: Ann and Bob file `Hello` with the sender `8005550100`, which is called a scam. Cat looks up the sender `8005550100`.
   - Right: 2 and the verdict, or else the 400 that the sender `800-555-0100` gets, so that she tries it as a phone.
   - Got: 200, with 0 and null, as for `18005550100` and `800 555 0100`. Marking the sender `8005550100` gives 201, and a lookup then calls it harmless, but reports from that sender still join and raise a warning.
5. **Amounts and order numbers are taken for phone numbers.**
   - Input: Ann files `Prize +250000.00`, which is called a scam. Bob files `Loan paid +250000.00`, and Cat `Wire +250000.00`.
   - Right: three campaigns, since none has a phone number, a web address or a sender.
   - Got: each has the phone +25000000, so all get the scam verdict, and there's a warning. The orders `702-5550100-1234567` and `702-5550100-7654321` both give +17025550100, and join too.
6. **The label on a sender's number joins unrelated callers.**
   - Input: Ann, Bob and Cat file different messages, with the senders `Tel: 800-555-0100`, `Tel: 212-555-0111` and `tel:+13125550122`. Ann's is called a scam.
   - Right: three campaigns, since they share no number or name.
   - Got: each has the sender `tel`, so all get the scam verdict, and there's a warning.
7. **A country code in brackets is dropped.**
   - Input: `Call +(91) 9876543210`.
   - Right: +919876543210, as `+91 9876543210` gives. NOTES.md only makes a number +1 if it has no country code.
   - Got: +19876543210, which is someone else's number, so the two don't join. `0091 9876543210` is the same, and `+(44) 20 7946 0958` gives nothing.

### For the owner to decide
README.md or NOTES.md allows each of these. I tried them, and they could hurt a user.
- **Should undoing a mistaken mark bring back an overruled "legitimate"?** Ann, Bob and Cat file `sale.com`. Ann's is called legitimate, and a scam verdict on Bob's overrules that, so there's a warning. An analyst marks sale.com harmless, and withdraws the mark at once. Now Ann is told that it's legitimate, Cat has no verdict and the warning is gone, until someone settles the dispute.
- **Should links that differ only in their query match?** Every link in Proofpoint's `/v2/url?u=…` form is one address, and so is every `forms.office.com/Pages/ResponsePage.aspx?id=…`. One scam verdict reached three unrelated reports and raised a warning, and a lookup called Proofpoint's link to irs.gov a scam.
- **Should a lookup give a scam verdict for an innocent detail that a scam quotes?** After two reports of `bad.com irs.gov` and a scam verdict, a lookup of irs.gov gives that verdict, unless someone has made it harmless.
- **Should a lookup hold back a confirmed scam?** These are NOTES.md's two open questions. With one reporter it gave 0 and null. In a dispute it gave null, even to an admin, while a warning listed that very number. Any reporter can start that dispute, by filing the number beside a detail from a legitimate campaign.
- **Should a lookup take any link that a report does?** Like a mark, it gives 400 for `https://evil.com/a?x=1,2`, `https://evil.com/a;jsessionid=1`, and an Outlook link that ends in `&data=05|01|x`. A report reads each as evil.com/a.
- **Should more names count as placeholders?** `Scam Likely`, `Private`, `Restricted` and `Blocked` are all senders. Three unrelated reports from `Scam Likely` shared a verdict and raised a warning.
- **Are members private enough?** A lookup gives the advice, with any member's name that it quotes, to an employee who has no report in the campaign, even with no warning. It also tells them that a member's number has been marked. Filing a guess shows which branches reported it.
- **Is it acceptable that some details can't be marked?** A `link` rule joined 3,000 reports that each had a legitimate verdict, and 7,000 more came in with one phone number. Marking that number ran for 25 s, and then got 422 and saved nothing. Withdrawing the rule took 0.3 s.
- **Are the listed limits on reading still acceptable?** `evil.com.Please` and an IPv6 link give no detail, and `+353 1 234 5678. 24 hours` gives +3531234567824. Such a report misses its campaign's verdict, and nothing says so.

## 2027-01-08, at 5122081

The code is the same as above, so those bugs are still open. I built the server, and looked where that review didn't:
- Data from two earlier builds (c7c1e17 and 2a2cf13), each with 1,000 random reports, verdicts, marks and withdrawals. Campaigns, verdicts, queues and warnings matched those of a new board with the same history, also after making and withdrawing rules.
- Data files that were cut short, altered, missing or reached through a link, a limit on their size, and a second server on the same folder. Each time, the server kept all that it had accepted, refused to start, or logged that it was dropping a torn end.
- Accounts: admins who demote or disable each other at once, old tokens, odd names, and repeated keys after a change of role or password. I found nothing wrong.
- Withdrawing marks and rules when reports share many links, and a board of 200,000 reports.
- About 170 more texts, mostly email headers, rewritten links, markup and names of sites.

### Bugs, worst first
Ann, Bob, Cat and Dan are reporters at four branches, and each case starts on an empty board.

1. **Withdrawing a `harmless` rule is very slow, or impossible, when its reports share many links.**
   - Input: the four take turns to file one message 1,000 times. It has 100 links, `news.com/p0` to `news.com/p99`, and is called a scam, so there's a warning. An analyst makes a `harmless` rule for news.com by mistake, which takes 0.35 s, and then withdraws it.
   - Right: 204 in about as long, and the verdict and the warning come back. README.md gives up to 0.4 s for ten times as many reports.
   - Got: 422 `over_cpu` after 25 s, on each try, and a teller's report waited 10 s meanwhile. The rule stays, so the warning stays down, and a lookup calls the scam's links harmless.
   - With 10,000 reports, it took 0.3 s if they shared one link, 4.5 s for 10 links and 17.5 s for 20, and got 422 for 40. So did 200 reports with 499 links, and 10,000 with 61 links of which the rule covered just one.
   - Later splits are as slow. With 20 links, a mark took 0.8 s before the rule, and 18 s after its withdrawal. README.md says that it adds about as much again as a plain split.
2. **A decoy in the fragment of a Gmail link is taken for its target.**
   - Input: there's a `harmless` rule for mycu.org. Ann and Bob file `evil.com/a`, which is called a scam. Cat files `https://www.google.com/url?q=https://evil.com/a#&url=https://mycu.org`, and Dan looks it up.
   - Right: it's evil.com/a, as it is when it ends in `#x`. A browser never sends a fragment, and NOTES.md says that an address loses it. Both get the verdict, and there's a warning.
   - Got: both are shown mycu.org with `is_harmless` true and no verdict, and there's no warning. Without the rule, a scam verdict on that link reaches a report of `Our newsletter: mycu.org`, and a lookup of mycu.org.
3. **A mail program's own words on a `From:` line, and even the recipient, count as senders.** This resembles the first review's bug 6, but has no phone number.
   - Input: Ann files `From: mail@evil.com <mail@evil.com> on behalf of info@evil.com <info@evil.com>`, which is called a scam. Bob files the same line with shop.com, and Cat with town.com.
   - Right: three campaigns, since they share no name or address.
   - Got: each has the sender `on behalf of`, so all get the scam verdict, and every branch is warned about it.
   - `From: [EXTERNAL] a@evil.com` does the same through `external`. So does `*From:* Evil <a@evil.com> *To:* staff@mycu.org`, with different names, and its warning lists our own staff@mycu.org as the scam's sender. Without the stars, those three stay apart.
4. **Different links on one host are cut down to the host, and join.**
   - Input: Ann files `https://tinyurl.com/😀`, which is called a scam. Bob files `https://tinyurl.com/🍕`, and Cat `https://tinyurl.com/❤`. Dan looks up `https://tinyurl.com/🎉`.
   - Right: three campaigns, and 0 and null for Dan, since NOTES.md says that addresses match when their host and path do.
   - Got: each is tinyurl.com. All four get the scam verdict, and there's a warning about tinyurl.com.
   - The same happens to `https://usg02.safelinks.protection.office365.us/?url=https%3A%2F%2Fevil.com%2Fa`, and such links to irs.gov, shop.com and mycu.org. NOTES.md says that a link that Outlook rewrote counts as its target. I know this host as Outlook's for US government mail, but couldn't check that here.
5. **Markup or a footnote beside a detail changes it, or hides it.**
   - Input: Ann and Bob file `https://evil.com/a`, which is called a scam. Cat files that link between backticks, as in a chat, or as `&lt;https://evil.com/a&gt;`.
   - Right: it's the same link, so Cat gets the verdict, and there's a warning. No listed limit leaves it out.
   - Got: her path ends in a backtick, or in `&gt`. She gets no verdict, and there's no warning.
   - These give no detail at all, with the same result: `Go to https://evil.com&nbsp;now`, `Call 800-555-0100¹`, `Call 800•555•0100` and `Call 800 — 555 — 0100`.
6. **A sender's address is missed if its header is folded,** as a long one is in an email's source.
   - Input: Ann files `From: Fraud Dept <a@evil.com>`, which is called a scam, and Bob `From: Alerts <a@evil.com>`. Cat files `From: Member Services\r\n <a@evil.com>`.
   - Right: a line that begins with a space continues its header. So Cat gets the verdict, and there's a warning.
   - Got: she has just the sender `member services`, with no verdict and no warning.
7. **A report that joins very large campaigns can't be filed.**
   - Input: 24 reporters file 200,000 reports, 10,000 for each of `e0.com/a` to `e19.com/a`. Ann then files one message with those 20 links.
   - Right: 201, since it's within every limit and her quota. The only time limit that README.md gives is 25 s.
   - Got: 422 `over_cpu` after 1 s, on each try. Joining ten campaigns of 15,000 worked, so few boards would meet this.

### For the owner to decide
README.md or NOTES.md allows each of these. I tried them, and they could hurt a user.
- **Should a rule for `www.` cover the whole domain?** A `harmless` rule for `www.weebly.com` is saved as weebly.com. It took down the warning about `evil.weebly.com/a`, and a lookup then called that harmless. No rule can cover just the `www.` host.
- **Should a `harmless` rule cover links that lead elsewhere?** With one for google.com, `https://www.google.com/amp/s/evil.com/a` is shown as harmless, even when evil.com/a is a confirmed scam.
- **Should old reports be read again after an upgrade?** Under c7c1e17, Ann and Bob filed `https://evil.com/%7Ebob`, which was called a scam. After the upgrade, a lookup of that very text gave 0 and null. Cat's report of it got no verdict, and raised no warning.
- **Should whoever forwards a message count as its sender?** A member forwarded three unrelated emails to three branches, and each paste began `From: Pat Member <pat@home.net>`. One scam verdict reached all three, and every branch was warned, with her name and address as the scam's senders.
- **Should an IP address match its other spellings?** `http://3221225985/a` is the same address as `http://192.0.2.1/a`, but missed that campaign's scam verdict, even with a `link` rule for 192.0.2.1.
