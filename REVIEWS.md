# Reviews

## 2027-01-08, at c524da0

I built the server and tried these over HTTP:
- About 150 spellings of numbers, links and senders, and ordinary text that resembles them. I followed the misread ones through to verdicts, warnings and lookups.
- 69 repetitive messages of 100,000 bytes, the longest lookups, full pages of the largest reports, and odd cursors.
- Strangers and reporters on others' routes, repeated and racing requests, and a kill and restart.
- Joining, disputing, settling, splitting and looking up 100,000 reports, the quota's edge, and rules over 10,000 reports with 40 links each.

I saw no panic, lost data or wrong access. All the bugs are in reading details, which isn't proved. I didn't try disk faults, or data from an earlier build.

### Bugs, worst first
Ann, Bob and Cat are reporters at three branches, and each case starts with no related reports.

1. **A look-alike slash in a link's user name makes the decoy count as its site.**
   - Input: Ann files `https://mycu.org∕login@evil.com/a`, whose `∕` is U+2215, and it's called a scam. Bob files `Our newsletter: mycu.org`. Cat looks up `mycu.org`.
   - Right: Ann's detail is evil.com/a, since NOTES.md says that an address loses its user name. Bob and Cat get no verdict.
   - Got: her only detail is mycu.org, and Bob and Cat both get the scam verdict. Such a report doesn't join two others of evil.com/a, so their warning isn't raised.
   - With a `harmless` rule for mycu.org, her link is shown with `is_harmless` true. So is a lookup of `https://mycu.org／login@evil.com/a` (U+FF0F) or `https://mycu.org？x@evil.com/a` (U+FF1F), with 0 and null, even when evil.com/a is a confirmed scam that two employees reported.
2. **A word beside a link, or a scrap of its host, is taken for the whole address.**
   - Input: Ann files `Pay at https://evil.com...now`, which is called a scam. Bob files `Sale at https://shop.com...now on`, and Cat `Vote at https://town.org...now`.
   - Right: three campaigns and no warning, since the hosts differ. README.md's limit only lets a host take in an extra word.
   - Got: each has just the web address `now`. Bob and Cat get the scam verdict, and every branch is warned about `now`.
   - `https://evil.com…now` is the same, and `https://evil.com:Call now` gives `call`. `https://i❤.ws/a`, `https://i😀.ws/b` and `https://i🍕.to/c` all give `i`, with the same false verdicts and warning.
3. **A phone number is missed if its line wraps.**
   - Input: Ann and Bob file `Call 888-555-0100`, which is called a scam. Cat files `Call (888)\n555-0100`, with a line break where an email wrapped at the space.
   - Right: Cat gets the verdict, and there's a warning. The number has its area code, and no listed limit leaves it out.
   - Got: no detail, no verdict and no warning. Tabs between a number's parts lose it too, and `Call 800-555-0100.it is urgent` gives only the web address 800-555-0100.it.
4. **A sender that's a bare phone number is looked up, or marked, as a detail that its reports don't have.**
   - Input: Ann and Bob file `Hello` with the sender `8005550100`, which is called a scam. Cat looks up the sender `8005550100`.
   - Right: 2 and the verdict, or else the 400 that the sender `800-555-0100` gets, so that she tries it as a phone.
   - Got: 200, with 0 and null, as for `18005550100` and `800 555 0100`. Marking the sender `8005550100` gives 201, and a lookup then calls it harmless, but reports from that sender still join and raise a warning.
5. **Amounts and order numbers are taken for phone numbers.**
   - Input: Ann files `Prize +250000.00`, which is called a scam. Bob files `Loan paid +250000.00`, and Cat `Wire +250000.00`.
   - Right: three campaigns, since none has a phone number, a web address or a sender.
   - Got: each has the phone +25000000, so all get the scam verdict, and there's a warning. The orders `702-5550100-1234567` and `702-5550100-7654321` both give +17025550100, and join too.
6. **The label on a sender's number joins unrelated callers.**
   - Input: Ann, Bob and Cat file different messages, with the senders `Tel: 800-555-0100`, `Tel: 212-555-0111` and `tel:+13125550122`. Ann's is called a scam.
   - Right: three campaigns, since they share no number or name.
   - Got: each has the sender `tel`, so all get the scam verdict, and there's a warning.
7. **A country code in brackets is dropped.**
   - Input: `Call +(91) 9876543210`.
   - Right: +919876543210, as `+91 9876543210` gives. NOTES.md only makes a number +1 if it has no country code.
   - Got: +19876543210, which is someone else's number, so the two don't join. `0091 9876543210` is the same, and `+(44) 20 7946 0958` gives nothing.

### For the owner to decide
README.md or NOTES.md allows each of these. I tried them, and they could hurt a user.
- **Should undoing a mistaken mark bring back an overruled "legitimate"?** Ann, Bob and Cat file `sale.com`. Ann's is called legitimate, and a scam verdict on Bob's overrules that, so there's a warning. An analyst marks sale.com harmless, and withdraws the mark at once. Now Ann is told that it's legitimate, Cat has no verdict and the warning is gone, until someone settles the dispute.
- **Should links that differ only in their query match?** Every link in Proofpoint's `/v2/url?u=…` form is one address, and so is every `forms.office.com/Pages/ResponsePage.aspx?id=…`. One scam verdict reached three unrelated reports and raised a warning, and a lookup called Proofpoint's link to irs.gov a scam.
- **Should a lookup give a scam verdict for an innocent detail that a scam quotes?** After two reports of `bad.com irs.gov` and a scam verdict, a lookup of irs.gov gives that verdict, unless someone has made it harmless.
- **Should a lookup hold back a confirmed scam?** These are NOTES.md's two open questions. With one reporter it gave 0 and null. In a dispute it gave null, even to an admin, while a warning listed that very number. Any reporter can start that dispute, by filing the number beside a detail from a legitimate campaign.
- **Should a lookup take any link that a report does?** Like a mark, it gives 400 for `https://evil.com/a?x=1,2`, `https://evil.com/a;jsessionid=1`, and an Outlook link that ends in `&data=05|01|x`. A report reads each as evil.com/a.
- **Should more names count as placeholders?** `Scam Likely`, `Private`, `Restricted` and `Blocked` are all senders. Three unrelated reports from `Scam Likely` shared a verdict and raised a warning.
- **Are members private enough?** A lookup gives the advice, with any member's name that it quotes, to an employee who has no report in the campaign, even with no warning. It also tells them that a member's number has been marked. Filing a guess shows which branches reported it.
- **Is it acceptable that some details can't be marked?** A `link` rule joined 3,000 reports that each had a legitimate verdict, and 7,000 more came in with one phone number. Marking that number ran for 25 s, and then got 422 and saved nothing. Withdrawing the rule took 0.3 s.
- **Are the listed limits on reading still acceptable?** `evil.com.Please` and an IPv6 link give no detail, and `+353 1 234 5678. 24 hours` gives +3531234567824. Such a report misses its campaign's verdict, and nothing says so.
