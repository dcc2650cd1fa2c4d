# Notes

## Open questions for the owner
None.

## Rules that must always hold
1. My report is in the same campaign as another exactly when a chain of shared details or linked sites connects the two, leaving out all that's harmless.
2. When a detail is marked harmless, a `harmless` rule is made or a `link` rule is withdrawn, campaigns, verdicts and warnings are exactly what they'd be if those links had never existed.
3. I get any verdict that's posted on my campaign, and a scam verdict also reaches me if I join it later. But when opposite verdicts meet, neither reaches anyone new until an analyst decides.
4. Every branch is warned once a confirmed scam has been reported at three branches, and about nothing else.
5. I'm never shown a web address from a report in a form that I could click, even in a refusal.
6. Only analysts post verdicts, mark details or make rules for sites, and only they and I can read what I pasted. Other reporters never see a detail or a site that only I have reported.
7. A report or a verdict that was accepted is never lost or altered.
8. I'm told that my message is legitimate only if my report was in the campaign when an analyst said so.
9. A report that has no verdict is always in a campaign that's in the `unreviewed` or the `disputed` queue.
10. A lookup changes nothing. It files no report, uses none of my quota, and counts toward no campaign or warning.
11. A lookup never calls a harmless detail a scam.
12. Nothing in a link's user name or fragment changes which address it counts as.
13. A rewritten link counts as its target or as nothing, and never as the rewriter's own address.

## Other rules
These are the ones that neither SPEC.md nor README.md gives.

### Campaigns and verdicts
- Reporters get verdicts and warnings by asking for them. Nothing is mailed or pushed.
- A campaign's id is its oldest report's, so a join or a split can change it. Any of its reports' ids finds it.
- A reporter sees their campaign's size and branches at once, since even a guess is filed under their name.
- If some of a campaign's reports are legitimate and the rest have no verdict, it's `unreviewed`, and `standing` lists each verdict with its count.
- An analyst posts a verdict on the report that they examined, and in a split it stays with that report's piece. The other pieces get what they'd have had without the link, which may be no verdict, or one that had been overruled.

### Warnings
- A report counts for the branch where its reporter worked when they filed it.
- A warning doesn't expire, and stays up in a dispute. A disputed campaign has one for each side that had one, so a page of warnings can be longer than its `limit`. The campaign that was reported last comes first.
- A warning or a campaign lists its 100 commonest shared details. A linked site counts there as a detail of each report that it links, but isn't among a report's own details, or in its quota. A warning may show even a member's own detail, once two employees have reported it. Its advice isn't checked for members' details, which is the analyst's responsibility.

### Marks, rules for sites, and lookups
- A mark covers one exact address, and not the other pages on its host.
- A site's rule covers its addresses with any path or port, but no sender or email address. An IP address is four numbers up to 255. Rules may overlap, and each applies.
- A `link` rule joins the reports with a covered address from the moment that it's made. Making it again is a new rule.
- A `harmless` rule isn't listed with the marks. A harmless address links nothing, even through a `link` rule, and can still be marked.
- A detail joins campaigns again from the moment that the last mark or rule that makes it harmless is withdrawn. All that one withdrawal frees links at once, so no verdict spreads ahead of a dispute.
- A suggestion's `reports` counts each report once, and leaves out those whose addresses on that domain are all harmless or `separate`. Ties go by the name before it's defanged.
- A lookup tells anyone whether a detail is harmless, whoever has reported it. In a dispute, it holds back a verdict even from an analyst.

### Phone numbers
- A number with no country code is +1, and needs its area code. Seven digits alone, and letters as in 1-800-FLOWERS, aren't extracted.
- A space ends an international number once it has 12 digits, or 10 or 11 in 21 countries whose numbers are shorter. So a short number from elsewhere can take in one that directly follows it.
- A slash may follow any number's area code. A North American number may also wrap once between its parts, and a tab or `•` may separate them. But such a number isn't read if it follows another country's `+` code, or would take the first digits of the next number.
- Spaces may follow a number's `+` if it has ten digits or more, unbroken or first broken after its country code. But a North American number after `+ ` is still +1, as in `Ann + 800-555-0100`.
- A `+`, any spaces, digits, a dot and just two more digits are an amount, unless another dot and a digit follow.

### Web addresses
- A bare name, with no scheme, `www.` or path, counts only if it's an IP address or ends in two letters or a common ending such as `.com`. A link may follow an equals sign, as in `url=evil.com/a`. Its `http://` or `https://` may have `x` or `*` for a `t`, and any run of slashes or backslashes.
- A link doesn't end inside its user name, which runs from `http://` or `https://` to the last `@` before any white space or ASCII `/`, `\`, `?`, `#`, `<`, `>` or `"`. Besides the characters that README.md lists, two dots, an ellipsis or a colon with no port end a host that follows a scheme, and any words after them are read as prose. If that host can't be read whole, as in `https://i❤.ws`, the rest of its link gives nothing either.
- Two addresses match when their host, path and any kept field do. An address loses its scheme, `www.`, user name, usual port, query and fragment. Escapes of ASCII letters, digits and `-._~` are decoded, but others aren't. Only the first 1,000 bytes of a path with its kept field are compared.
- Three addresses keep one field of their query, with its case: youtube.com/watch keeps `v`, and drive.google.com/open and forms.office.com/Pages/ResponsePage.aspx keep `id`. If it's repeated, the first counts, and if that's empty, none is kept.

### Rewritten links
- A link that Outlook, Gmail, Proofpoint or Facebook rewrote is followed through up to ten rewritings. If its target can't be read, a lookup, a mark or a rule gets 400. A rewriter's bare host can still have a rule.
- Facebook's links are l.facebook.com/l.php, by the field `u`. Proofpoint's are on urldefense.proofpoint.com or urldefense.com. In `/v2/url`, the field `u` has `-` for `%` and `_` for `/`. After `/v3/__`, the target runs to `__;`, which has to be there, and a `#` before that begins the target's own fragment.

### Senders
- Senders come from the `sender` field, which counts whole, and from `From:`, `Sender:` and `Reply-To:` lines. On such a line, any of those or `To:`, `Cc:`, `Date:`, `Sent:` or `Subject:` starts a new line, in any case and after a space or a tab. A label counts the same between stars, as in `*To:*`.
- A name and its email address are separate details, and other email addresses link nothing. Names ignore case and punctuation, and only their first 500 bytes are compared.
- Wherever senders are read, and in any case, `on behalf of` separates two senders, and `[EXTERNAL]` is dropped.
- A placeholder is dropped if it's the whole name. They are Anonymous, Blocked, N/A, No Caller ID, None, Potential Spam, Private, Private Number, Restricted, Scam Likely, Spam Risk, Unavailable, Unknown, Unknown Caller, Unknown Number, Unknown Sender and Wireless Caller.

### Replies, sizes and accounts
- Defanging errs on the safe side, so $1.50 is shown as $1[.]50.
- A message may have 100,000 bytes and 500 details, a sender 1,000 bytes, and advice 10,000. A message or advice can't be blank.
- An employee may file 10,000 reports, with 100 MB in all. That counts messages, senders and details, and 100 bytes more for each detail. Past either limit they get 409.
- Nobody signs up, and the first admin starts at `head-office`. An admin sets and resets passwords, and so could sign in as any employee. An admin can't demote, disable or reset their own account.
