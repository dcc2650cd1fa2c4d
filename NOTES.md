# Notes

## Open questions for the owner
None.

## Rules that must always hold
1. My report is in the same campaign as another exactly when a chain of shared details or linked sites connects the two, leaving out all that's harmless.
2. When a detail is marked harmless, a `harmless` rule is made or a `link` rule is withdrawn, campaigns, verdicts and warnings are exactly what they'd be if those links had never existed.
3. I get any verdict that's posted on my campaign, and a scam verdict also reaches me if I join it later. But when opposite verdicts meet, neither reaches anyone new until an analyst decides.
4. Every branch is warned once a confirmed scam has been reported at three branches, and about nothing else.
5. I'm never shown a web address from a report in a form that I could click, even in a refusal.
6. Only analysts post verdicts, mark details or make rules for sites, and only they and I can read what I pasted. Other reporters never see a detail or a site that only I have reported.
7. A report or a verdict that was accepted is never lost or altered.
8. I'm told that my message is legitimate only if my report was in the campaign when an analyst said so.
9. A report that has no verdict is always in a campaign that's in the `unreviewed` or the `disputed` queue.
10. A lookup changes nothing. It files no report, uses none of my quota, and counts toward no campaign or warning.
11. A lookup never calls a harmless detail a scam.
12. Nothing in a link's user name or fragment changes which address it counts as.
13. A rewritten link counts as its target or as nothing, and never as the rewriter's own address.

## Other rules
- Reporters get verdicts and warnings by asking for them. Nothing is mailed or pushed, and a warning doesn't expire.
- When scam campaigns join, everyone gets the newer verdict and its advice. When legitimate ones join, each report keeps its own.
- A campaign is `legitimate` only when all its reports have a legitimate verdict. If some do and the rest have none, it's `unreviewed`, and `standing` lists each verdict with its count. A scam verdict has to name each of those in `overrules`.
- A report that only inherited "legitimate" under an earlier build returns to the queue as soon as its data is opened.
- In a dispute, whoever had a verdict keeps it, and a warning that was up stays up. Everyone else gets no verdict, even if their report matches only one side.
- An analyst posts a verdict on the report that they examined, and in a split it stays with that report's piece. The other pieces get what they'd have had without the link, which may be no verdict.
- A split also undoes an overruling, if only the harmless detail had brought the two verdicts together.
- A detail joins campaigns again from the moment that the last mark or rule that makes it harmless is withdrawn, which may start a dispute. All that one withdrawal frees links at once, so no verdict spreads ahead of a dispute.
- A site's rule covers every web address on that host or its subdomains, with any path or port, but no sender or email address. An IP address, which is four numbers up to 255, is covered only by itself. Rules may overlap, and each applies.
- A `link` rule joins the reports with a covered address from the moment that it's made. Making it again is a new rule.
- A `harmless` rule acts as a mark on every covered address, but isn't listed with the marks. A harmless address links nothing, even through a `link` rule, and can still be marked.
- A `separate` rule only keeps covered addresses out of the suggestions.
- A suggestion's `reports` counts each report once, and leaves out those whose addresses on that domain are all harmless or `separate`. Ties go by the name before it's defanged.
- A campaign's id is its oldest report's, so a join or a split can change it. Any of its reports' ids finds it.
- A reporter sees their campaign's size and branches at once, since even a guess is filed under their name.
- A lookup counts the reports with a detail, or with a linked site, if I filed one of them, two different employees did, or I'm an analyst or an admin.
- A lookup never gives a legitimate verdict, or one that has been overruled. In a dispute, it only gives a verdict that one of my own reports has, even if I'm an analyst. It tells anyone whether a detail is harmless, whoever has reported it.
- The "several" branches that a warning needs are three.
- A report counts for the branch where its reporter worked when they filed it. The first admin starts at `head-office`.
- A warning or a campaign lists the 100 commonest details that two or more of its reports have, leaving out harmless ones. A warning also leaves out those that just one of its reporters pasted. A linked site counts as a detail of each report that it links, but isn't among a report's own details, or in its quota.
- A warning may show any detail that two employees reported, even a member's own, unless it's marked harmless. Its advice isn't checked for members' details, which is the analyst's responsibility.
- A disputed campaign has a warning for each side that had one, so a page of warnings can be longer than its `limit`.
- A number with no country code is +1.
- A phone number needs its area code. Seven digits alone, and letters as in 1-800-FLOWERS, aren't extracted. A space ends an international number once it has 12 digits, or 10 or 11 in 21 countries whose numbers are shorter. So a short number from elsewhere can take in one that directly follows it.
- A slash may follow a number's area code, and spaces may follow its `+` if it has ten digits or more, unbroken or first broken after its country code. But a North American number after `+ ` is still +1, as in `Ann + 800-555-0100`.
- A North American number may wrap once between its parts, and a tab or `•` may separate them. But such a number isn't read if it follows another country's `+` code, or would take the first digits of the next number.
- A `+`, any spaces, digits, a dot and just two more digits are an amount, unless another dot and a digit follow.
- Two web addresses match when their host, path and any kept field do. A link may follow an equals sign, as in `url=evil.com/a`.
- A web address loses its scheme, `www.`, user name, usual port, query and fragment. Escapes of ASCII letters, digits and `-._~` are decoded, but other escapes and `xn--` names aren't. A bare name, with no scheme, `www.` or path, counts only if it's an IP address or ends in two letters or a common ending such as `.com`.
- Three addresses keep one field of their query, with its case: youtube.com/watch keeps `v`, and drive.google.com/open and forms.office.com/Pages/ResponsePage.aspx keep `id`. If it's repeated, the first counts, and if that's empty, none is kept.
- A link that Outlook, Gmail, Proofpoint or Facebook rewrote counts as its target, through up to ten rewritings. If its target can't be read, it gives nothing, and a lookup, a mark or a rule gets 400. A rewriter's bare host can still have a rule.
- Facebook's links are l.facebook.com/l.php, by the field `u`. Proofpoint's are on urldefense.proofpoint.com or urldefense.com. In `/v2/url`, the field `u` has `-` for `%` and `_` for `/`. After `/v3/__`, the target runs to `__;`, which has to be there, and a `#` before that begins the target's own fragment.
- After `http://` or `https://`, however it's spelled, a user name runs to the last `@` before any white space or ASCII `/`, `\`, `?`, `#`, `<`, `>` or `"`. So `https://one.com,bob@two.com` is two.com, though elsewhere a comma, a semicolon, a bar, a bracket or a symbol that isn't ASCII ends a link. The scheme may have `x` or `*` for a `t`, and any run of slashes or backslashes.
- After a scheme, a host ends at two dots, an ellipsis, or a colon with no port, and any words that follow are read as prose. A host that can't be read whole, such as `https://i❤.ws`, gives nothing, and nor does the rest of its link.
- A report keeps the details that were found when it was filed, even if a later build would tidy them differently. Any of them can be marked by copying it from a reply.
- A mark covers one exact address, and not the other pages on its host.
- Senders come from the `sender` field, and from `From:`, `Sender:` and `Reply-To:` lines. On such a line, any of those or `To:`, `Cc:`, `Date:`, `Sent:` or `Subject:` starts a new line, in any case and after a space or a tab. A label counts the same between stars, as in `*To:*`. The `sender` field counts whole. A name and its email address are separate details, and other email addresses link nothing. Names ignore case and punctuation.
- Wherever senders are read, and in any case, `on behalf of` separates two senders, and `[EXTERNAL]` is dropped.
- A placeholder is dropped if it's the whole name. They are Anonymous, Blocked, N/A, No Caller ID, None, Potential Spam, Private, Private Number, Restricted, Scam Likely, Spam Risk, Unavailable, Unknown, Unknown Caller, Unknown Number, Unknown Sender and Wireless Caller.
- Only the first 1,000 bytes of a path with its kept field, and 500 of a name, are compared.
- Defanging covers messages, senders, details, sites, advice and refusals, and errs on the safe side, so $1.50 is shown as $1[.]50.
- A message may have 100,000 bytes and 500 details, a sender 1,000 bytes, and advice 10,000. An employee may file 10,000 reports, with 100 MB in all. That counts messages, senders and details, and 100 bytes more for each detail. Past either limit they get 409.
- Nobody signs up. An admin sets and resets passwords, and so could sign in as any employee. An admin can't demote, disable or reset their own account.
