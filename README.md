# Scam Sightings Board

An HTTP service that links credit union employees' reports of suspicious messages into campaigns, and shares the security team's verdict with everyone who reported a piece.

Staff paste in a message. The service extracts and tidies its phone numbers, web addresses and senders, and joins the reports that share one. Analysts post verdicts, settle disputes between opposite ones, mark details as harmless, and make rules for whole sites. A scam verdict spreads to reports that join the campaign later, and a legitimate one doesn't. Every branch is warned once a confirmed scam has reached three branches. Anyone on the staff can look up a number, a link or a sender without filing a report. NOTES.md has the finer rules, and the open questions.

## Running it

    stet build
    ADMIN_NAME=boss ADMIN_PASSWORD='a long password' tmp/main

It listens on `HOST` and `PORT` (127.0.0.1:8080), and saves to the folder `DATA` (data/). The two `ADMIN_` settings are only needed at the first start. To deploy it, put it behind a proxy that handles TLS, and list its names in `HOSTS`.

    curl 127.0.0.1:8080/login --json '{"name": "boss", "password": "a long password"}'

Set `TOKEN` to the token in that reply, and `REPORT` to the id in the next one:

    api() { curl -H "Authorization: Bearer $TOKEN" "127.0.0.1:8080$@"; }
    api /reports --json '{"sender": "MyCU Alerts", "message": "Locked! Go to https://evil.com/fix or call (800) 555-0100"}'
    api /reports/$REPORT/verdicts --json '{"finding": "scam", "advice": "Tell members to delete it."}'
    api /lookup --json '{"kind": "phone", "value": "1-800-555-0100"}'
    api /harmless --json '{"kind": "phone", "value": "800-555-0100"}'
    api /sites --json '{"site": "evil.com", "rule": "link"}'
    api /employees --json '{"name": "ann", "password": "her first password", "branch": "elm-st", "role": "reporter"}'
    api /reports

The first start on data from a build in which legitimate verdicts spread takes back those that were inherited, before it serves any request. That took 8 s for 114,000 reports. The earlier build can't open the data after that, so take a backup first. Nor can a build from before rules for sites open data that has one, or a withdrawn `harmless` one.

## The API

Analysts may do all that reporters may, and admins all that analysts may.

| Who | Route | What it does |
|-|-|-|
| anyone | `POST /login` | Takes `name` and `password`, and returns a `token` |
| | `GET /healthz` | Says that the server is up |
| reporter | `POST /reports` | Takes `message`, and optionally `sender` |
| | `GET /reports`, `GET /reports/:id` | Your reports, each with its details, campaign and verdict. An analyst can open anyone's |
| | `POST /lookup` | Takes `kind` and `value`, as `POST /harmless` does, and says what's known about that detail. It changes nothing |
| | `GET /warnings` | The widespread scams, with advice and the details to look out for |
| | `GET /me`, `POST /logout`, `PUT /me/password` | The last takes `old_password` and `password` |
| analyst | `GET /campaigns` | `?status=` is `unreviewed`, `scam`, `legitimate` or `disputed`. The first and last are the analysts' queues |
| | `GET /campaigns/:id`, `GET /campaigns/:id/reports` | Its standing verdicts and shared details, and its reports |
| | `POST /reports/:id/verdicts` | Takes `finding` (`scam` or `legitimate`) and `advice`, for that report's whole campaign. To reverse a verdict or settle a dispute, list each opposite verdict's id in `overrules`, or you get 409 |
| | `POST /harmless` | Takes `kind` (`phone`, `web` or `sender`) and `value`, in any spelling, even before anyone has reported it |
| | `GET /harmless`, `DELETE /harmless/:id` | Lists the marks, and withdraws one |
| | `POST /sites` | Takes `site`, a host in any spelling, and `rule`. It covers the web addresses on that host and its subdomains: `link` joins their reports, `harmless` acts as a mark on each, and `separate` keeps them out of the suggestions. Repeating a site's rule gives 200, and a different one 409 |
| | `GET /sites`, `DELETE /sites/:id` | Lists the rules, oldest first, and withdraws one |
| | `GET /sites/suggestions` | The domains whose addresses are in two or more campaigns, each with `site`, `campaigns` and `reports`. It has just one page, of the first 100 |
| admin | `POST /employees` | Takes `name`, `password`, `role`, and a `branch` code made of a-z, 0-9 and - |
| | `GET /employees`, `PATCH /employees/:id` | Lists them, and sets `branch`, `role` or `disabled` |
| | `PUT /employees/:id/password` | Takes `password` |

A list has `items` and `next`. Pass `next` as `?from=` for the following page, and set its size with `?limit=` (50, up to 200). A report, a verdict, a mark or a rule that's sent again with the same `Idempotency-Key` header is saved once.

A linked site is listed in `shared_details` with the kind `site`.

**A lookup** returns the tidied `detail`, how many `reports` match it, and their newest scam `verdict`, or null. The one above gives:

    {"detail": {"kind": "phone", "value": "+18005550100", "is_harmless": false},
     "reports": 1,
     "verdict": {"id": "…", "finding": "scam", "advice": "Tell members to delete it.", "posted_at": "…"}}

A report matches if it has the detail, or if a `link` rule that covers the detail links it. A harmless detail matches nothing. A lookup took 0.02 s with 10,000 matching reports, and 0.1 s with 100,000. Each further `link` rule over the address adds up to as much again.

**A null verdict doesn't mean that it's safe.** It may not have been reviewed yet, and a lookup also holds two things back:
- If just one employee has reported a detail or a linked site, it matches nothing for other reporters, since it may be a member's own.
- While a campaign is disputed, you only get a verdict that one of your own reports has.

**A suggestion's domain is a guess.** It's a host's last two labels, or three if it ends in `ac`, `co`, `com`, `gov`, `net` or `org` and a two-letter label. An IP address is its own domain. So it may be a host that many people use, such as bit.ly, or an ending such as edu.au. Look at its reports before you link it.

Other writes wait while a campaign is split. That took 0.2 s for a campaign of 10,000 reports, and 4 s for one of 100,000. Many standing verdicts add to that: 6 s for 3,000 reports that came in while 2,000 stood in their campaign.

They also wait while a `link` or `harmless` rule is made or withdrawn, which took up to 0.4 s for 10,000 reports on the site, and 4 s for 100,000. With many links in each, withdrawing a `harmless` rule takes about as long as making it: 0.6 s for 10,000 reports of 20 links, and 3 s for 4,000 of 499. Splitting a campaign that a `link` rule made took 0.5 s and 18 s. Each withdrawn `harmless` rule on a campaign's sites adds up to as much again as a plain split. A change that needs over 25 s is refused, and saves nothing.

All reports are kept in memory, and an employee who uses up their quota takes about 200 MB. If those reports are all in one campaign, they add up to a second to reading it or its warning. They can add 2 s to the suggestions.

## The limits of reading details

A saved report keeps the details that were found when it was filed. So one that an earlier build saved as youtube.com/watch doesn't join new reports of its video, and a mark on that address doesn't cover them. To split reports that an old misreading joined, copy that detail from a reply and mark it harmless.

**Web addresses**
- A host that runs into the next sentence, as in `evil.com.Please`, is missed. After a scheme, it takes in the extra word.
- `https:` with no slash after it is prose, like `Link:`. So `https:mycu.org;x@evil.com` is read as mycu.org, though a browser goes to evil.com.
- IPv6 hosts aren't recognized.
- An `xn--` name doesn't match its Unicode form.
- An email address that touches a link's host makes that host a user name, as in a browser. So `https://one.com|bob@two.com` is two.com.
- Outside a user name, a comma, a semicolon, a bar, a bracket or a symbol that isn't ASCII ends a link, even in its query or fragment. So does a `!` in its host. What follows is read as prose, and may give another address. A field after `&amp;` is missed, and a lookup or a mark of such a link gets 400.
- After `http://` or `https://`, a symbol that isn't ASCII counts as part of the host if it splits the first label, or if a path or another label follows. Then the link gives nothing, even if it's `https://one.com→two.com`. With no scheme, the symbol always ends the address.

**Rewritten links and queries**
- Other rewriters count as their own addresses, so their links join. Among them are Proofpoint's `/v1/url`, lm.facebook.com, and Safe Links on office365.us.
- Proofpoint's v3 writes some of a target's characters as `*`. They aren't put back, so such a link may be misread.
- Only the three exact addresses in NOTES.md keep a field. m.youtube.com/watch doesn't, and nor does a path in another case.

**Senders**
- `[EXTERNAL]` is the only tag that's dropped, so `[EXT]` and `(External)` are part of a name.
- A label that isn't among NOTES.md's placeholders is a sender, as `Suspected Spam` and `Tel:` are.
- Only a header's first line is read, even if an address, a number or `on behalf of` wraps onto the next.

**Phone numbers**
- A number is missed if it wraps twice, or onto a line that's quoted with `>`. One from outside North America ends at a line break, a tab or a `•`.
- Columns or lines of figures that have a phone number's shape, such as 250, 500 and 1000, are taken for one.
- An amount is only known by its `+` and its two decimals. So `2500000000.00` gives a number, and `+44.20 7946 0958` doesn't.

## What's proved, and what's only tested

Every proof starts from details that have already been read. Finding them in a message, and tidying what's typed for a lookup, a mark or a rule, are only tested. So a misread detail can still join the wrong reports, or get the wrong answer from a lookup. REVIEWS.md lists the known cases.

**Proved about campaigns.** src/history.stet defines what a history of reports, verdicts, marks and rules should give, and no route leaves the board different from that. src/board/proofs/rules.stet draws the conclusions.
- Two reports are in one campaign exactly when a chain of shared details or linked sites connects them, leaving out all that's harmless.
- Once details are harmless, by marks or by rules, each report has the campaign and the verdict that it would have if nobody had ever reported them, and the same branches count toward a warning.
- Once a `link` rule is withdrawn, campaigns, verdicts and warnings' branches are as they'd be if analysts had posted the same verdicts without it.
- A rule covers the web addresses on its host and, unless they're IP addresses, its subdomains. Finding an address's host, and telling whether it's an IP address, are only tested.
- A new verdict reaches everyone in its campaign, and nobody else. It's refused as opposite exactly when it would reverse a verdict that it doesn't name.
- Campaigns join through a new report, a `link` rule, or the withdrawal of a mark or a `harmless` rule. When a join brings opposite verdicts together, the campaign is disputed, and each reporter keeps just the verdict that they had, or none. A join with no legitimate verdict gives everyone the newest scam verdict, if there is one.
- A report is only legitimate if it was in the campaign when that verdict was posted, leaving out links that have since been made harmless or withdrawn. No join gives anyone a legitimate verdict, or takes theirs away.
- A campaign's status is `legitimate` exactly when all its reports are, and it's `unreviewed` or `disputed` if any has no verdict.
- A report is shown with the verdict that these rules give it.
- No join loses a report or a branch, even one that waits in a dispute.
- A campaign's warnings are exactly its scam verdicts that cover three branches or more, and a warning's branches are exactly those of the reports that it covers.
- The search for the reports that a withdrawn `harmless` rule joins visits each of them once. How long that takes is only tested.
- No route alters or removes a report or a verdict, or files a report under someone else's account.

**Proved about replies,** or enforced by the compiler
- Defanged text, such as `https[:]//evil[.]com`, has no `:/`, no colon between an ASCII letter and a letter or digit, and no dot before an ASCII letter or digit.
- A route can only read a saved message, sender, detail, site or advice in its defanged form. The function that words refusals defangs them too.
- A report's message and its list of details can only be read for its reporter, an analyst or an admin.
- Each detail or site that a warning or a campaign lists is in two different reports, and each in a warning was reported by two different employees. Harmless details are left out when that list is worked out, and a harmless address doesn't count toward its site.

**Proved about lookups,** or enforced by the compiler
- A lookup can't save anything.
- A harmless detail is shown as harmless, with no reports and no verdict.
- The count is exactly that of the matching reports, each once. For a reporter, it leaves out a detail or a site that just one other employee has reported.
- The verdict is the newest scam verdict among the reports that it counts. In a disputed campaign, a verdict only counts if one of the asker's own reports has it.

**Where the proofs stop**
- They cover the campaigns that are saved, but only the parts of a reply that are named above. That a reply shows a campaign's true status, size and branches, or a warning's size and whether it's disputed, is only tested.
- They cover calls that return. That a valid request doesn't panic, and isn't refused by its route, is only tested.
- They don't say that a route gives the board the right branch, finding, rule, analyst or asker, or picks the right campaigns to list. That's only tested.
- They trust sign-in and the store. They cover a board that this code built up from empty, and nothing checks data that an earlier build saved.
- They don't stop a route from echoing its own request in a reply that it builds itself, or from paging by the index of details, whose cursor would hold one. No route does either.
- They don't stop an analyst from quoting a private detail in their advice, or a reporter from guessing one, or a linked site, and seeing that it joins a campaign. Nor do they cover what a lookup's timing gives away.

**Checked on every change:** only an analyst posts a verdict or changes a mark or a rule, only an admin sets a branch, an employee's reports are within the quota, and each new id on the board sorts after those of earlier reports, verdicts, rules and withdrawals.

**Only tested**
- That no user name or fragment changes a link's address, and that a rewritten link counts as its target or as nothing.
- That defanging loses no text.
- That no whole reply has a link from a report. Every route that the server has is sent links in its path, query or body, by a stranger, a reporter and an admin.
- That other reporters' whole replies are the same whether or not one teller's reports have details of their own. That includes how a lookup reads a detail that an earlier build tidied differently.
- Listing, ordering and paging, a campaign's id, and that a list of shared details has the right ones, with the right counts.
- The suggestions, and that they take little memory.
- How many bytes a report counts for in the quota, and that others can carry on once several tellers have used up theirs, even seven who file each message twice.
- That a split never gives a legitimate verdict to a report outside the campaign that its analyst saw.
- That saved reports lose the legitimate verdicts that they only inherited.
- Which role may use each route, requests that race, and surviving crashes and disk faults.

Generated histories are also compared, after every step, with a slow model that's separate from src/history.stet.
