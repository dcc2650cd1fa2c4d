# Scam Sightings Board

Tellers at different branches of a credit union often see the same scam without knowing it. This HTTP service links their reports into campaigns, so that the security team can judge each scam once and everyone who reported it gets the answer.

An employee pastes in a suspicious message. The service finds its *details*, which are its phone numbers, web addresses and senders, and reports that share a detail join one *campaign*. An analyst then posts a *verdict*, which calls the campaign a scam or legitimate, and gives advice. A scam verdict also reaches reports that join later, but a legitimate one doesn't. Once a confirmed scam has reached three branches, every branch sees a *warning*.

If campaigns with opposite verdicts join, an analyst has to settle the dispute. Analysts can also mark a detail as harmless, so that it links nothing, and make rules for whole sites. Any employee can look up a number, a link or a sender without filing a report. NOTES.md has the finer rules.

## Trying it

You need `stet`, `curl` and `jq`. Run these commands in one shell, from the project's folder. The first ones build the server and start it on an empty board.

```sh
stet build
DATA=$(mktemp -d) ADMIN_NAME=boss ADMIN_PASSWORD='a long password' tmp/main >tmp/example.log 2>&1 &
server=$!
curl -s -o /dev/null --retry 10 --retry-connrefused 127.0.0.1:8080/healthz

get() { curl -s -H "Authorization: Bearer $1" "127.0.0.1:8080$2"; }
post() { curl -s -H "Authorization: Bearer $1" "127.0.0.1:8080$2" --json "$3"; }
log_in() {
  curl -s 127.0.0.1:8080/login --json '{"name": "'$1'", "password": "a long password"}' | jq -r .token
}
```

The admin adds a teller at each of three branches, and an analyst. Each of them signs in.

```sh
boss=$(log_in boss)
hire() {
  post "$boss" /employees \
    '{"name": "'$1'", "branch": "'$2'", "role": "'$3'", "password": "a long password"}' >/dev/null
  log_in "$1"
}

ann=$(hire ann elm reporter)
bob=$(hire bob oak reporter)
cat=$(hire cat pine reporter)
ida=$(hire ida head-office analyst)
```

The tellers report one link in three spellings, and the analyst calls Ann's report a scam. Then Bob reads the verdict on his own report, and Cat reads the warnings.

```sh
report=$(post "$ann" /reports '{"message": "Locked! Go to https://evil.com/fix"}' | jq -r .id)
post "$bob" /reports '{"message": "Verify at www.evil.com/fix?id=7"}' >/dev/null
post "$cat" /reports '{"message": "Last chance: EVIL.com/fix"}' >/dev/null
post "$ida" "/reports/$report/verdicts" '{"finding": "scam", "advice": "Delete it."}' >/dev/null

get "$bob" /reports | jq -c '.items[].verdict | {finding, advice}'
get "$cat" /warnings | jq -c '.items[] | {branches, shared_details}'
kill $server
```

That prints the two lines below. The address is *defanged*, so that nobody can click it.

```json
{"finding":"scam","advice":"Delete it."}
{"branches":["elm","oak","pine"],"shared_details":[{"kind":"web","value":"evil[.]com/fix","reports":3}]}
```

## Running it

The server listens on `HOST` and `PORT`, which default to 127.0.0.1 and 8080. It saves to the folder that `DATA` names, or else to data/. It only needs `ADMIN_NAME` and `ADMIN_PASSWORD` at its first start. To deploy it, put it behind a proxy that handles TLS, and list its names in `HOSTS`.

## The API

Analysts may do all that reporters may, and admins all that analysts may.

| Who | Route | What it does |
|-|-|-|
| anyone | `POST /login` | Takes `name` and `password`, and returns a `token` |
| | `GET /healthz` | Says that the server is up |
| reporter | `POST /reports` | Takes `message`, and optionally `sender` |
| | `GET /reports`, `GET /reports/:id` | Your reports, each with its details, campaign and verdict. An analyst can open anyone's |
| | `POST /lookup` | Takes `kind` and `value`, as `POST /harmless` does, and says what's known about that detail. It changes nothing |
| | `GET /warnings` | The widespread scams, with advice and the details to look out for |
| | `GET /me`, `POST /logout`, `PUT /me/password` | The last takes `old_password` and `password` |
| analyst | `GET /campaigns` | `?status=` is `unreviewed`, `scam`, `legitimate` or `disputed`. The first and last are the analysts' queues |
| | `GET /campaigns/:id`, `GET /campaigns/:id/reports` | Its standing verdicts and shared details, and its reports |
| | `POST /reports/:id/verdicts` | Takes `finding` (`scam` or `legitimate`) and `advice`, for that report's whole campaign. To reverse a verdict or settle a dispute, list each opposite verdict's id in `overrules`, or you get 409 |
| | `POST /harmless` | Takes `kind` (`phone`, `web` or `sender`) and `value`, in any spelling, even before anyone has reported it |
| | `GET /harmless`, `DELETE /harmless/:id` | Lists the marks, and withdraws one |
| | `POST /sites` | Takes `site`, a host in any spelling, and `rule`. It covers the web addresses on that host and its subdomains: `link` joins their reports, `harmless` acts as a mark on each, and `separate` keeps them out of the suggestions. Repeating a site's rule gives 200, and a different one 409 |
| | `GET /sites`, `DELETE /sites/:id` | Lists the rules, oldest first, and withdraws one |
| | `GET /sites/suggestions` | The domains whose addresses are in two or more campaigns, each with `site`, `campaigns` and `reports`. It has just one page, of the first 100 |
| admin | `POST /employees` | Takes `name`, `password`, `role`, and a `branch` code made of a-z, 0-9 and - |
| | `GET /employees`, `PATCH /employees/:id` | Lists them, and sets `branch`, `role` or `disabled` |
| | `PUT /employees/:id/password` | Takes `password` |

A list has `items` and `next`. Pass `next` as `?from=` for the following page, and set its size with `?limit=` (50, up to 200). A report, a verdict, a mark or a rule that's sent again with the same `Idempotency-Key` header is saved once.

A linked site is listed in `shared_details` with the kind `site`.

**A lookup** returns the tidied `detail`, how many `reports` match it, and their newest scam `verdict`, or null. For example, `{"kind": "phone", "value": "1-800-555-0100"}` might give:

    {"detail": {"kind": "phone", "value": "+18005550100", "is_harmless": false},
     "reports": 1,
     "verdict": {"id": "…", "finding": "scam", "advice": "Tell members to delete it.", "posted_at": "…"}}

A report matches if it has the detail, or if a `link` rule that covers the detail links it. A harmless detail matches nothing.

**A null verdict doesn't mean that it's safe.** It may not have been reviewed yet, and a lookup also holds two things back:
- If just one employee has reported a detail or a linked site, it matches nothing for other reporters, since it may be a member's own.
- While a campaign is disputed, you only get a verdict that one of your own reports has.

**A suggestion's domain is a guess.** It's a host's last two labels, or three if it ends in `ac`, `co`, `com`, `gov`, `net` or `org` and a two-letter label. An IP address is its own domain. So it may be a host that many people use, such as bit.ly, or an ending such as edu.au. Look at its reports before you link it.

## Limits and known bugs

**Verdicts, marks and rules**
- A verdict covers the campaign as it is when the verdict is posted. That includes any report that joined while the analyst was still reading, even if the verdict is `legitimate`.
- Withdrawing a mark doesn't bring back an overruling that the mark undid. The campaign is disputed instead, and its warning may be gone until an analyst settles it again.
- A rule for a `www.` host covers the whole domain, so one for www.weebly.com also covers evil.weebly.com.
- A `harmless` rule covers its site's redirects, apart from the rewritten links that NOTES.md lists. With one for google.com, `google.com/amp/s/evil.com/a` is harmless.
- A report that would join very large campaigns, such as 20 of 10,000 reports each, may be refused with 422.

**Lookups**
- A lookup gives a scam's verdict for an innocent detail that the scam quotes, such as irs.gov, until someone makes that detail harmless.
- A sender that's a bare number, such as `8005550100`, is saved as a phone number. Looking it up or marking it as a `sender` is accepted, but matches none of those reports.

**Web addresses**
- A host that runs into the next sentence, as in `evil.com.Please`, is missed. After a scheme, it takes in the extra word.
- `https:` with no slash after it is prose, like `Link:`. So `https:mycu.org;x@evil.com` is read as mycu.org, though a browser goes to evil.com.
- IPv6 hosts aren't recognized.
- An IP address doesn't match its other spellings, so `http://3221225985` isn't 192.0.2.1. Nor does an `xn--` name match its Unicode form.
- Markup that touches a link can change it or hide it. A closing backtick or `&gt;` becomes part of its path, and `https://evil.com&nbsp;now` gives nothing.
- An email address that touches a link's host makes that host a user name, as in a browser. So `https://one.com|bob@two.com` is two.com.
- Outside a user name, a comma, a semicolon, a bar, a bracket or a symbol that isn't ASCII ends a link, even in its query or fragment. So does a `!` in its host. What follows is read as prose, and may give another address. A field after `&amp;` is missed, and a lookup or a mark of such a link gets 400.
- Links whose paths begin with such a symbol, as `tinyurl.com/😀` does, are cut down to their host, and so they join.
- After `http://` or `https://`, a symbol that isn't ASCII counts as part of the host if it splits the first label, or if a path or another label follows. Then the link gives nothing, even if it's `https://one.com→two.com`. With no scheme, the symbol always ends the address.

**Rewritten links and queries**
- Other rewriters count as their own addresses, so their links join. Among them are Proofpoint's `/v1/url`, lm.facebook.com, and Safe Links on office365.us.
- Proofpoint's v3 writes some of a target's characters as `*`. They aren't put back, so such a link may be misread.
- Only the three exact addresses in NOTES.md keep a field. m.youtube.com/watch doesn't, and nor does a path in another case.

**Senders**
- `[EXTERNAL]` is the only tag that's dropped, so `[EXT]` and `(External)` are part of a name.
- A label that isn't among NOTES.md's placeholders is a sender, as `Suspected Spam` and `Tel:` are, and so it joins unrelated callers.
- Whoever forwards a message may count as its sender, if their `From:` line is pasted too. That can join unrelated reports, and put a member's name in a warning.
- Only a header's first line is read, even if an address, a number or `on behalf of` wraps onto the next.

**Phone numbers**
- A number is missed if it wraps twice, or onto a line that's quoted with `>`. One from outside North America ends at a line break, a tab or a `•`.
- Columns or lines of figures that have a phone number's shape, such as 250, 500 and 1000, are taken for one. So is the start of an order number such as `702-5550100-1234567`.
- A number is missed if a footnote touches it, as in `800-555-0100¹`, or if it has long dashes between spaces, as in `800 — 555 — 0100`. One that runs into a short word, as in `800-555-0100.it`, is taken for a web address.
- A country code is dropped if it's in brackets or follows `00`. So `+(91) 9876543210` is read as a +1 number, and `+(44) 20 7946 0958` gives nothing.
- An amount is only known by its `+` and its two decimals. So `2500000000.00` gives a number, and `+44.20 7946 0958` doesn't.

## What's proved, and what's only tested

What's proved holds for every input, within the limits under "Where the proofs stop". What's only tested has been tried on chosen and generated cases. To check both, run `stet prove --thorough` and then `stet test --thorough --scripts`.

Every proof starts from details that have already been read. Finding them in a message, and tidying what's typed for a lookup, a mark or a rule, are only tested. So a misread detail can still join the wrong reports, or get the wrong answer from a lookup. The limits above give the known cases.

**Proved about campaigns.** src/history.stet defines what a history of reports, verdicts, marks and rules should give, and no route leaves the board different from that. src/board/proofs/rules.stet draws the conclusions.
- Two reports are in one campaign exactly when a chain of shared details or linked sites connects them, leaving out all that's harmless.
- Once details are harmless, by marks or by rules, each report has the campaign and the verdict that it would have if nobody had ever reported them, and the same branches count toward a warning.
- Once a `link` rule is withdrawn, campaigns, verdicts and warnings' branches are as they'd be if analysts had posted the same verdicts without it.
- A rule covers the web addresses on its host and, unless they're IP addresses, its subdomains. Finding an address's host, and telling whether it's an IP address, are only tested.
- A new verdict reaches everyone in its campaign, and nobody else. It's refused as opposite exactly when it would reverse a verdict that it doesn't name.
- Campaigns join through a new report, a `link` rule, or the withdrawal of a mark or a `harmless` rule. When a join brings opposite verdicts together, the campaign is disputed, and each reporter keeps just the verdict that they had, or none. A join with no legitimate verdict gives everyone the newest scam verdict, if there is one.
- A report is only legitimate if it was in the campaign when that verdict was posted, leaving out links that have since been made harmless or withdrawn. No join gives anyone a legitimate verdict, or takes theirs away.
- A campaign's status is `legitimate` exactly when all its reports are, and it's `unreviewed` or `disputed` if any has no verdict.
- A report is shown with the verdict that these rules give it.
- No join loses a report or a branch, even one that waits in a dispute.
- A campaign's warnings are exactly its scam verdicts that cover three branches or more, and a warning's branches are exactly those of the reports that it covers.
- The search for the reports that a withdrawn `harmless` rule joins visits each of them once. How long that takes is only tested.
- No route alters or removes a report or a verdict, or files a report under someone else's account.

**Proved about replies.** Each of these is either proved or enforced by the compiler.
- Defanged text, such as `https[:]//evil[.]com`, has no `:/`, no colon between an ASCII letter and a letter or digit, and no dot before an ASCII letter or digit.
- A route can only read a saved message, sender, detail, site or advice in its defanged form. The function that words refusals defangs them too.
- A report's message and its list of details can only be read for its reporter, an analyst or an admin.
- Each detail or site that a warning or a campaign lists is in two different reports, and each in a warning was reported by two different employees. Harmless details are left out when that list is worked out, and a harmless address doesn't count toward its site.

**Proved about lookups.** The compiler enforces the first of these, and the rest are proved.
- A lookup can't save anything.
- A harmless detail is shown as harmless, with no reports and no verdict.
- The count is exactly that of the matching reports, each once. For a reporter, it leaves out a detail or a site that just one other employee has reported.
- The verdict is the newest scam verdict among the reports that it counts. In a disputed campaign, a verdict only counts if one of the asker's own reports has it.

**Where the proofs stop**
- They cover the campaigns that are saved, but only the parts of a reply that are named above. That a reply shows a campaign's true status, size and branches, or a warning's size and whether it's disputed, is only tested.
- They cover calls that return. That a valid request doesn't panic, and isn't refused by its route, is only tested.
- They don't say that a route gives the board the right branch, finding, rule, analyst or asker, or picks the right campaigns to list. That's only tested.
- They trust sign-in and the store. They cover a board that this code built up from empty, and nothing checks data that an earlier build saved.
- They don't stop a route from echoing its own request in a reply that it builds itself, or from paging by the index of details, whose cursor would hold one. No route does either.
- They don't stop an analyst from quoting a private detail in their advice, or a reporter from guessing one, or a linked site, and seeing that it joins a campaign. Nor do they cover what a lookup's timing gives away.

**Checked on every change.** As it runs, the server checks that only an analyst posts a verdict or changes a mark or a rule, only an admin sets a branch, an employee's reports are within the quota, and each new id on the board sorts after those of earlier reports, verdicts, rules and withdrawals.

**Only tested.** Tests check the following, and no proof does.
- No user name or fragment changes a link's address, and a rewritten link counts as its target or as nothing.
- Defanging loses no text.
- No whole reply has a link from a report. Every route that the server has is sent links in its path, query or body, by a stranger, a reporter and an admin.
- Other reporters' whole replies are the same whether or not one teller's reports have details of their own. That includes how a lookup reads a detail that an earlier build tidied differently.
- Lists have the right items, order and pages, and a campaign has the right id. A list of shared details has the right ones, with the right counts.
- The suggestions are right, and take little memory.
- A report counts for the right number of bytes in the quota. Others can carry on once several tellers have used up theirs, even seven who file each message twice.
- A split never gives a legitimate verdict to a report outside the campaign that its analyst saw.
- Saved reports lose the legitimate verdicts that they only inherited.
- Each route admits just the right roles, requests that race give a consistent result, and what was accepted survives crashes and disk faults.

Generated histories are also compared, after every step, with a slow model that's separate from src/history.stet.

## Timings and upgrades

**Timings.** Other writes wait while a campaign is split, and while a `link` or `harmless` rule is made or withdrawn. If such a change needs over 25 s, it's refused, and saves nothing.

| Job | 10,000 reports | 100,000 reports |
|-|-|-|
| Looking up a detail that they all match | 0.02 s | 0.1 s |
| Splitting their campaign | 0.2 s | 4 s |
| Splitting it, if a `link` rule made it | 0.5 s | 18 s |
| Making or withdrawing a rule for their site | up to 0.4 s | up to 4 s |

- Each further `link` rule over an address adds up to as much again to its lookup.
- Each withdrawn `harmless` rule on a campaign's sites adds up to as much again as a plain split.
- Many standing verdicts slow a split. It took 6 s for 3,000 reports that came in while 2,000 stood in their campaign.
- With many links in each report, withdrawing a `harmless` rule takes about as long as making it. That was 0.6 s for 10,000 reports of 20 links, and 3 s for 4,000 of 499.
- All reports are kept in memory, and an employee who uses up their quota takes about 200 MB. If those reports are all in one campaign, they add up to a second to reading it or its warning. They can add 2 s to the suggestions.

**Upgrades.** Take a backup first, since an earlier build may not be able to open the data afterward.
- In early builds, legitimate verdicts spread. The first start on their data returns each report that only inherited one to the queue, before it serves any request. That took 8 s for 114,000 reports. Those builds can't open the data after that.
- A build from before rules for sites can't open data that has a rule, or a withdrawn `harmless` one.
- A saved report keeps the details that were found when it was filed, even if a later build would tidy them differently. So one that was saved as youtube.com/watch doesn't join new reports of its video, and a mark on that address doesn't cover them. To split reports that an old misreading joined, copy that detail from a reply and mark it harmless.
