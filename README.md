# Scam Sightings Board

An HTTP service that links credit union employees' reports of suspicious messages into campaigns, and shares the security team's verdict with everyone who reported a piece.

Staff paste in a message. The service extracts and tidies its phone numbers, web addresses and senders, and joins the reports that share one. Analysts post verdicts, settle disputes between opposite ones, and mark details as harmless. Every branch is warned once a confirmed scam has reached three branches. NOTES.md has the finer rules, and the open questions.

## Running it

    stet build
    ADMIN_NAME=boss ADMIN_PASSWORD='a long password' tmp/main

It listens on `HOST` and `PORT` (127.0.0.1:8080), and saves to the folder `DATA` (data/). The two `ADMIN_` settings are only needed at the first start. To deploy it, put it behind a proxy that handles TLS, and list its names in `HOSTS`.

    curl 127.0.0.1:8080/login --json '{"name": "boss", "password": "a long password"}'

Set `TOKEN` to the token in that reply, and `REPORT` to the id in the next one:

    api() { curl -H "Authorization: Bearer $TOKEN" "127.0.0.1:8080$@"; }
    api /reports --json '{"sender": "MyCU Alerts", "message": "Locked! Go to https://evil.com/fix or call (800) 555-0100"}'
    api /reports/$REPORT/verdicts --json '{"finding": "scam", "advice": "Tell members to delete it."}'
    api /harmless --json '{"kind": "phone", "value": "800-555-0100"}'
    api /employees --json '{"name": "ann", "password": "her first password", "branch": "elm-st", "role": "reporter"}'
    api /reports

## The API

Analysts may do all that reporters may, and admins all that analysts may.

| Who | Route | What it does |
|-|-|-|
| anyone | `POST /login` | Takes `name` and `password`, and returns a `token` |
| | `GET /healthz` | Says that the server is up |
| reporter | `POST /reports` | Takes `message`, and optionally `sender` |
| | `GET /reports`, `GET /reports/:id` | Your reports, each with its details, campaign and verdict. An analyst can open anyone's |
| | `GET /warnings` | The widespread scams, with advice and the details to look out for |
| | `GET /me`, `POST /logout`, `PUT /me/password` | The last takes `old_password` and `password` |
| analyst | `GET /campaigns` | `?status=` is `unreviewed`, `scam`, `legitimate` or `disputed`. The first and last are the analysts' queues |
| | `GET /campaigns/:id`, `GET /campaigns/:id/reports` | Its standing verdicts and shared details, and its reports |
| | `POST /reports/:id/verdicts` | Takes `finding` (`scam` or `legitimate`) and `advice`, for that report's whole campaign. To reverse a verdict or settle a dispute, list each opposite verdict's id in `overrules`, or you get 409 |
| | `POST /harmless` | Takes `kind` (`phone`, `web` or `sender`) and `value`, in any spelling, even before anyone has reported it |
| | `GET /harmless`, `DELETE /harmless/:id` | Lists the marks, and withdraws one |
| admin | `POST /employees` | Takes `name`, `password`, `role`, and a `branch` code made of a-z, 0-9 and - |
| | `GET /employees`, `PATCH /employees/:id` | Lists them, and sets `branch`, `role` or `disabled` |
| | `PUT /employees/:id/password` | Takes `password` |

A list has `items` and `next`. Pass `next` as `?from=` for the following page, and set its size with `?limit=` (50, up to 200). A report, a verdict or a mark that's sent again with the same `Idempotency-Key` header is saved once.

Other writes wait while a campaign is split. That took 0.2 s for a campaign of 10,000 reports, and 4 s for one of 100,000.

## What's proved, and what's only tested

**Proved**
- When campaigns with opposite verdicts are joined, the result is disputed, and each side keeps exactly its verdict, its branches and its count of reports. Any other join leaves at most one verdict, and reverses or withdraws nobody's finding. Choosing which campaigns to join, and moving their reports, is only tested.
- The check on a new verdict refuses it exactly when it leaves an opposite one unnamed.
- A campaign's warnings are exactly its scam verdicts that cover three branches or more. Collecting those branches, and listing the campaigns, is only tested.
- Defanged text has no `:/`, and no dot before an ASCII letter or digit. That each reply uses it is only tested.
- A saved message can only be read for its reporter, an analyst or an admin. That trusts sign-in, and doesn't cover the details extracted from it.
- No route alters or removes a report or a verdict, or files a report under someone else's account.

**Checked on every change:** only an analyst posts a verdict or changes a mark, and only an admin sets a branch.

**Only tested**
- Which reports are linked, and that marking a detail harmless is as if it had never linked anything. Generated histories are compared with a separate slow model after every step, and with a board that never saw the detail.
- Extracting and tidying details.
- Which role may use each route, requests that race, and surviving crashes and disk faults.
