// These tests run the real server on a simulated network, disk and clock.
import tasks
import server/access_test { Customer }
import server/request_search
import server/scenarios { TestClient, anonymous }
import server/two_worlds
import ./scenes/steps {
  count_of, findings, first_admin, hire, hire_team, judge, listed, log_in, look_up, looked_up,
  make_rule, mark_harmless, paste_twice, report, suggested, try_judge, try_log_in, try_report,
  try_rule, verdict_ids, withdraw_rule,
}

pub fn with_server(scene: fn()) { scenarios.run(main, settings: first_admin, scene) }

// The data folder of a build in which legitimate verdicts spread. The notice was called legitimate,
// and then the phish was filed and got that verdict.
const old_data = embed "old_data/"

test "a saved report that inherited a legitimate verdict returns to the queue" with scenarios {
  scenarios.run(main, autostart: false, () => {
    for (name, bytes) in old_data { scenarios.write_file("data/{name}", bytes) }
    simulate(() => scenarios.start([]))

    // A real build's passwords don't work in a scene, so this needs an admin of its own.
    scenarios.start(["ADMIN_NAME=ida", "ADMIN_PASSWORD=ida password"])
    ida = log_in("ida")
    good = ida.get("/campaigns").text_at("items.0.id")
    bad = ida.get("/campaigns/{good}/reports").text_at("items.1.id")
    expect findings(ida, [good, bad]) == ["legitimate", "none"]
    expect listed(ida, "unreviewed") == [(good, 2)] and listed(ida, "legitimate").is_empty()
  })
}

test "of two analysts who post opposite verdicts at once, one is refused" with scenarios {
  with_server(() => {
    analysts = [hire("ida", role: "analyst"), hire("joe", role: "analyst")]
    (id, opposites) = (report(analysts[0], "evil.com"), ["scam", "legitimate"])
    statuses = simulate(
      only: [],
      () => tasks.map_index(2, i => try_judge(analysts[i], id, opposites[i]).status()),
    )
    expect statuses.sorted() == [201, 409]
  })
}

test "a message that one teller pastes twice doesn't put its member in a warning" with scenarios {
  with_server(() => {
    (_, bob, cat, _, ida) = hire_team()
    for _ in 0..2 {
      _ = report(cat, "From: Mrs Smith\nI'm on 212-555-0123. Is evil.com real?")
    }

    id = report(bob, "evil.com")
    _ = judge(ida, report(ida, "evil.com"), "scam")
    expect bob.get("/warnings").json_at("items.0.shared_details")
      == `[{"kind":"web","value":"evil[.]com","reports":4}]`

    // An analyst still sees all that links the reports.
    expect ida.get("/campaigns/{id}").int_at("shared_details.size") == 3
  })
}

test "a link rule joins a site's reports, old and new, until it's withdrawn" with scenarios {
  with_server(() => {
    (ann, bob, cat, dan, ida) = hire_team()
    reports = [
      report(ann, "Pay at https://toll-pay.top/a1"),
      report(bob, "https://ny.toll-pay.top/b2"),
      report(cat, "https://toll-pay.top:8443/c3"),
      report(dan, "https://mytoll-pay.top/a1 or https://toll-pay.top.example.com/a1"),
    ]
    verdict = judge(ida, reports[0], "scam")
    expect suggested(ida) == [("toll-pay[.]top", 3, 3)]

    made = try_rule(ida, "hxxps://WWW.Toll-Pay[.]top/", "link")
    expect made.status() == 201 and made.text_at("site") == "toll-pay[.]top"
    expect verdict_ids(ida, reports) == [verdict, verdict, verdict, "none"]
    expect listed(ida, "scam") == [(reports[0], 3)]
    expect listed(ida, "unreviewed") == [(reports[3], 1)]
    expect suggested(ida).is_empty() and count_of(dan, "/warnings") == 1
    expect dan.get("/warnings").json_at("items.0.shared_details")
      == `[{"kind":"site","value":"toll-pay[.]top","reports":3}]`

    later = try_report(dan, "toll-pay.top/d4")
    expect later.text_at("verdict.id") == verdict and later.int_at("details.size") == 1

    withdraw_rule(ida, made.text_at("id"))
    expect count_of(ida, "/campaigns") == 5 and count_of(dan, "/warnings") == 0
    expect verdict_ids(ida, reports + [later.text_at("id")])
      == [verdict, "none", "none", "none", "none"]
  })
}

test "a warning doesn't show a site that just one teller reported" with scenarios {
  with_server(() => {
    (ann, bob, cat, dan, ida) = hire_team()
    _ = make_rule(ida, "toll-pay.top", "link")
    id = report(ann, "toll-pay.top/a1 toll-pay.top/a2 800-555-0100")
    _ = report(ann, "toll-pay.top/a3")
    for teller in [bob, cat] { _ = report(teller, "Call 800-555-0100") }
    _ = judge(ida, id, "scam")

    number = `{"kind":"phone","value":"+18005550100","reports":3}`
    site = `{"kind":"site","value":"toll-pay[.]top","reports":*}`
    shown = ida.get("/campaigns/{id}")
    expect shown.int_at("campaign.reports") == 4
    expect shown.json_at("shared_details") == "[{number},{site.replace("*", "2")}]"
    expect bob.get("/warnings").json_at("items.0.shared_details") == "[{number}]"

    _ = report(dan, "toll-pay.top/d4")
    expect bob.get("/warnings").json_at("items.0.shared_details")
      == "[{number},{site.replace("*", "3")}]"
  })
}

test "a link rule can start a dispute, and withdrawing it undoes an overruling" with scenarios {
  with_server(() => {
    (ann, bob, cat, _, ida) = hire_team()
    (bad, good) = (report(ann, "toll-pay.top/a1"), report(bob, "toll-pay.top/b2"))
    (first, second) = (judge(ida, bad, "scam"), judge(ida, good, "legitimate"))
    reports = [bad, good, report(cat, "toll-pay.top/c3")]
    rule = make_rule(ida, "toll-pay.top", "link")
    expect listed(ida, "disputed") == [(bad, 3)]
    expect verdict_ids(ida, reports) == [first, second, "none"]

    third = judge(ida, reports[2], "scam", overrules: [second])
    expect verdict_ids(ida, reports) == [third, third, third] and count_of(ann, "/warnings") == 1

    withdraw_rule(ida, rule)
    expect verdict_ids(ida, reports) == [first, second, third] and count_of(ann, "/warnings") == 0
  })
}

test "a link rule doesn't spread a legitimate verdict" with scenarios {
  with_server(() => {
    (ann, bob, cat, _, ida) = hire_team()
    (bad, good) = (report(ann, "toll-pay.top/a1"), report(bob, "toll-pay.top/b2"))
    cleared = judge(ida, good, "legitimate")
    reports = [bad, good, report(cat, "toll-pay.top/c3")]
    _ = make_rule(ida, "toll-pay.top", "link")
    expect listed(ida, "unreviewed") == [(bad, 3)]
    expect verdict_ids(ida, reports) == ["none", cleared, "none"]
  })
}

test "a harmless rule splits a campaign, and withdrawing it can start a dispute" with scenarios {
  with_server(() => {
    (ann, bob, cat, dan, ida) = hire_team()
    reports = [
      report(ann, "evil.com/a mycu.org/privacy"),
      report(bob, "mycu.org/privacy help.mycu.org/faq"),
      report(cat, "help.mycu.org/faq"),
    ]
    first = judge(ida, reports[0], "scam")
    expect verdict_ids(ida, reports) == [first, first, first] and count_of(dan, "/warnings") == 1

    rule = make_rule(ida, "mycu.org", "harmless")
    expect count_of(ida, "/campaigns") == 3 and count_of(dan, "/warnings") == 0
    expect verdict_ids(ida, reports) == [first, "none", "none"]
    expect reports.map(id => harmless_flags(ida, id)) == [[false, true], [true, true], [true]]
    expect count_of(ida, "/harmless") == 0 and suggested(ida).is_empty()

    second = judge(ida, reports[2], "legitimate")
    withdraw_rule(ida, rule)
    expect listed(ida, "disputed") == [(reports[0], 3)]
    expect verdict_ids(ida, reports) == [first, "none", second]
  })
}

test "a rule for a www. host covers its whole domain" with scenarios {
  with_server(() => {
    (ann, _, _, _, ida) = hire_team()
    expect try_rule(ida, "www.weebly.com", "harmless").text_at("site") == "weebly[.]com"
    expect harmless_flags(ann, report(ann, "evil.weebly.com/a")) == [true]
  })
}

fn harmless_flags(viewer: TestClient, report_id: Str) -> List<Bool> {
  reply = viewer.get("/reports/{report_id}")
  List.filled_by(
    reply.int_at("details.size"),
    i => reply.json_at("details.{i}.is_harmless") == "true",
  )
}

test "a harmless address links nothing until its last mark or rule is withdrawn" with scenarios {
  with_server(() => {
    (ann, bob, cat, dan, ida) = hire_team()
    _ = make_rule(ida, "host.com", "link")
    rule = make_rule(ida, "docs.host.com", "harmless")
    _ = mark_harmless(ida, "web", "host.com/terms")
    reports = [
      report(ann, "host.com/a"),
      report(bob, "x.host.com/b"),
      report(cat, "docs.host.com/c"),
      report(dan, "host.com/terms"),
    ]
    apart = [(copy reports[3], 1), (copy reports[2], 1), (copy reports[0], 2)]
    expect listed(ida, "unreviewed") == apart
    expect ida.get("/campaigns/{reports[0]}").json_at("shared_details")
      == `[{"kind":"site","value":"host[.]com","reports":2}]`

    mark = mark_harmless(ida, "web", "docs.host.com/c")
    expect mark.status() == 201 and count_of(ida, "/harmless") == 2
    paths = ["/sites/{rule}", "/harmless/{mark.text_at("id")}"]
    first = each(0, 1)
    expect ida.delete(paths[first]).status() == 204 and listed(ida, "unreviewed") == apart
    expect ida.delete(paths[1 - first]).status() == 204
    expect listed(ida, "unreviewed") == [(reports[3], 1), (reports[0], 3)]
  })
}

test "domains in several campaigns are suggested, unless they're separate" with scenarios {
  with_server(() => {
    ida = hire("ida", role: "analyst")
    links = "bit.ly/a bit.ly/b bit.ly/c a.evil.co.uk/1 b.evil.co.uk/2 good.co.uk/3"
    for link in "{links} http://192.0.2.7/a http://192.0.2.7/b".words() { _ = report(ida, link) }
    all = suggested(ida)
    expect all == [("bit[.]ly", 3, 3), ("192[.]0[.]2[.]7", 2, 2), ("evil[.]co[.]uk", 2, 2)]

    rule = make_rule(ida, "bit.ly", "separate")
    _ = make_rule(ida, "2.7", "link")
    expect suggested(ida) == all[1..] and count_of(ida, "/campaigns") == 8
    expect try_report(ida, "bit.ly/a").int_at("campaign.reports") == 2

    withdraw_rule(ida, rule)
    expect suggested(ida)[0] == ("bit[.]ly", 3, 4)
  })
}

test "a site has one rule, which only analysts can make, list or withdraw" with scenarios {
  with_server(() => {
    (ann, ida) = (hire("ann"), hire("ida", role: "analyst"))
    for site in ["top", "evil.com/a", "evil.com:8443"] {
      expect try_rule(ida, site, "link").status() == 400
    }

    made = try_rule(ida, "evil.com", "link")
    expect made.status() == 201 and made.text_at("site") == "evil[.]com"
    expect made.text_at("rule") == "link" and made.text_at("made_at").starts_with("2027-")
    expect made.text_at("analyst") == ida.get("/me").text_at("id")
    repeated = try_rule(log_in("boss"), "https://www.EVIL.com", "link")
    expect repeated.status() == 200 and repeated.body == made.body
    expect try_rule(ida, "evil.com", "harmless").status() == 409

    id = made.text_at("id")
    refused = [
      try_rule(ann, "a.com", "link"),
      ann.get("/sites"),
      ann.get("/sites/suggestions"),
      ann.delete("/sites/{id}"),
    ]
    expect refused.all(reply => reply.status() == 403)
    expect ida.delete("/sites/unknown").status() == 404

    withdraw_rule(ida, id)
    expect ida.delete("/sites/{id}").status() == 404
    expect make_rule(ida, "evil.com", "link") != id
  })
}

test "rules come in pages, oldest first, and a retry doesn't make one again" with scenarios {
  with_server(() => {
    ida = hire("ida", role: "analyst")
    retrying = ida.with_header("idempotency-key", "rule")
    ids = [make_rule(retrying, "c.com", "link")]
      + ["b.com", "a.com"].map(it => make_rule(ida, it, "link"))
    first = ida.get("/sites?limit=2")
    second = ida.get("/sites?limit=2&from={first.text_at("next")}")
    expect first.text_at("items.0.id") == ids[0] and first.text_at("items.1.id") == ids[1]
    expect second.text_at("items.0.id") == ids[2] and second.json_at("next") == "null"

    withdraw_rule(ida, ids[0])
    expect make_rule(retrying, "c.com", "link") == ids[0] and count_of(ida, "/sites") == 2
  })
}

test "a lookup gives a number's count and verdict, and changes nothing" with scenarios {
  with_server(() => {
    (ann, bob, cat, _, ida) = hire_team()
    first = report(ann, "Call (800) 555-0100")
    _ = report(bob, "Ring 800.555.0100")
    expect look_up(cat, "phone", "1-800-555-0100").body
      == `{"detail":{"kind":"phone","value":"+18005550100","is_harmless":false},`
        + `"reports":2,"verdict":null}`

    verdict = judge(ida, first, "scam")
    if each(false, true) {
      scenarios.kill()
      scenarios.start([])
    }

    expect looked_up(cat, "phone", "1-800-555-0100") == (2, verdict)
    shown = ann.get("/reports/{first}")
    expect look_up(cat, "phone", "1-800-555-0100").json_at("verdict") == shown.json_at("verdict")
    expect shown.int_at("campaign.reports") == 2
    expect shown.json_at("campaign.branches") == `["elm","oak"]`
    expect count_of(cat, "/reports") == 0 and count_of(cat, "/warnings") == 0
  })
}

test "a lookup counts only the reports with its detail, and gives their newest verdict"
    with scenarios {
  with_server(() => {
    (ann, bob, cat, dan, ida) = hire_team()
    ids = [ann, bob].map(teller => report(teller, "evil.com/a 800-555-0100"))
    _ = report(cat, "800-555-0100")
    (first, link) = (judge(ida, ids[0], "scam"), "hxxps://WWW.Evil[.]com/a?id=7")
    expect look_up(dan, "web", link).text_at("detail.value") == "evil[.]com/a"
    expect looked_up(dan, "web", link) == (2, first)
    expect looked_up(dan, "phone", "800-555-0100") == (3, first)
    expect looked_up(dan, "web", "evil.com/b") == (0, "none")

    second = judge(ida, ids[0], "scam")
    expect looked_up(dan, "web", "evil.com/a") == (2, second)
    expect looked_up(dan, "phone", "800-555-0100") == (3, second)

    _ = judge(ida, ids[1], "legitimate", overrules: [second])
    for asker in [ann, dan, ida] { expect looked_up(asker, "web", "evil.com/a") == (2, "none") }
  })
}

test "a lookup of a harmless detail matches nothing" with scenarios {
  with_server(() => {
    (ann, bob, cat, dan, ida) = hire_team()
    ids = [ann, bob].map(teller => report(teller, "evil.com/a 800-555-0100"))
    _ = report(cat, "800-555-0100")
    verdict = judge(ida, ids[0], "scam")
    _ = mark_harmless(ida, "phone", "800-555-0100")
    expect look_up(dan, "phone", "800-555-0100").json_at("detail.is_harmless") == "true"
    expect looked_up(dan, "phone", "800-555-0100") == (0, "none")
    expect looked_up(dan, "web", "evil.com/a") == (2, verdict)

    _ = make_rule(ida, "evil.com", "harmless")
    expect look_up(dan, "web", "evil.com/a").json_at("detail.is_harmless") == "true"
    expect looked_up(dan, "web", "evil.com/a") == (0, "none")
  })
}

test "a lookup finds a linked site's reports by an address that nobody reported" with scenarios {
  with_server(() => {
    (ann, bob, cat, _, ida) = hire_team()
    rule = make_rule(ida, "toll-pay.top", "link")
    first = report(ann, "toll-pay.top/a1 toll-pay.top/a2")
    _ = report(bob, "ny.toll-pay.top/b2")
    verdict = judge(ida, first, "scam")
    expect look_up(cat, "web", "https://toll-pay.top/zz").text_at("detail.value")
      == "toll-pay[.]top/zz"
    expect looked_up(cat, "web", "https://toll-pay.top/zz") == (2, verdict)
    expect looked_up(cat, "web", "toll-pay.top/a1") == (2, verdict)
    expect looked_up(cat, "web", "mytoll-pay.top/zz") == (0, "none")

    _ = mark_harmless(ida, "web", "toll-pay.top/zz")
    expect looked_up(cat, "web", "toll-pay.top/zz") == (0, "none")
    expect looked_up(cat, "web", "toll-pay.top/yy") == (2, verdict)

    withdraw_rule(ida, rule)
    expect looked_up(cat, "web", "toll-pay.top/yy") == (0, "none")
  })
}

test "every role can look up a sender" with scenarios {
  with_server(() => {
    (ann, bob, cat, _, ida) = hire_team()
    pasted = `{"message":"Hello","sender":"MyCU Alerts"}`
    ids = [ann, bob].map(teller => teller.post("/reports", pasted).text_at("id"))
    verdict = judge(ida, ids[0], "scam")
    for asker in [cat, ida, log_in("boss")] {
      expect look_up(asker, "sender", "MYCU-alerts").text_at("detail.value") == "mycu alerts"
      expect looked_up(asker, "sender", "MYCU-alerts") == (2, verdict)
    }
  })
}

test "in a dispute, a lookup gives a verdict only to those who have it" with scenarios {
  with_server(() => {
    (ann, bob, cat, dan, ida) = hire_team()
    ids = [report(ann, "a.com/1"), report(bob, "a.com/2"), report(cat, "a.com/3")]
    (first, second) = (judge(ida, ids[0], "scam"), judge(ida, ids[1], "scam"))
    cleared = judge(ida, ids[2], "legitimate")
    _ = report(bob, "a.com/1")
    _ = make_rule(ida, "a.com", "link")
    expect looked_up(ann, "web", "a.com/1") == (4, first)
    expect looked_up(bob, "web", "a.com/1") == (4, second)
    for asker in [cat, dan, ida] { expect looked_up(asker, "web", "a.com/1") == (4, "none") }

    settled = judge(ida, ids[0], "scam", overrules: [cleared])
    expect looked_up(dan, "web", "a.com/1") == (4, settled)
  })
}

test "a lookup that races a mark never calls a harmless detail a scam" with scenarios {
  with_server(() => {
    (ann, _, _, _, ida) = hire_team()
    _ = judge(ida, report(ann, "mycu.org"), "scam")
    before = look_up(ann, "web", "mycu.org").body
    replies = simulate(only: [], () => tasks.map_index(3, i => match i {
      0 => mark_harmless(ida, "web", "mycu.org")
      else => look_up(ann, "web", "mycu.org")
    }))

    after = look_up(ann, "web", "mycu.org").body
    expect replies[0].status() == 201 and before != after
    expect replies[1..].all(reply => reply.body == before or reply.body == after)
  })
}

test "a lookup needs a token, and refuses what a mark would" with scenarios {
  with_server(() => {
    (ann, boss) = (hire("ann"), log_in("boss"))
    expect look_up(anonymous(), "phone", "800-555-0100").status() == 401
    refused: List<(Text, Text)> = [
      ("site", "evil.com"),
      ("phone", "555-0100"),
      ("phone", "800-555-0100 or 800-555-0101"),
      ("sender", "Unknown"),
      ("sender", "a".repeat(10_001)),
    ]
    for (kind, value) in refused {
      reply = look_up(ann, kind, value)
      expect reply.status() == 400 and reply.body == mark_harmless(boss, kind, value).body
    }

    expect look_up(ann, "sender", "a".repeat(10_000)).status() == 200
  })
}

test "a lookup doesn't tell other reporters what just one teller has pasted" with scenarios {
  with_server(() => {
    (ann, bob, cat, _, ida) = hire_team()
    _ = make_rule(ida, "toll-pay.top", "link")
    (kind, value) =
      each(("phone", "212-555-0123"), ("sender", "Mrs Smith"), ("web", "toll-pay.top/zz"))
    unreported = look_up(cat, kind, value)
    expect unreported.status() == 200 and unreported.int_at("reports") == 0

    message = "From: Mrs Smith\nI'm on 212-555-0123. Are evil.com and toll-pay.top/a1 real?"
    _ = paste_twice(ann, message)
    _ = judge(ida, report(bob, "evil.com"), "scam")
    for other in [bob, cat] { expect look_up(other, kind, value).body == unreported.body }
    for asker in [ann, ida, log_in("boss")] {
      expect look_up(asker, kind, value).int_at("reports") == 2
    }

    _ = report(bob, message)
    expect look_up(cat, kind, value).int_at("reports") == 3
  })
}

test "no reply has a reported address in a form that can be clicked" with scenarios {
  with_server(() => {
    (ann, bob, cat, _, ida) = hire_team()
    pasted = `{"message":"https://evil.com/a https://evil.com/b","sender":"evil.com"}`
    var replies = [ann, bob, cat].map(teller => teller.post("/reports", pasted))
    id = report(ida, "https://evil.com/a")
    replies.extend([try_judge(ida, id, "scam"), mark_harmless(ida, "web", "https://evil.com/b")])
    for path in [
      "/reports",
      "/reports/{id}",
      "/campaigns/{id}",
      "/campaigns/{id}/reports",
      "/warnings",
      "/harmless",
    ] {
      replies.push(ida.get(path))
    }

    for reply in replies {
      expect reply.contains("evil[.]com")
      expect not reply.contains("evil.com") and not reply.contains("://")
    }
  })
}

test "a refusal defangs the part of the request that it quotes" with scenarios {
  with_server(() => {
    refused = hire("ann").post("/reports", `{"message":"Hi","https://evil.com/a":1}`)
    expect refused.status() == 400 and refused.text_at("error") == "unknown_name"
    expect refused.text_at("field") == "https[:]//evil[.]com/a"
    expect refused.text_at("message").starts_with("https[:]//evil[.]com/a")
  })
}

test "a defanged refusal still says when to try again" with scenarios {
  with_server(() => {
    guesses = tasks.map_index(40, _ => try_log_in("boss", "a wrong guess"))
    limited = guesses.filter(reply => reply.status() == 429)
    expect not limited.is_empty()
    expect limited.all(reply => reply.header("retry-after").to_int() is not none)
  })
}

// Some of these are accepted by one route, and the rest are wrong in different ways.
const bodies_with_links: List<Text> = [
  `{"message":"https://evil.com/a","sender":"https://evil.com/b"}`,
  `{"finding":"scam","advice":"https://evil.com/a"}`,
  `{"finding":"legitimate","advice":"https://evil.com/a","overrules":["https://evil.com/a"]}`,
  `{"kind":"web","value":"https://evil.com/b"}`,
  `{"site":"https://evil.com","rule":"link"}`,
  `{"site":"https://evil.com","rule":"harmless"}`,
  `{"site":"https://evil.com/a","rule":"link"}`,
  `{"site":"evil.com","rule":"https://evil.com"}`,
  `{"kind":"phone","value":"https://evil.com/a"}`,
  `{"kind":"https://evil.com/a","value":"https://evil.com/a"}`,
  `{"name":"https://evil.com/a","password":"https://evil.com/a"}`,
  `{"message":"Hi","finding":"scam","https://evil.com/a":1}`,
  `{"https://evil.com/a":1}`,
  `https://evil.com/a`,
  "\{\"message\":\"{List.filled_by(501, i => "https://evil.com/{i}").join(" ")}\"}",
]

// This asks the server for its routes, so it covers any that are added.
test "no route shows a link that it's sent or has stored, even in a refusal" with scenarios {
  set_time_limit(120s)
  with_server(() => {
    (ann, bob, cat, _, _) = hire_team()
    tellers = [ann, bob, cat]
    ids = tellers.map(teller => teller.post("/reports", bodies_with_links[0]).text_at("id"))
    boss = log_in("boss")
    _ = judge(boss, ids[0], "scam")
    _ = mark_harmless(boss, "web", "https://evil.com/b")

    var statuses = Set<Int>()
    for (method, pattern) in scenarios.served_routes().sorted_by(route => route.1 == "/logout") {
      paths = scenarios.fill_in_path(pattern, [ids[0], "evil.com"])
      for caller in [anonymous(), tellers[0], boss] {
        for reply in paths.flat_map(path => send_links(caller, method, path)) {
          expect not reply.contains("evil.com") and not reply.contains("://")
          statuses.add(reply.status())
        }
      }
    }

    expect statuses.has_all(Set.of([200, 201, 400, 401, 403, 404, 409, 422]))
  })
}

fn send_links(caller: TestClient, method: Str, path: Str) -> List<scenarios.Reply> {
  if method != "GET" {
    return bodies_with_links.map(body => caller.call(method, path, body))
  }

  ["", "?from=evil.com", "?limit=evil.com", "?status=evil.com", "?evil.com=1"].map(
    query => caller.get("{path}{query}")
  )
}

test "reports, a verdict and a mark that arrive together give one result" with scenarios {
  with_server(() => {
    ida = hire("ida", role: "analyst")
    (bad, good) = (report(ida, "evil.com"), report(ida, "mycu.org"))
    replies = simulate(only: [], () => tasks.map_index(4, i => match i {
      0 => try_judge(ida, bad, "scam")
      1 => mark_harmless(ida, "web", "mycu.org")
      else => try_report(ida, "evil.com mycu.org")
    }))

    expect replies.all(reply => reply.status() == 201)
    expect ida.get("/campaigns/{bad}").int_at("standing.0.reports") == 3
    expect findings(ida, [bad, good]) == ["scam", "none"]
  })
}

test "rules and reports that arrive together give one result" with scenarios {
  with_server(() => {
    ida = hire("ida", role: "analyst")
    bad = report(ida, "evil.com/a mycu.org/a")
    _ = judge(ida, bad, "scam")
    harmless = make_rule(ida, "mycu.org", "harmless")
    statuses = simulate(only: [], () => tasks.map_index(5, i => match i {
      0 | 1 => try_rule(ida, "evil.com", "link").status()
      2 => ida.delete("/sites/{harmless}").status()
      3 => try_report(ida, "evil.com/b").status()
      else => try_report(ida, "mycu.org/a").status()
    }))

    expect statuses.sorted() == [200, 201, 201, 201, 204]
    expect listed(ida, "scam") == [(bad, 3)] and count_of(ida, "/sites") == 1
  })
}

test "whatever fails, a rule and its links are saved together" with scenarios {
  set_time_limit(120s)
  with_server(() => {
    ida = hire("ida", role: "analyst")
    for link in ["evil.com/a", "evil.com/b"] { _ = report(ida, link) }
    made = simulate(() => try_rule(ida, "evil.com", "link"))
    rules = count_of(ida, "/sites")
    if made.end is :status(201) { expect rules == 1 }
    expect count_of(ida, "/campaigns") == 2 - rules
    expect try_report(ida, "evil.com/c").int_at("campaign.reports") == 1 + 2 * rules
  })
}

test "whatever fails, what was accepted is kept, and a retry doesn't repeat it" with scenarios {
  set_time_limit(120s)
  with_server(() => {
    ida = hire("ida", role: "analyst")
    (bad, good) = (report(ida, "evil.com"), report(ida, "mycu.org"))
    replies = simulate(() => report_judge_and_mark(ida, bad))

    saved = ["/reports", "/campaigns/{bad}", "/harmless"].map(path => ida.get(path))
    for i, reply in replies {
      if reply.end is :status(201) { expect saved[i].contains(reply.text_at("id")) }
    }

    expect report_judge_and_mark(ida, bad).all(reply => reply.status() == 201)
    expect ida.get("/campaigns/{bad}").int_at("campaign.reports") == 2
    expect findings(ida, [bad, good]) == ["scam", "none"]
  })
}

test "events keep their order when the server restarts with its clock set back" with scenarios {
  with_server(() => {
    ida = hire("ida", role: "analyst")
    (bad, good) = (report(ida, "evil.com"), report(ida, "mycu.org"))
    scenarios.kill()
    scenarios.move_clock(-1h)
    scenarios.start([])
    expect report_judge_and_mark(log_in("ida"), bad).all(reply => reply.status() == 201)
    expect findings(log_in("ida"), [bad, good]) == ["scam", "none"]
  })
}

fn report_judge_and_mark(analyst: TestClient, examined: Str) -> List<scenarios.Reply> {
  [
    try_report(analyst.with_header("idempotency-key", "report"), "evil.com mycu.org"),
    try_judge(analyst.with_header("idempotency-key", "verdict"), examined, "scam"),
    mark_harmless(analyst.with_header("idempotency-key", "mark"), "web", "mycu.org"),
  ]
}

test "other reporters can't tell what a detail is, if only one teller has pasted it"
    with scenarios {
  set_time_limit(120s)
  two_worlds.run(with_server, worlds => {
    (ann, bob, cat, _, _) = hire_team()
    _ = judge(log_in("boss"), report(bob, "evil.com"), "scam")
    _ = worlds.secretly_either(
      owner: ann,
      outsiders: [bob, cat, anonymous()],
      () => paste_twice(ann, "From: Mrs Smith\nevil.com smith.org 212-555-0123 (212) 555-0123"),
      () => paste_twice(ann, "evil.com"),
    )
    _ = report(cat, "evil.com")
    expect bob.get("/warnings").int_at("items.0.reports") == 4
    worlds.also_get(["/warnings?limit=1", "/reports?limit=1"])
  })
}

// The searches below treat each reporter as a customer, whose data other reporters mustn't reach.
fn set_up_reporter(name: Str) -> Customer {
  (reporter, spare) = (hire(name), log_in(name))
  _ = report(reporter, "Dear {name}, pay at evil.com/{name}")
  expect look_up(reporter, "web", "evil.com/{name}").int_at("reports") == 1
  boss = log_in("boss")
  expect mark_harmless(boss, "sender", "MyCU").status() is 200 | 201
  expect try_rule(boss, "toll-pay.top", "link").status() is 200 | 201
  Customer {
    people: [reporter],
    staff: [boss],
    staff_only: [
      "/employees/*", "/campaigns/*", "/harmless/*", "/sites/*", "/reports/:id/verdicts",
    ],
    leavers: [(spare, spare.new_request("POST", "/logout", ""))],
  }
}

test "each route keeps reporters apart, and out of the staff's routes" with scenarios {
  set_time_limit(5m)

  // A report shows its campaign, which counts other people's reports on purpose.
  access_test.run(with_server, set_up_reporter, [:shared_reply("GET /reports")])
}

test "no sequence of requests breaks a rule" (seed: request_search.Seed) with scenarios {
  request_search.run(with_server, seed, set_up_reporter)
}
