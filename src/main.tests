// These tests run the real server on a simulated network, disk and clock.
import tasks
import server/access_test { Customer }
import server/request_search
import server/scenarios { TestClient, anonymous }
import server/two_worlds
import ./scenes/steps {
  count_of, findings, first_admin, hire, hire_team, judge, listed, log_in, look_up, make_rule,
  mark_harmless, paste_twice, report, try_judge, try_log_in, try_report, try_rule,
}

pub fn with_server(scene: fn()) { scenarios.run(main, settings: first_admin, scene) }

// The data folder of a build in which legitimate verdicts spread. The notice was called legitimate,
// and then the phish was filed and got that verdict.
const old_data = embed "old_data/"

test "a saved report that inherited a legitimate verdict returns to the queue" with scenarios {
  scenarios.run(main, autostart: false, () => {
    for (name, bytes) in old_data { scenarios.write_file("data/{name}", bytes) }
    simulate(() => scenarios.start([]))

    // A real build's passwords don't work in a scene, so this needs an admin of its own.
    scenarios.start(["ADMIN_NAME=ida", "ADMIN_PASSWORD=ida password"])
    ida = log_in("ida")
    good = ida.get("/campaigns").text_at("items.0.id")
    bad = ida.get("/campaigns/{good}/reports").text_at("items.1.id")
    expect findings(ida, [good, bad]) == ["legitimate", "none"]
    expect listed(ida, "unreviewed") == [(good, 2)] and listed(ida, "legitimate").is_empty()
  })
}

test "of two analysts who post opposite verdicts at once, one is refused" with scenarios {
  with_server(() => {
    analysts = [hire("ida", role: "analyst"), hire("joe", role: "analyst")]
    (id, opposites) = (report(analysts[0], "evil.com"), ["scam", "legitimate"])
    statuses = simulate(
      only: [],
      () => tasks.map_index(2, i => try_judge(analysts[i], id, opposites[i]).status()),
    )
    expect statuses.sorted() == [201, 409]
  })
}

test "a message that one teller pastes twice doesn't put its member in a warning" with scenarios {
  with_server(() => {
    (_, bob, cat, _, ida) = hire_team()
    for _ in 0..2 {
      _ = report(cat, "From: Mrs Smith\nI'm on 212-555-0123. Is evil.com real?")
    }

    id = report(bob, "evil.com")
    _ = judge(ida, report(ida, "evil.com"), "scam")
    expect bob.get("/warnings").json_at("items.0.shared_details")
      == `[{"kind":"web","value":"evil[.]com","reports":4}]`

    // An analyst still sees all that links the reports.
    expect ida.get("/campaigns/{id}").int_at("shared_details.size") == 3
  })
}

test "a warning doesn't show a site that just one teller reported" with scenarios {
  with_server(() => {
    (ann, bob, cat, dan, ida) = hire_team()
    _ = make_rule(ida, "toll-pay.top", "link")
    id = report(ann, "toll-pay.top/a1 toll-pay.top/a2 800-555-0100")
    _ = report(ann, "toll-pay.top/a3")
    for teller in [bob, cat] { _ = report(teller, "Call 800-555-0100") }
    _ = judge(ida, id, "scam")

    number = `{"kind":"phone","value":"+18005550100","reports":3}`
    site = `{"kind":"site","value":"toll-pay[.]top","reports":*}`
    shown = ida.get("/campaigns/{id}")
    expect shown.int_at("campaign.reports") == 4
    expect shown.json_at("shared_details") == "[{number},{site.replace("*", "2")}]"
    expect bob.get("/warnings").json_at("items.0.shared_details") == "[{number}]"

    _ = report(dan, "toll-pay.top/d4")
    expect bob.get("/warnings").json_at("items.0.shared_details")
      == "[{number},{site.replace("*", "3")}]"
  })
}

test "a lookup that races a mark never calls a harmless detail a scam" with scenarios {
  with_server(() => {
    (ann, _, _, _, ida) = hire_team()
    _ = judge(ida, report(ann, "mycu.org"), "scam")
    before = look_up(ann, "web", "mycu.org").body
    replies = simulate(only: [], () => tasks.map_index(3, i => match i {
      0 => mark_harmless(ida, "web", "mycu.org")
      else => look_up(ann, "web", "mycu.org")
    }))

    after = look_up(ann, "web", "mycu.org").body
    expect replies[0].status() == 201 and before != after
    expect replies[1..].all(reply => reply.body == before or reply.body == after)
  })
}

test "a lookup doesn't tell other reporters what just one teller has pasted" with scenarios {
  with_server(() => {
    (ann, bob, cat, _, ida) = hire_team()
    _ = make_rule(ida, "toll-pay.top", "link")
    (kind, value) =
      each(("phone", "212-555-0123"), ("sender", "Mrs Smith"), ("web", "toll-pay.top/zz"))
    unreported = look_up(cat, kind, value)
    expect unreported.status() == 200 and unreported.int_at("reports") == 0

    message = "From: Mrs Smith\nI'm on 212-555-0123. Are evil.com and toll-pay.top/a1 real?"
    _ = paste_twice(ann, message)
    _ = judge(ida, report(bob, "evil.com"), "scam")
    for other in [bob, cat] { expect look_up(other, kind, value).body == unreported.body }
    for asker in [ann, ida, log_in("boss")] {
      expect look_up(asker, kind, value).int_at("reports") == 2
    }

    _ = report(bob, message)
    expect look_up(cat, kind, value).int_at("reports") == 3
  })
}

test "no reply has a reported address in a form that can be clicked" with scenarios {
  with_server(() => {
    (ann, bob, cat, _, ida) = hire_team()
    pasted = `{"message":"https://evil.com/a https://evil.com/b","sender":"evil.com"}`
    var replies = [ann, bob, cat].map(teller => teller.post("/reports", pasted))
    id = report(ida, "https://evil.com/a")
    replies.extend([try_judge(ida, id, "scam"), mark_harmless(ida, "web", "https://evil.com/b")])
    for path in [
      "/reports",
      "/reports/{id}",
      "/campaigns/{id}",
      "/campaigns/{id}/reports",
      "/warnings",
      "/harmless",
    ] {
      replies.push(ida.get(path))
    }

    for reply in replies {
      expect reply.contains("evil[.]com")
      expect not reply.contains("evil.com") and not reply.contains("://")
    }
  })
}

test "a refusal defangs the part of the request that it quotes" with scenarios {
  with_server(() => {
    refused = hire("ann").post("/reports", `{"message":"Hi","https://evil.com/a":1}`)
    expect refused.status() == 400 and refused.text_at("error") == "unknown_name"
    expect refused.text_at("field") == "https[:]//evil[.]com/a"
    expect refused.text_at("message").starts_with("https[:]//evil[.]com/a")
  })
}

test "a defanged refusal still says when to try again" with scenarios {
  with_server(() => {
    guesses = tasks.map_index(40, _ => try_log_in("boss", "a wrong guess"))
    limited = guesses.filter(reply => reply.status() == 429)
    expect not limited.is_empty()
    expect limited.all(reply => reply.header("retry-after").to_int() is not none)
  })
}

// Some of these are accepted by one route, and the rest are wrong in different ways.
const bodies_with_links: List<Text> = [
  `{"message":"https://evil.com/a","sender":"https://evil.com/b"}`,
  `{"finding":"scam","advice":"https://evil.com/a"}`,
  `{"finding":"legitimate","advice":"https://evil.com/a","overrules":["https://evil.com/a"]}`,
  `{"kind":"web","value":"https://evil.com/b"}`,
  `{"site":"https://evil.com","rule":"link"}`,
  `{"site":"https://evil.com","rule":"harmless"}`,
  `{"site":"https://evil.com/a","rule":"link"}`,
  `{"site":"evil.com","rule":"https://evil.com"}`,
  `{"kind":"phone","value":"https://evil.com/a"}`,
  `{"kind":"https://evil.com/a","value":"https://evil.com/a"}`,
  `{"name":"https://evil.com/a","password":"https://evil.com/a"}`,
  `{"message":"Hi","finding":"scam","https://evil.com/a":1}`,
  `{"https://evil.com/a":1}`,
  `https://evil.com/a`,
  "\{\"message\":\"{List.filled_by(501, i => "https://evil.com/{i}").join(" ")}\"}",
]

// This asks the server for its routes, so it covers any that are added.
test "no route shows a link that it's sent or has stored, even in a refusal" with scenarios {
  set_time_limit(120s)
  with_server(() => {
    (ann, bob, cat, _, _) = hire_team()
    tellers = [ann, bob, cat]
    ids = tellers.map(teller => teller.post("/reports", bodies_with_links[0]).text_at("id"))
    boss = log_in("boss")
    _ = judge(boss, ids[0], "scam")
    _ = mark_harmless(boss, "web", "https://evil.com/b")

    var statuses = Set<Int>()
    for (method, pattern) in scenarios.served_routes().sorted_by(route => route.1 == "/logout") {
      paths = scenarios.fill_in_path(pattern, [ids[0], "evil.com"])
      for caller in [anonymous(), tellers[0], boss] {
        for reply in paths.flat_map(path => send_links(caller, method, path)) {
          expect not reply.contains("evil.com") and not reply.contains("://")
          statuses.add(reply.status())
        }
      }
    }

    expect statuses.has_all(Set.of([200, 201, 400, 401, 403, 404, 409, 422]))
  })
}

fn send_links(caller: TestClient, method: Str, path: Str) -> List<scenarios.Reply> {
  if method != "GET" {
    return bodies_with_links.map(body => caller.call(method, path, body))
  }

  ["", "?from=evil.com", "?limit=evil.com", "?status=evil.com", "?evil.com=1"].map(
    query => caller.get("{path}{query}")
  )
}

test "reports, a verdict and a mark that arrive together give one result" with scenarios {
  with_server(() => {
    ida = hire("ida", role: "analyst")
    (bad, good) = (report(ida, "evil.com"), report(ida, "mycu.org"))
    replies = simulate(only: [], () => tasks.map_index(4, i => match i {
      0 => try_judge(ida, bad, "scam")
      1 => mark_harmless(ida, "web", "mycu.org")
      else => try_report(ida, "evil.com mycu.org")
    }))

    expect replies.all(reply => reply.status() == 201)
    expect ida.get("/campaigns/{bad}").int_at("standing.0.reports") == 3
    expect findings(ida, [bad, good]) == ["scam", "none"]
  })
}

test "rules and reports that arrive together give one result" with scenarios {
  with_server(() => {
    ida = hire("ida", role: "analyst")
    bad = report(ida, "evil.com/a mycu.org/a")
    _ = judge(ida, bad, "scam")
    harmless = make_rule(ida, "mycu.org", "harmless")
    statuses = simulate(only: [], () => tasks.map_index(5, i => match i {
      0 | 1 => try_rule(ida, "evil.com", "link").status()
      2 => ida.delete("/sites/{harmless}").status()
      3 => try_report(ida, "evil.com/b").status()
      else => try_report(ida, "mycu.org/a").status()
    }))

    expect statuses.sorted() == [200, 201, 201, 201, 204]
    expect listed(ida, "scam") == [(bad, 3)] and count_of(ida, "/sites") == 1
  })
}

test "whatever fails, a rule and its links are saved together" with scenarios {
  set_time_limit(120s)
  with_server(() => {
    ida = hire("ida", role: "analyst")
    for link in ["evil.com/a", "evil.com/b"] { _ = report(ida, link) }
    made = simulate(() => try_rule(ida, "evil.com", "link"))
    rules = count_of(ida, "/sites")
    if made.end is :status(201) { expect rules == 1 }
    expect count_of(ida, "/campaigns") == 2 - rules
    expect try_report(ida, "evil.com/c").int_at("campaign.reports") == 1 + 2 * rules
  })
}

test "whatever fails, what was accepted is kept, and a retry doesn't repeat it" with scenarios {
  set_time_limit(120s)
  with_server(() => {
    ida = hire("ida", role: "analyst")
    (bad, good) = (report(ida, "evil.com"), report(ida, "mycu.org"))
    replies = simulate(() => report_judge_and_mark(ida, bad))

    saved = ["/reports", "/campaigns/{bad}", "/harmless"].map(path => ida.get(path))
    for i, reply in replies {
      if reply.end is :status(201) { expect saved[i].contains(reply.text_at("id")) }
    }

    expect report_judge_and_mark(ida, bad).all(reply => reply.status() == 201)
    expect ida.get("/campaigns/{bad}").int_at("campaign.reports") == 2
    expect findings(ida, [bad, good]) == ["scam", "none"]
  })
}

test "events keep their order when the server restarts with its clock set back" with scenarios {
  with_server(() => {
    ida = hire("ida", role: "analyst")
    (bad, good) = (report(ida, "evil.com"), report(ida, "mycu.org"))
    scenarios.kill()
    scenarios.move_clock(-1h)
    scenarios.start([])
    expect report_judge_and_mark(log_in("ida"), bad).all(reply => reply.status() == 201)
    expect findings(log_in("ida"), [bad, good]) == ["scam", "none"]
  })
}

fn report_judge_and_mark(analyst: TestClient, examined: Str) -> List<scenarios.Reply> {
  [
    try_report(analyst.with_header("idempotency-key", "report"), "evil.com mycu.org"),
    try_judge(analyst.with_header("idempotency-key", "verdict"), examined, "scam"),
    mark_harmless(analyst.with_header("idempotency-key", "mark"), "web", "mycu.org"),
  ]
}

test "other reporters can't tell what a detail is, if only one teller has pasted it"
    with scenarios {
  set_time_limit(120s)
  two_worlds.run(with_server, worlds => {
    (ann, bob, cat, _, _) = hire_team()
    _ = judge(log_in("boss"), report(bob, "evil.com"), "scam")
    _ = worlds.secretly_either(
      owner: ann,
      outsiders: [bob, cat, anonymous()],
      () => paste_twice(ann, "From: Mrs Smith\nevil.com smith.org 212-555-0123 (212) 555-0123"),
      () => paste_twice(ann, "evil.com"),
    )
    _ = report(cat, "evil.com")
    expect bob.get("/warnings").int_at("items.0.reports") == 4
    worlds.also_get(["/warnings?limit=1", "/reports?limit=1"])
  })
}

// The searches below treat each reporter as a customer, whose data other reporters mustn't reach.
fn set_up_reporter(name: Str) -> Customer {
  (reporter, spare) = (hire(name), log_in(name))
  _ = report(reporter, "Dear {name}, pay at evil.com/{name}")
  expect look_up(reporter, "web", "evil.com/{name}").int_at("reports") == 1
  boss = log_in("boss")
  expect mark_harmless(boss, "sender", "MyCU").status() is 200 | 201
  expect try_rule(boss, "toll-pay.top", "link").status() is 200 | 201
  Customer {
    people: [reporter],
    staff: [boss],
    staff_only: [
      "/employees/*", "/campaigns/*", "/harmless/*", "/sites/*", "/reports/:id/verdicts",
    ],
    leavers: [(spare, spare.new_request("POST", "/logout", ""))],
  }
}

test "each route keeps reporters apart, and out of the staff's routes" with scenarios {
  set_time_limit(5m)

  // A report shows its campaign, which counts other people's reports on purpose.
  access_test.run(with_server, set_up_reporter, [:shared_reply("GET /reports")])
}

test "no sequence of requests breaks a rule" (seed: request_search.Seed) with scenarios {
  request_search.run(with_server, seed, set_up_reporter)
}
