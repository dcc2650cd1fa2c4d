// Asking about a detail without filing a report.
import server/scenarios { anonymous }
import /src/main { with_server }
import ./steps {
  count_of, hire, hire_team, judge, log_in, look_up, looked_up, make_rule, mark_harmless, report,
  withdraw_rule,
}

test "a lookup gives a number's count and verdict, and changes nothing" with scenarios {
  with_server(() => {
    (ann, bob, cat, _, ida) = hire_team()
    first = report(ann, "Call (800) 555-0100")
    _ = report(bob, "Ring 800.555.0100")
    expect look_up(cat, "phone", "1-800-555-0100").body
      == `{"detail":{"kind":"phone","value":"+18005550100","is_harmless":false},`
        + `"reports":2,"verdict":null}`

    verdict = judge(ida, first, "scam")
    if each(false, true) {
      scenarios.kill()
      scenarios.start([])
    }

    expect looked_up(cat, "phone", "1-800-555-0100") == (2, verdict)
    shown = ann.get("/reports/{first}")
    expect look_up(cat, "phone", "1-800-555-0100").json_at("verdict") == shown.json_at("verdict")
    expect shown.int_at("campaign.reports") == 2
    expect shown.json_at("campaign.branches") == `["elm","oak"]`
    expect count_of(cat, "/reports") == 0 and count_of(cat, "/warnings") == 0
  })
}

test "a lookup counts only the reports with its detail, and gives their newest verdict"
    with scenarios {
  with_server(() => {
    (ann, bob, cat, dan, ida) = hire_team()
    ids = [ann, bob].map(teller => report(teller, "evil.com/a 800-555-0100"))
    _ = report(cat, "800-555-0100")
    (first, link) = (judge(ida, ids[0], "scam"), "hxxps://WWW.Evil[.]com/a?id=7")
    expect look_up(dan, "web", link).text_at("detail.value") == "evil[.]com/a"
    expect looked_up(dan, "web", link) == (2, first)
    expect looked_up(dan, "phone", "800-555-0100") == (3, first)
    expect looked_up(dan, "web", "evil.com/b") == (0, "none")

    second = judge(ida, ids[0], "scam")
    expect looked_up(dan, "web", "evil.com/a") == (2, second)
    expect looked_up(dan, "phone", "800-555-0100") == (3, second)

    _ = judge(ida, ids[1], "legitimate", overrules: [second])
    for asker in [ann, dan, ida] { expect looked_up(asker, "web", "evil.com/a") == (2, "none") }
  })
}

test "a lookup of a harmless detail matches nothing" with scenarios {
  with_server(() => {
    (ann, bob, cat, dan, ida) = hire_team()
    ids = [ann, bob].map(teller => report(teller, "evil.com/a 800-555-0100"))
    _ = report(cat, "800-555-0100")
    verdict = judge(ida, ids[0], "scam")
    _ = mark_harmless(ida, "phone", "800-555-0100")
    expect look_up(dan, "phone", "800-555-0100").json_at("detail.is_harmless") == "true"
    expect looked_up(dan, "phone", "800-555-0100") == (0, "none")
    expect looked_up(dan, "web", "evil.com/a") == (2, verdict)

    _ = make_rule(ida, "evil.com", "harmless")
    expect look_up(dan, "web", "evil.com/a").json_at("detail.is_harmless") == "true"
    expect looked_up(dan, "web", "evil.com/a") == (0, "none")
  })
}

test "a lookup finds a linked site's reports by an address that nobody reported" with scenarios {
  with_server(() => {
    (ann, bob, cat, _, ida) = hire_team()
    rule = make_rule(ida, "toll-pay.top", "link")
    first = report(ann, "toll-pay.top/a1 toll-pay.top/a2")
    _ = report(bob, "ny.toll-pay.top/b2")
    verdict = judge(ida, first, "scam")
    expect look_up(cat, "web", "https://toll-pay.top/zz").text_at("detail.value")
      == "toll-pay[.]top/zz"
    expect looked_up(cat, "web", "https://toll-pay.top/zz") == (2, verdict)
    expect looked_up(cat, "web", "toll-pay.top/a1") == (2, verdict)
    expect looked_up(cat, "web", "mytoll-pay.top/zz") == (0, "none")

    _ = mark_harmless(ida, "web", "toll-pay.top/zz")
    expect looked_up(cat, "web", "toll-pay.top/zz") == (0, "none")
    expect looked_up(cat, "web", "toll-pay.top/yy") == (2, verdict)

    withdraw_rule(ida, rule)
    expect looked_up(cat, "web", "toll-pay.top/yy") == (0, "none")
  })
}

test "every role can look up a sender" with scenarios {
  with_server(() => {
    (ann, bob, cat, _, ida) = hire_team()
    pasted = `{"message":"Hello","sender":"MyCU Alerts"}`
    ids = [ann, bob].map(teller => teller.post("/reports", pasted).text_at("id"))
    verdict = judge(ida, ids[0], "scam")
    for asker in [cat, ida, log_in("boss")] {
      expect look_up(asker, "sender", "MYCU-alerts").text_at("detail.value") == "mycu alerts"
      expect looked_up(asker, "sender", "MYCU-alerts") == (2, verdict)
    }
  })
}

test "in a dispute, a lookup gives a verdict only to those who have it" with scenarios {
  with_server(() => {
    (ann, bob, cat, dan, ida) = hire_team()
    ids = [report(ann, "a.com/1"), report(bob, "a.com/2"), report(cat, "a.com/3")]
    (first, second) = (judge(ida, ids[0], "scam"), judge(ida, ids[1], "scam"))
    cleared = judge(ida, ids[2], "legitimate")
    _ = report(bob, "a.com/1")
    _ = make_rule(ida, "a.com", "link")
    expect looked_up(ann, "web", "a.com/1") == (4, first)
    expect looked_up(bob, "web", "a.com/1") == (4, second)
    for asker in [cat, dan, ida] { expect looked_up(asker, "web", "a.com/1") == (4, "none") }

    settled = judge(ida, ids[0], "scam", overrules: [cleared])
    expect looked_up(dan, "web", "a.com/1") == (4, settled)
  })
}

test "a lookup needs a token, and refuses what a mark would" with scenarios {
  with_server(() => {
    (ann, boss) = (hire("ann"), log_in("boss"))
    expect look_up(anonymous(), "phone", "800-555-0100").status() == 401
    refused: List<(Text, Text)> = [
      ("site", "evil.com"),
      ("phone", "555-0100"),
      ("phone", "800-555-0100 or 800-555-0101"),
      ("sender", "Unknown"),
      ("sender", "a".repeat(10_001)),
    ]
    for (kind, value) in refused {
      reply = look_up(ann, kind, value)
      expect reply.status() == 400 and reply.body == mark_harmless(boss, kind, value).body
    }

    expect look_up(ann, "sender", "a".repeat(10_000)).status() == 200
  })
}
