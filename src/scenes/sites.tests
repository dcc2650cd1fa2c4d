// Rules for whole sites, and the suggestions for them.
import server/scenarios { TestClient }
import /src/main { with_server }
import ./steps {
  count_of, hire, hire_team, judge, listed, log_in, make_rule, mark_harmless, report, suggested,
  try_report, try_rule, verdict_ids, withdraw_rule,
}

test "a link rule joins a site's reports, old and new, until it's withdrawn" with scenarios {
  with_server(() => {
    (ann, bob, cat, dan, ida) = hire_team()
    reports = [
      report(ann, "Pay at https://toll-pay.top/a1"),
      report(bob, "https://ny.toll-pay.top/b2"),
      report(cat, "https://toll-pay.top:8443/c3"),
      report(dan, "https://mytoll-pay.top/a1 or https://toll-pay.top.example.com/a1"),
    ]
    verdict = judge(ida, reports[0], "scam")
    expect suggested(ida) == [("toll-pay[.]top", 3, 3)]

    made = try_rule(ida, "hxxps://WWW.Toll-Pay[.]top/", "link")
    expect made.status() == 201 and made.text_at("site") == "toll-pay[.]top"
    expect verdict_ids(ida, reports) == [verdict, verdict, verdict, "none"]
    expect listed(ida, "scam") == [(reports[0], 3)]
    expect listed(ida, "unreviewed") == [(reports[3], 1)]
    expect suggested(ida).is_empty() and count_of(dan, "/warnings") == 1
    expect dan.get("/warnings").json_at("items.0.shared_details")
      == `[{"kind":"site","value":"toll-pay[.]top","reports":3}]`

    later = try_report(dan, "toll-pay.top/d4")
    expect later.text_at("verdict.id") == verdict and later.int_at("details.size") == 1

    withdraw_rule(ida, made.text_at("id"))
    expect count_of(ida, "/campaigns") == 5 and count_of(dan, "/warnings") == 0
    expect verdict_ids(ida, reports + [later.text_at("id")])
      == [verdict, "none", "none", "none", "none"]
  })
}

test "a link rule can start a dispute, and withdrawing it undoes an overruling" with scenarios {
  with_server(() => {
    (ann, bob, cat, _, ida) = hire_team()
    (bad, good) = (report(ann, "toll-pay.top/a1"), report(bob, "toll-pay.top/b2"))
    (first, second) = (judge(ida, bad, "scam"), judge(ida, good, "legitimate"))
    reports = [bad, good, report(cat, "toll-pay.top/c3")]
    rule = make_rule(ida, "toll-pay.top", "link")
    expect listed(ida, "disputed") == [(bad, 3)]
    expect verdict_ids(ida, reports) == [first, second, "none"]

    third = judge(ida, reports[2], "scam", overrules: [second])
    expect verdict_ids(ida, reports) == [third, third, third] and count_of(ann, "/warnings") == 1

    withdraw_rule(ida, rule)
    expect verdict_ids(ida, reports) == [first, second, third] and count_of(ann, "/warnings") == 0
  })
}

test "a link rule doesn't spread a legitimate verdict" with scenarios {
  with_server(() => {
    (ann, bob, cat, _, ida) = hire_team()
    (bad, good) = (report(ann, "toll-pay.top/a1"), report(bob, "toll-pay.top/b2"))
    cleared = judge(ida, good, "legitimate")
    reports = [bad, good, report(cat, "toll-pay.top/c3")]
    _ = make_rule(ida, "toll-pay.top", "link")
    expect listed(ida, "unreviewed") == [(bad, 3)]
    expect verdict_ids(ida, reports) == ["none", cleared, "none"]
  })
}

test "a harmless rule splits a campaign, and withdrawing it can start a dispute" with scenarios {
  with_server(() => {
    (ann, bob, cat, dan, ida) = hire_team()
    reports = [
      report(ann, "evil.com/a mycu.org/privacy"),
      report(bob, "mycu.org/privacy help.mycu.org/faq"),
      report(cat, "help.mycu.org/faq"),
    ]
    first = judge(ida, reports[0], "scam")
    expect verdict_ids(ida, reports) == [first, first, first] and count_of(dan, "/warnings") == 1

    rule = make_rule(ida, "mycu.org", "harmless")
    expect count_of(ida, "/campaigns") == 3 and count_of(dan, "/warnings") == 0
    expect verdict_ids(ida, reports) == [first, "none", "none"]
    expect reports.map(id => harmless_flags(ida, id)) == [[false, true], [true, true], [true]]
    expect count_of(ida, "/harmless") == 0 and suggested(ida).is_empty()

    second = judge(ida, reports[2], "legitimate")
    withdraw_rule(ida, rule)
    expect listed(ida, "disputed") == [(reports[0], 3)]
    expect verdict_ids(ida, reports) == [first, "none", second]
  })
}

test "a rule for a www. host covers its whole domain" with scenarios {
  with_server(() => {
    (ann, _, _, _, ida) = hire_team()
    expect try_rule(ida, "www.weebly.com", "harmless").text_at("site") == "weebly[.]com"
    expect harmless_flags(ann, report(ann, "evil.weebly.com/a")) == [true]
  })
}

fn harmless_flags(viewer: TestClient, report_id: Str) -> List<Bool> {
  reply = viewer.get("/reports/{report_id}")
  List.filled_by(
    reply.int_at("details.size"),
    i => reply.json_at("details.{i}.is_harmless") == "true",
  )
}

test "a harmless address links nothing until its last mark or rule is withdrawn" with scenarios {
  with_server(() => {
    (ann, bob, cat, dan, ida) = hire_team()
    _ = make_rule(ida, "host.com", "link")
    rule = make_rule(ida, "docs.host.com", "harmless")
    _ = mark_harmless(ida, "web", "host.com/terms")
    reports = [
      report(ann, "host.com/a"),
      report(bob, "x.host.com/b"),
      report(cat, "docs.host.com/c"),
      report(dan, "host.com/terms"),
    ]
    apart = [(copy reports[3], 1), (copy reports[2], 1), (copy reports[0], 2)]
    expect listed(ida, "unreviewed") == apart
    expect ida.get("/campaigns/{reports[0]}").json_at("shared_details")
      == `[{"kind":"site","value":"host[.]com","reports":2}]`

    mark = mark_harmless(ida, "web", "docs.host.com/c")
    expect mark.status() == 201 and count_of(ida, "/harmless") == 2
    paths = ["/sites/{rule}", "/harmless/{mark.text_at("id")}"]
    first = each(0, 1)
    expect ida.delete(paths[first]).status() == 204 and listed(ida, "unreviewed") == apart
    expect ida.delete(paths[1 - first]).status() == 204
    expect listed(ida, "unreviewed") == [(reports[3], 1), (reports[0], 3)]
  })
}

test "domains in several campaigns are suggested, unless they're separate" with scenarios {
  with_server(() => {
    ida = hire("ida", role: "analyst")
    links = "bit.ly/a bit.ly/b bit.ly/c a.evil.co.uk/1 b.evil.co.uk/2 good.co.uk/3"
    for link in "{links} http://192.0.2.7/a http://192.0.2.7/b".words() { _ = report(ida, link) }
    all = suggested(ida)
    expect all == [("bit[.]ly", 3, 3), ("192[.]0[.]2[.]7", 2, 2), ("evil[.]co[.]uk", 2, 2)]

    rule = make_rule(ida, "bit.ly", "separate")
    _ = make_rule(ida, "2.7", "link")
    expect suggested(ida) == all[1..] and count_of(ida, "/campaigns") == 8
    expect try_report(ida, "bit.ly/a").int_at("campaign.reports") == 2

    withdraw_rule(ida, rule)
    expect suggested(ida)[0] == ("bit[.]ly", 3, 4)
  })
}

test "a site has one rule, which only analysts can make, list or withdraw" with scenarios {
  with_server(() => {
    (ann, _, _, _, ida) = hire_team()
    for site in ["top", "evil.com/a", "evil.com:8443"] {
      expect try_rule(ida, site, "link").status() == 400
    }

    made = try_rule(ida, "evil.com", "link")
    expect made.status() == 201 and made.text_at("site") == "evil[.]com"
    expect made.text_at("rule") == "link" and made.text_at("made_at").starts_with("2027-")
    expect made.text_at("analyst") == ida.get("/me").text_at("id")
    repeated = try_rule(log_in("boss"), "https://www.EVIL.com", "link")
    expect repeated.status() == 200 and repeated.body == made.body
    expect try_rule(ida, "evil.com", "harmless").status() == 409

    id = made.text_at("id")
    refused = [
      try_rule(ann, "a.com", "link"),
      ann.get("/sites"),
      ann.get("/sites/suggestions"),
      ann.delete("/sites/{id}"),
    ]
    expect refused.all(reply => reply.status() == 403)
    expect ida.delete("/sites/unknown").status() == 404

    withdraw_rule(ida, id)
    expect ida.delete("/sites/{id}").status() == 404
    expect make_rule(ida, "evil.com", "link") != id
  })
}

test "rules come in pages, oldest first, and a retry doesn't make one again" with scenarios {
  with_server(() => {
    ida = hire("ida", role: "analyst")
    retrying = ida.with_header("idempotency-key", "rule")
    ids = [make_rule(retrying, "c.com", "link")]
      + ["b.com", "a.com"].map(it => make_rule(ida, it, "link"))
    first = ida.get("/sites?limit=2")
    second = ida.get("/sites?limit=2&from={first.text_at("next")}")
    expect first.text_at("items.0.id") == ids[0] and first.text_at("items.1.id") == ids[1]
    expect second.text_at("items.0.id") == ids[2] and second.json_at("next") == "null"

    withdraw_rule(ida, ids[0])
    expect make_rule(retrying, "c.com", "link") == ids[0] and count_of(ida, "/sites") == 2
  })
}
