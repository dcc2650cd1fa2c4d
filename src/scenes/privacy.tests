// What just one teller has pasted stays hidden from other reporters.
import server/scenarios { anonymous }
import server/two_worlds
import /src/main { with_server }
import ./steps { hire_team, judge, log_in, look_up, make_rule, paste_twice, report }

test "a message that one teller pastes twice doesn't put its member in a warning" with scenarios {
  with_server(() => {
    (_, bob, cat, _, ida) = hire_team()
    for _ in 0..2 {
      _ = report(cat, "From: Mrs Smith\nI'm on 212-555-0123. Is evil.com real?")
    }

    id = report(bob, "evil.com")
    _ = judge(ida, report(ida, "evil.com"), "scam")
    expect bob.get("/warnings").json_at("items.0.shared_details")
      == `[{"kind":"web","value":"evil[.]com","reports":4}]`

    // An analyst still sees all that links the reports.
    expect ida.get("/campaigns/{id}").int_at("shared_details.size") == 3
  })
}

test "a warning doesn't show a site that just one teller reported" with scenarios {
  with_server(() => {
    (ann, bob, cat, dan, ida) = hire_team()
    _ = make_rule(ida, "toll-pay.top", "link")
    id = report(ann, "toll-pay.top/a1 toll-pay.top/a2 800-555-0100")
    _ = report(ann, "toll-pay.top/a3")
    for teller in [bob, cat] { _ = report(teller, "Call 800-555-0100") }
    _ = judge(ida, id, "scam")

    number = `{"kind":"phone","value":"+18005550100","reports":3}`
    site = `{"kind":"site","value":"toll-pay[.]top","reports":*}`
    shown = ida.get("/campaigns/{id}")
    expect shown.int_at("campaign.reports") == 4
    expect shown.json_at("shared_details") == "[{number},{site.replace("*", "2")}]"
    expect bob.get("/warnings").json_at("items.0.shared_details") == "[{number}]"

    _ = report(dan, "toll-pay.top/d4")
    expect bob.get("/warnings").json_at("items.0.shared_details")
      == "[{number},{site.replace("*", "3")}]"
  })
}

test "a lookup doesn't tell other reporters what just one teller has pasted" with scenarios {
  with_server(() => {
    (ann, bob, cat, _, ida) = hire_team()
    _ = make_rule(ida, "toll-pay.top", "link")
    (kind, value) =
      each(("phone", "212-555-0123"), ("sender", "Mrs Smith"), ("web", "toll-pay.top/zz"))
    unreported = look_up(cat, kind, value)
    expect unreported.status() == 200 and unreported.int_at("reports") == 0

    message = "From: Mrs Smith\nI'm on 212-555-0123. Are evil.com and toll-pay.top/a1 real?"
    _ = paste_twice(ann, message)
    _ = judge(ida, report(bob, "evil.com"), "scam")
    for other in [bob, cat] { expect look_up(other, kind, value).body == unreported.body }
    for asker in [ann, ida, log_in("boss")] {
      expect look_up(asker, kind, value).int_at("reports") == 2
    }

    _ = report(bob, message)
    expect look_up(cat, kind, value).int_at("reports") == 3
  })
}

test "other reporters can't tell what a detail is, if only one teller has pasted it"
    with scenarios {
  set_time_limit(120s)
  two_worlds.run(with_server, worlds => {
    (ann, bob, cat, _, _) = hire_team()
    _ = judge(log_in("boss"), report(bob, "evil.com"), "scam")
    _ = worlds.secretly_either(
      owner: ann,
      outsiders: [bob, cat, anonymous()],
      () => paste_twice(ann, "From: Mrs Smith\nevil.com smith.org 212-555-0123 (212) 555-0123"),
      () => paste_twice(ann, "evil.com"),
    )
    _ = report(cat, "evil.com")
    expect bob.get("/warnings").int_at("items.0.reports") == 4
    worlds.also_get(["/warnings?limit=1", "/reports?limit=1"])
  })
}
