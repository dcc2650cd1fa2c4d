// Requests that arrive at the same time. These scenes hire only whom they need, since a simulation
// tries fewer orders of a longer run.
import tasks
import server/scenarios
import /src/main { with_server }
import ./steps {
  count_of, findings, hire, judge, listed, look_up, make_rule, mark_harmless, report, try_judge,
  try_report, try_rule,
}

test "of two analysts who post opposite verdicts at once, one is refused" with scenarios {
  with_server(() => {
    analysts = [hire("ida", role: "analyst"), hire("joe", role: "analyst")]
    (id, opposites) = (report(analysts[0], "evil.com"), ["scam", "legitimate"])
    statuses = simulate(
      only: [],
      () => tasks.map_index(2, i => try_judge(analysts[i], id, opposites[i]).status()),
    )
    expect statuses.sorted() == [201, 409]
  })
}

test "a lookup that races a mark never calls a harmless detail a scam" with scenarios {
  with_server(() => {
    (ann, ida) = (hire("ann"), hire("ida", role: "analyst"))
    _ = judge(ida, report(ann, "mycu.org"), "scam")
    before = look_up(ann, "web", "mycu.org").body
    replies = simulate(only: [], () => tasks.map_index(3, i => match i {
      0 => mark_harmless(ida, "web", "mycu.org")
      else => look_up(ann, "web", "mycu.org")
    }))

    after = look_up(ann, "web", "mycu.org").body
    expect replies[0].status() == 201 and before != after
    expect replies[1..].all(reply => reply.body == before or reply.body == after)
  })
}

test "reports, a verdict and a mark that arrive together give one result" with scenarios {
  with_server(() => {
    ida = hire("ida", role: "analyst")
    (bad, good) = (report(ida, "evil.com"), report(ida, "mycu.org"))
    replies = simulate(only: [], () => tasks.map_index(4, i => match i {
      0 => try_judge(ida, bad, "scam")
      1 => mark_harmless(ida, "web", "mycu.org")
      else => try_report(ida, "evil.com mycu.org")
    }))

    expect replies.all(reply => reply.status() == 201)
    expect ida.get("/campaigns/{bad}").int_at("standing.0.reports") == 3
    expect findings(ida, [bad, good]) == ["scam", "none"]
  })
}

test "rules and reports that arrive together give one result" with scenarios {
  with_server(() => {
    ida = hire("ida", role: "analyst")
    bad = report(ida, "evil.com/a mycu.org/a")
    _ = judge(ida, bad, "scam")
    harmless = make_rule(ida, "mycu.org", "harmless")
    statuses = simulate(only: [], () => tasks.map_index(5, i => match i {
      0 | 1 => try_rule(ida, "evil.com", "link").status()
      2 => ida.delete("/sites/{harmless}").status()
      3 => try_report(ida, "evil.com/b").status()
      else => try_report(ida, "mycu.org/a").status()
    }))

    expect statuses.sorted() == [200, 201, 201, 201, 204]
    expect listed(ida, "scam") == [(bad, 3)] and count_of(ida, "/sites") == 1
  })
}
