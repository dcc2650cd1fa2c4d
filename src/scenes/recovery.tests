// Crashes, disk faults, restarts and the data of an earlier build.
import server/scenarios { TestClient }
import /src/main { with_server, with_stopped_server }
import ./steps {
  count_of, findings, hire, listed, log_in, mark_harmless, report, try_judge, try_report, try_rule,
}

test "whatever fails, a rule and its links are saved together" with scenarios {
  set_time_limit(120s)
  with_server(() => {
    ida = hire("ida", role: "analyst")
    for link in ["evil.com/a", "evil.com/b"] { _ = report(ida, link) }
    made = simulate(() => try_rule(ida, "evil.com", "link"))
    rules = count_of(ida, "/sites")
    if made.end is :status(201) { expect rules == 1 }
    expect count_of(ida, "/campaigns") == 2 - rules
    expect try_report(ida, "evil.com/c").int_at("campaign.reports") == 1 + 2 * rules
  })
}

test "whatever fails, what was accepted is kept, and a retry doesn't repeat it" with scenarios {
  set_time_limit(120s)
  with_server(() => {
    ida = hire("ida", role: "analyst")
    (bad, good) = (report(ida, "evil.com"), report(ida, "mycu.org"))
    replies = simulate(() => report_judge_and_mark(ida, bad))

    saved = ["/reports", "/campaigns/{bad}", "/harmless"].map(path => ida.get(path))
    for i, reply in replies {
      if reply.end is :status(201) { expect saved[i].contains(reply.text_at("id")) }
    }

    expect report_judge_and_mark(ida, bad).all(reply => reply.status() == 201)
    expect ida.get("/campaigns/{bad}").int_at("campaign.reports") == 2
    expect findings(ida, [bad, good]) == ["scam", "none"]
  })
}

test "events keep their order when the server restarts with its clock set back" with scenarios {
  with_server(() => {
    ida = hire("ida", role: "analyst")
    (bad, good) = (report(ida, "evil.com"), report(ida, "mycu.org"))
    scenarios.kill()
    scenarios.move_clock(-1h)
    scenarios.start([])
    expect report_judge_and_mark(log_in("ida"), bad).all(reply => reply.status() == 201)
    expect findings(log_in("ida"), [bad, good]) == ["scam", "none"]
  })
}

fn report_judge_and_mark(analyst: TestClient, examined: Str) -> List<scenarios.Reply> {
  [
    try_report(analyst.with_header("idempotency-key", "report"), "evil.com mycu.org"),
    try_judge(analyst.with_header("idempotency-key", "verdict"), examined, "scam"),
    mark_harmless(analyst.with_header("idempotency-key", "mark"), "web", "mycu.org"),
  ]
}

// The data folder of a build in which legitimate verdicts spread. The notice was called legitimate,
// and then the phish was filed and got that verdict.
const old_data = embed "old_data/"

test "a saved report that inherited a legitimate verdict returns to the queue" with scenarios {
  with_stopped_server(() => {
    for (name, bytes) in old_data { scenarios.write_file("data/{name}", bytes) }
    simulate(() => scenarios.start([]))

    // A real build's passwords don't work in a scene, so this needs an admin of its own.
    scenarios.start(["ADMIN_NAME=ida", "ADMIN_PASSWORD=ida password"])
    ida = log_in("ida")
    good = ida.get("/campaigns").text_at("items.0.id")
    bad = ida.get("/campaigns/{good}/reports").text_at("items.1.id")
    expect findings(ida, [good, bad]) == ["legitimate", "none"]
    expect listed(ida, "unreviewed") == [(good, 2)] and listed(ida, "legitimate").is_empty()
  })
}
