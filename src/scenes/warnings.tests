// When every branch is warned, and what a warning shows.
import json
import server/scenarios
import /src/main { with_server }
import ./steps { count_of, hire_team, judge, log_in, report, try_report }

test "every branch is warned once a confirmed scam has reached three" with scenarios {
  with_server(() => {
    (ann, bob, cat, dan, ida) = hire_team()
    for teller in [ann, bob, cat] { _ = report(teller, "unreviewed.com") }
    for teller in [ann, bob, cat] { _ = judge(ida, report(teller, "survey.com"), "legitimate") }
    _ = judge(ida, report(ann, "Mrs Smith, 212-555-0123, go to evil.com"), "scam")
    for teller in [ann, bob, bob] { _ = report(teller, "evil.com") }
    expect count_of(dan, "/warnings") == 0

    _ = report(cat, "evil.com")
    warned = dan.get("/warnings")
    expect warned.int_at("items.size") == 1 and not warned.contains("Smith")
    expect warned.json_at("items.0.branches") == `["elm","oak","pine"]`
    expect warned.json_at("items.0.shared_details")
      == `[{"kind":"web","value":"evil[.]com","reports":5}]`

    // A dispute neither takes the warning down nor widens it.
    _ = report(dan, "evil.com survey.com")
    disputed = dan.get("/warnings")
    expect disputed.json_at("items.0.is_disputed") == "true"
    expect disputed.json_at("items.0.branches") == `["elm","oak","pine"]`
  })
}

test "a report counts for the branch where its reporter worked when they filed it" with scenarios {
  with_server(() => {
    (ann, _, _, dan, ida) = hire_team()
    path = "/employees/{ann.get("/me").text_at("id")}"
    var last = try_report(ann, "evil.com/a")
    for branch in ["oak", "pine"] {
      scenarios.wait(1m)
      expect log_in("boss").patch(path, json.object().put("branch", branch).finish()).status()
        == 200
      last = try_report(ann, "evil.com/a")
    }

    _ = judge(ida, last.text_at("id"), "scam")
    warned = dan.get("/warnings")
    expect warned.int_at("items.size") == 1 and warned.int_at("items.0.reports") == 3
    expect warned.json_at("items.0.branches") == `["elm","oak","pine"]`
    expect warned.json_at("items.0.shared_details") == "[]"
    expect warned.text_at("items.0.last_reported_at") == last.text_at("reported_at")
  })
}

test "the scam that was reported last comes first, and a dispute's warnings share a page"
    with scenarios {
  with_server(() => {
    (ann, bob, cat, dan, ida) = hire_team()
    first = judge(ida, [ann, bob, cat].map(teller => report(teller, "one.com"))[0], "scam")
    second = judge(ida, [ann, bob, cat].map(teller => report(teller, "two.com"))[0], "scam")
    expect warnings_in(dan.get("/warnings")) == [(second, 3), (first, 3)]

    _ = report(dan, "one.com")
    expect warnings_in(dan.get("/warnings")) == [(first, 4), (second, 3)]

    _ = judge(ida, report(dan, "mycu.org"), "legitimate")
    _ = report(dan, "one.com two.com mycu.org")
    page = dan.get("/warnings?limit=1")
    expect warnings_in(page) == [(first, 4), (second, 3)] and page.json_at("next") == "null"
    for i in 0..2 { expect page.json_at("items.{i}.is_disputed") == "true" }
  })
}

// Each warning's verdict, and how many reports have it.
fn warnings_in(reply: scenarios.Reply) -> List<(Text, Int)> {
  List.filled_by(reply.int_at("items.size"), i => {
    (reply.text_at("items.{i}.verdict.id"), reply.int_at("items.{i}.reports"))
  })
}
