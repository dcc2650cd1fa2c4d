// Whom a verdict reaches, and what happens when opposite ones meet.
import json
import server/scenarios
import /src/main { with_server }
import ./steps {
  count_of, findings, hire, hire_team, judge, listed, mark_harmless, report, standing, try_judge,
  try_report, verdict_ids,
}

test "a verdict reaches everyone in the campaign, including those who report it later"
    with scenarios {
  with_server(() => {
    (ann, bob, _, _, ida) = hire_team()
    (examined, linked, other) =
      (report(ann, "evil.com"), report(bob, "evil.com"), report(bob, "other.com"))
    _ = judge(ida, examined, "scam")
    expect findings(bob, [linked, other]) == ["scam", "none"]
    expect try_report(bob, "evil.com").text_at("verdict.advice") == "About evil[.]com: scam"
    expect try_judge(ida, "missing", "scam").status() == 404
  })
}

const notice = `{"sender":"MyCU","message":"Your statement is ready at https://mycu.org"}`
const phish = `{"sender":"MyCU","message":"Locked! Go to https://mycu-help.top/fix"}`

test "a phish that shares a real notice's sender waits for an analyst" with scenarios {
  with_server(() => {
    (ann, bob, _, _, ida) = hire_team()
    good = ann.post("/reports", notice).text_at("id")
    cleared = judge(ida, good, "legitimate")
    filed = bob.post("/reports", phish)
    bad = filed.text_at("id")
    expect filed.json_at("verdict") == "null" and verdict_ids(ann, [good]) == [cleared]
    expect listed(ida, "unreviewed") == [(good, 2)] and listed(ida, "legitimate").is_empty()
    expect standing(ida, bad) == [(cleared, 1)]
    expect try_judge(ida, bad, "scam").status() == 409

    _ = mark_harmless(ida, "sender", "MyCU")
    expect listed(ida, "legitimate") == [(good, 1)] and standing(ida, good) == [(cleared, 1)]
    expect listed(ida, "unreviewed") == [(bad, 1)] and standing(ida, bad).is_empty()
  })
}

test "a join doesn't clear an earlier report, but a scam verdict reaches it" with scenarios {
  with_server(() => {
    (ann, bob, cat, dan, ida) = hire_team()
    bad = report(bob, "Go to mycu-help.top/fix")
    good = ann.post("/reports", notice).text_at("id")
    cleared = judge(ida, good, "legitimate")
    reports = [bad, good, report(cat, "mycu.org or mycu-help.top/fix")]
    expect listed(ida, "unreviewed") == [(bad, 3)]
    expect verdict_ids(ida, reports) == ["none", cleared, "none"]

    condemned = judge(ida, bad, "scam", overrules: [cleared])
    expect verdict_ids(ida, reports) == [condemned, condemned, condemned]
    expect try_report(dan, "See mycu.org").text_at("verdict.id") == condemned
  })
}

test "when legitimate campaigns join, each report keeps its own verdict" with scenarios {
  with_server(() => {
    (ann, bob, cat, _, ida) = hire_team()
    site = ann.post("/reports", notice).text_at("id")
    first = judge(ida, site, "legitimate")
    call = report(bob, "Call 800-555-0100")
    second = judge(ida, call, "legitimate")
    reports = [site, call, report(cat, "mycu.org or 800-555-0100")]
    expect listed(ida, "unreviewed") == [(site, 3)]
    expect verdict_ids(ida, reports) == [first, second, "none"]
    expect standing(ida, site) == [(first, 1), (second, 1)]

    third = judge(ida, reports[2], "legitimate")
    expect verdict_ids(ida, reports) == [third, third, third]
    expect listed(ida, "legitimate") == [(site, 3)]
  })
}

test "withdrawing a mark doesn't carry a legitimate verdict further" with scenarios {
  with_server(() => {
    (ann, bob, _, _, ida) = hire_team()
    mark = mark_harmless(ida, "sender", "MyCU").text_at("id")
    good = ann.post("/reports", notice).text_at("id")
    bad = bob.post("/reports", phish).text_at("id")
    cleared = judge(ida, good, "legitimate")
    status = each("unreviewed", "disputed")
    had = if status == "disputed" { judge(ida, bad, "scam") } else { "none" }

    expect ida.delete("/harmless/{mark}").status() == 204
    expect listed(ida, status) == [(good, 2)]
    expect verdict_ids(ida, [good, bad]) == [cleared, had]
  })
}

test "a verdict and a mark each name the analyst who made them" with scenarios {
  with_server(() => {
    (ida, joe) = (hire("ida", role: "analyst"), hire("joe", role: "analyst"))
    id = report(joe, "evil.com mycu.org")
    _ = judge(ida, id, "scam")
    _ = mark_harmless(ida, "web", "mycu.org")
    author = ida.get("/me").text_at("id")
    expect joe.get("/campaigns/{id}").text_at("standing.0.analyst") == author
    expect joe.get("/harmless").text_at("items.0.analyst") == author
  })
}

test "opposite verdicts wait for an analyst, and neither spreads meanwhile" with scenarios {
  with_server(() => {
    (ann, _, _, _, ida) = hire_team()
    (bad, good) = (report(ann, "evil.com"), report(ann, "survey.com"))
    _ = judge(ida, bad, "scam")
    cleared = judge(ida, good, "legitimate")
    reports = [bad, good, report(ann, "evil.com survey.com"), report(ann, "survey.com")]
    expect findings(ann, reports) == ["scam", "legitimate", "none", "none"]
    expect ida.get("/campaigns?status=disputed").text_at("items.0.id") == bad
    expect ida.get("/campaigns/{bad}").text_at("standing.1.verdict.id") == cleared

    expect try_judge(ida, bad, "scam").text_at("error") == "opposite_verdict"
    _ = judge(ida, bad, "scam", overrules: [cleared])
    expect findings(ann, reports) == ["scam", "scam", "scam", "scam"]
    expect count_of(ida, "/campaigns?status=disputed") == 0
  })
}

test "advice has at most 10,000 bytes, and isn't blank" with scenarios {
  with_server(() => {
    (ann, _, _, _, ida) = hire_team()
    path = "/reports/{report(ann, "evil.com")}/verdicts"
    statuses = ["a".repeat(10_000), "a".repeat(10_001), " "].map(advice => {
      ida.post(path, json.object().put("finding", "scam").put("advice", advice).finish()).status()
    })

    expect statuses == [201, 400, 400]
  })
}
