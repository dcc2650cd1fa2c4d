// Marking a detail as harmless, and withdrawing the mark.
import server/scenarios
import /src/main { with_server }
import ./steps {
  count_of, findings, hire, hire_team, judge, listed, mark_harmless, report, try_report,
  verdict_ids,
}

test "a harmless detail takes back the verdict and the warning that it spread" with scenarios {
  with_server(() => {
    (_, bob, cat, _, ida) = hire_team()
    reports = [report(cat, "mycu.org"), report(bob, "evil.com mycu.org"), report(ida, "evil.com")]
    _ = judge(ida, reports[1], "scam")
    expect count_of(cat, "/warnings") == 1

    expect mark_harmless(ida, "web", "https://www.MyCU[.]org/").status() == 201
    expect findings(ida, reports) == ["none", "scam", "scam"]
    expect count_of(cat, "/warnings") == 0
    later = try_report(cat, "mycu.org")
    expect later.int_at("campaign.reports") == 1
      and later.json_at("details.0.is_harmless") == "true"

    expect mark_harmless(ida, "web", "mycu.org").status() == 200
    expect mark_harmless(ida, "phone", "mycu.org").status() == 400
    expect count_of(ida, "/harmless") == 1
  })
}

test "a split ends a dispute, and withdrawing the mark starts it again" with scenarios {
  with_server(() => {
    ida = hire("ida", role: "analyst")
    mark = mark_harmless(ida, "sender", "MyCU").text_at("id")
    reports = [report(ida, "From: MyCU\nevil.com"), report(ida, "From: MyCU\nsurvey.com")]
    _ = judge(ida, reports[0], "scam")
    cleared = judge(ida, reports[1], "legitimate")

    expect ida.delete("/harmless/{mark}").status() == 204
    expect ida.delete("/harmless/{mark}").status() == 404
    expect count_of(ida, "/campaigns?status=disputed") == 1

    // Even a verdict that was overruled comes back, since only the link let that happen.
    if each(false, true) { _ = judge(ida, reports[0], "scam", overrules: [cleared]) }
    _ = mark_harmless(ida, "sender", "MyCU")
    expect count_of(ida, "/campaigns?status=disputed") == 0
    expect findings(ida, reports) == ["scam", "legitimate"]
  })
}

test "withdrawing a mark doesn't bring back an overruling" with scenarios {
  with_server(() => {
    (ann, bob, cat, dan, ida) = hire_team()
    reports = [ann, bob, cat].map(teller => report(teller, "sale.com"))
    cleared = judge(ida, reports[0], "legitimate")
    condemned = judge(ida, reports[1], "scam", overrules: [cleared])
    expect count_of(dan, "/warnings") == 1

    mark = mark_harmless(ida, "web", "sale.com").text_at("id")
    expect ida.delete("/harmless/{mark}").status() == 204
    expect count_of(ida, "/campaigns") == 1 and listed(ida, "disputed") == [(reports[0], 3)]
    expect count_of(dan, "/warnings") == 0
    expect verdict_ids(ida, reports) == [cleared, condemned, "none"]
  })
}
