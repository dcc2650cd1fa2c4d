fn lone(id: Str, finding: Finding? = none) -> Group {
  ruling = finding.map(found => Ruling { verdict: "verdict-{id}", finding: found })
  Group { ..Group.of_report(id, "branch-{id}"), ruling }
}

test "campaigns that agree become one group, with the newest verdict" {
  joined = join([lone("b", :scam), lone("c"), lone("a", :scam)])
  expect joined.groups.map(group => group.ruling?.verdict) == ["verdict-b"]
  expect joined.id() == "a" and joined.last_report() == "c"
  expect joined.reports() == 3 and joined.branches().size == 3
}

test "in a dispute, reports with no verdict wait together" {
  disputed = join([lone("c"), lone("a", :scam), lone("b", :legitimate)])
  grown = join(disputed.groups + [lone("d")])
  expect grown.status() == :disputed
  expect grown.groups[..2] == [lone("a", :scam), lone("b", :legitimate)]
  expect grown.groups[2..] is [Group { ruling: none, reports: 2, .. }]
}

test "joined legitimate campaigns are legitimate until a report with no verdict comes" {
  joined = join([lone("a", :legitimate), lone("b", :legitimate)])
  expect joined.groups == [lone("a", :legitimate), lone("b", :legitimate)]
  expect joined.status() == :legitimate
  expect join(joined.groups + [lone("c")]).status() == :unreviewed
}
