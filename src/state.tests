// These tests break each rule in `State.rules` on purpose. The routes never do, so nothing else
// would notice if a rule were weakened or removed.
import ./board { Mark, Report, SiteRule, Verdict }
import ./details { extract, tidy, tidy_site }

// Returns whether the rules let Ann make this edit, if she has this role.
fn is_allowed(before: State, role: Role, make_edit: fn(edit State)) -> Bool {
  var after = copy before, tx = saved_state.fake_tx("ann", Moment.epoch(), role: role.rank)
  make_edit(edit after)
  saved_state.run_rules(before, after, edit tx)
  tx.broken_rule is none
}

test "only an admin says where an employee works" {
  role = each(Role.all)
  expect is_allowed(State {}, role, state => state.branch_of.put("ann", "elm")) == (role == :admin)
}

fn report_by(reporter: Str) -> Report {
  Report(reporter, branch: "elm", at: Moment.epoch(), details: [])
}

fn submission_by(reporter: Str) -> Private<Submission> {
  Private(reporter, Submission { reporter_name: reporter, sender: none, message: "Pay now" })
}

fn with_reports(count: Int) -> State {
  var state = State {}
  for number in 0..count {
    state.submissions.insert(number.zero_pad(5), submission_by("ann"))
    state.board.file(number.zero_pad(5), report_by("ann"))
  }

  state
}

test "a report is never altered or removed" {
  expect not is_allowed(with_reports(1), :admin, state => state.submissions.remove("00000"))
  expect not is_allowed(with_reports(1), :admin, state => { state.board = Board() })
}

test "a report belongs to whoever filed it" {
  expect not is_allowed(State {}, :admin, state => state.board.file("a", report_by("bo")))
  expect not is_allowed(
    State {},
    :admin,
    state => state.submissions.insert("a", submission_by("bo")),
  )
}

test "an employee has at most 10,000 reports" {
  expect is_allowed(
    with_reports(9_999),
    :reporter,
    state => state.board.file("a", report_by("ann")),
  )
  expect not is_allowed(
    with_reports(10_000),
    :reporter,
    state => state.board.file("a", report_by("ann")),
  )
}

test "the quota has room for 10,000 long emails, but not for over 100 MB" {
  links = extract(List.filled_by(20, i => "https://mail.evil.com/{"a".repeat(30)}/{i}").join(" "))
  (count, size, details) = each((10_000, 5_000, links), (1_000, 100_000, extract("")))
  pasted = Submission("ann", none, "a".repeat(size))
  report = Report("ann", branch: "elm", at: Moment.epoch(), details: details)
  var full = State {}
  for number in 1..count { full.file(number.zero_pad(5), pasted, report) }
  expect is_allowed(full, :reporter, state => state.file("a", pasted, report))

  full.file("a", pasted, report)
  expect not is_allowed(full, :reporter, state => state.file("b", pasted, report))
}

fn judge(edit state: State) {
  verdict = Verdict("00000", :scam, advice: "Hang up", analyst: "ann", at: Moment.epoch())
  state.board.post_verdict("a", verdict, []) catch _ { panic("there's no other verdict") }
}

test "only an analyst posts a verdict" {
  role = each(Role.all)
  expect is_allowed(with_reports(1), role, judge) == (role != :reporter)
}

test "a verdict is never removed" {
  var judged = with_reports(1)
  unjudged = copy judged
  judge(edit judged)
  expect not is_allowed(judged, :admin, state => { state.board = copy unjudged.board })
}

test "only an analyst says what's harmless" {
  role = each(Role.all)
  mark = Mark {
    detail: tidy(:web, "mycu.org") else panic("it's an address"),
    analyst: "ann",
    at: Moment.epoch(),
  }

  expect is_allowed(State {}, role, state => state.board.mark_harmless("a", mark))
    == (role != :reporter)
}

test "only an analyst changes a site's rule" {
  (role, site) = (each(Role.all), tidy_site("evil.com") else panic("it's a host"))
  rule = SiteRule { site, effect: :link, analyst: "ann", at: Moment.epoch() }
  var state = State {}
  expect is_allowed(state, role, it => it.board.add_rule("a", rule)) == (role != :reporter)
  state.board.add_rule("a", rule)
  expect is_allowed(state, role, it => it.board.withdraw_rule("b", "a")) == (role != :reporter)
}
