// The stored data, and the rules that every change to it has to pass.
import server/private_rows { Private }
import server/rules
import server/saved_state { Tx }
import server/store
import ./board { Board, Report }
import ./defang { defang, Defanged }
import ./roles { Branch, Role }

// What a reporter sent, exactly as they sent it. Other modules can only read it defanged.
pub type Submission { pub reporter_name: Text, sender: Text?, message: Text }
pub Submission is store.Row

pub fn Submission.new(reporter_name: Str, take sender: Text?, message: Str) -> Submission {
  Submission { reporter_name, sender, message }
}

pub fn Submission.shown_sender(self) -> Defanged? { @sender.map(sender => defang(sender)) }
pub fn Submission.shown_message(self) -> Defanged { defang(@message) }

pub type State {
  pub branch_of: store.Table<Text, Branch> = store.Table(),                          // by employee
  pub readonly submissions: store.Table<Text, Private<Submission>> = store.Table(),  // by report
  bytes_filed: store.Table<Text, Int> = store.Table(),                               // by employee
  pub board: Board = Board(),
  may_have_inherited_legitimate: Bool = true,
}

pub State is store.Tables

// The only way to save a message, so that each one counts toward its reporter's quota.
pub inline fn State.file(edit self, id: Str, take submission: Submission, take report: Report) {
  bytes = submission.message.size + (submission.sender?.size else 0) + report.stored_bytes()
  @bytes_filed.put(report.reporter, @bytes_filed_by(report.reporter) + bytes)
  @submissions.insert(id, Private(report.reporter, submission))
  @board.file(id, report)
}

fn State.bytes_filed_by(self, employee: Str) -> Int { @bytes_filed.get(employee) else 0 }

pub const database = saved_state.Database<State>.new()

// Earlier builds let a report inherit a legitimate verdict. This makes a change for each campaign,
// since one for them all could be too large, and starts over if it's interrupted.
pub fn drop_inherited_legitimate_verdicts() {
  if not database.state().may_have_inherited_legitimate { return }
  for id in database.state().board.campaigns_with_legitimate_verdicts() {
    database.change(rules.no_caller(), (state, _) => state.board.replay_campaign_of(id))
  }

  database.change(rules.no_caller(), (state, _) => state.may_have_inherited_legitimate = false)
}

const max_reports_each = 10_000
const max_bytes_each = 100_000_000

pub State is saved_state.Stored {
  keeps_members = true

  fn rules(before: State, after: State, edit tx: Tx) {
    // A new table won't compile until it's listed here.
    State { branch_of, submissions, bytes_filed: _, board, may_have_inherited_legitimate: _ } =
      after

    placed_by_admin =
      branch_of.all_changes(before.branch_of, (_, _, _) => tx.role >= Role.admin.rank)
    tx.guard_rule("only an admin says where an employee works", placed_by_admin)

    reports_stay = board.reports.all_old_rows(before.board.reports, _ => false)
      and submissions.all_old_rows(before.submissions, _ => false)
    kept_reports_stay = tx.keeps_rule("a report is never altered or removed", reports_stay)
    proved require kept_reports_stay

    true_reporter = board.reports.all_new_values(
      before.board.reports,
      it => it.reporter,
      id => id == tx.user_id,
    ) and submissions.all_new_values(before.submissions, it => it.owner, id => id == tx.user_id)
    kept_true_reporter = tx.keeps_rule("a report belongs to whoever filed it", true_reporter)
    proved require kept_true_reporter

    verdicts_stay = board.verdicts.all_old_rows(before.board.verdicts, _ => false)
    kept_verdicts_stay = tx.keeps_rule("a verdict is never altered or removed", verdicts_stay)
    proved require kept_verdicts_stay

    is_analyst = tx.role >= Role.analyst.rank
    judged_by_analyst = board.verdicts.all_changes(before.board.verdicts, (_, _, _) => is_analyst)
    tx.guard_rule("only an analyst posts a verdict", judged_by_analyst)

    marked_by_analyst = board.marks.all_changes(before.board.marks, (_, _, _) => is_analyst)
    tx.guard_rule("only an analyst says what's harmless", marked_by_analyst)

    ruled_by_analyst =
      board.site_rules.all_changes(before.board.site_rules, (_, _, _) => is_analyst)
    tx.guard_rule("only an analyst changes a site's rule", ruled_by_analyst)

    within_quota = board.reports.count_by(it => it.reporter, tx.user_id) <= max_reports_each
      and after.bytes_filed_by(tx.user_id) <= max_bytes_each
    tx.guard_rule(
      "an employee's reports are within the quota",
      within_quota,
      message: "You have filed too many reports, or too much text.",
    )

    // Nothing checks this as the server runs. It's what board/proofs/rules.stet starts from.
    if not tx.skips_proof {
      proved require if before.board.is_valid() { board.is_valid() }
    }
  }
}
