// Who may do what. Handlers don't test the caller themselves.
import error
import server/http
import server/members
import server/private_rows { Private }
import server/verbs
import ./board { Asker, Report }
import ./details { Detail }
import ./roles { Role }
import ./state { Submission }

// A handler that takes one of these runs only for a caller with that role, or a higher one.
pub type Analyst = verbs.HasRole<Text, 1>
pub type Admin = verbs.HasRole<Text, 2>

// An admin may manage any other account, so that an admin who leaves can be shut out too. They may
// not manage their own, so there's always one admin left.
pub fn permission_over(admin: Admin, employee: Str) -> members.Permission {
  if employee == admin.caller.id { fail error.forbidden(code: "own_account") }
  members.allowed_by_app()
}

// Who is asking. The fields are private, so that a handler can't claim to be someone else.
pub check Viewer { id: Text, rank: Int }

pub fn viewer_for(caller: http.SignedIn<Text>) -> Viewer {
  claim result.id == caller.id and result.rank == caller.role

  Viewer { id: caller.id, rank: caller.role }
}

// A pasted message may name a member or an account, so it's only for its reporter and analysts.
pub fn Viewer.read_submission(self, stored: Private<Submission>) -> Submission? {
  claim (result is not none) == (stored.owner == @id or @rank >= Role.analyst.rank)

  owner = if @rank >= Role.analyst.rank { stored.owner } else { @id }
  stored.read(private_rows.read_as(owner))
}

// So are the details that were found in it.
pub fn Viewer.read_details(self, report: Report) -> List<Detail>? {
  claim (result is not none) == (report.reporter == @id or @rank >= Role.analyst.rank)

  if report.reporter == @id or @rank >= Role.analyst.rank { report.private_details() } else { none }
}

// A lookup mustn't give those details away either, so the board has to know who is asking.
pub fn Viewer.asker(self) -> Asker {
  claim result.id == @id and (result.audience == :analysts) == (@rank >= Role.analyst.rank)

  Asker { id: @id, audience: if @rank >= Role.analyst.rank { :analysts } else { :everyone } }
}
