// Who may do what. Handlers don't test the caller themselves.
import error
import server/members
import server/verbs

// A handler that takes one of these runs only for a caller with that role, or a higher one.
pub type Admin = verbs.HasRole<Text, 2>

// An admin may manage any other account, so that an admin who leaves can be shut out too. They may
// not manage their own, so there's always one admin left.
pub fn permission_over(admin: Admin, employee: Str) -> members.Permission {
  if employee == admin.caller.id { fail error.forbidden(code: "own_account") }
  members.allowed_by_app()
}
