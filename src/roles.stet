// An employee's role and branch.
import json { Json }

// Each role may do all that the ones above it in this table may. Accounts store the rank.
pub table Role | rank: Int {
  reporter     | 0
  analyst      | 1
  admin        | 2
}

pub Role is Json

pub fn Role.of_rank(rank: Int) -> Role {
  Role.all.first_where(role => role.rank == rank) else panic("an account's rank is a role's")
}

// A branch's code has just one spelling, so that "Elm St" and "elm st." can't count as two.
pub type Branch = Text where is_branch_code(it), "must be 1 to 40 of a-z, 0-9 and -"

fn is_branch_code(code: Str) -> Bool {
  1 <= code.size <= 40 and code.bytes.all(byte => byte is 'a'..='z' | '0'..='9' | '-')
}
