// Employees' roles and branches. Each can see their own, and an admin manages them all.
import error
import json { Json }
import server/http { Created, Reply, Request, Response, SignedIn }
import server/members { Member }
import server/verbs { Verbs }
import /src/access { Admin }
import /src/roles { Branch, Role }
import /src/state { database, State }
import ./paging { Listing, Wanted }

pub fn add_routes(edit router: http.Router<Text>) {
  router.read("GET /me", show_own)
  router.read("GET /employees", list)
  router.write("PATCH /employees/:id", change)

  // Hashing a password needs a longer time limit.
  router.with(members.slow, group => {
    group.write("POST /employees", add)
    group.write("PUT /employees/:id/password", reset_password)
  })
}

// Adds the admin that the environment names, unless an earlier start did.
pub fn add_first_admin() {
  members.add_admin_from_env_with(
    "ADMIN_NAME",
    "ADMIN_PASSWORD",
    database,
    Role.admin.rank,
    (draft, admin) => { draft.state.branch_of.insert(admin.id, "head-office") },
  )
}

data EmployeeView is Json { id: Text, name: Text, branch: Text, role: Role, disabled: Bool }

fn view(state: State, member: Member) -> EmployeeView {
  EmployeeView {
    id: member.id,
    name: member.name,
    branch: state.branch_of.get(member.id) else panic("every employee has a branch"),
    role: Role.of_rank(member.role),
    disabled: member.disabled,
  }
}

fn show_own(caller: SignedIn<Text>) -> EmployeeView {
  member = error.found(database.members().get(caller.id))
  view(database.state(), member)
}

data NewEmployee is Json { name: Text, password: Text, branch: Branch, role: Role }

fn add(admin: Admin, request: Request, new: NewEmployee) -> Response {
  password = members.hash_password(new.password, database)
  database.write(request, admin.caller, (state, tx) => {
    id = members.add_account(edit tx, new.name, password, database).id
    members.set_role(edit tx, id, new.role.rank, access.permission_over(admin, id), database)
    state.branch_of.insert(id, new.branch)
    Created(view(state, tx.members.get(id) else panic("the account was just added"))).respond()
  })
}

fn list(_: Admin, wanted: Wanted) -> Listing<EmployeeView> {
  // The accounts are read first, so that the state is new enough to have a branch for each.
  page = database.members().list(wanted.from, wanted.limit)
  state = database.state()
  Listing { items: page.items.map(member => view(state, member)), next: page.next }
}

data Changes is Json { branch: Branch?, role: Role?, disabled: Bool? }

fn change(admin: Admin, request: Request, id: Str, changes: Changes) -> Response {
  database.write(request, admin.caller, (state, tx) => {
    _ = error.found(tx.members.get(id))
    if changes.branch is some(branch) { state.branch_of.put(id, branch) }
    if changes.role is some(role) {
      members.set_role(edit tx, id, role.rank, access.permission_over(admin, id), database)
      tx.withhold_stored_responses(id)
    }

    match changes.disabled {
      some(true) => members.disable(edit tx, id, access.permission_over(admin, id), database)
      some(false) => members.enable(edit tx, id, access.permission_over(admin, id), database)
      none => {}
    }

    http.json_of(200, view(state, tx.members.get(id) else panic("the account was just found")))
  })
}

data Reset is Json { password: Text }

fn reset_password(admin: Admin, request: Request, id: Str, reset: Reset) -> Response {
  password = members.hash_password(reset.password, database)
  database.write(request, admin.caller, (_, tx) => {
    members.set_password(edit tx, id, password, access.permission_over(admin, id), database)
    http.empty(204)
  })
}
