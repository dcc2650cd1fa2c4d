// The stored data, and the rules that every change to it has to pass.
import server/saved_state { Tx }
import server/store
import ./roles { Branch, Role }

pub type State {
  pub branch_of: store.Table<Text, Branch> = store.Table(),  // by employee
}

pub State is store.Tables

pub const database = saved_state.Database<State>.new()

pub State is saved_state.Stored {
  keeps_members = true

  fn rules(before: State, after: State, edit tx: Tx) {
    // A new table won't compile until it's listed here.
    State { branch_of } = after

    placed_by_admin =
      branch_of.all_changes(before.branch_of, (_, _, _) => tx.role >= Role.admin.rank)
    tx.guard_rule("only an admin says where an employee works", placed_by_admin)
  }
}
