// The stored data, and the rules that every change to it has to follow. The tables are private, so
// routes get their rows through access.stet.
part access

import error
import server/http
import server/saved_state { Tx }
import server/store

// The library's own role for the studio's admin, who hands out the roles below.
pub const admin_role = 1

pub type Role = producer | engineer | performer

pub type State {
  roles: store.Table<Text, List<Role>> = store.Table(),  // by person
}

pub State is store.Tables

pub const database = saved_state.Database<State>.new()

pub State is saved_state.Stored {
  keeps_members = true

  // This runs after every change, whichever route made it. If a rule is broken, nothing is saved.
  fn rules(before: State, after: State, edit tx: Tx) {
    // A new table won't compile until it's listed here.
    State { roles } = after

    only_admin = roles.all_changes(before.roles, (_, _, _) => tx.role >= admin_role)
    tx.guard_rule("only the admin gives roles", only_admin)
  }
}

// ## Changing rows

pub fn State.set_roles(edit self, person_id: Str, take roles: List<Role>) {
  @roles.put(person_id, roles)
}
