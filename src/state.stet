// The stored data, and the rules that every change to it has to pass.
import server/saved_state { Tx }
import server/store
import ./access { Role }
import ./names { Description }

// The role of the center's administrators in server/members.
pub const admin_role = 1

pub data Facility { description: Description }

pub data RoleIndexes { facility: store.Index<Text> }

pub RoleIndexes is store.Indexes<(Text, Text), Role> {
  fn add_keys(edit self, key: (Text, Text), _role: Role) { @facility.add(key.1) }
}

pub type State {
  pub facilities: store.Table<Text, Facility> = store.Table(),  // by name

  // By member and facility.
  pub roles: store.Table<(Text, Text), Role, store.InMemory, RoleIndexes> = store.Table(),
}

pub State is store.Tables

pub const database = saved_state.Database<State>.new()

pub State is saved_state.Stored {
  keeps_members = true

  fn rules(before: State, after: State, edit tx: Tx) {
    State { facilities, roles } = after  // A new table won't compile until it's listed here.

    is_admin = tx.role >= admin_role
    only_added = facilities.all_changes(before.facilities, (_, was, _) => is_admin and was is none)
    tx.guard_rule("only an administrator adds a facility, and it then stays", only_added)

    by_manager = roles.all_changes(before.roles, ((_, facility), _, _) => {
      access.may(before, tx, facility, :manage_people)
    })

    tx.guard_rule("only an administrator or the facility's lead changes a role", by_manager)
  }
}
