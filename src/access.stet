// Who may do what. Everyone who has a role anywhere reads all of the center's data, and a role
// allows changes only at its own facility.
import error
import server/http { Request, SignedIn }
import server/saved_state { Tx }
import ./state { admin_role, database, State }

pub type Role = lead | technician | researcher
pub type Action = manage_people | define | keep_runs

table allows(role: Role, action: Action) -> Bool {
  :lead       | _          => true
  :technician | :keep_runs => true
  _           | _          => false
}

// Returns whether the member that this change is for may do something at a facility. An
// administrator may appoint people anywhere, and needs a role like anyone else for the rest.
pub fn may(state: State, tx: Tx, facility: Str, action: Action) -> Bool {
  if action is :manage_people and tx.role >= admin_role { return true }
  state.roles.get((tx.user_id, facility)) is some(role) and allows(role, action)
}

// Fails unless the facility exists and the change's member may do this there.
pub fn permit(state: State, tx: Tx, facility: Str, action: Action) {
  if not may(state, tx, facility, action) { fail not_allowed() }
  if not state.facilities.has(facility) { fail error.not_found() }
}

pub fn permit_reading(state: State, member: Str, account_role: Int) {
  if account_role < admin_role and state.roles.count_under(member) == 0 { fail not_allowed() }
}

// The only way for a route to read the State outside a change.
pub fn read<T: Copy + Owned>(
  caller: SignedIn<Text>,
  request: Request,
  answer: pure fn(State) -> T fails error.Error,
) -> T {
  database.read(request, state => {
    permit_reading(state, caller.id, caller.role)
    answer(state)
  })
}

fn not_allowed() -> error.Error {
  error.forbidden("You don't have a role that allows this.", code: "not_allowed")
}
