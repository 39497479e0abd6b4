// Who may do what. Everyone who has a role anywhere reads all of the center's data, and a role
// allows changes only at its own facility.
import error
import server/http { Request, Response, SignedIn }
import server/saved_state { Tx }
import ./state { admin_role, database, State }

pub type Role = lead | technician | researcher
pub type Action = manage_people | define | keep_runs

table allows(role: Role, action: Action) -> Bool {
  :lead       | _          => true
  :technician | :keep_runs => true
  _           | _          => false
}

// Returns whether the member that this change is for may do something at a facility. An
// administrator may appoint people anywhere, and needs a role like anyone else for the rest.
pub fn may(state: State, tx: Tx, facility: Str, action: Action) -> Bool {
  // The store's rules ask this too, so they'd share a mistake in it.
  spec held = state.roles.row((tx.user_id, facility))
  claim result == match action {
    :manage_people => held == :lead or tx.role >= admin_role
    :define => held == :lead
    :keep_runs => held == :lead or held == :technician
  }

  if action is :manage_people and tx.role >= admin_role { return true }
  state.roles.get((tx.user_id, facility)) is some(role) and allows(role, action)
}

// Fails unless the facility exists and the change's member may do this there.
pub fn permit(state: State, tx: Tx, facility: Str, action: Action) {
  if not may(state, tx, facility, action) { fail not_allowed() }
  if not state.facilities.has(facility) { fail error.not_found() }
}

spec fn is_stranger(state: State, member: Str, account_role: Int) -> Bool {
  account_role < admin_role and every facility: Text { state.roles.row((member, facility)) is none }
}

fn turn_away_stranger(state: State, member: Str, account_role: Int) {
  claim fails == is_stranger(state, member, account_role)
  claim if fails refusal { identical(refusal, not_allowed()) }

  if account_role < admin_role and state.roles.count_under(member) == 0 { fail not_allowed() }
}

// These two are the only ways for a route to reach the State, as package.stet says. So someone with
// no role gets one reply, whatever they ask and whatever is saved.
pub fn read<T: Copy + Owned>(
  caller: SignedIn<Text>,
  request: Request,
  answer: pure fn(State) -> T fails error.Error,
) -> T {
  database.read(request, state => {
    claim if is_stranger(state, caller.id, caller.role) {
      fails refusal and identical(refusal, not_allowed())
    }

    turn_away_stranger(state, caller.id, caller.role)
    answer(state)
  })
}

pub inline fn write(
  caller: any saved_state.Author,
  request: Request,
  change: saved_state.Edit<State, Response>,
) -> Response {
  database.write(request, caller, (state, tx) => {
    claim if is_stranger(old state, old tx.user_id, old tx.role) {
      fails refusal and identical(refusal, not_allowed())
    }

    turn_away_stranger(state, tx.user_id, tx.role)
    change(edit state, edit tx)
  })
}

fn not_allowed() -> error.Error {
  error.forbidden("You don't have a role that allows this.", code: "not_allowed")
}
