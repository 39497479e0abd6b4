// Who may do what. Everyone who has a role anywhere reads all of the center's data, and a role
// allows changes only at its own facility.
import error
import server/http { Request, Response, SignedIn }
import server/members { Member, PasswordHash }
import server/saved_state { Tx }
import ./state { admin_role, database, State }

pub type Role = lead | technician | researcher
pub type Action = manage_people | define | keep_runs

table allows(role: Role, action: Action) -> Bool {
  :lead       | _          => true
  :technician | :keep_runs => true
  _           | _          => false
}

// Returns whether a member may do something at a facility. An administrator may appoint people
// anywhere, and needs a role like anyone else for the rest.
pub fn may(state: State, member: Str, account_role: Int, facility: Str, action: Action) -> Bool {
  // The store's rules ask this too, so they'd share a mistake in it.
  spec held = state.roles.row((member, facility))
  claim result == match action {
    :manage_people => held == :lead or account_role >= admin_role
    :define => held == :lead
    :keep_runs => held == :lead or held == :technician
  }

  if action is :manage_people and account_role >= admin_role { return true }
  state.roles.get((member, facility)) is some(role) and allows(role, action)
}

// Fails unless the facility exists and the change's member may do this there.
pub fn permit(state: State, tx: Tx, facility: Str, action: Action) {
  if not may(state, tx.user_id, tx.role, facility, action) { fail not_allowed() }
  if not state.facilities.has(facility) { fail error.not_found() }
}

spec fn may_set_password(
  state: State,
  member: Str,
  account_role: Int,
  facility: Str,
  named: Member?,
) -> Bool {
  person = named else return false
  if person.id == member or state.roles.row((person.id, facility)) is none { return false }
  if account_role >= admin_role { return true }
  state.roles.row((member, facility)) == :lead and person.role < admin_role and every place: Text {
    if state.roles.row((person.id, place)) is not none { state.roles.row((member, place)) == :lead }
  }
}

// Returns the id of `named`, if `member` may set their password as one of a facility's people.
// `named` is none if nobody has the name that was given.
pub fn permit_new_password(
  state: State,
  member: Str,
  account_role: Int,
  facility: Str,
  named: Member?,
) -> Text {
  claim succeeds == may_set_password(state, member, account_role, facility, named)
  claim if succeeds { result == named?.id }
  claim if not may(state, member, account_role, facility, :manage_people) {
    fails refusal and identical(refusal, not_allowed())
  }

  // Only an administrator sets an administrator's.
  claim if succeeds and account_role < admin_role and named is some(other) {
    other.role < admin_role
  }

  // Nobody is locked out of a facility by someone who couldn't have dismissed them from it. So
  // by logging in as them, a lead could do nothing that they can't already.
  claim if succeeds {
    every place: Text {
      if state.roles.row((result, place)) is not none {
        may(state, member, account_role, place, :manage_people)
      }
    }
  }

  if not may(state, member, account_role, facility, :manage_people) { fail not_allowed() }
  person = error.found(named)
  if person.id == member { fail not_allowed() }
  if not state.roles.has((person.id, facility)) { fail error.not_found() }

  // Whoever sets a password can log in with it, and a lead can appoint anyone without asking. An
  // administrator gains nothing by that, since they can give themselves any role.
  if account_role < admin_role and not leads_everywhere(state, member, person) {
    fail error.forbidden(
      "They have a role that you don't oversee, so ask an administrator.",
      code: "not_allowed",
    )
  }

  person.id
}

// Returns whether `member` leads every facility where `person` has a role. Nobody leads an
// administrator.
fn leads_everywhere(state: State, member: Str, person: Member) -> Bool {
  if person.role >= admin_role { return false }
  held = state.roles.all().under(person.id).to_list()
  held.all((((_, facility), _)) => state.roles.get((member, facility)) == :lead)
}

// Sets the password of one of a facility's people, and ends their sessions. No other module may, as
// package.stet says.
pub fn set_password(state: State, edit tx: Tx, facility: Str, name: Str, hash: PasswordHash) {
  claim before members.set_password(id: changed) {
    changed == (old tx).members.by_name(name)?.id
      and may_set_password(
        state,
        old tx.user_id,
        old tx.role,
        facility,
        (old tx).members.by_name(name),
      )
  }

  id = permit_new_password(state, tx.user_id, tx.role, facility, tx.members.by_name(name))
  members.set_password(edit tx, id, hash, members.allowed_by_app(), database)
}

spec fn is_stranger(state: State, member: Str, account_role: Int) -> Bool {
  account_role < admin_role and every facility: Text { state.roles.row((member, facility)) is none }
}

fn turn_away_stranger(state: State, member: Str, account_role: Int) {
  claim fails == is_stranger(state, member, account_role)
  claim if fails refusal { identical(refusal, not_allowed()) }

  if account_role < admin_role and state.roles.count_under(member) == 0 { fail not_allowed() }
}

// Every route that uses the State goes through these two, so someone with no role gets one reply,
// whatever they ask and whatever is saved. package.stet rules out the direct ways around them, but
// server/members can still hand the State to an account route, such as `POST /join`.
pub fn read<T: Copy + Owned>(
  caller: SignedIn<Text>,
  request: Request,
  answer: pure fn(State) -> T fails error.Error,
) -> T {
  database.read(request, state => {
    claim if is_stranger(state, caller.id, caller.role) {
      fails refusal and identical(refusal, not_allowed())
    }

    turn_away_stranger(state, caller.id, caller.role)
    answer(state)
  })
}

pub inline fn write(
  caller: any saved_state.Author,
  request: Request,
  change: saved_state.Edit<State, Response>,
) -> Response {
  database.write(request, caller, (state, tx) => {
    claim if is_stranger(old state, old tx.user_id, old tx.role) {
      fails refusal and identical(refusal, not_allowed())
    }

    turn_away_stranger(state, tx.user_id, tx.role)
    change(edit state, edit tx)
  })
}

fn not_allowed() -> error.Error {
  error.forbidden("You don't have a role that allows this.", code: "not_allowed")
}
