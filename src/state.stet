// The stored data, and the rules that every change to it has to pass.
import server/saved_state { Tx }
import server/store
import ./access { Action, Role }
import ./catalog { Catalog }
import ./names { Description }
import ./run { Run }

// The role of the center's administrators in server/members.
pub const admin_role = 1

// Each facility may define this many units, and this many fields and formulas.
const max_definitions = 500

const max_runs_per_facility = 100_000

pub data Facility { description: Description }

pub data RoleIndexes { facility: store.Index<Text> }

pub RoleIndexes is store.Indexes<(Text, Text), Role> {
  fn add_keys(edit self, key: (Text, Text), _role: Role) { @facility.add(key.1) }
}

pub data RunIndexes {
  facility: store.Index<Text>,
  used_unit: store.Index<Text>,
  field: store.Index<Text>,
}

pub RunIndexes is store.Indexes<Text, Run> {
  fn add_keys(edit self, _id: Text, run: Run) {
    @facility.add(run.facility)
    for name in run.units { @used_unit.add(name) }
    for name, _ in run.readings { @field.add(name) }
  }
}

pub type State {
  pub facilities: store.Table<Text, Facility> = store.Table(),  // by name

  // By member and facility.
  pub roles: store.Table<(Text, Text), Role, store.InMemory, RoleIndexes> = store.Table(),

  pub catalog: Catalog = Catalog {},
  pub runs: store.Table<Text, Run, store.InMemory, RunIndexes> = store.Table(),  // by id
}

pub State is store.Tables

pub const database = saved_state.Database<State>.new()

pub fn State.uses_unit(self, name: Str) -> Bool {
  @catalog.units.count_by(it => it.used_unit, name) > 0
    or @catalog.quantities.count_by(it => it.used_unit, name) > 0
    or @runs.count_by(it => it.used_unit, name) > 0
}

pub fn State.uses_quantity(self, name: Str) -> Bool {
  @catalog.quantities.count_by(it => it.used_quantity, name) > 0
    or @runs.count_by(it => it.field, name) > 0
}

pub State is saved_state.Stored {
  keeps_members = true

  fn rules(before: State, after: State, edit tx: Tx) {
    // A new table won't compile until it's listed here. Give it rules below.
    State { facilities: _, roles: _, catalog: Catalog { units: _, quantities: _ }, runs: _ } = after

    guard_people(before, after, edit tx)
    guard_units(before, after, edit tx)
    guard_quantities(before, after, edit tx)
    guard_runs(before, after, edit tx)
  }
}

fn guard_people(before: State, after: State, edit tx: Tx) {
  is_admin = tx.role >= admin_role
  only_added =
    after.facilities.all_changes(before.facilities, (_, was, _) => is_admin and was is none)
  tx.guard_rule("only an administrator adds a facility, and it then stays", only_added)

  by_manager = after.roles.all_changes(before.roles, ((_, facility), _, _) => {
    access.may(before, tx, facility, :manage_people)
  })

  tx.guard_rule("only an administrator or the facility's lead changes a role", by_manager)
}

fn guard_units(before: State, after: State, edit tx: Tx) {
  (earlier, units) = (before.catalog.units, after.catalog.units)
  by_lead = units.all_changes(earlier, (_, was, now) => {
    may_add_or_remove(before, tx, :define, was?.facility, now?.facility)
  })

  tx.guard_rule("a unit is only added or removed, by its facility's lead", by_lead)

  kept = units.all_changes(earlier, (name, _, now) => now is not none or not after.uses_unit(name))
  tx.guard_rule("a unit that's in use stays", kept)

  are_few = units.all_changes(earlier, (_, _, now) => {
    added = now else return true
    units.count_by(it => it.facility, added.facility) <= max_definitions
  })

  tx.guard_rule("units are limited", are_few, message: "This facility has too many units.")
}

fn guard_quantities(before: State, after: State, edit tx: Tx) {
  (earlier, quantities) = (before.catalog.quantities, after.catalog.quantities)
  by_lead = quantities.all_changes(earlier, (_, was, now) => {
    may_add_or_remove(before, tx, :define, was?.facility, now?.facility)
  })

  tx.guard_rule("a quantity is only added or removed, by its facility's lead", by_lead)

  kept = quantities.all_changes(earlier, (name, _, now) => {
    now is not none or not after.uses_quantity(name)
  })

  tx.guard_rule("a quantity that's in use stays", kept)

  are_few = quantities.all_changes(earlier, (_, _, now) => {
    added = now else return true
    quantities.count_by(it => it.facility, added.facility) <= max_definitions
  })

  tx.guard_rule(
    "quantities are limited",
    are_few,
    message: "This facility has too many fields and formulas.",
  )
}

fn guard_runs(before: State, after: State, edit tx: Tx) {
  by_own_people = after.runs.all_changes(before.runs, (_, was, now) => {
    may_add_or_remove(before, tx, :keep_runs, was?.facility, now?.facility)
  })

  tx.guard_rule("a run is only added or removed, by its facility's people", by_own_people)

  are_few = after.runs.all_changes(before.runs, (_, _, now) => {
    added = now else return true
    after.runs.count_by(it => it.facility, added.facility) <= max_runs_per_facility
  })

  tx.guard_rule("runs are limited", are_few, message: "This facility has too many runs.")
}

// `was` and `now` are a row's facility before and after a change, or none where there's no row. If
// there are both, the row was edited, and nobody may do that.
fn may_add_or_remove(before: State, tx: Tx, action: Action, was: Text?, now: Text?) -> Bool {
  match (was, now) {
    (some(facility), none) | (none, some(facility)) => access.may(before, tx, facility, action)
    else => false
  }
}
