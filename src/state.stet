// The stored data, and the rules that every change to it has to pass.
import server/saved_state { Tx }
import server/store
import ./access { Action, Role }
import ./catalog { Catalog }
import ./consistency
import ./names { Description }
import ./run { Run }

// The role of the center's administrators in server/members.
pub const admin_role = 1

// Each facility may define this many units, and this many fields and formulas.
const max_definitions = 500

const max_runs_per_facility = 100_000

pub data Facility { description: Description }

pub data RoleIndexes { facility: store.Index<Text> }

pub RoleIndexes is store.Indexes<(Text, Text), Role> {
  fn add_keys(edit self, key: (Text, Text), _role: Role) { @facility.add(key.1) }
}

pub data RunIndexes {
  facility: store.Index<Text>,
  used_unit: store.Index<Text>,
  field: store.Index<Text>,
}

pub RunIndexes is store.Indexes<Text, Run> {
  fn add_keys(edit self, _id: Text, run: Run) {
    claim every name: Text {
      @used_unit.has(name) == (old @used_unit.has(name) or run.units.has(name))
    }

    claim every name: Text {
      @field.has(name) == (old @field.has(name) or run.readings.has(name))
    }

    @facility.add(run.facility)
    for name in run.units { @used_unit.add(name) }
    for name, _ in run.readings { @field.add(name) }
  }
}

pub type State {
  pub facilities: store.Table<Text, Facility> = store.Table(),  // by name

  // By member and facility.
  pub roles: store.Table<(Text, Text), Role, store.InMemory, RoleIndexes> = store.Table(),

  pub catalog: Catalog = Catalog {},
  pub runs: store.Table<Text, Run, store.InMemory, RunIndexes> = store.Table(),  // by id
}

pub State is store.Tables

pub const database = saved_state.Database<State>.new()

pub fn State.uses_unit(self, name: Str) -> Bool {
  @catalog.units.count_by(it => it.used_unit, name) > 0
    or @catalog.quantities.count_by(it => it.used_unit, name) > 0
    or @runs.count_by(it => it.used_unit, name) > 0
}

pub fn State.uses_quantity(self, name: Str) -> Bool {
  @catalog.quantities.count_by(it => it.used_quantity, name) > 0
    or @runs.count_by(it => it.field, name) > 0
}

pub State is saved_state.Stored {
  keeps_members = true

  fn rules(before: State, after: State, edit tx: Tx) {
    // A new table won't compile until it's listed here. Give it rules below.
    State { facilities: _, roles: _, catalog: Catalog { units: _, quantities: _ }, runs: _ } = after

    kept_facilities = tx.keeps_rule(
      "only an administrator adds a facility, and it then stays",
      facilities_are_added_by_admin(before, after, tx),
    )
    proved require kept_facilities

    kept_roles = tx.keeps_rule(
      "only an administrator or the facility's lead changes a role",
      roles_are_changed_by_manager(before, after, tx),
    )
    proved require kept_roles

    kept_definitions = tx.keeps_rule(
      "a definition is only added or removed, by its facility's lead",
      definitions_are_kept_by_lead(before, after, tx),
    )
    proved require kept_definitions

    kept_runs = tx.keeps_rule(
      "a run is only added or removed, by its facility's people",
      runs_are_kept_by_own_people(before, after, tx),
    )
    proved require kept_runs

    kept_used =
      tx.keeps_rule("a definition that's in use stays", used_definitions_stay(before, after))
    proved require kept_used

    kept_names = tx.keeps_rule(
      "a new row names only what exists, and its readings fit their fields",
      new_rows_fit(before, after),
    )
    proved require kept_names

    guard_quotas(before, after, edit tx)

    if not tx.skips_proof {
      proved require if consistency.holds(before) { consistency.holds(after) }
    }
  }
}

fn facilities_are_added_by_admin(before: State, after: State, tx: Tx) -> Bool {
  is_admin = tx.role >= admin_role
  after.facilities.all_changes(before.facilities, (_, was, _) => is_admin and was is none)
}

fn roles_are_changed_by_manager(before: State, after: State, tx: Tx) -> Bool {
  after.roles.all_changes(before.roles, ((_, facility), _, _) => {
    access.may(before, tx.user_id, tx.role, facility, :manage_people)
  })
}

fn definitions_are_kept_by_lead(before: State, after: State, tx: Tx) -> Bool {
  units = after.catalog.units.all_changes(before.catalog.units, (_, was, now) => {
    may_add_or_remove(before, tx, :define, was?.facility, now?.facility)
  })

  units and after.catalog.quantities.all_changes(before.catalog.quantities, (_, was, now) => {
    may_add_or_remove(before, tx, :define, was?.facility, now?.facility)
  })
}

fn runs_are_kept_by_own_people(before: State, after: State, tx: Tx) -> Bool {
  after.runs.all_changes(before.runs, (_, was, now) => {
    may_add_or_remove(before, tx, :keep_runs, was?.facility, now?.facility)
  })
}

// `was` and `now` are a row's facility before and after a change, or none where there's no row. If
// there are both, the row was edited, and nobody may do that.
fn may_add_or_remove(before: State, tx: Tx, action: Action, was: Text?, now: Text?) -> Bool {
  match (was, now) {
    (some(facility), none) | (none, some(facility)) =>
      access.may(before, tx.user_id, tx.role, facility, action)
    else => false
  }
}

fn used_definitions_stay(before: State, after: State) -> Bool {
  units = after.catalog.units.all_changes(before.catalog.units, (name, _, now) => {
    now is not none or not after.uses_unit(name)
  })

  units and after.catalog.quantities.all_changes(before.catalog.quantities, (name, _, now) => {
    now is not none or not after.uses_quantity(name)
  })
}

fn new_rows_fit(before: State, after: State) -> Bool {
  State { facilities, catalog, .. } = after
  roles = after.roles.all_changes(
    before.roles,
    ((_, facility), _, now) => now is none or facilities.has(facility),
  )
  units = catalog.units.all_changes(before.catalog.units, (_, _, now) => {
    added = now else return true
    facilities.has(added.facility) and catalog.has_all(added.uses)
  })

  quantities = catalog.quantities.all_changes(before.catalog.quantities, (_, _, now) => {
    added = now else return true
    facilities.has(added.facility) and catalog.has_all(added.uses)
  })

  runs = after.runs.all_changes(before.runs, (_, _, now) => {
    added = now else return true
    facilities.has(added.facility) and added.fits(catalog)
  })

  roles and units and quantities and runs
}

// The routes leave these to be refused here, so they're checked and not proved.
fn guard_quotas(before: State, after: State, edit tx: Tx) {
  Catalog { units, quantities } = after.catalog
  few_units = units.all_changes(before.catalog.units, (_, _, now) => {
    added = now else return true
    units.count_by(it => it.facility, added.facility) <= max_definitions
  })

  tx.guard_rule("units are limited", few_units, message: "This facility has too many units.")

  few_quantities = quantities.all_changes(before.catalog.quantities, (_, _, now) => {
    added = now else return true
    quantities.count_by(it => it.facility, added.facility) <= max_definitions
  })

  tx.guard_rule(
    "quantities are limited",
    few_quantities,
    message: "This facility has too many fields and formulas.",
  )

  few_runs = after.runs.all_changes(before.runs, (_, _, now) => {
    added = now else return true
    after.runs.count_by(it => it.facility, added.facility) <= max_runs_per_facility
  })

  tx.guard_rule("runs are limited", few_runs, message: "This facility has too many runs.")
}
