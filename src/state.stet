// The stored data, and the rules that every change to it has to pass.
import server/saved_state { Tx }
import server/store
import ./access { Role }
import ./catalog { Catalog }
import ./names { Description }
import ./run { Run }

// The role of the center's administrators in server/members.
pub const admin_role = 1

// Each facility may define this many units, and this many fields and formulas.
const max_definitions = 500

const max_runs_per_facility = 100_000

pub data Facility { description: Description }

pub data RoleIndexes { facility: store.Index<Text> }

pub RoleIndexes is store.Indexes<(Text, Text), Role> {
  fn add_keys(edit self, key: (Text, Text), _role: Role) { @facility.add(key.1) }
}

pub data RunIndexes {
  facility: store.Index<Text>,
  used_unit: store.Index<Text>,
  field: store.Index<Text>,
}

pub RunIndexes is store.Indexes<Text, Run> {
  fn add_keys(edit self, _id: Text, run: Run) {
    @facility.add(run.facility)
    for name in run.units { @used_unit.add(name) }
    for name, _ in run.readings { @field.add(name) }
  }
}

pub type State {
  pub facilities: store.Table<Text, Facility> = store.Table(),  // by name

  // By member and facility.
  pub roles: store.Table<(Text, Text), Role, store.InMemory, RoleIndexes> = store.Table(),

  pub catalog: Catalog = Catalog {},
  pub runs: store.Table<Text, Run, store.InMemory, RunIndexes> = store.Table(),  // by id
}

pub State is store.Tables

pub const database = saved_state.Database<State>.new()

pub fn State.uses_unit(self, name: Str) -> Bool {
  @catalog.units.count_by(it => it.used_unit, name) > 0
    or @catalog.quantities.count_by(it => it.used_unit, name) > 0
    or @runs.count_by(it => it.used_unit, name) > 0
}

pub fn State.uses_quantity(self, name: Str) -> Bool {
  @catalog.quantities.count_by(it => it.used_quantity, name) > 0
    or @runs.count_by(it => it.field, name) > 0
}

pub State is saved_state.Stored {
  keeps_members = true

  fn rules(before: State, after: State, edit tx: Tx) {
    // A new table won't compile until it's listed here.
    State { facilities, roles, catalog: Catalog { units, quantities }, runs } = after

    is_admin = tx.role >= admin_role
    only_added = facilities.all_changes(before.facilities, (_, was, _) => is_admin and was is none)
    tx.guard_rule("only an administrator adds a facility, and it then stays", only_added)

    by_manager = roles.all_changes(before.roles, ((_, facility), _, _) => {
      access.may(before, tx, facility, :manage_people)
    })

    tx.guard_rule("only an administrator or the facility's lead changes a role", by_manager)

    units_by_lead = units.all_changes(before.catalog.units, (_, was, now) => {
      is_added_or_removed(was?.facility, now?.facility, it => access.may(before, tx, it, :define))
    })

    tx.guard_rule(
      "only its facility's lead adds or removes a unit, and nobody edits one",
      units_by_lead,
    )

    few_units = units.all_new_values(
      before.catalog.units,
      row => row.facility,
      facility => {
        units.count_by(it => it.facility, facility) <= max_definitions
      },
    )
    tx.guard_rule(
      "a facility's units are limited",
      few_units,
      message: "This facility has too many units.",
    )

    quantities_by_lead = quantities.all_changes(before.catalog.quantities, (_, was, now) => {
      is_added_or_removed(was?.facility, now?.facility, it => access.may(before, tx, it, :define))
    })

    tx.guard_rule(
      "only its facility's lead adds or removes a quantity, and nobody edits one",
      quantities_by_lead,
    )

    few_quantities = quantities.all_new_values(
      before.catalog.quantities,
      row => row.facility,
      facility => {
        quantities.count_by(it => it.facility, facility) <= max_definitions
      },
    )
    tx.guard_rule(
      "a facility's quantities are limited",
      few_quantities,
      message: "This facility has too many fields and formulas.",
    )

    runs_by_own_people = runs.all_changes(before.runs, (_, was, now) => {
      is_added_or_removed(
        was?.facility,
        now?.facility,
        it => access.may(before, tx, it, :keep_runs),
      )
    })

    tx.guard_rule(
      "only its facility's people add or remove a run, and nobody edits one",
      runs_by_own_people,
    )

    few_runs = runs.all_new_values(
      before.runs,
      row => row.facility,
      facility => {
        runs.count_by(it => it.facility, facility) <= max_runs_per_facility
      },
    )
    tx.guard_rule(
      "a facility's runs are limited",
      few_runs,
      message: "This facility has too many runs.",
    )

    used_ones_stay = units.all_changes(
      before.catalog.units,
      (name, _, now) => now is not none or not after.uses_unit(name),
    )
      and quantities.all_changes(
        before.catalog.quantities,
        (name, _, now) => now is not none or not after.uses_quantity(name),
      )
    tx.guard_rule("a definition that's in use isn't removed", used_ones_stay)
  }
}

// Takes the facility that a row had before a change and the one it has after, or none where there's
// no row. Returns whether the row was added or removed, not edited, at a facility that's allowed.
fn is_added_or_removed(was: Text?, now: Text?, is_allowed: fn(Str) -> Bool) -> Bool {
  match (was, now) {
    (some(facility), none) | (none, some(facility)) => is_allowed(facility)
    else => false
  }
}
