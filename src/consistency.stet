// What's true of all the saved data, whatever requests have been made. `State.rules` proves that
// every change keeps it true. None of this runs.
import ./catalog { Catalog, DefinedUnit, Quantity }
import ./run { Run }
import ./standard_units
import ./state { State }
import ./syntax { Source }
import ./uses

// Every definition that a row lists exists, and every reading fits its field. A unit is made of
// other units alone, so deleting a field doesn't look at them.
pub spec fn holds(state: State) -> Bool {
  catalog = state.catalog
  (every name: Text {
    if catalog.units.row(name) is some(it) {
      all_exist(it.uses, catalog) and it.uses.quantities.is_empty()
    }
  })
    and (every name: Text {
      if catalog.quantities.row(name) is some(it) { all_exist(it.uses, catalog) }
    })
    and every id: Text {
      if state.runs.row(id) is some(it) { run_fits(it, catalog) }
    }
}

pub proof fn holds_at_first() { claim holds(State {}) }

pub spec fn all_exist(used: uses.Uses, catalog: Catalog) -> Bool {
  (every name in used.units { catalog.units.row(name) is not none })
    and every name in used.quantities { catalog.quantities.row(name) is not none }
}

pub spec fn run_fits(saved: Run, catalog: Catalog) -> Bool {
  (every name in saved.units { catalog.units.row(name) is not none })
    and every name, reading in saved.readings {
      catalog.quantities.row(name) is some(field)
        and field.formula is none
        and reading.amount.measure == field.unit.measure
    }
}

// A row lists every definition that its text names. These are claimed where a row is made, and not
// in `holds`, since a rule of the store can't call the parser, which isn't proved to end.
pub spec fn lists_names_of_unit(defined: DefinedUnit) -> Bool {
  lists_units(defined.uses.units, defined.base, :unit)
}

pub spec fn lists_names_of_quantity(quantity: Quantity) -> Bool {
  lists_units(quantity.uses.units, quantity.unit_text, :unit)
    and if quantity.formula is some(formula) {
      lists_units(quantity.uses.units, formula.expression, :formula)
        and syntax.parse(formula.expression) returns root
        and every name: Text {
          if uses.names_quantity(root, name) { quantity.uses.quantities.has(name) }
        }
    }
}

pub spec fn lists_names_of_run(saved: Run) -> Bool {
  every _, reading in saved.readings {
    Source.of(reading.unit) is some(unit) and lists_units(saved.units, unit, :unit)
  }
}

// Whether `listed` has each unit in an expression, apart from the standard ones.
pub spec fn lists_units(listed: [Text], source: Source, read_as: uses.ReadAs) -> Bool {
  syntax.parse(source) returns root and every name: Text {
    if uses.names_unit(root, read_as, name) { standard_units.all.has(name) or listed.has(name) }
  }
}
