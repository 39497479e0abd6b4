// An expression and the unit that it's shown in, for a match's conditions and its extra columns.
import ./angle
import ./catalog { Catalog, Quantity }
import ./formula
import ./program { Program }
import ./refusal { Part }
import ./run { Run }
import ./syntax { Node, Source }
import ./textbook
import ./unit { Unit }
import ./uses { Uses }

// `field_unit` is the field's own, if the expression is a field's name and a unit was given for it.
pub data Column {
  written: Part,
  unit_text: Source,
  unit: Unit,
  program: Program,
  field_unit: Source?,
}

// Checks all but the angles, which come last in a request.
pub fn check(catalog: Catalog, expression: Source, declared: Source?) -> Column {
  claim if succeeds {
    textbook.dimension_of(catalog, syntax.parse(expression)) == result.unit.measure.dimension
  }

  // Its unit is a temperature or a difference as the expression is, wherever that can be told.
  claim if succeeds
      and syntax.parse(expression) returns root
      and textbook.net_temperatures(catalog, formula.trace_differences(catalog, root), root)
        is some(count) {
    textbook.temperatures_in(result.unit.measure.kind) == count
  }

  root = syntax.parse(expression)
  named = named_alone(catalog, root)
  checked = formula.check_in_unit(catalog, root, declared else named?.unit_text)
  is_converted_field = declared is not none and named?.formula is none
  Column {
    written: root.part,
    unit_text: checked.unit_text,
    unit: checked.unit,
    program: checked.program,
    field_unit: if is_converted_field { named?.unit_text } else { none },
  }
}

fn named_alone(catalog: Catalog, root: Node) -> Quantity? {
  :name(name) = root.shape else return none
  catalog.quantities.get(name)
}

// This takes all of a request's columns, so that a unit which many are built on is worked out once.
pub fn angles(catalog: Catalog, columns: [Column]) -> angle.Powers {
  var used = Uses {}
  for it in columns {
    used.add_unit(syntax.parse(it.field_unit else continue))
    used.add_unit(syntax.parse(it.unit_text))
  }

  angle.powers(catalog, used.units)
}

pub fn Column.check_angle(self, powers: angle.Powers) {
  if @field_unit is some(needed) { powers.check_same(@unit_text, needed) }
}

// As for a formula, the last step of a temperature only checks it, and isn't counted.
pub fn Column.step_count(self) -> Int {
  @program.steps.size - if @unit.measure.kind is :temperature { 1 } else { 0 }
}

// Returns a run's value in this column's unit, or none if it has none or a float can't hold it.
pub fn Column.shown(self, run: Run) -> F64? { @unit.from_si(try @program.value(run.readings)) }
