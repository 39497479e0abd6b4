// Checks an expression and its unit, for a match's conditions and its extra columns.
import ./angle
import ./catalog { Catalog, Quantity }
import ./formula { Checked }
import ./syntax { Node, Source }
import ./textbook
import ./tracing

// Checks all but the angles, which come last in a request.
pub fn check(catalog: Catalog, expression: Source, declared: Source?) -> Checked {
  claim if succeeds {
    textbook.dimension_of(catalog, syntax.parse(expression)) == result.unit.measure.dimension
  }

  // Its unit is a temperature or a difference as the expression is, wherever that can be told.
  claim if succeeds
      and syntax.parse(expression) returns root
      and textbook.net_temperatures(catalog, tracing.trace(catalog, root), root) is some(count) {
    textbook.temperatures_in(result.unit.measure.kind) == count
  }

  root = syntax.parse(expression)
  formula.check_in_unit(catalog, root, declared else named_alone(catalog, root)?.unit_text)
}

fn named_alone(catalog: Catalog, root: Node) -> Quantity? {
  :name(name) = root.shape else return none
  catalog.quantities.get(name)
}

// Returns the unit that's given for a field's name on its own, with the field's. No other column
// has its angle checked. `item` names it in the request.
pub fn unit_pair(
  catalog: Catalog,
  expression: Source,
  declared: Source?,
  item: Str,
) -> angle.Pair? {
  found = try declared
  named = try named_alone(catalog, syntax.parse(expression))
  if named.formula is not none { return none }
  angle.Pair { found, needed: named.unit_text, field: item }
}
