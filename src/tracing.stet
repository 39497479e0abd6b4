// Looks into the formulas that an expression names, directly or through others, since each counts
// as if it were written out.
import ./catalog { Catalog, Quantity }
import ./formula
import ./legacy { Repairs }
import ./syntax { Node }
import ./uses

// `of_differences` has the formulas whose degrees all come from differences, though their units
// can't say so. One is `rise^2`, in K^2.
pub type Traced { of_differences: Set<Text> = Set(), pub readonly repairs: Repairs = Repairs.new() }

pub fn trace(catalog: Catalog, root: Node) -> Traced {
  var traced = Traced {}
  for name in built_on(catalog, root) {
    _ = catalog.quantities.read(name, it => traced.add(catalog, name, it))
  }

  traced
}

// Whether a formula is made of differences, whatever its unit says.
pub fn Traced.is_of_differences(self, name: Str) -> Bool {
  @of_differences.has(name) or @repairs.is_difference(name)
}

// Returns the fields and formulas that `root` names, and those that they do, each after its parts.
fn built_on(catalog: Catalog, root: Node) -> List<Text> {
  var named = uses.Uses {}
  named.add_formula(root)
  uses.parts_first(
    named.quantities,
    name => catalog.quantities.read(name, it => it.uses.quantities),
  )
}

fn Traced.add(edit self, catalog: Catalog, name: Str, quantity: Quantity) {
  saved = quantity.formula else return
  is_in_doubt = not formula.known(quantity.unit.measure).is_of_differences
  if not (is_in_doubt or @repairs.affect(quantity)) { return }

  written = legacy.parse(saved) else return
  is_of_differences =
    is_in_doubt and legacy.infer(catalog, self, written)?.is_of_differences == true
  if is_of_differences and quantity.unit.measure.kind is :ordinary { _ = @of_differences.add(name) }
  @repairs.add(catalog, name, quantity, written, is_of_differences)
}
