// All of the handling of formulas that an earlier release saved, under looser rules.
//
// It saved some differences as temperatures, such as `-air + wall` in degC. Their steps refuse a
// negative value, and so do those of each formula that they were written out in. Saved rows are
// never edited, so `GET /runs/:id` still runs those steps, and they're repaired afresh for each new
// expression that names them.
import ./catalog { Catalog, Formula, Quantity }
import ./formula { Inferred }
import ./program { Program }
import ./syntax { Node }
import ./tracing { Traced }

// `differences` has those that were saved as temperatures. `programs` has the steps to use in place
// of the saved ones, for them and for the formulas that are built on them.
pub type Repairs { differences: Set<Text>, pub readonly programs: Map<Text, Program> }

pub fn Repairs.new() -> Repairs { Repairs { differences: Set(), programs: Map() } }

pub fn Repairs.is_difference(self, name: Str) -> Bool { @differences.has(name) }

// Whether a formula names one that has been repaired.
pub fn Repairs.affect(self, quantity: Quantity) -> Bool {
  quantity.uses.quantities.any(it => @programs.has(it))
}

// Repairs a formula if it needs that. Those that it names have to have been added first.
pub fn Repairs.add(
  edit self,
  catalog: Catalog,
  name: Str,
  quantity: Quantity,
  written: Node,
  is_of_differences: Bool,
) {
  saved_as = quantity.unit.measure.kind
  is_mistaken = saved_as is :temperature and is_of_differences
  if is_mistaken { _ = @differences.add(name) }
  if not (is_mistaken or @affect(quantity)) { return }

  // One that would now be refused keeps the steps that it was saved with.
  compiled = program.compile(catalog, written, @programs) catch _ { return }
  @programs[name] = if is_mistaken { compiled } else { compiled.for_kind(saved_as) }
}

// These two return none for a saved formula that would now be refused. That one counts as just what
// its unit says.
pub fn parse(saved: Formula) -> Node? {
  syntax.parse(saved.expression) catch _ { return none }
}

pub fn infer(catalog: Catalog, traced: Traced, written: Node) -> Inferred? {
  formula.infer(catalog, traced, written) catch _ { return none }
}
