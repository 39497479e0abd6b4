// Finds the other facilities' runs whose unitless groups are close to those of a reference run.
import ./catalog { Catalog }
import ./formula
import ./program { Program }
import ./run { Run }
import ./state { State }
import ./syntax { Source }
import ./textbook

// A share of the reference run's value, so 0.05 is 5% either way.
pub type Tolerance = F64 where it >= 0.0, "can't be negative"

// A group, and its value in the reference run.
pub data Target { program: Program, value: F64 }

// `deviation` is that of the group that's furthest from its target.
pub data Match { id: Text, deviation: F64 }

// `not_comparable` counts the runs that have no value for some group.
pub data Found { matches: List<Match>, not_comparable: Int }

pub fn target(catalog: Catalog, group: Source, reference: Run) -> Target {
  claim if succeeds { textbook.is_pure(catalog, syntax.parse(group)) }

  root = syntax.parse(group)
  formula.check_pure(formula.infer(catalog, formula.trace_differences(catalog, root), root), root)
  compiled = program.compile(catalog, root)
  value =
    compiled.value(reference.readings) else fail compiled.no_value(reference.readings, root.part)
  Target { program: compiled, value }
}

// Whether a run has a value for every group, and none is further than `limit` from its target.
spec fn is_within(run: Run, targets: [Target], limit: F64) -> Bool {
  every it in targets {
    it.program.value(run.readings) is some(value) and deviation(value, it.value) <= limit
  }
}

// Returns the matches with the closest first, and the oldest first among equals.
pub fn similar(state: State, reference: Run, targets: [Target], tolerance: Tolerance) -> Found {
  // It finds each of the other facilities' runs that's within the tolerance, and no others.
  claim every id: Text {
    result.matches.any(it => it.id == id)
      == (state.runs.row(id) is some(run)
        and run.facility != reference.facility
        and is_within(run, targets, tolerance))
  }

  // They're in the order of their deviations, and each one's is that of its run.
  claim every it in result.matches {
    state.runs.row(it.id) is some(run) and largest_deviation(run, targets) == it.deviation
  }

  claim every i in 1..result.matches.size {
    result.matches[i - 1].deviation <= result.matches[i].deviation
  }

  var matches = List<Match>(), not_comparable = 0
  for row in state.runs.all() {
    candidate = row.value()
    if candidate.facility == reference.facility { continue }
    match largest_deviation(candidate, targets) {
      some(deviation) => if deviation <= tolerance {
        matches.push(Match { id: row.key(), deviation })
      }
      none => not_comparable += 1
    }
  }

  matches.sort_by(it => it.deviation)
  Found { matches, not_comparable }
}

fn largest_deviation(candidate: Run, targets: [Target]) -> F64? {
  claim every limit: Tolerance {
    is_within(candidate, targets, limit) == (result is some(largest) and largest <= limit)
  }

  var largest = 0.0
  for it in targets {
    largest = max(largest, deviation(try it.program.value(candidate.readings), it.value))
  }

  largest
}

// It's rounded to nine places, so that a float's noise can't decide whether a run matches. Any
// value but 0 is infinitely far from a target of 0.
fn deviation(value: F64, wanted: F64) -> F64 {
  if value == wanted { return 0.0 }
  exact = (value / wanted - 1.0).abs()
  billionths = exact * 1e9
  if billionths.is_finite() { billionths.round() / 1e9 } else { exact }
}

expect deviation(1.05, 1.0) == 0.05 and deviation(-0.95, -1.0) == 0.05
expect deviation(-1.0, 1.0) == 2.0 and deviation(1e308, -1e308) == 2.0
expect deviation(0.0, 0.0) == 0.0 and deviation(1e-300, 0.0) == F64.infinity()
expect deviation(1e300, 1.0) == 1e300
