// Finds the other facilities' runs whose unitless groups are close to those of a reference run.
import ./catalog { Catalog }
import ./estimate { Estimate }
import ./formula { Checked }
import ./ranking { Ranking }
import ./run { Run }
import ./state { State }
import ./syntax { Source }
import ./textbook

// A share of the reference run's value, so 0.05 is 5% either way.
pub type Tolerance = F64 where it >= 0.0, "can't be negative"

// A group, and its value in the reference run.
pub data Target { group: Checked, value: Estimate }

pub fn target(catalog: Catalog, group: Source, reference: Run) -> Target {
  claim if succeeds { textbook.is_pure(catalog, syntax.parse(group)) }

  checked = formula.check_unitless(catalog, syntax.parse(group))
  Target { group: checked, value: checked.target_in(reference) }
}

// Whether a run has a value for every group, and none is further than `limit` from its target.
spec fn is_within(run: Run, targets: [Target], tolerance: Tolerance, limit: F64) -> Bool {
  every it in targets {
    it.group.program.estimate(run.readings) is some(value)
      and deviation(value, it.value, tolerance) <= limit
  }
}

// Returns the hits with the closest first, and the oldest first among equals.
pub fn similar(state: State, reference: Run, targets: [Target], tolerance: Tolerance) -> Ranking {
  // It finds each of the other facilities' runs that's within the tolerance, and no others.
  claim every id: Text {
    result.hits.any(it => it.id == id)
      == (state.runs.row(id) is some(run)
        and run.facility != reference.facility
        and is_within(run, targets, tolerance, limit: tolerance))
  }

  // They're in the order of their deviations, and each one's is that of its run.
  claim every it in result.hits {
    state.runs.row(it.id) is some(run) and largest_deviation(run, targets, tolerance) == it.distance
  }

  claim every i in 1..result.hits.size { result.hits[i - 1].distance <= result.hits[i].distance }

  var found = Ranking {}
  for row in state.runs.all() {
    invariant every id: Text {
      found.hits.any(it => it.id == id)
        == (not _rest.rows_left().has(id)
          and state.runs.row(id) is some(run)
          and run.facility != reference.facility
          and is_within(run, targets, tolerance, limit: tolerance))
    }

    // Each hit so far has the deviation of its run, and sorting only moves them.
    invariant every it in found.hits {
      state.runs.row(it.id) is some(run)
        and largest_deviation(run, targets, tolerance) == it.distance
    }

    candidate = row.value()
    if candidate.facility == reference.facility { continue }
    found.consider(row, largest_deviation(candidate, targets, tolerance), limit: tolerance)
  }

  found.sort()
  found
}

fn largest_deviation(candidate: Run, targets: [Target], tolerance: Tolerance) -> F64? {
  claim every limit: Tolerance {
    is_within(candidate, targets, tolerance, limit)
      == (result is some(largest) and largest <= limit)
  }

  var largest = 0.0
  for it in targets {
    value = try it.group.program.estimate(candidate.readings)
    largest = max(largest, deviation(value, it.value, tolerance))
  }

  largest
}

// Returns |value / wanted - 1| to nine places. Any value but 0 is infinitely far from a target
// of 0.
fn deviation(value: Estimate, wanted: Estimate, tolerance: Tolerance) -> F64 {
  ranking.distance(
    value,
    wanted,
    edge: () => wanted.part(tolerance),
    limit: tolerance,
    unrounded: _ => (value.ratio_to(wanted) - 1.0).abs(),
  )
}
