// Finds the runs that are inside each of some windows.
import ./ranking { Ranking }
import ./run { Run }
import ./state { State }
import ./window { Window }

// Which runs to search. `reference` is a run's id.
pub data Scope { reference: Text?, facilities: Set<Text>? }

// How many of the searched runs are in one window, and how many have no value for it.
pub data Tally { inside: Int = 0, no_value: Int = 0 }

// There's a tally for each window.
pub data Tallied { found: Ranking, tallies: List<Tally> }

spec fn is_searched(state: State, scope: Scope, id: Text, run: Run) -> Bool {
  if scope.reference == id { return false }
  if scope.facilities is some(names) { return names.has(run.facility) }
  reference = scope.reference else return true
  state.runs.row(reference)?.facility != run.facility
}

spec fn is_inside_all(run: Run, windows: [Window]) -> Bool {
  opaque

  every it in windows { it.distance(run) is some(distance) and distance <= 1.0 }
}

// Returns the hits with the closest first, and the oldest first among equals.
pub fn find(state: State, scope: Scope, windows: [Window]) -> Tallied {
  // It finds each searched run that's inside all of the windows, and no others.
  claim every id: Text {
    result.found.hits.any(it => it.id == id)
      == (state.runs.row(id) is some(run)
        and is_searched(state, scope, id, run)
        and is_inside_all(run, windows))
  }

  // They're in the order of their distances, and each one's is that of its run.
  claim every it in result.found.hits {
    state.runs.row(it.id) is some(run) and largest(distances_of(run, windows)) == it.distance
  }

  claim every i in 1..result.found.hits.size {
    result.found.hits[i - 1].distance <= result.found.hits[i].distance
  }

  own_facility = if scope.reference is some(id) { state.runs.get(id)?.facility } else { none }
  var found = Ranking {}, tallies = List.filled(windows.size, Tally {})
  for row in state.runs.all() {
    invariant every id: Text {
      found.hits.any(it => it.id == id)
        == (not _rest.rows_left().has(id)
          and state.runs.row(id) is some(run)
          and is_searched(state, scope, id, run)
          and is_inside_all(run, windows))
    }

    invariant every it in found.hits {
      state.runs.row(it.id) is some(run) and largest(distances_of(run, windows)) == it.distance
    }

    candidate = row.value()
    is_wanted = match scope.facilities {
      some(names) => names.has(candidate.facility)
      none => own_facility != candidate.facility
    }

    if not is_wanted or scope.reference == row.key() { continue }
    distances = distances_of(candidate, windows)
    add_to_tallies(edit tallies, distances)
    found.consider(row, largest(distances), limit: 1.0)
  }

  found.sort()
  Tallied { found, tallies }
}

fn distances_of(candidate: Run, windows: [Window]) -> List<F64?> {
  claim is_inside_all(candidate, windows) == (largest(result) is some(distance) and distance <= 1.0)

  windows.map(it => it.distance(candidate))
}

fn add_to_tallies(edit tallies: [Tally], distances: [F64?]) {
  require tallies.size == distances.size

  for i, it in distances {
    match it {
      some(distance) => if distance <= 1.0 { tallies[i].inside += 1 }
      none => tallies[i].no_value += 1
    }
  }
}

fn largest(distances: [F64?]) -> F64? {
  claim every limit: F64 {
    (result is some(found) and found <= limit)
      == (limit >= 0.0 and every it in distances { it is some(distance) and distance <= limit })
  }

  var found = 0.0
  for it in distances { found = max(found, try it) }
  found
}
