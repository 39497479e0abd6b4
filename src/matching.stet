// Finds the runs that are inside each of some windows.
import ./run { Run }
import ./state { State }
import ./window { Window }

// Which runs to search. `reference` is a run's id.
pub data Scope { reference: Text?, facilities: Set<Text>? }

// `distance` is the largest over the windows.
pub data Match { id: Text, distance: F64 }

// How many of the searched runs are in one window, and how many have no value for it.
pub data Tally { inside: Int = 0, no_value: Int = 0 }

// `not_comparable` counts the runs that have no value for some window.
pub data Found { matches: List<Match>, not_comparable: Int, tallies: List<Tally> }

// Returns the matches with the closest first, and the oldest first among equals.
pub fn find(state: State, scope: Scope, windows: [Window]) -> Found {
  own_facility = if scope.reference is some(id) { state.runs.get(id)?.facility } else { none }
  var matches = List<Match>(), not_comparable = 0, tallies = List.filled(windows.size, Tally {})
  for row in state.runs.all() {
    candidate = row.value()
    is_wanted = match scope.facilities {
      some(names) => names.has(candidate.facility)
      none => own_facility != candidate.facility
    }

    if not is_wanted or scope.reference == row.key() { continue }
    distances = windows.map(it => it.distance(candidate))
    add_to_tallies(edit tallies, distances)
    match largest(distances) {
      some(distance) => if distance <= 1.0 { matches.push(Match { id: row.key(), distance }) }
      none => not_comparable += 1
    }
  }

  matches.sort_by(it => it.distance)
  Found { matches, not_comparable, tallies }
}

fn add_to_tallies(edit tallies: [Tally], distances: [F64?]) {
  require tallies.size == distances.size

  for i, it in distances {
    match it {
      some(distance) => if distance <= 1.0 { tallies[i].inside += 1 }
      none => tallies[i].no_value += 1
    }
  }
}

fn largest(distances: [F64?]) -> F64? {
  var found = 0.0
  for it in distances { found = max(found, try it) }
  found
}
