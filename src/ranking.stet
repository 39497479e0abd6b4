// What a search and a match share. Both work out how far each run is from some targets, and list
// those that are near enough, with the closest first.
//
// A search (search.stet) takes its targets from a run, and has one tolerance for all of them. Its
// distances are shares of the target, and its reply calls them deviations. A match (matching.stet)
// has a window around each target, and its distances are shares of the window.
import server/store
import ./estimate { Estimate }
import ./paging { PageSize }
import ./run { Run }

// Returns how far `value` is from `target`, to nine places. `edge` returns the widest gap between
// them that's near enough, and `limit` is the distance there. `unrounded` is given any other gap.
pub inline fn distance(
  value: Estimate,
  target: Estimate,
  edge: fn() -> Estimate?,
  limit: F64,
  unrounded: fn(Estimate) -> F64,
) -> F64 {
  // In a narrow window, or a small difference of large readings, noise reaches the ninth place.
  // Rounding alone would then leave it to the units whether a run at the target or on the edge is
  // found.
  gap = value.gap_to(target)
  if gap.is_zero() { return 0.0 }
  if edge() is some(widest) and gap.gap_to(widest).is_zero() { return limit }

  exact = unrounded(gap)
  billionths = exact * 1e9
  rounded = if billionths.is_finite() { billionths.round() / 1e9 } else { exact }

  // A limit may have more places, and rounding mustn't take a run past it.
  if exact <= limit { min(rounded, limit) } else { rounded }
}

// `distance` is from the target that the run is furthest from.
pub data Hit { id: Text, distance: F64 }

// `not_comparable` counts the runs that have no value for some target.
pub data Ranking { hits: List<Hit> = [], not_comparable: Int = 0 }

// The run is a hit if it has a distance, and that's within the limit. This takes its row so that
// only a hit's id is copied.
pub fn Ranking.consider(edit self, row: store.IterRow<Text, Run>, distance: F64?, limit: F64) {
  claim if distance is some(known) and known <= limit {
    identical(@hits, old @hits + [Hit { id: row.key(), distance: known }])
  } else {
    identical(@hits, old @hits)
  }

  match distance {
    some(known) => if known <= limit { @hits.push(Hit { id: row.key(), distance: known }) }
    none => @not_comparable += 1
  }
}

// Equals stay in the order that they were considered in.
pub fn Ranking.sort(edit self) {
  claim every id: Text {
    @hits.any(it => it.id == id) == (old @hits).any(it => it.id == id)
  }

  claim every it in @hits {
    any other in old @hits { identical(it, other) }
  }

  claim if every it in old @hits { not it.distance.is_nan() } {
    every i in 1..@hits.size { @hits[i - 1].distance <= @hits[i].distance }
  }

  @hits.sort_by(it => it.distance)
}

pub fn Ranking.page(self, skip: Size, limit: PageSize) -> [Hit] {
  @hits[min(skip, @hits.size)..].first_items(limit)
}
