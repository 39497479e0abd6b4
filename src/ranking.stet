// What a search and a match share. Both work out how far each run is from some targets, and list
// those that are near enough, with the closest first.
//
// A search (search.stet) takes its targets from a run, and has one tolerance for all of them. Its
// distances are shares of the target, and its reply calls them deviations. A match (matching.stet)
// has a window around each target, and its distances are shares of the window.
import ./paging { PageSize }

// `distance` is from the target that the run is furthest from.
pub data Hit { id: Text, distance: F64 }

// `not_comparable` counts the runs that have no value for some target.
pub data Ranking { hits: List<Hit> = [], not_comparable: Int = 0 }

// The run is a hit if it has a distance, and that's within the limit.
pub fn Ranking.consider(edit self, id: Str, distance: F64?, limit: F64) {
  match distance {
    some(known) => if known <= limit { @hits.push(Hit { id, distance: known }) }
    none => @not_comparable += 1
  }
}

// Equals stay in the order that they were considered in.
pub fn Ranking.sort(edit self) { @hits.sort_by(it => it.distance) }

pub fn Ranking.page(self, skip: Size, limit: PageSize) -> [Hit] {
  @hits[min(skip, @hits.size)..].first_items(limit)
}
