import ./column
import ./samples
import ./syntax { Source }

// Few values make ties and runs on an edge likely.
type Small = Int where -3 <= it <= 3
type Within = Int where 1 <= it <= 4
type Facility = north | south | east
type Field = chord | rise

// A chord is in feet, and a rise is in delta_K. Each may be entered in another unit.
data Drawn { facility: Facility, chord: Small?, rise: Small?, in_other_units: Bool }
data Wanted { field: Field, target: Small, within: Within }

fn Drawn.value(self, field: Field) -> Small? {
  if field is :chord { @chord } else { @rise }
}

fn Drawn.to_run(self, state: State) -> Run {
  var entered = List<(Str, F64, Source)>()
  if @chord is some(feet) {
    entered.push(
      if @in_other_units { ("chord", F64(feet * 12), "in") } else { ("chord", F64(feet), "ft") }
    )
  }

  if @rise is some(kelvins) {
    entered.push(
      if @in_other_units {
        ("rise", F64(kelvins * 9) / 5.0, "delta_degF")
      } else {
        ("rise", F64(kelvins), "delta_K")
      }
    )
  }

  samples.run_with(state.catalog, entered, @facility.name)
}

fn Wanted.to_window(self, state: State) -> Window {
  checked = column.check(
    state.catalog,
    @field.name,
    Source(if @field is :chord { "ft" } else { "delta_K" }),
  )
  window.around(checked, window.given_target(checked, F64(@target)), :within(F64(@within)))
}

// Returns a run's distance in twelfths.
fn Wanted.twelfths(self, run: Drawn) -> Int? {
  ((try run.value(@field)) - @target).abs() * 12 / @within
}

type Windows = List<Wanted> where 1 <= it.size <= 3

test "the runs found, their order and the counts agree with exact arithmetic" (
  drawn: [Drawn],
  wanted: Windows,
  is_from_first_run: Bool,
  facilities: List<Facility>?,
) {
  var state = State { catalog: samples.aerodynamics() }, searched = List<(Text, Drawn)>()
  for age, it in drawn {
    state.runs.insert(age.zero_pad(9), it.to_run(state))
    if is_from_first_run and age == 0 { continue }
    if facilities is some(listed) and not listed.has(it.facility) { continue }
    if facilities is none and is_from_first_run and it.facility == drawn[0].facility { continue }
    searched.push((age.zero_pad(9), it))
  }

  scope = Scope {
    reference: if is_from_first_run { 0.zero_pad(9) } else { none },
    facilities: facilities.map(listed => Set.of(listed.map(it => Text(it.name)))),
  }

  Tallied { found, tallies } = find(state, scope, wanted.map(it => it.to_window(state)))
  var expected = List<(Int, Text)>(), not_comparable = 0
  for (id, run) in searched {
    distances = wanted.filter_map(it => it.twelfths(run))
    if distances.size < wanted.size {
      not_comparable += 1
    } else if distances.max() is some(furthest) and furthest <= 12 {
      expected.push((furthest, id))
    }
  }

  expect found.hits.map(it => (it.distance.to_fixed(9), it.id))
    == expected.sorted().map(((twelfths, id)) => ((F64(twelfths) / 12.0).to_fixed(9), id))
  expect found.not_comparable == not_comparable
  expect tallies == wanted.map(it => Tally {
    inside: searched.count(((_, run)) => it.twelfths(run) is some(distance) and distance <= 12),
    no_value: searched.count(((_, run)) => run.value(it.field) is none),
  })
}
