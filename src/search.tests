import ./samples

type Centimeters = Int where -12 <= it <= 12
type Percent = Int where 0 <= it <= 300

// A run's chord, if it has one, is entered in cm or in mm.
data Drawn { is_own: Bool, chord: Centimeters?, in_mm: Bool }

fn Drawn.to_run(self, catalog: Catalog) -> Run {
  var readings = Map<Text, run.Reading>()
  if @chord is some(length) {
    (value, unit) = if @in_mm { (length * 10, "mm") } else { (length, "cm") }
    readings["chord"] = run.reading(catalog, "chord", F64(value), unit)
  }

  facility = if @is_own { "north" } else { "south" }
  Run { facility, label: "a", entered_by: "ann", entered_at: Moment.epoch(), readings }
}

test "a search agrees with exact arithmetic" (
  wanted: Centimeters,
  percent: Percent,
  drawn: [Drawn],
) {
  var state = State { catalog: samples.aerodynamics() }, expected = List<(Int, Text)>()
  for i, it in drawn {
    state.runs.insert(i.zero_pad(9), it.to_run(state.catalog))
    if not it.is_own
        and it.chord is some(chord)
        and (chord - wanted).abs() * 100 <= percent * wanted.abs() {
      expected.push(((chord - wanted).abs(), i.zero_pad(9)))
    }
  }

  reference = Drawn { is_own: true, chord: wanted, in_mm: false }.to_run(state.catalog)
  found = similar(
    state,
    reference,
    [target(state.catalog, "chord / 1 [ft]", reference)],
    F64(percent) / 100.0,
  )
  expect found.matches.map(it => it.id) == expected.sorted().map(it => it.1)
  expect found.not_comparable == drawn.count(it => not it.is_own and it.chord is none)
}
