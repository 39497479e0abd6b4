import ./samples { Scale }

fn deviation_of(value: F64, wanted: F64, tolerance: Tolerance = 0.0) -> F64 {
  deviation(estimate.of_constant(value), estimate.of_constant(wanted), tolerance)
}

expect deviation_of(1.05, 1.0) == 0.05 and deviation_of(-0.95, -1.0) == 0.05
expect deviation_of(-1.0, 1.0) == 2.0 and deviation_of(1e308, -1e308) == 2.0
expect deviation_of(0.0, 0.0) == 0.0 and deviation_of(1e-300, 0.0) == F64.infinity()
expect deviation_of(1e300, 1.0) == 1e300 and deviation_of(1e-300, 0.0, 1e308) == F64.infinity()
expect deviation_of(1.0000000006, 1.0, 7e-10) == 7e-10
expect deviation_of(1.0000000008, 1.0, 7e-10) == 1e-9

type Centimeters = Int where -12 <= it <= 12
type Percent = Int where 0 <= it <= 300

// A run's chord, if it has one, is entered in cm or in mm.
data Drawn { is_own: Bool, chord: Centimeters?, in_mm: Bool }

fn Drawn.to_run(self, catalog: Catalog) -> Run {
  facility = if @is_own { "north" } else { "south" }
  length = @chord else return samples.run_with(catalog, [], facility)
  (value, unit) = if @in_mm { (length * 10, "mm") } else { (length, "cm") }
  samples.run_with(catalog, [("chord", F64(value), Source(unit))], facility)
}

test "a search agrees with exact arithmetic" (
  wanted: Centimeters,
  percent: Percent,
  drawn: [Drawn],
) {
  var state = State { catalog: samples.aerodynamics() }, expected = List<(Int, Text)>()
  for i, it in drawn {
    state.runs.insert(i.zero_pad(9), it.to_run(state.catalog))
    if not it.is_own
        and it.chord is some(chord)
        and (chord - wanted).abs() * 100 <= percent * wanted.abs() {
      expected.push(((chord - wanted).abs(), i.zero_pad(9)))
    }
  }

  reference = Drawn { is_own: true, chord: wanted, in_mm: false }.to_run(state.catalog)
  found = similar(
    state,
    reference,
    [target(state.catalog, "chord / 1 [ft]", reference)],
    F64(percent) / 100.0,
  )
  expect found.hits.map(it => it.id) == expected.sorted().map(it => it.1)
  expect found.not_comparable == drawn.count(it => not it.is_own and it.chord is none)
}

// `group` is in proportion to `high` minus `low`, which are fields.
data Difference { group: Source, high: Text, low: Text, units: List<Scale> }

const differences = [
  Difference {
    group: "(pressure - stream) / 10 [Pa]",
    high: "pressure",
    low: "stream",
    units: samples.pressure_scales,
  },
  Difference {
    group: "(wall - air) / -3 [delta_K]",
    high: "wall",
    low: "air",
    units: samples.temperature_scales,
  },
]

fn Difference.run(self, sample: Catalog, facility: Str, scale: Scale, low: Int, gap: Int) -> Run {
  (above, below) = (scale.value(low + gap, 1_000_000), scale.value(low, 1_000_000))
  entered = [(@high[..], above, scale.name), (@low[..], below, scale.name)]
  samples.run_with(sample, entered, facility)
}

type Large = Int where 2_000 <= it <= 1_000_000_000
type Small = Int where 1 <= it <= 1_000

// The reference's difference is `wanted`, and the tolerance allows that to be off by `allowed`.
fn expect_exact_edges(low: Large, wanted: Small, allowed: Int) {
  var sample = samples.aerodynamics()
  samples.add_field(edit sample, "stream", "Pa")
  (tolerance, misses) =
    (F64(allowed) / F64(wanted), [0, allowed, -allowed, allowed + 1, -allowed - 1])
  for it in differences {
    var state = State {}, expected = List<(F64, Text)>()
    for i, miss in misses {
      for scale in it.units {
        id = "{i} {scale.name}"
        state.runs.insert(id, it.run(sample, "south", scale, low + i, wanted + miss))
        if miss.abs() <= allowed { expected.push((F64(miss.abs()) / F64(wanted), id)) }
      }
    }

    for scale in it.units {
      reference = it.run(sample, "north", scale, low, wanted)
      found = similar(state, reference, [target(sample, it.group, reference)], tolerance)
      expect found.hits.map(run => (run.distance, run.id)) == expected.sorted()
    }
  }
}

test "a search's reference and edges are exact for a small difference, whatever the units" (
  low: Large,
  wanted: Small,
  allowed: Small,
) {
  expect_exact_edges(low, wanted, allowed - 1)
}

test "a search's edges are exact for the smallest differences of very large or cold readings" {
  expect_exact_edges(each(2_000, 14_696_000, 999_999_999), each(1, 7, 1_000), each(0, 1, 50))
}

type Places = Int where 1 <= it <= 1_000_000_000

test "a run that's inside the tolerance is found, however many places that has" (inside: Places) {
  sample = samples.aerodynamics()
  reference = samples.run_with(sample, [("chord", 1.0, "m")])
  chord = F64(1_000_000_000_000 + inside) / 1e12
  var state = State {}
  state.runs.insert("a", samples.run_with(sample, [("chord", chord, "m")], "south"))
  targets = [target(sample, "chord / 1 [m]", reference)]
  expect similar(state, reference, targets, F64(inside + 1) / 1e12).hits.size == 1
}
