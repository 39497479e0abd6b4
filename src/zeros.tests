// Compares formulas that are at or just beside zero with exact arithmetic. That's where a float's
// noise would change what a value is, and not just its last digits.
import ./catalog { Catalog }
import ./run { Reading }
import ./samples
import ./syntax { Source }

type Thousandths = Int where 2 <= it <= 10_000_000
type Miss = Int where -1 <= it <= 1
type HalfTurns = Int where -4 <= it <= 4

// `total` is `still + dynamic + miss` in psi, and `wall` is `air + rise + miss` in degR. `angle` is
// `miss` past some half turns, in degrees. `units` picks the units that they're entered in.
data Drawn { first: Thousandths, second: Thousandths, miss: Miss, turns: HalfTurns, units: u8 }

// Each of these has the sign of `miss`.
const gaps: List<Text> = [
  "(total - still - dynamic) / 1 [psi]",
  "(-dynamic + (total - still)) / total",
  "(total - still) / dynamic - 1",
  "ln(total / (still + dynamic))",
  "(total^2 - still * (still + 2 * dynamic) - dynamic^2) / 1 [bar^2]",
  "sqrt(abs(total - still) / total) - sqrt(dynamic / total)",
  "((total - still) / 1 [Pa])^1.4 - (dynamic / 1 [Pa])^1.4",
  "exp((total - still) / dynamic) - exp(1)",
  "2^((total - still) / dynamic) - 2",
  "(wall - air - rise) / 1 [delta_K]",
  "wall / (air + rise) - 1",
  "sin(angle) * cos(angle)",
  "cos(90 [deg] - 2 * angle)",
  "tan(angle)",
]

fn sample_catalog() -> Catalog {
  var sample = samples.aerodynamics()
  for name in ["total", "still", "dynamic"] { samples.add_field(edit sample, name, "Pa") }
  sample
}

// In each of these units, every drawn value is a short decimal.
data Entry { thousandths: Int, unit: Source }

fn pressure(psi: Int, is_other: Bool) -> Entry {
  if is_other {
    Entry { thousandths: psi * 144, unit: "lbf/ft^2" }
  } else {
    Entry { thousandths: psi, unit: "psi" }
  }
}

fn temperature(rankine: Int, is_other: Bool) -> Entry {
  if is_other {
    Entry { thousandths: rankine - 459_670, unit: "degF" }
  } else {
    Entry { thousandths: rankine, unit: "degR" }
  }
}

fn Drawn.readings(self, sample: Catalog) -> Map<Text, Reading> {
  (sum, picks) = (@first + @second + @miss, List.filled_by(5, bit => (@units >> bit) & 1 == 1))
  entered: List<(Str, Entry)> = [
    ("total", pressure(sum, picks[0])),
    ("still", pressure(@first, picks[1])),
    ("dynamic", pressure(@second, picks[2])),
    ("wall", temperature(sum, picks[3])),
    ("air", temperature(@first, picks[4])),
    ("rise", Entry { thousandths: @second, unit: "delta_degF" }),
    ("angle", Entry { thousandths: @turns * 180_000 + @miss, unit: "deg" }),
  ]

  values = entered.map(((name, it)) => (name, F64(it.thousandths) / 1000.0, it.unit))
  samples.run_with(sample, values).readings
}

fn value_of(sample: Catalog, source: Source, readings: Map<Text, Reading>) -> F64? {
  samples.compile(sample, source).value(readings)
}

fn expect_exact(drawn: Drawn) {
  sample = sample_catalog()
  (readings, miss) = (drawn.readings(sample), drawn.miss)
  for gap in gaps {
    value = value_of(sample, gap, readings) else panic("it has a value")
    expect (value < 0.0, value > 0.0) == (miss < 0, miss > 0)
    expect (value_of(sample, "1 / ({gap})", readings) is none) == (miss == 0)
    expect (value_of(sample, "sqrt({gap})", readings) is none) == (miss < 0)
  }

  expect (value_of(sample, "tan(angle + 90 [deg])", readings) is none) == (miss == 0)

  // A negative number has only whole powers.
  power = value_of(sample, "(-2)^((total - still) / dynamic)", readings)
  expect power == if miss == 0 { some(-2.0) } else { none }
}

test "a formula is 0, or has no value, just where exact arithmetic says so" (drawn: Drawn) {
  expect_exact(drawn)
}

test "a formula is 0 just where it should be, if a term is lost in noise or it's very cold" {
  same = Drawn { first: 9_958_480, second: 2, miss: each(-1, 0, 1), turns: 0, units: 0 }
  expect_exact(same)
  expect_exact(Drawn { ..same, first: each(2..20), units: 0b1_0000 })
}
