import ./refusals { outcome }
import ./run
import ./samples
import ./syntax { Source }

fn inferred(source: Source) -> Inferred {
  (sample, root) = (samples.aerodynamics(), syntax.parse(source))
  infer(sample, tracing.trace(sample, root), root)
}

fn dimension_text(source: Source) -> Text { "{inferred(source).dimension}" }
fn refusal_of(source: Source) -> Text { outcome(() => _ = inferred(source)) }

test "a formula's dimension is worked out exactly" {
  expect dimension_text("pressure + 0.5 * density * speed^2") == "mass/(length*time^2)"
  expect dimension_text("density * speed * chord / viscosity") == "a pure number"
  expect dimension_text("sqrt(287.05 [J/(kg*K)] * 1.4 * air) - abs(-speed)") == "length/time"
  expect dimension_text("drag^(-1/3)") == "time^(2/3)/(length^(1/3)*mass^(1/3))"
  expect dimension_text("chord^0.1 * chord^0.2 + chord^0.3") == "length^(3/10)"
  expect dimension_text("(air/wall)^sin(angle)") == "a pure number"
}

test "a sum of unlike dimensions is refused, and the part is named" {
  expect refusal_of("drag / (2 * (pressure + density) * chord)")
    == "unlike_dimensions: pressure + density"
  expect refusal_of("ln(1 - chord)") == "unlike_dimensions: 1 - chord"
  expect refusal_of("2^(1 + chord)") == "unlike_dimensions: 1 + chord"
  expect refusal_of("air - 273.15") == "unlike_dimensions: air - 273.15"
  expect refusal_of("chord^(1/3) + chord^0.333333333").starts_with("unlike_dimensions")

  _ = inferred("chord + 1 [ft] - speed") catch failure {
    expect refusal.detail(failure, "message")
      == "`chord + 1 [ft] - speed` joins unlike dimensions: "
        + "`chord + 1 [ft]` is length, and `speed` is length/time."
    return
  }

  panic("it should be refused")
}

test "other mistakes are named too" {
  expect refusal_of("2 * sin(chord)") == "wrong_dimension: chord"
  expect refusal_of("2^speed") == "wrong_dimension: speed"
  expect refusal_of("chord^angle") == "inexact_exponent: angle"
  expect refusal_of("chord^(1/0)") == "inexact_exponent: 1/0"
  expect refusal_of("2 * span") == "unknown_name: span"
  expect refusal_of("2 * log(2)") == "unknown_name: log(2)"
  expect refusal_of("2 * 1 [yd]") == "unknown_unit: yd"
  expect refusal_of("chord^1000000000 * chord").starts_with("exponent_too_large")
}

test "temperatures and their differences are told apart" {
  temperature = each("air", "air + rise", "rise + air", "air - rise", "air + (wall - air)/2")
  expect inferred(temperature).kind == :temperature
  difference = each(
    "wall - air",
    "-air + wall",
    "air - 15 [degC]",
    "rise + rise",
    "-rise",
    "2 * rise - rise / 3",
  )
  expect inferred(difference).kind == :temperature_difference
  expect inferred("rise / air").kind == :ordinary and inferred("1 / rise").kind == :ordinary
}

test "where the kind can't be told, it isn't guessed" {
  expect inferred(each("air * 2", "-air", "-1 * air + wall", "sqrt(air * wall)")).kind is none
}

test "a sum of temperatures that has no meaning is refused" {
  expect refusal_of("(air + wall) / 2") == "temperature_mixup: air + wall"
  expect refusal_of("rise - air") == "temperature_mixup: rise - air"
}

type Piece = leaf(Leaf) | join(Operator) | root | cube
type Leaf = density | speed | chord | pressure | air | rise | gust | coolant

// Builds a formula from pieces in postfix order.
fn written(pieces: [Piece]) -> Text {
  var stack: List<Text> = ["pressure"]
  for piece in pieces.first_items(12) {
    last = stack.pop() else panic("one is always left")
    match piece {
      :leaf(leaf) => stack += [last, Text(leaf.name)]
      :join(operator) => stack.push("({stack.pop() else "pressure"} {operator.symbol} {last})")
      :root => stack.push("sqrt(abs({last}))")
      :cube => stack.push("({last})^3")
    }
  }

  stack.last() else panic("one is always left")
}

fn reading_of(field: Quantity, si: F64) -> run.Reading {
  run.Reading {
    value: si,
    unit: field.unit_text,
    amount: unit.Amount { measure: field.unit.measure, si },
  }
}

// This doesn't rely on the rules of `infer`. If every length becomes 256 times as large, a
// meaningful formula grows by 256 to the power of its exponent of length, and a sum of unlike
// dimensions grows by no one power. Floats scale exactly by 256 and its square roots.
test "an accepted formula scales as its dimension says" (pieces: [Piece]) {
  (sample, root) = (samples.aerodynamics(), syntax.parse(written(pieces)))
  found = infer(sample, tracing.trace(sample, root), root) catch _ { return }
  (base, compiled) = (each(dimension.Base.all), program.compile(sample, root))

  var before = Map<Text, run.Reading>(), after = Map<Text, run.Reading>()
  for i, leaf in Leaf.all {
    (field, value) = (sample.quantity(leaf.name), F64(i) + 1.3)
    growth = F64(256).pow(field.unit.measure.dimension.exponent(base).to_float())
    before[leaf.name] = reading_of(field, value)
    after[leaf.name] = reading_of(field, value * growth)
  }

  (small, large) = (compiled.value(before) else return, compiled.value(after) else return)
  expect (small == 0.0) == (large == 0.0) and (small < 0.0) == (large < 0.0)
  if small == 0.0 { return }

  // The predicted growth can be beyond a float's range, so this compares logarithms.
  predicted = F64(256).ln() * found.dimension.exponent(base).to_float()
  expect (large.abs().ln() - small.abs().ln() - predicted).abs() <= 1e-9
}
