import ./refusals { outcome }
import ./samples

fn sample_catalog() -> Catalog {
  var sample = samples.aerodynamics()
  samples.add_unit(edit sample, "turn", 360.0, "deg")
  samples.add_field(edit sample, "sweep", "turn")
  sample.add_quantity("transit", formula.define(sample, "north", "", "chord/speed", "ms"))
  sample.add_quantity("twice", formula.define(sample, "north", "", "2*angle", "deg"))
  sample
}

// Returns what a run shows in a column, as in "20 degC", or else why the column is refused.
fn shown_as(expression: Source, declared: Source?) -> Text {
  sample = sample_catalog()
  entered = samples.run_with(sample, [
    ("chord", 2.0, "m"),
    ("speed", 50.0, "m/s"),
    ("air", 68.0, "degF"),
    ("angle", 90.0, "deg"),
    ("sweep", 180.0, "deg"),
  ])

  var text = ""
  refused = outcome(() => {
    made = check(sample, expression, declared)
    if unit_pair(sample, expression, declared, "show[0]") is some(pair) {
      angle.check(sample, [pair])
    }

    text = "{made.shown(entered).map(value => "{value}") else "null"} {made.unit_text}"
  })

  if refused == "accepted" { text } else { refused }
}

test "with no unit, a name on its own is in its own unit, and anything else is in SI units" {
  expect shown_as(each("air", " (air) "), none) == "20 degC"
  expect shown_as("transit", none) == "40 ms" and shown_as("1*transit", none) == "0.04 s"
  expect shown_as("air + 1 [delta_K]", none) == "294.15 K"
  expect shown_as("air - 0 [degC]", none) == "20 delta_K"
  expect shown_as("angle", none) == "90 deg" and shown_as("2*angle", none) == "3.14159265359 1"
}

test "an expression and its unit are checked as a formula's are" {
  expect shown_as("air", "degRe") == "16 degRe" and shown_as("air*2", "K") == "586.3 K"
  expect shown_as("air*2", none) == "ambiguous_temperature: air*2"
  expect shown_as("air", "delta_K") == "temperature_mixup: delta_K"
  expect shown_as("rise", "degC") == "temperature_mixup: degC"
  expect shown_as("speed", "m") == "wrong_dimension: m"
  expect shown_as("lift", none) == "unknown_name: lift"
  expect shown_as("speed", "mph") == "unknown_unit: mph"
}

test "only a field's name on its own has to keep its power of angle" {
  expect shown_as("angle", "turn") == "0.25 turn" and shown_as("sweep", "deg") == "180 deg"
  expect shown_as(each("angle", "(angle)", "sweep"), "1") == "angle_mixup: 1"
  expect shown_as("chord", "m*turn") == "angle_mixup: m*turn"
  expect shown_as(each("twice", "2*angle"), "1") == "3.14159265359 1"
}

test "a column has no value where a formula would have none" {
  expect shown_as("wall", none) == "null K" and shown_as("1/(air - air)", none) == "null 1/K"
  expect shown_as("air - 300 [delta_K]", none) == "null K"
  expect shown_as("chord*1e306", "mm") == "null mm"
}

test "a temperature takes as many steps as any other value" {
  expect check(sample_catalog(), each("air", "rise", "chord"), none).step_count == 1
}
