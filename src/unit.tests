import ./refusals { outcome }
import ./standard_units
import ./syntax { Source }

fn parse(source: Source) -> Unit {
  evaluate(syntax.parse(source), name => standard_units.all.get(name))
}

fn convert(value: F64, from: Source, to: Source) -> F64 {
  parse(from).amount(value).in_unit(parse(to), to)
}

fn refusal_of(value: F64, from: Source, to: Source) -> Text {
  outcome(() => _ = convert(value, from, to))
}

test "the standard units have their published sizes" {
  expect convert(1.0, "ft", "in") == 12.0 and convert(36.0, "km/h", "m/s") == 10.0
  expect convert(1.0, "km", "cm") == 1e5 and convert(1.0, "in", "mm") == 25.4
  expect convert(1.0, "lb", "g") == 453.59237 and convert(1.0, "min", "ms") == 60_000.0
  expect convert(1.0, "lbf", "N") == 4.44822161526 and convert(1.0, "slug", "kg") == 14.5939029372
  expect convert(1.0, "psi", "kPa") == 6.89475729317 and convert(1.0, "atm", "bar") == 1.01325
  expect convert(1.0, "kN*m*Hz", "W") == 1000.0 and convert(1.0, "J", "kg*m^2*s^-2") == 1.0
  expect convert(180.0, "deg", "rad") == 3.14159265359 and convert(5.0, "percent", "1") == 0.05
  expect convert(1.0, "m^(1/2)", "cm^0.5") == 10.0
}

test "a temperature is shifted, and a difference is only scaled" {
  expect convert(10.0, "degC", "degF") == 50.0
  expect convert(10.0, "delta_degC", "delta_degF") == 18.0
  expect convert(32.0, "degF", "degC") == 0.0 and convert(-40.0, "degF", "degC") == -40.0
  expect convert(491.67, "degR", "K") == 273.15
  expect convert(-500.0, "delta_degC", "delta_K") == -500.0
  expect convert(1.0, "J/(kg*delta_degF)", "J/(kg*K)") == 1.8
}

test "no temperature converts to a difference, or back" {
  (scale, delta) = (each("K", "degC", "degF", "degR"), each("delta_K", "delta_degF", "K*m/ft"))
  expect refusal_of(1.0, scale, delta) == "temperature_mixup: {delta}"
  expect refusal_of(1.0, delta, scale) == "temperature_mixup: {scale}"
}

test "nothing is colder than absolute zero" {
  expect convert(-459.67, "degF", "degC") == -273.15 and convert(-273.15, "degC", "K") == 0.0
  expect refusal_of(-273.16, "degC", "K") == "below_absolute_zero"
}

test "a unit that makes no sense is refused" {
  expect refusal_of(1.0, "m", "s") == "wrong_dimension: s"
  expect refusal_of(1.0, "W/degC", "W/K") == "temperature_mixup: degC"
  expect refusal_of(1.0, "m/sec", "m") == "unknown_unit: sec"
  expect refusal_of(1.0, "delta_m", "m") == "unknown_unit: delta_m"
  expect refusal_of(1.0, "m^1/2", "m") == "bad_syntax: 2"
  expect refusal_of(1.0, "m + ft", "m") == "bad_syntax: m + ft"
  expect refusal_of(1.0, "m^s", "m") == "inexact_exponent: s"
  expect refusal_of(1.0, "(m^100000)^100000", "m") == "exponent_too_large: (m^100000)^100000"
  expect refusal_of(1.0, each("km^200", "mm^200"), "m^200") == "out_of_range"
  expect refusal_of(1e308, "km", "m") == "out_of_range"
    and refusal_of(1e308, "m", "mm") == "out_of_range"
  expect refusal_of(1e-307, "mm", "m") == "out_of_range"
    and refusal_of(1e-307, "m", "km") == "out_of_range"
}

test "a temperature reads back as it was entered" (hundredths: u16) {
  (value, scale) = (F64(Int(hundredths) - 27_315) / 100.0, each("degC", "degF"))
  expect convert(value, scale, scale) == value
}
