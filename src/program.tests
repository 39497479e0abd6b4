import ./floats
import ./refusals { outcome }
import ./samples
import ./syntax { Source }

fn readings() -> Map<Text, Reading> {
  samples.run_with(samples.aerodynamics(), [
    ("chord", 200.0, "cm"),
    ("angle", 30.0, "deg"),
    ("air", 68.0, "degF"),
  ]).readings
}

fn compiled(source: Source) -> Program { samples.compile(samples.aerodynamics(), source) }
fn value_of(source: Source) -> F64? { floats.shown(try compiled(source).value(readings())) }

test "a formula is worked out in SI units" {
  expect value_of("(10 [m] - chord^3 / 4 [m^2]) / -chord") == -4.0
  expect value_of("air - 20 [degC]") == 0.0 and value_of("air - -40 [degF]") == 60.0
  expect value_of("sin(angle)") == 0.5 and value_of("cos(2 * angle)") == 0.5
  expect value_of("tan(45 [deg])") == 1.0 and value_of("ln(exp(3))") == 3.0
  expect value_of("sqrt(abs(-9))") == 3.0 and value_of("0 * chord / chord") == 0.0
}

test "a value that's undefined at any step is none" {
  expect value_of(each("1/0", "0/0", "1/(1/0)", "sqrt(-1)", "ln(0)", "(-8)^(1/3)", "0^-1")) is none
}

test "a result that doesn't fit in a float is none" {
  expect value_of(each("1e200 * 1e200", "1e-200 * 1e-200", "0.1^400", "exp(-800)")) is none
  expect value_of(each("1e308 + 1e308", "3e-308 - 2.9e-308", "2^1024", "2^-1023")) is none
  expect value_of("2^1024 / 2") == floats.shown(F64(2).pow(1023.0))
  expect compiled("2^-1023 * 2").value(readings()) == F64.smallest_normal()
}

test "a step can be from 1e-1000000000 to 1e1000000000" {
  expect value_of("ln(10^1e9) / ln(10)") == 1e9 and value_of("ln(10^-1e9) / ln(10)") == -1e9
  expect value_of("1 - exp(-2.3e9)") == 1.0 and value_of("1 - 0.1^1e9") == 1.0
  beyond = each(
    "10^1e9 * 10",
    "10^-1e9 / 10",
    "10^1e9 + 10^1e9",
    "exp(-2.4e9)",
    "exp(1e300)",
    "exp(-(10^400))",
    "2^(10^400)",
    "0.5^1e300",
    "(10^1e9)^1e15",
  )
  expect value_of("0 * ({beyond})") is none
}

test "a value that would be all noise is none, and a small one is kept" {
  expect value_of(each("sin(1e15)", "cos(1e15)", "1^1e15")) is none
  expect value_of("sin(1e-200)") == 1e-200 and value_of("1e-200 + 1e-200") == 2e-200
  expect value_of("(1 + 0.5^40 - 1) * 2^40") == 1.0 and value_of("0^0 + 0^0.5") == 1.0
  expect value_of("(chord / chord - 1)^(1/7) + 0.001") == 0.001
}

test "a missing field is told apart from an undefined value" {
  expect value_of("chord * speed") is none
  expect not compiled("chord * speed").has_fields_in(readings())
  expect compiled("chord / 0").has_fields_in(readings())
}

test "a constant below absolute zero is refused" {
  expect outcome(() => _ = compiled("air - -300 [degC]")) == "below_absolute_zero"
}

test "a power of -40 degC isn't worked out from 40 degC" {
  expect outcome(() => _ = compiled("air^4 - -40 [degC]^4")) == "temperature_mixup: -40 [degC]^4"
  expect value_of("(-40 [degC])^2") == 54_358.9225 and value_of("-(40 [degC])^2") == -98_062.9225
  expect value_of("-300 [K]^2") == -90_000.0 and value_of("-2 [m]^2") == -4.0
}

type Degrees = Int where -200 <= it <= 200

// The places that a constant `#` can stand in, other than straight after a sign of its own.
const places: List<Text> = [
  "#",
  "air - #",
  "# - air",
  "2 * #",
  "# / air",
  "air / #",
  "sqrt(#)",
  "#^2",
  "#^-1",
  "# ^ 1.5",
  "air^4 - #^4",
  "air^4 + #^4",
  "air^3 / #^3",
]

test "a temperature is the same in every place in a formula, or else is refused" (
  degrees: Degrees,
) {
  (sample, written) = (samples.aerodynamics(), "{degrees} [{each("degC", "degF", "degRe")}]")
  kelvins = compiled(written).value(readings()) else panic("it's above absolute zero")
  for place in places {
    expected = value_of(place.replace("#", "({kelvins} [K])"))
    expect value_of(place.replace("#", "({written})")) == expected

    bare = samples.compile(sample, place.replace("#", written)) catch failure {
      expect degrees < 0 and failure.code == "temperature_mixup"
      continue
    }

    expect bare.value(readings()).map(it => floats.shown(it)) == some(expected)
  }
}
