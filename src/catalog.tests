import ./refusals { outcome }
import ./samples

type Quarters = Int where 1 <= it <= 16
type Degrees = Int where -500 <= it <= 500

// A scale that a lead defines. `base` picks one of the standard scales or an earlier one.
data NewScale { base: u8, factor: Quarters, offset: Degrees }
type NewScales = List<NewScale> where it.size <= 3

// A scale as a straight line: x on it is `zero + x * degree` kelvins.
data Line { name: Text, zero: F64, degree: F64 }

fn add_scales(edit sample: Catalog, drawn: NewScales) -> List<Line> {
  var lines: List<Line> = [
    Line { name: "K", zero: 0.0, degree: 1.0 },
    Line { name: "degC", zero: 273.15, degree: 1.0 },
    Line { name: "degR", zero: 0.0, degree: 1.0 / 1.8 },
    Line { name: "degF", zero: 273.15 - 32.0 / 1.8, degree: 1.0 / 1.8 },
  ]

  for i, it in drawn {
    (name, base) = ("scale{i}", lines[Int(it.base) % lines.size])
    (factor, offset) = (F64(it.factor) / 4.0, F64(it.offset))
    samples.add_unit(edit sample, name, factor, base.name, offset)
    lines.push(Line { name, zero: base.zero + offset * base.degree, degree: factor * base.degree })
  }

  lines
}

fn Catalog.convert(self, value: F64, from: Source, to: Source) -> F64 {
  @parse_unit(from).amount(value).in_unit(@parse_unit(to), to)
}

test "between any two scales, a temperature is shifted and a difference is only scaled" (
  drawn: NewScales,
  degrees: Degrees,
) {
  var sample = Catalog {}
  (lines, value) = (add_scales(edit sample, drawn), F64(degrees) + 0.001)
  for from in lines {
    for to in lines {
      (delta_from, delta_to) = ("delta_{from.name}", "delta_{to.name}")
      scaled = value * from.degree / to.degree
      expect (sample.convert(value, delta_from, delta_to) / scaled - 1.0).abs() <= 1e-11

      kelvins = from.zero + value * from.degree
      if kelvins < 0.0 {
        expect outcome(() => _ = sample.convert(value, from.name, to.name)) == "below_absolute_zero"
      } else {
        // Twelve digits are shown, counted from absolute zero. Close to that, `kelvins` has lost
        // digits of its own, since it's what's left of two much larger floats.
        noise = (1e-11 * (kelvins + to.zero.abs()) + 1e-14 * from.zero.abs()) / to.degree
        expect (sample.convert(value, from.name, to.name) - (kelvins - to.zero) / to.degree).abs()
          <= noise
      }

      warm = (300.0 - from.zero) / from.degree
      expect outcome(() => _ = sample.convert(warm, from.name, delta_to))
        == "temperature_mixup: {delta_to}"
      expect outcome(() => _ = sample.convert(warm, delta_from, to.name))
        == "temperature_mixup: {to.name}"
    }
  }
}

test "a unit that's defined from a difference, or from a product in degrees, is a difference" {
  var sample = Catalog {}
  samples.add_unit(edit sample, "step", 2.0, each("delta_degC", "K*m/m", "K^1", "1*K"))
  expect sample.convert(-10.0, "step", "delta_degF") == -36.0
  expect outcome(() => _ = sample.convert(1.0, "step", "K")) == "temperature_mixup: K"
  expect outcome(() => _ = sample.parse_unit("delta_step")) == "unknown_unit: delta_step"
}

test "a lead's scale is part of a compound unit only if it starts at absolute zero" {
  var sample = Catalog {}
  samples.add_unit(edit sample, "from_zero", 2.0, "degC", offset: -273.15)
  samples.add_unit(edit sample, "from_ice", 2.0, "degC")
  expect sample.convert(1.0, each("from_zero/m", "delta_from_ice/m"), "K/m") == 2.0
  expect outcome(() => _ = sample.parse_unit("from_ice/m")) == "temperature_mixup: from_ice"
}

test "absolute zero is accepted on a lead's scale, and nothing colder" {
  sample = samples.aerodynamics()
  expect sample.convert(-218.52, "degRe", "K") == 0.0
  expect outcome(() => _ = sample.convert(-218.520000000001, "degRe", "K")) == "below_absolute_zero"
}

type Centikelvins = Int where 0 <= it <= 40_000

test "a temperature is kept as the same number, whichever scale it's entered on" (
  cents: Centikelvins,
) {
  (sample, celsius) = (samples.aerodynamics(), cents - 27_315)
  entered: List<(F64, Source)> = [
    (F64(celsius) / 100.0, "degC"),
    (F64(celsius * 18 + 32_000) / 1000.0, "degF"),
    (F64(celsius * 8) / 1000.0, "degRe"),
  ]

  for (value, scale) in entered {
    expect sample.parse_unit(scale).amount(value).si == F64(cents) / 100.0
  }
}
