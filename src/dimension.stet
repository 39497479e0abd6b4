// A dimension: the powers of length, mass, time and temperature that a quantity has.
import json { Json }
import server/store
import ./fraction { Fraction }

pub table Base | si_unit: Str {
  length       | "m"
  mass         | "kg"
  time         | "s"
  temperature  | "K"
}

pub data Dimension {
  length: Fraction = fraction.zero,
  mass: Fraction = fraction.zero,
  time: Fraction = fraction.zero,
  temperature: Fraction = fraction.zero,
}

pub const unitless = Dimension {}
pub const temperature = Dimension { temperature: fraction.one }

pub fn Dimension.exponent(self, base: Base) -> Fraction {
  match base {
    :length => @length
    :mass => @mass
    :time => @time
    :temperature => @temperature
  }
}

// Two dimensions are `==` just if each of their exponents has the same value.
pub proof fn like_dimensions_are_equal(a: Dimension, b: Dimension) {
  claim (a == b) == every base: Base {
    a.exponent(base).is_exactly(b.exponent(base).numerator, b.exponent(base).denominator)
  }

  fraction.equal_values_are_equal(a.exponent(:length), b.exponent(:length))
  fraction.equal_values_are_equal(a.exponent(:mass), b.exponent(:mass))
  fraction.equal_values_are_equal(a.exponent(:time), b.exponent(:time))
  fraction.equal_values_are_equal(a.exponent(:temperature), b.exponent(:temperature))
}

// Returns the dimension of a product, or none if an exponent doesn't fit.
pub fn Dimension.times(self, other: Dimension) -> Dimension? {
  claim if result is some(product) {
    every base: Base {
      @exponent(base).plus(other.exponent(base)) == product.exponent(base)
    }
  }

  Dimension {
    length: try @length.plus(other.length),
    mass: try @mass.plus(other.mass),
    time: try @time.plus(other.time),
    temperature: try @temperature.plus(other.temperature),
  }
}

// Returns the dimension of a power, or none if an exponent doesn't fit.
pub fn Dimension.to_the(self, power: Fraction) -> Dimension? {
  claim if result is some(raised) {
    every base: Base { @exponent(base).times(power) == raised.exponent(base) }
  }

  Dimension {
    length: try @length.times(power),
    mass: try @mass.times(power),
    time: try @time.times(power),
    temperature: try @temperature.times(power),
  }
}

pub fn Dimension.over(self, other: Dimension) -> Dimension? {
  claim if result is some(quotient) {
    every base: Base {
      other.exponent(base).times(fraction.whole(-1)) is some(opposite)
        and @exponent(base).plus(opposite) == quotient.exponent(base)
    }
  }

  @times(try other.to_the(fraction.whole(-1)))
}

// Writes powers as a product that a formula or a unit could have, such as "kg/(m*s^2)".
pub fn product_text(powers: [(Text, Fraction)]) -> Text {
  var above = List<Text>(), below = List<Text>()
  for (name, power) in powers {
    if power.numerator > 0 { above.push(power_text(name, power)) }
    if power.numerator < 0 { below.push(power_text(name, power.negated())) }
  }

  top = if above.is_empty() { "1" } else { above.join("*") }
  match below.size {
    0 => top
    1 => "{top}/{below[0]}"
    else => "{top}/({below.join("*")})"
  }
}

fn power_text(name: Str, power: Fraction) -> Text {
  if power == fraction.one { return name }
  if power.denominator == 1 { "{name}^{power}" } else { "{name}^({power})" }
}

pub Dimension is store.Row

pub Dimension is Shown {
  fn text(self) -> Text {
    if self == unitless { return "a pure number" }
    product_text(Base.all.map(base => (Text(base.name), @exponent(base))))
  }
}

// Exponents are sent as text, such as "-3/2", since a JSON number can't be a third.
pub data DimensionJson is Json { length: Text, mass: Text, time: Text, temperature: Text }

pub fn Dimension.to_json(self) -> DimensionJson {
  DimensionJson {
    length: "{@length}",
    mass: "{@mass}",
    time: "{@time}",
    temperature: "{@temperature}",
  }
}
