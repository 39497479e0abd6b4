// Units, and conversion between them. Values are floats, and are compared in SI units.
import error
import ./dimension { Dimension }
import ./floats { is_normal, kept, kept_digits, round_beside, shown, shown_digits }
import ./fraction { Fraction }
import ./measure { Measure }
import ./refusal
import ./syntax { Node }
import ./uses

// A value x in this unit is `(x + offset) * size` in SI units. So a temperature scale's `offset` is
// how many of its degrees lie between absolute zero and its own zero.
pub data Unit { measure: Measure, size: F64, offset: F64 = 0.0 }
  where offset == 0.0 or measure.kind is :temperature

pub const one = Unit { measure: measure.unitless, size: 1.0 }

// A value in SI units, which remembers what it measures.
pub data Amount { measure: Measure, si: F64 }

// A cold temperature is what's left of two larger floats, so their noise reaches its 15 digits, and
// -268.95 degC isn't quite 4.2 K. `zero` is its scale's zero, in kelvins.
fn without_noise(kelvins: F64, zero: F64) -> F64 {
  spec noise = 2.0 * F64.epsilon() * zero.abs()
  claim identical(result, kelvins) or (result - kelvins).abs() <= noise

  if kelvins.abs() >= zero.abs() { return kelvins }
  rounded = round_beside(kelvins, zero, kept_digits) else return kelvins
  if (rounded - kelvins).abs() <= 2.0 * F64.epsilon() * zero.abs() { rounded } else { kelvins }
}

// Returns what a value in this unit amounts to.
pub fn Unit.amount(self, value: F64) -> Amount {
  claim if succeeds { result.measure == @measure }

  // A temperature is shifted and then scaled, and anything else is only scaled.
  claim if succeeds and @measure.kind is :temperature {
    kept(without_noise((value + @offset) * @size, @offset * @size)) == result.si
      and result.si >= 0.0
  }

  claim if succeeds and @measure.kind is not :temperature { kept(value * @size) == result.si }

  unrounded = if @measure.kind is :temperature {
    without_noise((value + @offset) * @size, @offset * @size)
  } else {
    value * @size
  }

  si = kept(unrounded) else fail out_of_range()
  is_zero = si == 0.0 and (value == 0.0 or @offset != 0.0)
  if not (is_zero or is_normal(si)) { fail out_of_range() }
  if @measure.kind is :temperature and si < 0.0 {
    fail refusal.new(:below_absolute_zero, "A temperature can't be below absolute zero.")
  }

  Amount { measure: @measure, si }
}

// Returns the value in a unit that's called `name`.
pub fn Amount.in_unit(self, unit: Unit, name: Str) -> F64 {
  claim if succeeds { unit.measure == @measure }
  claim if succeeds and @measure.kind is not :temperature { shown(@si / unit.size) == result }

  measure.check_same(unit.measure, @measure, name)
  unit.from_si(@si) else fail out_of_range()
}

// Returns an SI value of what this unit measures as it's shown, or none if a float can't hold it.
pub fn Unit.from_si(self, si: F64) -> F64? {
  claim if result is some(value) and @measure.kind is not :temperature {
    shown(si / @size) == value
  }

  from_zero = try shown(si / @size)
  if si != 0.0 and not is_normal(from_zero) { return none }
  if @offset == 0.0 { return from_zero }

  // Taking off the offset cancels leading digits, which would bring the noise back into view.
  shifted = try round_beside(from_zero - @offset, max(from_zero.abs(), @offset.abs()), shown_digits)
  shifted + 0.0
}

pub fn out_of_range() -> error.Error {
  refusal.new(:out_of_range, "That value is too large or too small.")
}

// Returns a new unit, in which x is `factor * x + offset` of this one.
pub fn Unit.scaled(self, factor: F64, offset: F64 = 0.0) -> Unit {
  claim if succeeds { result.measure == @measure }

  if offset != 0.0 and @measure.kind is not :temperature {
    fail refusal.new(:temperature_mixup, "Only a temperature scale can have an offset.")
  }

  unit = Unit { measure: @measure, size: @size * factor, offset: (offset + @offset) / factor }
  if not (unit.size > 0.0 and is_normal(unit.size) and unit.offset.is_finite()) {
    fail out_of_range()
  }

  unit
}

// The unit of a gap between two values in this one. On a temperature scale, that's a difference.
pub fn Unit.for_gaps(self) -> Unit {
  if @measure.kind is :temperature {
    Unit { measure: measure.difference, size: @size }
  } else {
    self
  }
}

// Each temperature scale has a unit for differences, whose name is the scale's with this in front.
pub const difference_prefix = "delta_"

// Looks up a unit's name. `find` knows every unit but those for differences.
pub fn named(name: Str, find: fn(Str) -> Unit?) -> Unit? {
  scale_name = name.strip_prefix(difference_prefix) else return find(name)
  scale = try find(scale_name)
  if scale.measure.kind is not :temperature { return none }
  scale.for_gaps()
}

// Works out a unit such as `J/(kg*K)`. Only a scale's name on its own is a temperature.
pub fn evaluate(node: Node, find: fn(Str) -> Unit?) -> Unit {
  claim if succeeds and node.shape is :name(name) {
    named(name, find) is some(found) and identical(found, result)
  }

  claim if succeeds and node.shape is not :name(_) { result.measure.kind is not :temperature }
  claim if succeeds {
    every name: Text {
      if uses.names_unit(node, :unit, name) { find(name) is not none }
    }
  }

  match node.shape {
    :name(name) => named(name, find)
      else fail refusal.new(:unknown_unit, "There's no unit called `{name}`.", node.part)
    :number(value) if value == 1.0 => one
    :binary(:multiply, left, right) => {
      (a, b) = (factor(left, find), factor(right, find))
      compound(a.measure.dimension.times(b.measure.dimension), a.size * b.size, node)
    }
    :binary(:divide, left, right) => {
      (a, b) = (factor(left, find), factor(right, find))
      compound(a.measure.dimension.over(b.measure.dimension), a.size / b.size, node)
    }
    :binary(:power, left, right) => {
      (base, power) = (factor(left, find), exact_exponent(right))
      compound(base.measure.dimension.to_the(power), base.size.pow(power.to_float()), node)
    }
    else => {
      message = "`{node.part.text}` isn't a unit. Join the names of units with *, / and ^."
      fail refusal.new(:bad_syntax, message, node.part)
    }
  }
}

// Works out one part of a compound unit. An offset would have no meaning there.
fn factor(node: Node, find: fn(Str) -> Unit?) -> Unit {
  claim if succeeds {
    every name: Text {
      if uses.names_unit(node, :unit, name) { find(name) is not none }
    }
  }

  unit = evaluate(node, find)
  if unit.offset == 0.0 { return unit }

  name = node.part.text
  message =
    "`{name}` doesn't start at absolute zero. In a compound unit, use {difference_prefix}{name}."
  fail refusal.new(:temperature_mixup, message, node.part)
}

fn compound(combined: Dimension?, size: F64, node: Node) -> Unit {
  exact = fitted(combined, node)
  if not is_normal(size) { fail out_of_range() }
  if exact == dimension.temperature { return Unit { measure: measure.difference, size } }
  Unit { measure: Measure { dimension: exact, kind: :ordinary }, size }
}

// Returns the dimension that was worked out for `node`, or fails if it didn't fit.
pub fn fitted(combined: Dimension?, node: Node) -> Dimension {
  combined else {
    message = "`{node.part.text}` has an exponent that's too large to keep exactly."
    fail refusal.new(:exponent_too_large, message, node.part)
  }
}

pub fn exact_exponent(node: Node) -> Fraction {
  node.exact_value() else {
    message =
      "The exponent `{node.part.text}` has to be an exact fraction, such as 2, 0.5 or (1/3)."
    fail refusal.new(:inexact_exponent, message, node.part)
  }
}
