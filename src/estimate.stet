// Arithmetic that keeps track of a float's noise. Without it, what's left of 20.3 - 20.1 - 0.2
// would pass for a value: a search wouldn't match it with 0, and a formula could divide by it.
import ./floats { is_normal, kept_share }
import ./formula { Function }
import ./syntax { Operator }
import ./unit { Amount }
import ./wide { Inexact, Wide }

// A product or a power takes a 0 to be exact, since a root of its error could hide a real value.
pub type Estimate { number: Inexact }

const zero = Estimate { number: wide.exact_zero }

// However cold a temperature is, it has the noise of its scale's zero. This is in kelvins.
const scale_error = 1e-12

pub fn of_constant(value: F64) -> Estimate {
  Estimate { number: wide.with_share(wide.of(value), kept_share) }
}

pub fn of_reading(amount: Amount) -> Estimate {
  if amount.measure.kind is not :temperature { return of_constant(amount.si) }
  zero_within(amount.si, max(amount.si * kept_share, scale_error))
}

// For a result that can cancel. It's 0 if that's within its error.
inline fn zero_within(value: F64, error: F64) -> Estimate {
  Estimate { number: wide.with_error(value, error) }
}

// For a result that can't be 0. It has no value if it's all noise.
inline fn nonzero(value: Wide, share: F64) -> Estimate? {
  if share < 1.0 { in_range(wide.with_share(value, share + F64.epsilon())) } else { none }
}

// A step of an expression needn't fit in a float, but it has no value past a far wider limit.
inline fn in_range(number: Inexact) -> Estimate? {
  if number.is_in_range() { Estimate { number } } else { none }
}

// Returns the nearest float, which may be 0 or infinite.
pub fn Estimate.to_float(self) -> F64 { @number.value.to_float() }

pub fn Estimate.is_zero(self) -> Bool { @number.value.is_zero() }

pub fn Estimate.is_negative(self) -> Bool { @number.value.is_negative() }

// Whether it can be an expression's result.
pub fn Estimate.fits_float(self) -> Bool { @is_zero() or is_normal(@to_float()) }

pub fn Estimate.negated(self) -> Estimate { Estimate { number: @number.negated() } }

pub fn Estimate.abs(self) -> Estimate {
  if @is_negative() { @negated() } else { self }
}

// Returns the size of the difference between two results.
pub fn Estimate.gap_to(self, other: Estimate) -> Estimate {
  Estimate { number: @number.plus(other.number.negated()) }.abs()
}

// Returns this share of its size, as for a tolerance. It's none if that's all noise.
pub fn Estimate.part(self, share: F64) -> Estimate? { apply(:multiply, @abs(), of_constant(share)) }

// Returns the quotient as the nearest float, whatever its noise.
pub fn Estimate.ratio_to(self, other: Estimate) -> F64 {
  @number.value.over(other.number.value).to_float()
}

// This and `call` return none if the result is undefined, all noise or out of range.
pub fn apply(operator: Operator, left: Estimate, right: Estimate) -> Estimate? {
  (a, b) = (left.number, right.number)
  match operator {
    :add => in_range(a.plus(b))
    :subtract => in_range(a.plus(b.negated()))
    :divide if right.is_zero() => none
    :multiply | :divide if left.is_zero() or right.is_zero() => zero
    :multiply => nonzero(a.value.times(b.value), a.share() + b.share())
    :divide => nonzero(a.value.over(b.value), a.share() + b.share())
    :power => power(left, right)
  }
}

fn power(base: Estimate, exponent: Estimate) -> Estimate? {
  if base.is_zero() {
    if exponent.is_negative() { return none }
    return if exponent.is_zero() { of_constant(1.0) } else { zero }
  }

  // A negative number has only whole powers, and 0.3/0.1 isn't quite 3. An exponent that's too
  // small for a float isn't 0.
  (x, x_share) = (base.number.value, base.number.share())
  (y, y_error) = (exponent.to_float(), exponent.number.plain_error())
  whole = y.round()
  if exponent.fits_float() and (y - whole).abs() <= y_error {
    return nonzero(try x.pow(whole), whole.abs() * x_share)
  }

  if base.is_negative() { return none }
  nonzero(try x.pow(y), y.abs() * x_share + x.ln().abs() * y_error)
}

pub fn call(function: Function, argument: Estimate) -> Estimate? {
  x = argument.number
  match function {
    :sqrt | :ln if argument.is_negative() => none
    :sqrt if argument.is_zero() => zero
    :sqrt => nonzero(x.value.sqrt(), x.share() / 2.0)
    :ln if argument.is_zero() => none
    :ln => zero_within(x.value.ln(), x.share())
    :abs => argument.abs()
    :exp => nonzero(try wide.exp(argument.to_float()), x.plain_error())

    // An angle that may be off by a whole radian could have any sine or cosine.
    :sin | :cos | :tan if x.plain_error() >= 1.0 => none
    :sin => sine(argument)
    :cos => cosine(argument)
    :tan => apply(:divide, sine(argument), cosine(argument))
  }
}

fn sine(angle: Estimate) -> Estimate {
  if angle.number.is_tiny() { return angle }  // It's its own sine.
  zero_within(angle.to_float().sin(), angle.number.plain_error())
}

fn cosine(angle: Estimate) -> Estimate {
  zero_within(angle.to_float().cos(), angle.number.plain_error())
}
