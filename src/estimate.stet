// Arithmetic that keeps track of a float's noise. Without it, what's left of 20.3 - 20.1 - 0.2
// would pass for a value: a search wouldn't match it with 0, and a formula could divide by it.
import ./floats { is_normal, kept_share }
import ./formula { Function }
import ./syntax { Operator }
import ./unit { Amount }
import ./wide { Wide }

// `error` is how far the digits of `value` may be from the exact ones. A product or a power takes a
// 0 to be exact, since a root of its error could hide a real value. Make one with `scaled`.
pub type Estimate { value: Wide, error: F64 }

const zero = Estimate { value: Wide { digits: 0.0 }, error: 0.0 }

// However cold a temperature is, it has the noise of its scale's zero. This is in kelvins.
const scale_error = 1e-12

// The power of 2 in 1e1000000000.
const max_twos = 3_321_928_095

// Digits of this size can be multiplied and divided as floats.
fn is_moderate(size: F64) -> Bool { 1e-150 < size < 1e150 }

// Gives a number of moderate size a `twos` of 0, and any other digits of a size from 0.5 up to 1.
// The size of a 0 is that of its error.
inline fn scaled(value: Wide, error: F64) -> Estimate {
  if value.twos == 0 and is_moderate(value.digits.abs()) { return Estimate { value, error } }
  rescaled(value, error)
}

fn rescaled(value: Wide, error: F64) -> Estimate {
  size = max(value.digits.abs(), error)
  if size == 0.0 { return zero }
  twos = if is_moderate(size.ldexp(value.twos)) { 0 } else { value.twos + size.frexp().1 }
  Estimate { value, error }.with_twos(twos)
}

fn Estimate.with_twos(self, twos: Int) -> Estimate {
  shift = @value.twos - twos
  Estimate { value: Wide { digits: @value.digits.ldexp(shift), twos }, error: @error.ldexp(shift) }
}

pub fn of_constant(value: F64) -> Estimate { with_share(Wide { digits: value }, kept_share) }

pub fn of_reading(amount: Amount) -> Estimate {
  if amount.measure.kind is not :temperature { return of_constant(amount.si) }
  zero_within(Wide { digits: amount.si }, max(amount.si * kept_share, scale_error))
}

// Returns the nearest float, which may be 0 or infinite.
pub fn Estimate.to_float(self) -> F64 { @value.to_float() }

pub fn Estimate.is_zero(self) -> Bool { @value.digits == 0.0 }

pub fn Estimate.is_negative(self) -> Bool { @value.digits < 0.0 }

// Whether it can be an expression's result.
pub fn Estimate.fits_float(self) -> Bool { @is_zero() or is_normal(@to_float()) }

// Whether it can be a step on the way: 0, or of a size from about 1e-1000000000 to 1e1000000000.
pub fn Estimate.is_in_range(self) -> Bool { -max_twos <= @value.twos <= max_twos or @is_zero() }

// The error as a share of the value.
fn Estimate.share(self) -> F64 { @error / @value.digits.abs() }

// The error as a plain float, which may be 0 or infinite.
fn Estimate.plain_error(self) -> F64 { Wide { ..@value, digits: @error }.to_float() }

inline fn with_share(value: Wide, share: F64) -> Estimate {
  kept = scaled(value, 0.0).value
  Estimate { value: kept, error: kept.digits.abs() * share }
}

// For a result that can cancel. It's 0 if that's within its error.
inline fn zero_within(value: Wide, error: F64) -> Estimate {
  size = value.digits.abs()
  if size <= error { return scaled(Wide { ..value, digits: 0.0 }, error + size) }
  scaled(value, error + size * F64.epsilon())
}

// For a result that can't be 0. It has no value if it's all noise.
inline fn nonzero(value: Wide, share: F64) -> Estimate? {
  if share < 1.0 { with_share(value, share + F64.epsilon()) } else { none }
}

pub fn Estimate.negated(self) -> Estimate {
  Estimate { ..self, value: Wide { ..@value, digits: -@value.digits } }
}

pub fn Estimate.abs(self) -> Estimate {
  if @is_negative() { @negated() } else { self }
}

// The caller has to check that the result is in range, here and in `apply` and `call`.
pub fn Estimate.minus(self, other: Estimate) -> Estimate { @plus(other.negated()) }

inline fn Estimate.plus(self, other: Estimate) -> Estimate {
  (a, b) = if @value.twos == other.value.twos { (self, other) } else { aligned(self, other) }
  zero_within(Wide { ..a.value, digits: a.value.digits + b.value.digits }, a.error + b.error)
}

// Gives both the `twos` of the larger. An exact 0 is the smaller, whatever its `twos`.
fn aligned(a: Estimate, b: Estimate) -> (Estimate, Estimate) {
  if b == zero or (a != zero and a.value.twos > b.value.twos) {
    (a, b.with_twos(a.value.twos))
  } else {
    (a.with_twos(b.value.twos), b)
  }
}

// Returns this share of its size, as for a tolerance. It's none if that's all noise.
pub fn Estimate.part(self, share: F64) -> Estimate? { apply(:multiply, @abs(), of_constant(share)) }

// Returns the quotient as the nearest float, whatever its noise.
pub fn Estimate.ratio_to(self, other: Estimate) -> F64 { @value.over(other.value).to_float() }

pub fn apply(operator: Operator, left: Estimate, right: Estimate) -> Estimate? {
  match operator {
    :add => left.plus(right)
    :subtract => left.minus(right)
    :divide if right.is_zero() => none
    :multiply | :divide if left.is_zero() or right.is_zero() => zero
    :multiply => nonzero(left.value.times(right.value), left.share() + right.share())
    :divide => nonzero(left.value.over(right.value), left.share() + right.share())
    :power => power(left, right)
  }
}

fn power(base: Estimate, exponent: Estimate) -> Estimate? {
  if base.is_zero() {
    if exponent.is_negative() { return none }
    return if exponent.is_zero() { of_constant(1.0) } else { zero }
  }

  // A negative number has only whole powers, and 0.3/0.1 isn't quite 3. An exponent that's too
  // small for a float isn't 0.
  (x, y) = (base.value, exponent.to_float())
  whole = y.round()
  if exponent.fits_float() and (y - whole).abs() <= exponent.plain_error() {
    return nonzero(try x.pow(whole), whole.abs() * base.share())
  }

  if base.is_negative() { return none }
  nonzero(try x.pow(y), y.abs() * base.share() + x.ln().abs() * exponent.plain_error())
}

pub fn call(function: Function, argument: Estimate) -> Estimate? {
  x = argument.value
  match function {
    :sqrt | :ln if argument.is_negative() => none
    :sqrt if argument.is_zero() => zero
    :sqrt => nonzero(x.sqrt(), argument.share() / 2.0)
    :ln if argument.is_zero() => none
    :ln => zero_within(Wide { digits: x.ln() }, argument.share())
    :abs => argument.abs()
    :exp => nonzero(try wide.exp(x.to_float()), argument.plain_error())

    // An angle that may be off by a whole radian could have any sine or cosine.
    :sin | :cos | :tan if argument.plain_error() >= 1.0 => none
    :sin => sine(argument)
    :cos => cosine(argument)
    :tan => apply(:divide, sine(argument), cosine(argument))
  }
}

fn sine(angle: Estimate) -> Estimate {
  if angle.value.twos < 0 { return angle }  // It's so small that it's its own sine.
  zero_within(Wide { digits: angle.to_float().sin() }, angle.plain_error())
}

fn cosine(angle: Estimate) -> Estimate {
  zero_within(Wide { digits: angle.to_float().cos() }, angle.plain_error())
}
