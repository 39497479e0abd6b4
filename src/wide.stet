// Numbers that have a float's digits and a far wider range, for the steps of an expression. Only
// this module knows how a number is split into digits and a power of 2.
import ./floats { is_normal }

// It's `digits * 2^twos`.
pub type Wide { digits: F64, twos: Int = 0 }

// Digits between these two sizes can be multiplied and divided without leaving a float's range.
const least_moderate = 1e-150
const most_moderate = 1e150

// The power of 2 in 1e1000000000.
const max_twos = 3_321_928_095

// ln(2) is the sum of these, to twice a float's digits.
const ln_2 = 0.6931471805599453
const rest_of_ln_2 = 2.3190468138462996e-17

pub fn of(value: F64) -> Wide { Wide { digits: value } }

// Returns the nearest float, which may be 0 or infinite.
pub fn Wide.to_float(self) -> F64 {
  if @twos == 0 { @digits } else { @digits.ldexp(@twos) }
}

pub fn Wide.is_zero(self) -> Bool { @digits == 0.0 }

pub fn Wide.is_negative(self) -> Bool { @digits < 0.0 }

// Returns the same number, with digits whose size is from 0.5 up to 1.
fn Wide.normalized(self) -> Wide {
  (digits, more) = @digits.frexp()
  Wide { digits, twos: @twos + more }
}

// These two need digits of a moderate size, as an Inexact's value has.
pub fn Wide.times(self, other: Wide) -> Wide {
  Wide { digits: @digits * other.digits, twos: @twos + other.twos }
}

pub fn Wide.over(self, other: Wide) -> Wide {
  Wide { digits: @digits / other.digits, twos: @twos - other.twos }
}

// These two are for a positive number.
pub fn Wide.sqrt(self) -> Wide {
  Wide { digits: (@digits * F64(1 + @twos.floor_mod(2))).sqrt(), twos: @twos.floor_div(2) }
}

pub fn Wide.ln(self) -> F64 {
  if @twos == 0 { @digits.ln() } else { F64(@twos).mul_add(ln_2, @digits.ln()) }
}

// Returns none if the result is too large or too small even for a Wide.
pub fn exp(x: F64) -> Wide? {
  plain = x.exp()
  if is_normal(plain) { return Wide { digits: plain } }

  twos = try whole_twos(x / ln_2)
  rest = F64(twos).mul_add(-ln_2, x) - F64(twos) * rest_of_ln_2
  Wide { digits: rest.exp(), twos }
}

// This is for a number other than 0, which can be negative only if the exponent is whole. It may
// return none if the result is too large or too small, or none of its digits could be right.
pub fn Wide.pow(self, exponent: F64) -> Wide? {
  float = @to_float()
  plain = float.pow(exponent)
  if is_normal(float) and is_normal(plain) { return Wide { digits: plain } }
  if exponent.abs() * F64.epsilon() > 1.0 { return none }

  // Its size is `base * 2^own_twos`, with a base of 1 for a power of 2, so that those stay exact.
  split = @normalized()
  (base, own_twos) = (2.0 * split.digits.abs(), F64(split.twos - 1))
  twos = try whole_twos(own_twos * exponent)
  rest = own_twos.mul_add(exponent, -F64(twos))
  power_by_squaring(base, exponent).times(Wide { digits: rest.exp2().copysign(plain), twos })
}

// Rounds a power of 2, unless it's too large to add to another.
fn whole_twos(twos: F64) -> Int? { twos.round().to_int(-(1 << 60), 1 << 60) }

// A float can hold up to the 1,000th power of a base from 1 to 2. Squaring that loses fewer digits
// than a logarithm would.
fn power_by_squaring(base: F64, exponent: F64) -> Wide {
  var part = exponent, squarings = 0
  while part.abs() > 1000.0 {
    part /= 2.0
    squarings += 1
  }

  var power = Wide { digits: base.pow(part) }.normalized()
  for _ in 0..squarings {
    power = power.times(power)

    // The digits are under 1, so they only shrink.
    if power.digits < least_moderate { power = power.normalized() }
  }

  power
}

// A number, and how far it may be from the exact one. `error` has the same `twos` as `value`.
//
// One of moderate size has a `twos` of 0, so most arithmetic is on plain floats. Any other has
// digits of a size from 0.5 up to 1. The size of a 0 is that of its error.
pub type Inexact { pub readonly value: Wide, error: F64 }

pub const exact_zero = Inexact { value: Wide { digits: 0.0 }, error: 0.0 }

// Returns a number that may be off by this share of its size.
pub inline fn with_share(value: Wide, share: F64) -> Inexact {
  kept = scaled(value, 0.0).value
  Inexact { value: kept, error: kept.digits.abs() * share }
}

// Returns a number that may be off by this much, or 0 if it's no larger than that.
pub inline fn with_error(value: F64, error: F64) -> Inexact { zero_within(of(value), error) }

// The error as a share of the value.
pub fn Inexact.share(self) -> F64 { @error / @value.digits.abs() }

// The error as a plain float, which may be 0 or infinite.
pub fn Inexact.plain_error(self) -> F64 { Wide { ..@value, digits: @error }.to_float() }

// Whether it's 0, or of a size from about 1e-1000000000 to 1e1000000000.
pub fn Inexact.is_in_range(self) -> Bool {
  -max_twos <= @value.twos <= max_twos or @value.is_zero()
}

// Whether its size is below the moderate ones.
pub fn Inexact.is_tiny(self) -> Bool { @value.twos < 0 }

pub fn Inexact.negated(self) -> Inexact {
  Inexact { ..self, value: Wide { ..@value, digits: -@value.digits } }
}

// The sum is 0 if that's within its error.
pub inline fn Inexact.plus(self, other: Inexact) -> Inexact {
  (a, b) = if @value.twos == other.value.twos { (self, other) } else { aligned(self, other) }
  zero_within(Wide { ..a.value, digits: a.value.digits + b.value.digits }, a.error + b.error)
}

// Gives both the `twos` of the larger. An exact 0 is the smaller, whatever its `twos`.
fn aligned(a: Inexact, b: Inexact) -> (Inexact, Inexact) {
  if b == exact_zero or (a != exact_zero and a.value.twos > b.value.twos) {
    (a, b.with_twos(a.value.twos))
  } else {
    (a.with_twos(b.value.twos), b)
  }
}

inline fn zero_within(value: Wide, error: F64) -> Inexact {
  size = value.digits.abs()
  if size <= error { return scaled(Wide { ..value, digits: 0.0 }, error + size) }
  scaled(value, error + size * F64.epsilon())
}

fn is_moderate(size: F64) -> Bool { least_moderate < size < most_moderate }

// Gives a number the `twos` that an Inexact of its size has.
inline fn scaled(value: Wide, error: F64) -> Inexact {
  if value.twos == 0 and is_moderate(value.digits.abs()) { return Inexact { value, error } }
  rescaled(value, error)
}

fn rescaled(value: Wide, error: F64) -> Inexact {
  size = max(value.digits.abs(), error)
  if size == 0.0 { return exact_zero }
  twos = if is_moderate(size.ldexp(value.twos)) { 0 } else { value.twos + size.frexp().1 }
  Inexact { value, error }.with_twos(twos)
}

fn Inexact.with_twos(self, twos: Int) -> Inexact {
  shift = @value.twos - twos
  Inexact { value: Wide { digits: @value.digits.ldexp(shift), twos }, error: @error.ldexp(shift) }
}
