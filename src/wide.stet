// Numbers that have a float's digits and a far wider range, for the steps of an expression.
import ./floats { is_normal }

// It's `digits * 2^twos`.
pub data Wide { digits: F64, twos: Int = 0 }

// ln(2) is the sum of these, to twice a float's digits.
const ln_2 = 0.6931471805599453
const rest_of_ln_2 = 2.3190468138462996e-17

// Returns the nearest float, which may be 0 or infinite.
pub fn Wide.to_float(self) -> F64 {
  if @twos == 0 { @digits } else { @digits.ldexp(@twos) }
}

// Returns the same number, with digits whose size is from 0.5 up to 1.
fn Wide.normalized(self) -> Wide {
  (digits, more) = @digits.frexp()
  Wide { digits, twos: @twos + more }
}

// The caller has to keep the digits small enough to multiply and divide.
pub fn Wide.times(self, other: Wide) -> Wide {
  Wide { digits: @digits * other.digits, twos: @twos + other.twos }
}

pub fn Wide.over(self, other: Wide) -> Wide {
  Wide { digits: @digits / other.digits, twos: @twos - other.twos }
}

// These two are for a positive number.
pub fn Wide.sqrt(self) -> Wide {
  Wide { digits: (@digits * F64(1 + @twos.floor_mod(2))).sqrt(), twos: @twos.floor_div(2) }
}

pub fn Wide.ln(self) -> F64 {
  if @twos == 0 { @digits.ln() } else { F64(@twos).mul_add(ln_2, @digits.ln()) }
}

// Returns none if the result is too large or too small even for a Wide.
pub fn exp(x: F64) -> Wide? {
  plain = x.exp()
  if is_normal(plain) { return Wide { digits: plain } }

  twos = try whole_twos(x / ln_2)
  rest = F64(twos).mul_add(-ln_2, x) - F64(twos) * rest_of_ln_2
  Wide { digits: rest.exp(), twos }
}

// This is for a number other than 0, which can be negative only if the exponent is whole. It may
// return none if the result is too large or too small, or none of its digits could be right.
pub fn Wide.pow(self, exponent: F64) -> Wide? {
  float = @to_float()
  plain = float.pow(exponent)
  if is_normal(float) and is_normal(plain) { return Wide { digits: plain } }
  if exponent.abs() * F64.epsilon() > 1.0 { return none }

  // Its size is `base * 2^own_twos`, with a base of 1 for a power of 2, so that those stay exact.
  split = @normalized()
  (base, own_twos) = (2.0 * split.digits.abs(), F64(split.twos - 1))
  twos = try whole_twos(own_twos * exponent)
  rest = own_twos.mul_add(exponent, -F64(twos))
  power_by_squaring(base, exponent).times(Wide { digits: rest.exp2().copysign(plain), twos })
}

// Rounds a power of 2, unless it's too large to add to another.
fn whole_twos(twos: F64) -> Int? { twos.round().to_int(-(1 << 60), 1 << 60) }

// A float can hold up to the 1,000th power of a base from 1 to 2. Squaring that loses fewer digits
// than a logarithm would.
fn power_by_squaring(base: F64, exponent: F64) -> Wide {
  var part = exponent, squarings = 0
  while part.abs() > 1000.0 {
    part /= 2.0
    squarings += 1
  }

  var power = Wide { digits: base.pow(part) }.normalized()
  for _ in 0..squarings {
    power = power.times(power)
    if power.digits < 1e-150 { power = power.normalized() }
  }

  power
}
