// Arithmetic that keeps track of a float's noise. Without it, what's left of 20.3 - 20.1 - 0.2
// would pass for a value: a search wouldn't match it with 0, and a formula could divide by it.
import ./formula { Function }
import ./syntax { Operator }
import ./unit { Amount }

// `error` is how far `value` may be from the exact one. A product or a power takes a 0 to be exact,
// since a root of its error could hide a real value.
pub type Estimate { pub readonly value: F64, error: F64 }

const zero = Estimate { value: 0.0, error: 0.0 }

// Readings and constants are kept to 15 digits, and this share of one is at least its last place.
const kept_share = 1e-14

// However cold a temperature is, it has the noise of its scale's zero. This is in kelvins.
const scale_error = 1e-12

pub fn of_constant(value: F64) -> Estimate { Estimate { value, error: value.abs() * kept_share } }

pub fn of_reading(amount: Amount) -> Estimate {
  if amount.measure.kind is not :temperature { return of_constant(amount.si) }
  zero_within(amount.si, max(amount.si * kept_share, scale_error))
}

// The error as a share of the value.
fn Estimate.share(self) -> F64 { @error / @value.abs() }

// For a result that can cancel. It's 0 if that's within its error.
fn zero_within(value: F64, error: F64) -> Estimate {
  if value.abs() <= error { return Estimate { value: 0.0, error: error + value.abs() } }
  Estimate { value, error: error + value.abs() * F64.epsilon() }
}

// For a result that can't be 0. It has no value if it's all noise, or too small for a float, since
// it would become 0 and unlike runs would then seem to match.
fn nonzero(value: F64, share: F64) -> Estimate? {
  if not (unit.is_normal(value) and share < 1.0) { return none }
  Estimate { value, error: value.abs() * (share + F64.epsilon()) }
}

pub fn Estimate.negated(self) -> Estimate { Estimate { ..self, value: -@value } }

pub fn Estimate.abs(self) -> Estimate { Estimate { ..self, value: @value.abs() } }

// The caller has to check that the result is finite, here and in `apply`.
pub fn Estimate.minus(self, other: Estimate) -> Estimate {
  zero_within(@value - other.value, @error + other.error)
}

pub fn apply(operator: Operator, left: Estimate, right: Estimate) -> Estimate? {
  (a, b) = (left.value, right.value)
  match operator {
    :add => zero_within(a + b, left.error + right.error)
    :subtract => left.minus(right)
    :multiply if a == 0.0 or b == 0.0 => zero
    :multiply => nonzero(a * b, left.share() + right.share())
    :divide if a == 0.0 and b != 0.0 => zero
    :divide => nonzero(a / b, left.share() + right.share())
    :power => power(left, right)
  }
}

fn power(base: Estimate, exponent: Estimate) -> Estimate? {
  (x, y) = (base.value, exponent.value)
  if x == 0.0 { return of_constant(x.pow(y)) }

  // A negative number has only whole powers, and 0.3/0.1 isn't quite 3.
  whole = y.round()
  if (y - whole).abs() <= exponent.error {
    return nonzero(x.pow(whole), whole.abs() * base.share())
  }

  nonzero(x.pow(y), y.abs() * base.share() + x.ln().abs() * exponent.error)
}

pub fn call(function: Function, argument: Estimate) -> Estimate? {
  x = argument.value
  match function {
    :sqrt => if x == 0.0 { zero } else { nonzero(x.sqrt(), argument.share() / 2.0) }
    :abs => argument.abs()
    :ln => if x > 0.0 { zero_within(x.ln(), argument.share()) } else { none }
    :exp => nonzero(x.exp(), argument.error)
    :sin => wave(x.sin(), argument)
    :cos => wave(x.cos(), argument)
    :tan => apply(:divide, try wave(x.sin(), argument), try wave(x.cos(), argument))
  }
}

// For the sine or cosine of an angle. It has no value if the angle may be off by a whole radian.
fn wave(value: F64, angle: Estimate) -> Estimate? {
  if angle.error < 1.0 { zero_within(value, angle.error) } else { none }
}
