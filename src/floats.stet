// How many of a float's digits are kept and shown, and which floats count as values.
import printf

// Floats are off in their last digits, so that 68 degF isn't quite 20 degC. Rounding takes that
// noise out. What's kept has more digits than what's shown, so that its rounding doesn't show.
pub const kept_digits = 15
pub const shown_digits = 12

// This share of a value that's been kept is at least its last place.
pub const kept_share = 1.0 / F64(Int(10).pow(kept_digits - 1))

expect kept_share == 1e-14

// Whether a value that shouldn't be 0 has neither overflowed nor lost digits by being too small.
pub fn is_normal(value: F64) -> Bool { value.is_finite() and value.abs() >= F64.smallest_normal() }

// Returns a value as it's kept, or none if it isn't finite.
pub fn kept(value: F64) -> F64? { round_to(value, kept_digits) }

// Returns a value as it's shown, or none if it isn't finite. Adding 0 turns -0 into 0.
pub fn shown(value: F64) -> F64? { round_to(value + 0.0, shown_digits) }

fn round_to(value: F64, digits: Int) -> F64? {
  require digits >= 1

  printf.format_double(value, 'e', digits - 1).to_float()
}

// Rounds a value at the last place of `larger`, when that's written with this many digits.
pub fn round_beside(value: F64, larger: F64, digits: Int) -> F64? {
  magnitude = try larger.abs().log10().floor().to_int()
  printf.format_double(value, 'f', max(digits - 1 - magnitude, 0)).to_float()
}
