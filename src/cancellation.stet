// What it means for a product's units to cancel, and the algebra that groups.stet's proofs use.
// None of this runs.
import ./dimension { Base, Dimension }

// Whether `base` has an exponent of exactly 0 in the product of each dimension to its power.
pub spec fn cancels(powers: [Int], dimensions: [Dimension], base: Base) -> Bool {
  powers.size == dimensions.size and sum_top(powers, dimensions, base, powers.size) == 0
}

pub spec fn is_unitless(powers: [Int], dimensions: [Dimension]) -> Bool {
  every base: Base { cancels(powers, dimensions, base) }
}

// Whether quantity number `last` is in a product, and none of those after it is.
pub spec fn ends_at(powers: [Int], last: Int) -> Bool {
  0 <= last < powers.size
    and powers[last] != 0
    and every i in last + 1..powers.size { powers[i] == 0 }
}

// Any product of whole powers, however large.
pub spec data Product { powers: [Int] }

// The first `count` powers times their exponents add up to `sum_top / sum_bottom`. That's by the
// schoolbook rule, a/b + c/d = (a*d + c*b) / (b*d), in integers of any size.
spec fn sum_top(powers: [Int], dimensions: [Dimension], base: Base, count: Int) -> Int {
  if not 1 <= count <= min(powers.size, dimensions.size) { return 0 }
  last = dimensions[count - 1].exponent(base)
  sum_top(powers, dimensions, base, count - 1) * last.denominator
    + powers[count - 1] * last.numerator * sum_bottom(dimensions, base, count - 1)
}

spec fn sum_bottom(dimensions: [Dimension], base: Base, count: Int) -> Int {
  claim result > 0

  if not 1 <= count <= dimensions.size { return 1 }
  sum_bottom(dimensions, base, count - 1) * dimensions[count - 1].exponent(base).denominator
}

// Whether `row` is the dimensions' exponents of `base`, each multiplied by `scale`.
pub spec fn is_scaled(row: [Int], scale: Int, dimensions: [Dimension], base: Base) -> Bool {
  scale > 0
    and row.size == dimensions.size
    and every i in 0..row.size { dimensions[i].exponent(base).is_exactly(row[i], scale) }
}

pub spec fn dot(powers: [Int], row: [Int], count: Int) -> Int {
  if not 1 <= count <= min(powers.size, row.size) { return 0 }
  dot(powers, row, count - 1) + powers[count - 1] * row[count - 1]
}

// Whether `mixed` is `(a * left + b * right) / divisor`.
pub spec fn is_mix(mixed: [Int], divisor: Int, a: Int, left: [Int], b: Int, right: [Int]) -> Bool {
  mixed.size == left.size
    and mixed.size == right.size
    and every i in 0..mixed.size { mixed[i] * divisor == a * left[i] + b * right[i] }
}

pub proof fn dot_is_linear(
  mixed: [Int],
  divisor: Int,
  a: Int,
  left: [Int],
  b: Int,
  right: [Int],
  row: [Int],
  count: Int,
) {
  require is_mix(mixed, divisor, a, left, b, right),
    0 <= count <= mixed.size,
    row.size == mixed.size
  claim dot(mixed, row, count) * divisor == a * dot(left, row, count) + b * dot(right, row, count)

  if count > 0 {
    dot_is_linear(mixed, divisor, a, left, b, right, row, count - 1)
  }
}

proof fn dot_is_scaled_sum(
  powers: [Int],
  row: [Int],
  scale: Int,
  dimensions: [Dimension],
  base: Base,
  count: Int,
) {
  require is_scaled(row, scale, dimensions, base), powers.size == row.size, 0 <= count <= row.size
  claim sum_top(powers, dimensions, base, count) * scale
    == dot(powers, row, count) * sum_bottom(dimensions, base, count)

  if count > 0 {
    dot_is_scaled_sum(powers, row, scale, dimensions, base, count - 1)
    last = dimensions[count - 1].exponent(base)
    prove last.numerator * scale == row[count - 1] * last.denominator
  }
}

pub proof fn zero_dot_cancels(
  powers: [Int],
  row: [Int],
  scale: Int,
  dimensions: [Dimension],
  base: Base,
) {
  require is_scaled(row, scale, dimensions, base)
  claim cancels(powers, dimensions, base)
    == (powers.size == row.size and dot(powers, row, row.size) == 0)

  if powers.size == row.size {
    dot_is_scaled_sum(powers, row, scale, dimensions, base, row.size)
  }
}

pub proof fn mix_cancels(
  mixed: [Int],
  divisor: Int,
  a: Int,
  left: [Int],
  b: Int,
  right: [Int],
  row: [Int],
) {
  require divisor > 0, is_mix(mixed, divisor, a, left, b, right), row.size == mixed.size
  require a * dot(left, row, row.size) + b * dot(right, row, row.size) == 0
  claim dot(mixed, row, row.size) == 0

  dot_is_linear(mixed, divisor, a, left, b, right, row, row.size)
}

pub spec fn divides(divisor: Int, n: Int) -> Bool {
  if divisor == 0 { n == 0 } else { n % divisor == 0 }
}

pub proof fn divides_in_turn(a: Int, b: Int, c: Int) {
  require a >= 0, b >= 0, divides(a, b), divides(b, c)
  claim divides(a, c)
}
