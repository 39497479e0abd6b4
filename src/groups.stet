// Finds the combinations of some quantities in which all units cancel (Buckingham's pi groups).
import ./cancellation { cancels, divides, dot, is_mix, is_scaled }
import ./dimension { Base, Dimension }
import ./fraction { Fraction, Numerator }

// The power of each quantity in a product. Whole powers lose nothing, since any power of a unitless
// product is unitless too, and they have a value even if a reading is negative.
pub type Powers = List<Numerator>

// Returns independent groups from which every other can be made, or none if an exponent doesn't
// fit. There's one for each quantity whose dimension can be made from earlier ones. It has a
// positive power of that quantity, which is in no other group.
pub fn find(dimensions: [Dimension]) -> List<Powers>? {
  claim if result is some(found) {
    every group in found {
      every base: Base { cancels(group, dimensions, base) }
    }
  }

  rows = [
    try row_for(dimensions, :length),
    try row_for(dimensions, :mass),
    try row_for(dimensions, :time),
    try row_for(dimensions, :temperature),
  ]

  count = dimensions.size
  var groups = List.filled_by(count, own => alone(own, count))
  for at in 0..rows.size {
    // Each pass cancels one more base, and keeps the earlier ones canceled.
    invariant every group in groups { is_clear(group, rows, at) }

    groups = try cancel(groups, rows, at)
  }

  prove every i in 0..groups.size {
    every base: Base { cancels(groups[i], dimensions, base) }
  } by {
    cancellation.zero_dot_cancels(groups[i], rows[0].exponents, rows[0].scale, dimensions, :length)
    cancellation.zero_dot_cancels(groups[i], rows[1].exponents, rows[1].scale, dimensions, :mass)
    cancellation.zero_dot_cancels(groups[i], rows[2].exponents, rows[2].scale, dimensions, :time)
    cancellation.zero_dot_cancels(
      groups[i],
      rows[3].exponents,
      rows[3].scale,
      dimensions,
      :temperature,
    )
  }

  groups
}

// The product that has just one of `count` quantities.
fn alone(own: Size, count: Size) -> Powers {
  claim result.size == count

  List.filled_by(count, i => Numerator(if i == own { 1 } else { 0 }))
}

// Each quantity's exponent of one base, multiplied by a `scale` that makes them all whole.
data Row { exponents: List<Int>, scale: Int }

fn row_for(dimensions: [Dimension], base: Base) -> Row? {
  claim if result is some(row) { is_scaled(row.exponents, row.scale, dimensions, base) }

  fractions = dimensions.map(it => it.exponent(base))
  scale = try common_denominator(fractions)
  var exponents = List<Int>()
  for at, it in fractions {
    invariant exponents.size == at

    share = scale / it.denominator
    exponents.push(try it.numerator.checked_mul(share))
  }

  Row { exponents, scale }
}

fn common_denominator(fractions: [Fraction]) -> Int? {
  claim if result is some(common) {
    common > 0 and every it in fractions { common % it.denominator == 0 }
  }

  var common = 1
  for it in fractions {
    shared = common.gcd(it.denominator)
    factor = it.denominator / shared
    common = try common.checked_mul(factor)
  }

  common
}

// Whether the bases of the first `done` rows cancel in a product.
spec fn is_clear(product: [Numerator], rows: [Row], done: Int) -> Bool {
  every r, row in rows {
    row.exponents.size == product.size
      and if r < done { dot(product, row.exponents, product.size) == 0 }
  }
}

// Uses up the first product in which the base of `rows[at]` doesn't cancel, to cancel it in each of
// the others.
fn cancel(products: [Powers], rows: [Row], at: Size) -> List<Powers>? {
  require at < rows.size
  proved require every product in products { is_clear(product, rows, at) }
  claim if result is some(canceled) {
    every product in canceled { is_clear(product, rows, at + 1) }
  }

  var canceled = List<Powers>(), pivot: Powers? = none
  for product in products {
    if (try weight(product, rows[at])) == 0 {
      canceled.push(product)
    } else if pivot is some(first) {
      canceled.push(try balance(product, first, rows, at))
    } else {
      pivot = product
    }
  }

  canceled
}

// Returns a product's exponent of the base that `row` is for, times the row's scale.
fn weight(product: [Numerator], row: Row) -> Int? {
  require row.exponents.size == product.size
  claim if result is some(total) { total == dot(product, row.exponents, product.size) }

  var total = 0
  for i, power in product {
    total = try total.checked_add(try row.exponents[i].checked_mul(power))
  }

  total
}

// Returns a positive power of `product`, times the power of `pivot` that cancels the base of
// `rows[at]`. Whatever canceled in both of them still does.
fn balance(product: [Numerator], pivot: [Numerator], rows: [Row], at: Size) -> Powers? {
  require at < rows.size
  proved require is_clear(product, rows, at), is_clear(pivot, rows, at)
  claim if result is some(balanced) { is_clear(balanced, rows, at + 1) }

  (excess, step) = (try weight(product, rows[at]), try weight(pivot, rows[at]))
  (own, other) = if step > 0 {
    (step, try excess.checked_mul(-1))
  } else {
    (try step.checked_mul(-1), excess)
  }

  prove own * excess + other * step == 0  // This is why the base cancels.
  (balanced, divisor) = try mix(own, product, other, pivot)
  prove every r in 0..=at { dot(balanced, rows[r].exponents, balanced.size) == 0 } by {
    cancellation.mix_cancels(balanced, divisor, own, product, other, pivot, rows[r].exponents)
  }

  balanced
}

// Returns `a * left + b * right` in lowest terms, and what it was divided by to get there.
fn mix(a: Int, left: [Numerator], b: Int, right: [Numerator]) -> (Powers, Int)? {
  require left.size == right.size
  claim if result is some((mixed, divisor)) {
    divisor > 0 and is_mix(mixed, divisor, a, left, b, right)
  }

  var powers = List<Int>()
  for at in 0..left.size {
    invariant powers.size == at and every i in 0..at { powers[i] == a * left[i] + b * right[i] }

    powers.push(try (try a.checked_mul(left[at])).checked_add(try b.checked_mul(right[at])))
  }

  divisor = try common_divisor(powers)
  if divisor == 0 {
    panic("a product's own quantity is in no pivot, so it never cancels")
  }

  var mixed = List<Numerator>()
  for power in powers { mixed.push(try Numerator.of(power / divisor)) }

  (mixed, divisor)
}

fn common_divisor(powers: [Int]) -> Int? {
  claim if result is some(common) {
    common >= 0 and every power in powers { divides(common, power) }
  }

  var common = 0
  for at, power in powers {
    if power == Int.min_value() { return none }
    smaller = common.gcd(power)
    prove every i in 0..at { divides(smaller, powers[i]) } by {
      cancellation.divides_in_turn(smaller, common, powers[i])
    }

    common = smaller
  }

  common
}
