// Finds the combinations of some quantities in which all units cancel (Buckingham's pi groups).
import ./cancellation { Product, divides, dot, ends_at, is_mix, is_scaled, is_unitless }
import ./dimension { Base, Dimension }
import ./fraction { Fraction, Numerator }

part proofs/groups

// The power of each quantity in a product. Whole powers lose nothing, since any power of a unitless
// product is unitless too, and they have a value even if a reading is negative.
pub type Powers = List<Numerator>

// Returns each quantity's own group, if its dimension can be made from those of the earlier ones.
// The groups are independent, and every other can be made from them. Returns none if an exponent
// doesn't fit.
pub fn find(dimensions: [Dimension]) -> List<Powers?>? {
  claim if result is some(found) {
    found.size == dimensions.size and every own, slot in found {
      if slot is some(group) { is_unitless(group, dimensions) and is_own(group, own, found) }
    }
  }

  // None is left out. If a quantity and the earlier ones can cancel in any way, it has a group.
  claim if result is some(found) {
    every other: Product {
      every own, slot in found {
        if is_unitless(other.powers, dimensions) and ends_at(other.powers, own) { slot is not none }
      }
    }
  }

  rows = [
    try row_for(dimensions, :length),
    try row_for(dimensions, :mass),
    try row_for(dimensions, :time),
    try row_for(dimensions, :temperature),
  ]

  count = dimensions.size
  var groups: List<Powers?> = List.filled_by(count, own => some(alone(own, count)))
  for at in 0..rows.size {
    // Each pass cancels one more base, and keeps the earlier ones canceled.
    invariant groups.size == count and are_groups(groups, rows, at) and are_all(groups, rows, at)

    groups = try cancel(groups, rows, at)
  }

  prove every own in 0..count {
    if groups[own] is some(group) { is_unitless(group, dimensions) }
  } by {
    if groups[own] is some(group) { clear_is_unitless(group, rows, dimensions) }
  }

  prove every other: Product {
    if is_unitless(other.powers, dimensions) { is_clear(other.powers, rows, 4) }
  } by {
    clear_is_unitless(other.powers, rows, dimensions)
  }

  groups
}

// Whether `group` has a positive power of quantity number `own`, and has no later quantity, nor any
// that has a group of its own.
pub spec fn is_own(group: [Int], own: Int, groups: [Powers?]) -> Bool {
  ends_at(group, own) and group[own] > 0 and every i in 0..min(own, groups.size) {
    if groups[i] is not none { group[i] == 0 }
  }
}

// The product that has just one of `count` quantities.
fn alone(own: Size, count: Size) -> Powers {
  claim result.size == count and every i, power in result {
    power == if i == own { 1 } else { 0 }
  }

  List.filled_by(count, i => Numerator(if i == own { 1 } else { 0 }))
}

// Each quantity's exponent of one base, multiplied by a `scale` that makes them all whole.
data Row { exponents: List<Int>, scale: Int }

fn row_for(dimensions: [Dimension], base: Base) -> Row? {
  claim if result is some(row) { is_scaled(row.exponents, row.scale, dimensions, base) }

  fractions = dimensions.map(it => it.exponent(base))
  scale = try common_denominator(fractions)
  var exponents = List<Int>()
  for at, it in fractions {
    invariant exponents.size == at

    share = scale / it.denominator
    exponents.push(try it.numerator.checked_mul(share))
  }

  Row { exponents, scale }
}

fn common_denominator(fractions: [Fraction]) -> Int? {
  claim if result is some(common) {
    common > 0 and every it in fractions { common % it.denominator == 0 }
  }

  var common = 1
  for it in fractions {
    shared = common.gcd(it.denominator)
    factor = it.denominator / shared
    common = try common.checked_mul(factor)
  }

  common
}

// Uses up the first product in which the base of `rows[at]` doesn't cancel, to cancel it in each of
// the others.
fn cancel(products: [Powers?], rows: [Row], at: Size) -> List<Powers?>? {
  require at < rows.size
  proved require are_groups(products, rows, at), are_all(products, rows, at)
  claim if result is some(canceled) {
    canceled.size == products.size
      and are_groups(canceled, rows, at + 1)
      and are_all(canceled, rows, at + 1)
  }

  var canceled = List<Powers?>(), pivot: (Size, Powers)? = none
  for own, slot in products {
    invariant canceled.size == own and are_groups(canceled, rows, at + 1)
    invariant every i in 0..own {
      (canceled[i] is none) == (products[i] is none or pivot?.0 == i)
    }

    invariant match pivot {
      some((first, powers)) => first < own
        and products[first] == powers
        and not is_clear(powers, rows, at + 1)
        and are_clear_before(products, first, rows, at + 1)
      none => are_clear_before(products, own, rows, at + 1)
    }

    product = slot else {
      canceled.push(none)
      continue
    }

    if (try weight(product, rows[at])) == 0 {
      canceled.push(product)
    } else if pivot is some((_, powers)) {
      canceled.push(try balance(product, powers, rows, at))
    } else {
      pivot = (own, product)
      canceled.push(none)
    }
  }

  prove every other: Product {
    if pivot is some((first, _)) and is_clear(other.powers, rows, at + 1) {
      not ends_at(other.powers, first)
    }
  } by {
    if pivot is some((first, powers)) and is_clear(other.powers, rows, at + 1) {
      pivot_never_cancels(other.powers, products, first, powers, rows, at)
    }
  }

  canceled
}

// Returns a product's exponent of the base that `row` is for, times the row's scale.
fn weight(product: [Numerator], row: Row) -> Int? {
  require row.exponents.size == product.size
  claim if result is some(total) { total == dot(product, row.exponents, product.size) }

  var total = 0
  for i, power in product {
    total = try total.checked_add(try row.exponents[i].checked_mul(power))
  }

  total
}

// Returns a positive power of `product`, times the power of `pivot` that cancels the base of
// `rows[at]`. Whatever canceled in both of them still does.
fn balance(product: [Numerator], pivot: [Numerator], rows: [Row], at: Size) -> Powers? {
  require at < rows.size
  proved require is_clear(product, rows, at),
    is_clear(pivot, rows, at),
    not is_clear(pivot, rows, at + 1)
  claim if result is some(balanced) { is_clear(balanced, rows, at + 1) }
  claim if result is some(balanced) {
    balanced.size == product.size and every i in 0..product.size {
      if pivot[i] == 0 { balanced[i].sign() == product[i].sign() }
    }
  }

  (excess, step) = (try weight(product, rows[at]), try weight(pivot, rows[at]))
  (own, other) = if step > 0 {
    (step, try excess.checked_mul(-1))
  } else {
    (try step.checked_mul(-1), excess)
  }

  prove own * excess + other * step == 0  // This is why the base cancels.
  (balanced, divisor) = try mix(own, product, other, pivot)
  prove every r in 0..=at { dot(balanced, rows[r].exponents, balanced.size) == 0 } by {
    cancellation.mix_cancels(balanced, divisor, own, product, other, pivot, rows[r].exponents)
  }

  balanced
}

// Returns `a * left + b * right` in lowest terms, and what it was divided by to get there.
fn mix(a: Int, left: [Numerator], b: Int, right: [Numerator]) -> (Powers, Int)? {
  require left.size == right.size
  claim if result is some((mixed, divisor)) {
    divisor > 0 and is_mix(mixed, divisor, a, left, b, right)
  }

  var powers = List<Int>()
  for at in 0..left.size {
    invariant powers.size == at and every i in 0..at { powers[i] == a * left[i] + b * right[i] }

    powers.push(try (try a.checked_mul(left[at])).checked_add(try b.checked_mul(right[at])))
  }

  divisor = try common_divisor(powers)
  if divisor == 0 {
    panic("a product's own quantity is in no pivot, so it never cancels")
  }

  var mixed = List<Numerator>()
  for power in powers { mixed.push(try Numerator.of(power / divisor)) }

  (mixed, divisor)
}

fn common_divisor(powers: [Int]) -> Int? {
  claim if result is some(common) {
    common >= 0 and every power in powers { divides(common, power) }
  }

  var common = 0
  for at, power in powers {
    if power == Int.min_value() { return none }
    smaller = common.gcd(power)
    prove every i in 0..at { divides(smaller, powers[i]) } by {
      cancellation.divides_in_turn(smaller, common, powers[i])
    }

    common = smaller
  }

  common
}
