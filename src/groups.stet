// Finds the combinations of some quantities in which all units cancel (Buckingham's pi groups).
import ./dimension { Base, Dimension }
import ./fraction { Fraction, Numerator }

// The power of each quantity in a product. Whole powers lose nothing, since any power of a unitless
// product is unitless too, and they have a value even if a reading is negative.
pub type Powers = List<Numerator>

// Returns independent groups from which every other can be made, or none if an exponent doesn't
// fit. There's one for each quantity whose dimension can be made from earlier ones. It has a
// positive power of that quantity, which is in no other group.
pub fn find(dimensions: [Dimension]) -> List<Powers>? {
  count = dimensions.size
  var groups = List.filled_by(
    count,
    own => List.filled_by(count, i => Numerator(if i == own { 1 } else { 0 })),
  )
  for base in Base.all {
    row = try whole_multiples(dimensions.map(it => it.exponent(base)))
    groups = try cancel(groups, row)
  }

  groups
}

// Multiplies all of the fractions by one number that makes them whole.
fn whole_multiples(fractions: [Fraction]) -> List<Int>? {
  var scale = 1
  for it in fractions {
    scale = try scale.checked_mul(it.denominator / scale.gcd(it.denominator))
  }

  var row = List<Int>()
  for it in fractions {
    row.push(try it.numerator.checked_mul(scale / it.denominator))
  }

  row
}

// `row` has each quantity's exponent of one base. This uses up the first product in which that base
// doesn't cancel, to cancel it in each of the others.
fn cancel(products: [Powers], row: [Int]) -> List<Powers>? {
  var canceled = List<Powers>(), pivot: Powers? = none
  for product in products {
    if (try weight(product, row)) == 0 {
      canceled.push(product)
    } else if pivot is some(first) {
      canceled.push(try balance(product, first, row))
    } else {
      pivot = product
    }
  }

  canceled
}

// Returns a product's exponent of the base that `row` is for.
fn weight(product: [Numerator], row: [Int]) -> Int? {
  var total = 0
  for i, power in product { total = try total.checked_add(try row[i].checked_mul(power)) }
  total
}

// Returns a positive power of `product`, times the power of `pivot` that cancels the base of `row`.
fn balance(product: [Numerator], pivot: [Numerator], row: [Int]) -> Powers? {
  (excess, step) = (try weight(product, row), try weight(pivot, row))
  (own, other) = if step > 0 {
    (step, try excess.checked_mul(-1))
  } else {
    (try step.checked_mul(-1), excess)
  }

  var powers = List<Int>()
  for i, power in product {
    powers.push(try (try own.checked_mul(power)).checked_add(try other.checked_mul(pivot[i])))
  }

  lowest_terms(powers)
}

fn lowest_terms(powers: [Int]) -> Powers? {
  var divisor = 0
  for power in powers {
    if power == Int.min_value() { return none }
    divisor = divisor.gcd(power)
  }

  var reduced = List<Numerator>()
  for power in powers { reduced.push(try Numerator.of(power / divisor)) }
  reduced
}
