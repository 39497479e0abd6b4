// Exact fractions, for exponents. An operation whose answer doesn't fit returns none, and never
// rounds.
import server/store

part proofs/fraction

// With parts of this size, the cross products in a sum still fit in an Int.
pub const max_part = 1_000_000_000

pub type Numerator = Int where -max_part <= it <= max_part
pub type Denominator = Int where 1 <= it <= max_part

pub type Fraction { pub readonly numerator: Numerator, pub readonly denominator: Denominator }
  // It's in lowest terms, so `==` compares values, as `equal_values_are_equal` shows.
  claim @numerator.gcd(@denominator) == 1

pub Fraction is store.Row

pub Fraction is Shown {
  fn text(self) -> Text {
    if @denominator == 1 { "{@numerator}" } else { "{@numerator}/{@denominator}" }
  }
}

pub const zero = whole(0)
pub const one = whole(1)
pub const half = Fraction { numerator: 1, denominator: 2 }

pub fn whole(n: Numerator) -> Fraction { Fraction { numerator: n, denominator: 1 } }

// Whether this fraction is exactly `top / bottom`.
pub spec fn Fraction.is_exactly(self, top: Int, bottom: Int) -> Bool {
  bottom != 0 and @numerator * bottom == top * @denominator
}

// Two fractions have the same value just if they're `==`. Dimensions are compared that way.
pub proof fn equal_values_are_equal(a: Fraction, b: Fraction) {
  claim (a == b) == a.is_exactly(b.numerator, b.denominator)

  if a.is_exactly(b.numerator, b.denominator) {
    lowest_terms_are_unique(a.numerator, a.denominator, b.numerator, b.denominator)
  }
}

// Returns `top / bottom`, or none if `bottom` is 0 or its lowest terms are too large.
pub fn ratio(top: Int, bottom: Int) -> Fraction? {
  require top > Int.min_value(), bottom > Int.min_value()
  claim if result is some(exact) { exact.is_exactly(top, bottom) }
  claim if result is none {
    every other: Fraction { not other.is_exactly(top, bottom) }
  }

  if bottom == 0 { return none }
  divisor = top.gcd(bottom)
  (numerator, denominator) = (top / divisor * bottom.sign(), bottom.abs() / divisor)
  proof reduced_is_lowest(top, bottom, numerator, denominator)
  prove every other: Fraction {
    if other.is_exactly(top, bottom) {
      other.numerator == numerator and other.denominator == denominator
    }
  } by {
    if other.is_exactly(top, bottom) {
      lowest_terms_are_unique(other.numerator, other.denominator, numerator, denominator)
    }
  }

  Fraction { numerator: try Numerator.of(numerator), denominator: try Denominator.of(denominator) }
}

// Reads an unsigned decimal, such as 0.25 or 1.4, exactly.
pub fn from_decimal(text: Str) -> Fraction? {
  (units, places) = text.cut('.')
  decimals = places else ""
  top = try Int.of(try "{units}{decimals}".to_u64())
  ratio(top, try Int(10).checked_pow(decimals.size))
}

pub fn Fraction.is_zero(self) -> Bool { @numerator == 0 }

pub fn Fraction.to_float(self) -> F64 { F64(@numerator) / F64(@denominator) }

pub fn Fraction.negated(self) -> Fraction {
  claim result.is_exactly(-@numerator, @denominator)

  Fraction { numerator: -@numerator, denominator: @denominator }
}

pub fn Fraction.plus(self, other: Fraction) -> Fraction? {
  claim if result is some(sum) {
    sum.is_exactly(
      @numerator * other.denominator + other.numerator * @denominator,
      @denominator * other.denominator,
    )
  }

  ratio(
    @numerator * other.denominator + other.numerator * @denominator,
    @denominator * other.denominator,
  )
}

pub fn Fraction.times(self, other: Fraction) -> Fraction? {
  claim if result is some(product) {
    product.is_exactly(@numerator * other.numerator, @denominator * other.denominator)
  }

  ratio(@numerator * other.numerator, @denominator * other.denominator)
}

pub fn Fraction.over(self, other: Fraction) -> Fraction? {
  claim if result is some(quotient) {
    quotient.is_exactly(@numerator * other.denominator, @denominator * other.numerator)
  }

  ratio(@numerator * other.denominator, @denominator * other.numerator)
}
