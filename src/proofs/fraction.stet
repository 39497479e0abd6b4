// Why fractions are in lowest terms, and why each value has only one such form.
part of fraction

// Two fractions whose parts are `top` and `bottom`, multiplied by `first` and by `second`.
spec data CommonTerms { top: Int, bottom: Int, first: Int, second: Int }

// Euclid's algorithm, on the equal fractions a/b and c/d. Taking the parts of one from those of the
// other leaves a third that's equal to both.
spec fn common_terms(a: Int, b: Int, c: Int, d: Int) -> CommonTerms {
  require b > 0, d > 0, a * d == c * b
  claim result.first > 0 and a == result.first * result.top and b == result.first * result.bottom
  claim result.second > 0 and c == result.second * result.top and d == result.second * result.bottom
  decreases b + d

  if b == d {
    return CommonTerms { top: a, bottom: b, first: 1, second: 1 }
  }

  if b > d {
    rest = common_terms(a - c, b - d, c, d)
    CommonTerms { ..rest, first: rest.first + rest.second }
  } else {
    rest = common_terms(a, b, c - a, d - b)
    CommonTerms { ..rest, second: rest.first + rest.second }
  }
}

spec fn is_lowest(top: Int, bottom: Int) -> Bool {
  Int.min_value() < top <= Int.max_value()
    and 0 < bottom <= Int.max_value()
    and top.gcd(bottom) == 1
}

proof fn only_one_divides(top: Int, bottom: Int, factor: Int, top_share: Int, bottom_share: Int) {
  require is_lowest(top, bottom),
    factor > 0,
    top == factor * top_share,
    bottom == factor * bottom_share
  claim factor == 1
}

proof fn lowest_terms_are_unique(a: Int, b: Int, c: Int, d: Int) {
  require is_lowest(a, b), is_lowest(c, d), a * d == c * b
  claim a == c and b == d

  shared = common_terms(a, b, c, d)
  only_one_divides(a, b, shared.first, shared.top, shared.bottom)
  only_one_divides(c, d, shared.second, shared.top, shared.bottom)
}

proof fn reduced_is_lowest(top: Int, bottom: Int, numerator: Int, denominator: Int) {
  require Int.min_value() < top <= Int.max_value(),
    Int.min_value() < bottom <= Int.max_value(),
    bottom != 0
  require top * bottom.sign() == numerator * top.gcd(bottom),
    bottom.abs() == denominator * top.gcd(bottom)
  claim is_lowest(numerator, denominator)

  (divisor, left) = (top.gcd(bottom), numerator.gcd(denominator))
  both = divisor * left
  prove 0 < both <= bottom.abs()
  prove top % both == 0 and bottom % both == 0
}
