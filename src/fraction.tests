fn of(top: Int, bottom: Int) -> Fraction { ratio(top, bottom) else panic("it fits") }

test "fractions are kept in lowest terms, with the sign on top" {
  expect "{of(6, -4)}" == "-3/2"
  expect "{of(0, -7)}" == "0"
  expect of(2 * max_part, 4 * max_part) == of(1, 2)
  expect ratio(1, 0) is none and one.over(zero) is none
}

test "sums that floats get wrong are exact" {
  expect of(1, 10).plus(of(2, 10)) == of(3, 10)
  expect of(1, 49).times(whole(49)) == one
  expect from_decimal("0.333") == of(333, 1000)
  expect from_decimal("1.40") == of(7, 5) and from_decimal("12") == whole(12)
}

test "an answer that doesn't fit is none, and isn't rounded" {
  expect of(1, max_part).plus(of(1, 3)) is none
  expect whole(max_part).times(whole(2)) is none
  expect from_decimal("0.3333333333") is none
  expect from_decimal("9".repeat(30)) is none and from_decimal("0.{"0".repeat(30)}1") is none
}

type Small = Int where -60 <= it <= 60
type Positive = Int where 1 <= it <= 60

test "equal values are ==, however they were reached" (
  a: Small,
  b: Positive,
  c: Small,
  d: Positive,
) {
  (x, y) = (of(a, b), of(c, d))
  expect (x == y) == (a * d == c * b)
  expect x.plus(y)?.plus(y.negated()) == x
  if c != 0 { expect x.times(y)?.over(y) == x }
}

type Digits = Int where 0 <= it <= 999_999_999
type Places = Int where 1 <= it <= 9

test "a decimal is read exactly, with or without zeros at its end" (
  digits: Digits,
  places: Places,
) {
  scale = Int(10).pow(places)
  text = "{digits / scale}.{(digits % scale).zero_pad(places)}"
  expect from_decimal(text + each("", "000")) == of(digits, scale)
}
