import printf
import ./refusals { outcome }

fn Node.bracketed(self) -> Text {
  match @shape {
    :number(value) => "{value}"
    :measured(value, unit) => "{value}[{unit.bracketed()}]"
    :name(name) => name
    :call(name, argument) => "{name}({argument.bracketed()})"
    :negate(operand) => "(-{operand.bracketed()})"
    :binary(operator, left, right) => "({left.bracketed()}{operator.symbol}{right.bracketed()})"
  }
}

fn read(source: Source) -> Text { parse(source).bracketed() }
fn refusal_of(source: Source) -> Text { outcome(() => _ = parse(source)) }

test "operators bind as they do in mathematics" {
  expect read("a - b - c") == "((a-b)-c)"
  expect read("a + b / c * d") == "(a+((b/c)*d))"
  expect read("-a^2") == "(-(a^2))" and read("a^-b^c") == "(a^(-(b^c)))"
  expect read(" sqrt (a + 1.5e3) ") == "sqrt((a+1500))"
}

test "a minus sign belongs to a number that has a unit" {
  expect read("-40 [degC]") == "-40[degC]"
  expect read("-(40 [degC])") == "(-40[degC])"
  expect read("-2 [m/s]^2") == "(-(2[(m/s)]^2))"
}

test "each node knows how it was written" {
  :binary(_, left, right) = parse("(a + b) * c  -  d ").shape else panic("it's a difference")
  expect left.part == Part { text: "(a + b) * c", start: 0 }
  expect right.part == Part { text: "d", start: 16 }
}

test "bad syntax is refused where it begins" {
  expect refusal_of("a b") == "bad_syntax: b"
  expect refusal_of("a * * b") == "bad_syntax: * b"
  expect refusal_of("a × b") == "bad_syntax: × b"
  expect refusal_of(each("", "(a", "a +", "1 [m")) == "bad_syntax: "
  expect refusal_of("2 * 1e999") == "bad_syntax: 1e999"
  expect refusal_of(each("(", "-", "a^").repeat(400)) == "bad_syntax"
}

test "an exponent has an exact value" {
  expect parse("-(1.4 - 1)/1.4").exact_value() == fraction.ratio(-2, 7)
  expect parse("((0.1) + 0.2) * 2").exact_value() == fraction.ratio(3, 5)
  expect parse(each("a", "1/0", "2^2", "1 [m]", "1e3")).exact_value() is none
}

test "any text is parsed or refused" (source: Source) {
  result = refusal_of(source)
  expect result == "accepted" or result.starts_with("bad_syntax")
}

test "a number that's too small for a float isn't read as 0" {
  expect refusal_of("1e-400 * 1e300") == "bad_syntax: 1e-400"
}

type Decade = Int where -500 <= it <= 500

test "a number is read with its full precision, or else is refused" (decade: Decade) {
  (marker, mantissa) = (each("e", "E"), "1.23456789012345")
  expect read("0.0{marker}{decade}") == "0"

  source: Source = "{mantissa}{marker}{decade}"
  if not -308 < decade <= 308 {
    expect refusal_of(source) == "bad_syntax: {source}"
    return
  }

  :number(value) = parse(source).shape else panic("it's a number")
  expect printf.format_double(value, 'e', 14).cut('e').0 == mantissa
}
