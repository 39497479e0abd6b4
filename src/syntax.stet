// The syntax that formulas and units share, as in `0.5 * density * speed^2` and `J/(kg*K)`.
import error
import scan { Scanner }
import ./floats { is_normal }
import ./fraction { Fraction }
import ./names { word_bytes }
import ./refusal { Part }
import ./uses

pub type Source = Text where it.size <= 1_000, "can have at most 1,000 characters"

pub table Operator | symbol: Str {
  add              | "+"
  subtract         | "-"
  multiply         | "*"
  divide           | "/"
  power            | "^"
}

pub type Shape =
  | number(F64)
  | measured(F64, Node)  // a number with a unit, as in `9.81 [m/s^2]`
  | name(Text)
  | call(Text, Node)
  | negate(Node)
  | binary(Operator, Node, Node)

// `part` is the node as it was written, without any parentheses around the whole of it.
pub data Node { part: Part, shape: Shape }

const digits = ascii_set("0123456789")

pub fn parse(source: Source) -> Node fails error.Error {
  var input = scan.new(source)
  root = parse_sum(edit input) catch TooDeep(_) {
    fail refusal.new(:bad_syntax, "This is nested too deeply.")
  }

  if input.skip_to_token() is not none { fail expected("an operator", input) }
  root
}

fn parse_sum(edit input: Scanner) -> Node {
  start = next_token(edit input)
  var left = parse_product(edit input)
  while eat_operator(edit input, [:add, :subtract]) is some(operator) {
    right = parse_product(edit input)
    left = node_since(start, input, :binary(operator, left, right))
  }

  left
}

fn parse_product(edit input: Scanner) -> Node {
  start = next_token(edit input)
  var left = parse_factor(edit input)
  while eat_operator(edit input, [:multiply, :divide]) is some(operator) {
    right = parse_factor(edit input)
    left = node_since(start, input, :binary(operator, left, right))
  }

  left
}

fn parse_factor(edit input: Scanner) -> Node {
  max_depth 64

  start = next_token(edit input)
  if input.eat("-") {
    is_parenthesized = input.skip_to_token() == '('
    operand = parse_factor(edit input)

    // The sign belongs to the number: -40 [degC] is 233.15 K, and not minus 313.15 K.
    if operand.shape is :measured(value, unit) and not is_parenthesized {
      return node_since(start, input, :measured(-value, unit))
    }

    return node_since(start, input, :negate(operand))
  }

  base = parse_atom(edit input)
  if not input.eat_token("^") { return base }
  exponent = parse_factor(edit input)
  node_since(start, input, :binary(:power, base, exponent))
}

fn parse_atom(edit input: Scanner) -> Node {
  start = next_token(edit input)
  if input.eat("(") { return parse_until(edit input, ")") }

  match input.peek_byte() {
    some(first) if first.is_digit() => {
      value = parse_number(edit input)
      if not input.eat_token("[") { return node_since(start, input, :number(value)) }
      unit = parse_until(edit input, "]")
      node_since(start, input, :measured(value, unit))
    }
    some(first) if first.is_letter() => {
      name = Text(input.eat_while(word_bytes))
      if not input.eat_token("(") { return node_since(start, input, :name(name)) }
      argument = parse_until(edit input, ")")
      node_since(start, input, :call(name, argument))
    }
    else => fail expected("a number, a name or (", input)
  }
}

fn parse_until(edit input: Scanner, closer: Str) -> Node {
  inside = parse_sum(edit input)
  if not input.eat_token(closer) { fail expected("an operator or {closer}", input) }
  inside
}

fn parse_number(edit input: Scanner) -> F64 {
  start = input.offset()
  input.skip_while(digits)
  if input.eat(".") { input.skip_while(digits) }
  is_zero = input.text_since(start).bytes.all(byte => byte is '0' | '.')
  if input.eat("e") or input.eat("E") {
    _ = input.eat("-") or input.eat("+")
    input.skip_while(digits)
  }

  text = input.text_since(start)
  if text.to_float() is some(value) and (is_zero or is_normal(value)) { return value }
  fail refusal.new(:bad_syntax, "`{text}` isn't a number in range.", Part { text, start })
}

fn eat_operator(edit input: Scanner, choices: [Operator]) -> Operator? {
  for operator in choices {
    if input.eat_token(operator.symbol) { return operator }
  }

  none
}

// Skips any spaces, and returns where the next token begins.
fn next_token(edit input: Scanner) -> Size {
  _ = input.skip_to_token()
  input.offset()
}

fn node_since(start: Size, input: Scanner, take shape: Shape) -> Node {
  Node { part: Part { text: input.text_since(start).trim_end(), start }, shape }
}

fn expected(what: Str, input: Scanner) -> error.Error {
  place = if input.is_at_end() { "at the end" } else { "before `{input.rest}`" }
  part = Part { text: input.rest, start: input.offset() }
  refusal.new(:bad_syntax, "Expected {what} {place}.", part)
}

// Returns the exact value of arithmetic on plain decimals, such as `-(1.4 - 1)/1.4`. Returns none
// for anything else, or if a fraction doesn't fit.
pub fn Node.exact_value(self) -> Fraction? {
  claim if result is not none {
    every name: Text { not uses.names_unit(self, :unit, name) }
  }

  match @shape {
    :number(_) => fraction.from_decimal(@part.text)
    :negate(operand) => operand.exact_value()?.negated()
    :binary(operator, left, right) => {
      (a, b) = (try left.exact_value(), try right.exact_value())
      match operator {
        :add => a.plus(b)
        :subtract => a.plus(b.negated())
        :multiply => a.times(b)
        :divide => a.over(b)
        :power => none
      }
    }
    :measured(_, _) | :name(_) | :call(_, _) => none
  }
}
