// Compares the handling of drawn formulas, from their text to the value that's shown, with a model
// of the rules in README.md and NOTES.md. The model writes the text itself, so it knows where each
// part is.
import ./catalog { Catalog, Quantity }
import ./dimension { Base }
import ./formula
import ./refusal
import ./refusals { outcome }
import ./run
import ./samples
import ./syntax { Source }

type Sort = ordinary | temperature | difference | either

// `si` is the value in `readings`, as it would be worked out by hand.
table Leaf | text: Str         | exponents: [Int; 4] | sort: Sort   | si: F64 {
  air      | "air"             | [0, 0, 0, 1]        | :temperature | 293.15
  rise     | "rise"            | [0, 0, 0, 1]        | :difference  | 5.0
  coolant  | "coolant"         | [0, 0, 0, 1]        | :temperature | 283.15
  frost    | "-4 [degRe]"      | [0, 0, 0, 1]        | :temperature | 268.15
  step     | "2 [delta_degRe]" | [0, 0, 0, 1]        | :difference  | 2.5
  chill    | "chill"           | [0, 0, 0, 1]        | :difference  | 10.0
  two      | "2"               | [0, 0, 0, 0]        | :ordinary    | 2.0
  chord    | "chord"           | [1, 0, 0, 0]        | :ordinary    | 0.6096
  gust     | "gust"            | [1, 0, -1, 0]       | :ordinary    | 18.52
  drag     | "drag"            | [1, 1, -2, 0]       | :ordinary    | 3000.0
}

fn sample_catalog() -> Catalog {
  var sample = samples.aerodynamics()
  samples.add_formula(edit sample, "chill", "air - coolant")
  sample
}

fn readings(sample: Catalog) -> Map<Text, run.Reading> {
  samples.run_with(sample, [
    ("air", 68.0, "degF"),
    ("rise", 4.0, "delta_degRe"),
    ("coolant", 8.0, "degRe"),
    ("chord", 2.0, "ft"),
    ("gust", 36.0, "kt"),
    ("drag", 3.0, "kN"),
  ]).readings
}

// How tightly a text holds together, from least to most.
type Binding = sum | product | factor | atom

// A formula's first mistake.
data Fault { code: Text, part: Text, start: Int }

// A formula so far. Floats hold these exponents exactly, since they're only ever halved. `si` is
// NaN if it's undefined, and may be off by `error`. Both are in units of 10^`tens`, since a step
// needn't fit in a float. `has_other_degrees` is whether it has degrees that don't come from
// differences.
data Term {
  text: Text,
  binding: Binding,
  exponents: List<F64>,
  sort: Sort,
  si: F64,
  error: F64,
  tens: F64 = 0.0,
  has_other_degrees: Bool = false,
  is_negated_temperature: Bool = false,
  fault: Fault? = none,
}

fn Leaf.term(self) -> Term {
  binding: Binding = if @text.starts_with("-") { :factor } else { :atom }
  exponents = @exponents.map(it => F64(it))
  error = if self is :chill { (Leaf.air.si + Leaf.coolant.si) * 1e-14 } else { @si * 1e-14 }
  has_other_degrees = @sort is :temperature
  Term { text: @text, binding, exponents, sort: @sort, si: @si, error, has_other_degrees }
}

// What a term's error comes to in a product that has this value.
fn Term.error_in(self, value: F64) -> F64 {
  if value == 0.0 { 0.0 } else { @error * (value / @si).abs() }
}

fn Term.between(self, before: Str, after: Str, binding: Binding) -> Term {
  fault = @fault.map(it => Fault { ..it, start: it.start + before.size })
  Term { ..self, text: "{before}{@text}{after}", binding, fault }
}

// Adds parentheses only if they're needed.
fn Term.at_least(self, binding: Binding) -> Term {
  if Int(@binding) >= Int(binding) { self } else { @between("(", ")", :atom) }
}

fn sort_of(exponents: [F64], has_other_degrees: Bool) -> Sort {
  if exponents != [0.0, 0.0, 0.0, 1.0] { return :ordinary }
  if has_other_degrees { :either } else { :difference }
}

fn Term.in_tens(self, tens: F64) -> Term {
  half = F64(10).pow((@tens - tens) / 2.0)  // The whole factor may not fit.
  if @si == 0.0 { return Term { ..self, tens } }
  Term { ..self, si: @si * half * half, error: @error * half * half, tens }
}

// Keeps `si` where a float can hold its square. It's infinite only after a division by zero.
fn Term.rescaled(self) -> Term {
  if not @si.is_finite() { return Term { ..self, si: F64.nan() } }
  if @si == 0.0 { return @in_tens(0.0) }
  if 1e-100 < @si.abs() < 1e100 { self } else { @in_tens(@tens + @si.abs().log10().round()) }
}

// Returns the value as a formula's result, which has to fit in a float.
fn Term.result(self) -> F64? {
  value = @in_tens(0.0).si
  if @si == 0.0 or F64.smallest_normal() <= value.abs() <= F64.max_value() { value } else { none }
}

// Writes two terms with a symbol between them, and leaves their meaning to the caller.
fn written(left: Term, symbol: Str, right: Term, binding: Binding) -> Term {
  first = left.at_least(binding)
  second = right.at_least(Binding.all[Int(binding) + 1]).between(first.text + symbol, "", binding)
  Term {
    ..first,
    text: second.text,
    binding,
    has_other_degrees: left.has_other_degrees or right.has_other_degrees,
    is_negated_temperature: false,
    fault: first.fault else second.fault,
  }
}

fn sum(left: Term, is_addition: Bool, right: Term) -> Term {
  var term = written(left, if is_addition { " + " } else { "-" }, right, :sum)
  term.tens = max(left.tens, right.tens)
  (a, b) = (left.in_tens(term.tens), right.in_tens(term.tens))
  term.si = if is_addition { a.si + b.si } else { a.si - b.si }
  term.error = a.error + b.error
  if term.si.abs() <= term.error { term.si = 0.0 }
  sort: Sort? = match (left.sort, right.sort) {
    (:either, :temperature) if is_addition and left.is_negated_temperature => :difference
    (:temperature, :either) if is_addition and right.is_negated_temperature => :difference
    (:either, _) | (_, :either) => :either
    (:temperature, :temperature) => if is_addition { none } else { :difference }
    (:difference, :temperature) => if is_addition { :temperature } else { none }
    else => left.sort
  }

  if left.exponents == right.exponents and sort is some(known) {
    if known is :difference { term.has_other_degrees = false }
    return Term { ..term, sort: known }
  }

  code = if left.exponents == right.exponents { "temperature_mixup" } else { "unlike_dimensions" }
  Term { ..term, fault: term.fault else Fault { code, part: term.text, start: 0 } }
}

fn product(left: Term, is_division: Bool, right: Term) -> Term {
  var term = written(left, if is_division { " /  " } else { "*" }, right, :product)
  for i, it in right.exponents {
    term.exponents[i] += if is_division { -it } else { it }
  }

  if term.exponents[Int(Base.temperature)] == 0.0 { term.has_other_degrees = false }
  term.sort = sort_of(term.exponents, term.has_other_degrees)
  term.si = if is_division { left.si / right.si } else { left.si * right.si }
  term.tens = if is_division { left.tens - right.tens } else { left.tens + right.tens }
  term.error = left.error_in(term.si) + right.error_in(term.si)
  term.rescaled()
}

fn Term.raised(self, power: F64, si: F64) -> Term {
  exponents = @exponents.map(it => it * power)
  error = power * @error_in(si)
  Term {
    ..self,
    exponents,
    sort: sort_of(exponents, @has_other_degrees),
    si,
    error,
    tens: @tens * power,
    is_negated_temperature: false,
  }.rescaled()
}

fn Term.negated(self) -> Term {
  // Without parentheses, the sign would become part of a constant.
  inner = if @text.ends_with("]") { @between("(", ")", :atom) } else { @at_least(:factor) }
  is_negated_temperature = @sort is :temperature
  sort = if is_negated_temperature { Sort.either } else { @sort }
  Term { ..inner.between("-", "", :factor), sort, si: -@si, is_negated_temperature }
}

// Multiplies a term by a constant that gives it another's dimension, so that sums are often sound.
fn Term.like(self, other: Term) -> Term {
  if @exponents == other.exponents { return self }
  exponents = List.filled_by(4, i => other.exponents[i] - @exponents[i])
  unit = Base.all.map(base => "{base.si_unit}^{exponents[Int(base)]}").join("*")
  sort = sort_of(exponents, has_other_degrees: false)
  constant = Term {
    text: "3 [{unit}]",
    binding: :atom,
    exponents,
    sort,
    si: 3.0,
    error: 3e-14,
    has_other_degrees: sort is :ordinary and exponents[Int(Base.temperature)] != 0.0,
  }

  product(self, false, constant)
}

type Piece =
  | leaf(Leaf)
  | sum(is_addition: Bool, is_made_alike: Bool)
  | product(is_division: Bool)
  | negate
  | abs
  | root
  | square
  | brackets

// Builds a formula from pieces in postfix order. Each step has a leaf, for an operator that would
// otherwise lack one side.
type Steps = List<(Piece, Leaf)> where it.size <= 8

fn build(first: Leaf, steps: Steps) -> Term {
  var stack = List<Term>(), last = first.term()
  for (piece, spare) in steps {
    last = match piece {
      :leaf(leaf) => {
        stack.push(last)
        leaf.term()
      }
      :sum(is_addition, is_made_alike) => {
        (left, right) = if stack.pop() is some(top) { (top, last) } else { (last, spare.term()) }
        sum(left, is_addition, if is_made_alike { right.like(left) } else { right })
      }
      :product(is_division) => {
        (left, right) = if stack.pop() is some(top) { (top, last) } else { (last, spare.term()) }
        product(left, is_division, right)
      }
      :negate => last.negated()
      :abs => Term {
        ..last.between("abs(", ")", :atom),
        si: last.si.abs(),
        is_negated_temperature: false,
      }
      :root => last.between("sqrt (", ")", :atom).raised(0.5, last.si.sqrt())
      :square => last.at_least(:atom).between("", "^2", :factor).raised(2.0, last.si.pow(2.0))
      :brackets => last.between("( ", " ) ", :atom)
    }
  }

  while stack.pop() is some(top) { last = sum(top, false, last.like(top)) }
  last
}

fn define(sample: Catalog, term: Term, unit: Source?) -> Quantity {
  formula.define(sample, "north", "", term.text, unit)
}

fn refusal_in(sample: Catalog, term: Term, unit: Source?) -> Text {
  outcome(() => _ = define(sample, term, unit))
}

// Defines the formula in a unit in which x is `zero + x * size` in SI units, and reads its value.
fn expect_shown(sample: Catalog, term: Term, unit: Source?, size: F64, zero: F64 = 0.0) {
  defined = define(sample, term, unit)
  expect Base.all.map(base => defined.unit.measure.dimension.exponent(base).to_float())
    == term.exponents

  program = defined.formula?.program else panic("it's a formula")
  value = program.value(readings(sample))
  is_too_cold = defined.unit.measure.kind is :temperature and term.si < 0.0
  expect (value is none) == (term.result() is none or is_too_cold)
  shown = defined.unit.from_si(value else return) else panic("it's in range")
  si = term.result() else panic("it has a value")
  expect (zero + shown * size - si).abs() <= 1e-11 * (si.abs() + zero)
}

fn expect_as_modeled(sample: Catalog, term: Term) {
  if term.fault is some(fault) {
    _ = define(sample, term, none) catch failure {
      expect failure.code == fault.code and refusal.detail(failure, "part") == fault.part.trim_end()
      expect refusal.detail(failure, "start") == "{fault.start}"
      return
    }

    panic("it should be refused")
  }

  match term.sort {
    :ordinary => expect_shown(sample, term, none, 1.0)
    :temperature => {
      expect_shown(sample, term, none, 1.0)
      expect_shown(sample, term, "degRe", 1.25, zero: 273.15)
      expect refusal_in(sample, term, "delta_degRe") == "temperature_mixup: delta_degRe"
    }
    :difference => {
      expect_shown(sample, term, none, 1.0)
      expect_shown(sample, term, "delta_degRe", 1.25)
      expect refusal_in(sample, term, "degRe") == "temperature_mixup: degRe"
    }
    :either => {
      expect refusal_in(sample, term, none).starts_with("ambiguous_temperature")
      expect_shown(sample, term, "degRe", 1.25, zero: 273.15)
      expect_shown(sample, term, "delta_degRe", 1.25)
    }
  }
}

test "a drawn formula is refused at its first mistake, or else shows the model's value" (
  first: Leaf,
  steps: Steps,
) {
  expect_as_modeled(sample_catalog(), build(first, steps))
}

// Few drawn formulas leave a float's range, and fewer come back.
test "a formula with seven squares has a value just if its last step brings it back into range" {
  (first, last) = (each(Leaf.all), each(Piece.root, :abs, :product(true), :sum(false, true)))
  steps = List.filled(7, (Piece.square, first)) + [(last, Leaf.drag)]
  expect_as_modeled(sample_catalog(), build(first, steps))
}

// Few drawn formulas come back to degrees after a product or a power, so this tries all short ones.
test "a short formula in degrees is a temperature, a difference or either, as in the model" {
  sample = sample_catalog()
  leaves: List<Piece> = [:leaf(:air), :leaf(:rise), :leaf(:two)]
  changes: List<List<Piece>> = [[], [:negate], [:negate, :abs], [:square], [:square, :root]]
  sides = leaves.flat_map(leaf => changes.map(change => [leaf] + change))
  join = each(Piece.sum(true, false), :sum(false, false), :product(false), :product(true))
  for left in sides {
    :leaf(first) = left[0] else panic("a side begins with a leaf")
    for right in sides {
      pieces = left[1..] + right + [join]
      term = build(first, pieces.map(piece => (piece, first)))
      expect_as_modeled(sample, term)
      expect_as_modeled(sample, term.between("sqrt(", ")", :atom).raised(0.5, term.si.sqrt()))
    }
  }
}

fn expect_parts(source: Str, node: syntax.Node) {
  refusal.Part { text, start } = node.part
  expect source[start..].starts_with(text) and text == text.trim()
  expect syntax.parse(text).part.text == text  // So it's whole, and has no parentheses around it.
  match node.shape {
    :number(_) | :name(_) => {}
    :measured(_, inner) | :call(_, inner) | :negate(inner) => expect_parts(source, inner)
    :binary(_, left, right) => {
      expect_parts(source, left)
      expect_parts(source, right)
    }
  }
}

test "every part that a refusal could name is quoted from where it starts" (
  first: Leaf,
  steps: Steps,
) {
  source = build(first, steps).text
  expect_parts(source, syntax.parse(source))
}
