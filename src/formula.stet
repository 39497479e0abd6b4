// Works out what a formula measures, and refuses one that makes no physical sense.
import error
import ./catalog { Catalog, Formula, Quantity }
import ./consistency
import ./dimension { Dimension }
import ./fraction
import ./measure { Kind, Measure }
import ./names { Description }
import ./program
import ./refusal
import ./syntax { Node, Operator, Source }
import ./textbook { dimension_of, net_temperatures, temperatures_in }
import ./unit
import ./uses

const degrees = dimension.temperature

pub type Function = sqrt | abs | ln | exp | sin | cos | tan

// `kind` is none for a result in degrees that could be either a temperature or a difference. Both
// `p / (density * R)` and `speed^2 / (2 * cp)` are like that, and only a person can tell which.
pub data Inferred { dimension: Dimension, kind: Kind? }
  where (kind == :ordinary) == (dimension != degrees)

const pure_number = Inferred { dimension: dimension.unitless, kind: :ordinary }

fn known(of: Measure) -> Inferred { Inferred { dimension: of.dimension, kind: of.kind } }

fn from_dimension(of: Dimension) -> Inferred {
  Inferred { dimension: of, kind: if of == degrees { none } else { :ordinary } }
}

pub fn infer(catalog: Catalog, node: Node) -> Inferred {
  claim succeeds == textbook.is_sound(catalog, node)
  claim if textbook.unlike_sum(catalog, node) is some(sum) {
    fails failure and refusal.quotes(failure, sum.part)
  }

  claim if succeeds { dimension_of(catalog, node) == result.dimension }
  claim if succeeds {
    net_temperatures(catalog, node) == temperatures_in(result.kind)
  }

  claim if succeeds {
    catalog.has_units_in(node, false) and catalog.has_quantities_in(node)
  }

  match node.shape {
    :number(_) => pure_number
    :measured(_, written) => known(catalog.evaluate_unit(written).measure)
    :name(name) => known(catalog.quantity(name, node.part).unit.measure)
    :call(name, argument) =>
      call(node, function_named(name, node), infer(catalog, argument), argument)
    :negate(operand) => {
      inferred = infer(catalog, operand)
      if inferred.kind == :temperature { from_dimension(inferred.dimension) } else { inferred }
    }
    :binary(operator, left, right) => {
      (a, b) = (infer(catalog, left), infer(catalog, right))
      match operator {
        :add | :subtract => {
          if a.dimension != b.dimension { fail unlike(node, left, a, right, b) }
          Inferred { dimension: a.dimension, kind: kind_of_sum(node, operator, a.kind, b.kind) }
        }
        :multiply | :divide => product(node, operator, a, b)
        :power => power(node, a, b, right)
      }
    }
  }
}

fn unlike(sum: Node, left: Node, a: Inferred, right: Node, b: Inferred) -> error.Error {
  sides = "`{left.part.text}` is {a.dimension}, and `{right.part.text}` is {b.dimension}"
  refusal.new(:unlike_dimensions, "`{sum.part.text}` joins unlike dimensions: {sides}.", sum.part)
}

// Temperatures are points on a scale, and differences are the distances between them.
table sum_rule(is_addition: Bool, left: Kind, right: Kind) -> Kind? {
  true  | :temperature            | :temperature => none
  false | :temperature            | :temperature => :temperature_difference
  false | :temperature_difference | :temperature => none
  _     | :temperature            | _            => :temperature
  _     | _                       | :temperature => :temperature
  _     | :temperature_difference | _            => :temperature_difference
  _     | :ordinary               | _            => :ordinary
}

fn kind_of_sum(sum: Node, operator: Operator, left: Kind?, right: Kind?) -> Kind? {
  if sum_rule(operator is :add, try left, try right) is some(kind) { return kind }

  problem = if operator is :add {
    "adds two temperatures. For their mean, write a + (b - a)/2"
  } else {
    "subtracts a temperature from a temperature difference"
  }

  fail refusal.new(:temperature_mixup, "`{sum.part.text}` {problem}.", sum.part)
}

fn product(node: Node, operator: Operator, a: Inferred, b: Inferred) -> Inferred {
  claim if succeeds and operator is :multiply { a.dimension.times(b.dimension) == result.dimension }
  claim if succeeds and operator is :divide { a.dimension.over(b.dimension) == result.dimension }

  combined = if operator is :multiply {
    a.dimension.times(b.dimension)
  } else {
    a.dimension.over(b.dimension)
  }

  // A multiple of a difference is a difference, while a multiple of a temperature may be either.
  is_difference = (a.kind == :temperature_difference and b == pure_number)
    or (b.kind == :temperature_difference and a == pure_number and operator is :multiply)
  inferred = from_dimension(unit.fitted(combined, node))
  if is_difference { Inferred { ..inferred, kind: :temperature_difference } } else { inferred }
}

// A pure number can have any pure number as its exponent, as in `ratio^((gamma - 1)/gamma)`.
fn power(node: Node, base: Inferred, exponent: Inferred, written: Node) -> Inferred {
  check_pure(exponent, written)
  if base.dimension == dimension.unitless { return pure_number }
  from_dimension(unit.fitted(base.dimension.to_the(unit.exact_exponent(written)), node))
}

pub fn function_named(name: Str, node: Node) -> Function {
  Function.from_name(name)
    else fail refusal.new(:unknown_name, "There's no function called `{name}`.", node.part)
}

fn call(node: Node, function: Function, argument: Inferred, written: Node) -> Inferred {
  match function {
    :abs => argument
    :sqrt => from_dimension(unit.fitted(argument.dimension.to_the(fraction.half), node))
    :ln | :exp | :sin | :cos | :tan => {
      check_pure(argument, written)
      pure_number
    }
  }
}

pub fn check_pure(inferred: Inferred, node: Node) {
  if inferred.dimension == dimension.unitless { return }
  message = "`{node.part.text}` is {inferred.dimension}, where a pure number is needed."
  fail refusal.new(:wrong_dimension, message, node.part)
}

// Checks a new formula. Its values are shown in the unit that's `declared`, or else in SI units.
pub fn define(
  catalog: Catalog,
  facility: Str,
  description: Description,
  expression: Source,
  declared: Source?,
) -> Quantity {
  claim if succeeds {
    dimension_of(catalog, syntax.parse(expression)) == result.unit.measure.dimension
  }

  claim if syntax.parse(expression) returns root
      and textbook.unlike_sum(catalog, root) is some(sum) {
    fails failure and refusal.quotes(failure, sum.part)
  }

  claim if succeeds { result.facility == facility and catalog.has_all(result.uses) }
  claim if succeeds { consistency.lists_names_of_quantity(result) }

  // Its unit is a temperature or a difference as the formula is. If that can't be told, it's as
  // the lead declared, and never a guess.
  claim if succeeds {
    match net_temperatures(catalog, syntax.parse(expression)) {
      some(count) => temperatures_in(result.unit.measure.kind) == count
      none => result.unit.measure.kind is :ordinary or declared is not none
    }
  }

  claim if succeeds and declared is some(written) {
    result.unit.measure == catalog.parse_unit(written).measure
  }

  root = syntax.parse(expression)
  inferred = infer(catalog, root)
  unit_text = declared else default_unit(inferred, root)
  shown_in = catalog.parse_unit(unit_text)

  // The declared unit settles a kind that couldn't be told, and has to agree with any other.
  kind = inferred.kind
    else if shown_in.measure.kind is :temperature {
      Kind.temperature
    } else {
      Kind.temperature_difference
    }

  measure.check_same(shown_in.measure, Measure { dimension: inferred.dimension, kind }, unit_text)

  var compiled = program.compile(catalog, root)
  if kind is :temperature { compiled.steps.push(:check_temperature) }
  var used = uses.of_unit(syntax.parse(unit_text))
  used.add_formula(root)
  Quantity {
    facility,
    description,
    unit_text,
    unit: shown_in,
    formula: Formula { expression, program: compiled },
    uses: used,
  }
}

fn default_unit(inferred: Inferred, root: Node) -> Source {
  kind = inferred.kind else {
    message = "`{root.part.text}` could be a temperature or a difference. Give a unit, such as K or delta_K, to say which."
    fail refusal.new(:ambiguous_temperature, message, root.part)
  }

  Measure { dimension: inferred.dimension, kind }.si_unit_text()
}
