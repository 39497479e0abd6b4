// Works out what a formula measures, and refuses one that makes no physical sense.
import error
import ./catalog { Catalog, Formula, Quantity }
import ./consistency
import ./dimension { Dimension }
import ./estimate { Estimate }
import ./fraction
import ./measure { Kind, Measure }
import ./names { Description }
import ./program { Program }
import ./refusal { Part }
import ./run { Run }
import ./syntax { Node, Operator, Source }
import ./textbook { dimension_of, net_temperatures, temperatures_in }
import ./tracing { Traced }
import ./unit { Unit }
import ./uses

const degrees = dimension.temperature

pub type Function = sqrt | abs | ln | exp | sin | cos | tan

// `kind` is none for a result in degrees that could be either a temperature or a difference. Both
// `p / (density * R)` and `speed^2 / (2 * cp)` are like that, and only a person can tell which.
pub data Inferred {
  dimension: Dimension,
  kind: Kind?,
  is_of_differences: Bool,  // Any degrees that it has come from differences, as in `rise^2/chord`.
  is_negated_temperature: Bool = false,
} where (kind == :ordinary) == (dimension != degrees)

const pure_number = known(measure.unitless)

// For a value of which only its unit is known.
pub fn known(of: Measure) -> Inferred {
  is_of_differences = of.kind is :temperature_difference or of.dimension.temperature.is_zero()
  Inferred { dimension: of.dimension, kind: of.kind, is_of_differences }
}

// For a product, a quotient or a power. If it's in degrees, only its parts can say of which kind.
fn from_parts(of: Dimension, are_of_differences: Bool) -> Inferred {
  kind: Kind? = if of != degrees {
    :ordinary
  } else if are_of_differences {
    :temperature_difference
  } else {
    none
  }

  Inferred {
    dimension: of,
    kind,
    is_of_differences: are_of_differences or of.temperature.is_zero(),
  }
}

pub fn infer(catalog: Catalog, traced: Traced, node: Node) -> Inferred {
  claim succeeds == textbook.is_sound(catalog, traced, node)
  claim if textbook.unlike_sum(catalog, traced, node) is some(sum) {
    fails failure and refusal.quotes(failure, sum.part)
  }

  claim if succeeds { dimension_of(catalog, node) == result.dimension }
  claim if succeeds {
    net_temperatures(catalog, traced, node) == temperatures_in(result.kind)
      and textbook.is_of_differences(catalog, traced, node) == result.is_of_differences
      and textbook.is_negated_temperature(catalog, traced, node) == result.is_negated_temperature
  }

  claim if succeeds {
    catalog.has_units_in(node, :formula) and catalog.has_quantities_in(node)
  }

  match node.shape {
    :number(_) => pure_number
    :measured(_, written) => known(catalog.evaluate_unit(written).measure)
    :name(name) => {
      saved = catalog.quantity(name, node.part).unit.measure
      if traced.is_of_differences(name) {
        from_parts(saved.dimension, are_of_differences: true)
      } else {
        known(saved)
      }
    }
    :call(name, argument) =>
      call(node, function_named(name, node), infer(catalog, traced, argument), argument)
    :negate(operand) => {
      inferred = infer(catalog, traced, operand)
      is_negated_temperature = inferred.kind == :temperature
      kind = if is_negated_temperature { none } else { inferred.kind }
      Inferred { ..inferred, kind, is_negated_temperature }
    }
    :binary(operator, left, right) => {
      (a, b) = (infer(catalog, traced, left), infer(catalog, traced, right))
      match operator {
        :add | :subtract => {
          if a.dimension != b.dimension { fail unlike(node, left, a, right, b) }
          kind = kind_of_sum(node, operator, a, b)
          is_of_differences =
            kind == :temperature_difference or (a.is_of_differences and b.is_of_differences)
          Inferred { dimension: a.dimension, kind, is_of_differences }
        }
        :multiply | :divide => product(node, operator, a, b)
        :power => power(node, a, b, right)
      }
    }
  }
}

fn unlike(sum: Node, left: Node, a: Inferred, right: Node, b: Inferred) -> error.Error {
  sides = "`{left.part.text}` is {a.dimension}, and `{right.part.text}` is {b.dimension}"
  refusal.new(:unlike_dimensions, "`{sum.part.text}` joins unlike dimensions: {sides}.", sum.part)
}

// Temperatures are points on a scale, and differences are the distances between them.
table sum_rule(is_addition: Bool, left: Kind, right: Kind) -> Kind? {
  true  | :temperature            | :temperature => none
  false | :temperature            | :temperature => :temperature_difference
  false | :temperature_difference | :temperature => none
  _     | :temperature            | _            => :temperature
  _     | _                       | :temperature => :temperature
  _     | :temperature_difference | _            => :temperature_difference
  _     | :ordinary               | _            => :ordinary
}

fn kind_of_sum(sum: Node, operator: Operator, left: Inferred, right: Inferred) -> Kind? {
  cancel = (left.is_negated_temperature and right.kind == :temperature)
    or (left.kind == :temperature and right.is_negated_temperature)
  if operator is :add and cancel { return :temperature_difference }
  if sum_rule(operator is :add, try left.kind, try right.kind) is some(kind) { return kind }

  problem = if operator is :add {
    "adds two temperatures. Write degrees to add as a difference, such as delta_K. "
      + "For a mean, write a + (b - a)/2"
  } else {
    "subtracts a temperature from a temperature difference"
  }

  fail refusal.new(:temperature_mixup, "`{sum.part.text}` {problem}.", sum.part)
}

fn product(node: Node, operator: Operator, a: Inferred, b: Inferred) -> Inferred {
  claim if succeeds and operator is :multiply { a.dimension.times(b.dimension) == result.dimension }
  claim if succeeds and operator is :divide { a.dimension.over(b.dimension) == result.dimension }

  combined = if operator is :multiply {
    a.dimension.times(b.dimension)
  } else {
    a.dimension.over(b.dimension)
  }

  from_parts(unit.fitted(combined, node), a.is_of_differences and b.is_of_differences)
}

// A pure number can have any pure number as its exponent, as in `ratio^((gamma - 1)/gamma)`.
fn power(node: Node, base: Inferred, exponent: Inferred, written: Node) -> Inferred {
  check_pure(exponent, written)
  if base.dimension == dimension.unitless { return pure_number }
  raised = unit.fitted(base.dimension.to_the(unit.exact_exponent(written)), node)
  from_parts(raised, base.is_of_differences)
}

pub fn function_named(name: Str, node: Node) -> Function {
  Function.from_name(name)
    else fail refusal.new(:unknown_name, "There's no function called `{name}`.", node.part)
}

fn call(node: Node, function: Function, argument: Inferred, written: Node) -> Inferred {
  match function {
    :abs => Inferred { ..argument, is_negated_temperature: false }
    :sqrt => {
      root = unit.fitted(argument.dimension.to_the(fraction.half), node)
      from_parts(root, argument.is_of_differences)
    }
    :ln | :exp | :sin | :cos | :tan => {
      check_pure(argument, written)
      pure_number
    }
  }
}

fn check_pure(inferred: Inferred, node: Node) {
  if inferred.dimension == dimension.unitless { return }
  message = "`{node.part.text}` is {inferred.dimension}, where a pure number is needed."
  fail refusal.new(:wrong_dimension, message, node.part)
}

// Checks a new formula. Its values are shown in the unit that's `declared`, or else in SI units.
pub fn define(
  catalog: Catalog,
  facility: Str,
  description: Description,
  expression: Source,
  declared: Source?,
) -> Quantity {
  claim if succeeds {
    dimension_of(catalog, syntax.parse(expression)) == result.unit.measure.dimension
  }

  claim if syntax.parse(expression) returns root
      and textbook.unlike_sum(catalog, tracing.trace(catalog, root), root) is some(sum) {
    fails failure and refusal.quotes(failure, sum.part)
  }

  claim if succeeds { result.facility == facility and catalog.has_all(result.uses) }
  claim if succeeds { consistency.lists_names_of_quantity(result) }

  // Its unit is a temperature or a difference as the formula is. If that can't be told, it's as
  // the lead declared, and never a guess.
  claim if succeeds and syntax.parse(expression) returns root {
    match net_temperatures(catalog, tracing.trace(catalog, root), root) {
      some(count) => temperatures_in(result.unit.measure.kind) == count
      none => result.unit.measure.kind is :ordinary or declared is not none
    }
  }

  // A formula whose degrees all come from differences is never accepted as a temperature.
  claim if succeeds
      and syntax.parse(expression) returns root
      and textbook.is_of_differences(catalog, tracing.trace(catalog, root), root) {
    result.unit.measure.kind is not :temperature
  }

  claim if succeeds and declared is some(written) {
    result.unit.measure == catalog.parse_unit(written).measure
  }

  root = syntax.parse(expression)
  checked = check_in_unit(catalog, root, declared)
  var used = uses.of_unit(syntax.parse(checked.unit_text))
  used.add_formula(root)
  Quantity {
    facility,
    description,
    unit_text: checked.unit_text,
    unit: checked.unit,
    formula: Formula { expression, program: checked.program },
    uses: used,
  }
}

// An expression that makes sense in its unit: a formula, a search's group, or a match's condition
// or column. `step_count` is how many steps it takes of the limit.
pub data Checked { written: Part, unit_text: Source, unit: Unit, program: Program, step_count: Int }

// With no unit `declared`, it's in SI units.
pub fn check_in_unit(catalog: Catalog, root: Node, declared: Source?) -> Checked {
  check(catalog, root, inferred => declared else default_unit(inferred, root))
}

pub fn check_unitless(catalog: Catalog, root: Node) -> Checked {
  check(catalog, root, inferred => {
    check_pure(inferred, root)
    "1"
  })
}

fn check(
  catalog: Catalog,
  root: Node,
  choose_unit: fn(Inferred) -> Source fails error.Error,
) -> Checked {
  traced = tracing.trace(catalog, root)
  inferred = infer(catalog, traced, root)
  unit_text = choose_unit(inferred)
  shown_in = catalog.parse_unit(unit_text)

  // The unit settles a kind that couldn't be told, and has to agree with any other.
  kind = inferred.kind
    else if shown_in.measure.kind is :temperature {
      Kind.temperature
    } else {
      Kind.temperature_difference
    }

  measure.check_same(shown_in.measure, Measure { dimension: inferred.dimension, kind }, unit_text)

  compiled = program.compile(catalog, root, traced.repairs.programs)
  step_count = compiled.steps.size
  Checked {
    written: root.part,
    unit_text,
    unit: shown_in,
    program: compiled.for_kind(kind),
    step_count,
  }
}

// Returns a run's value in this unit, or none if it has none or a float can't hold it.
pub fn Checked.shown(self, run: Run) -> F64? { @unit.from_si(try @program.value(run.readings)) }

// Returns its value in the run that a search or a match starts from, which has to have one.
pub fn Checked.target_in(self, reference: Run) -> Estimate {
  if @program.estimate(reference.readings) is some(value) { return value }
  problem = if @program.has_fields_in(reference.readings) {
    "has no value in this run"
  } else {
    "needs a field that this run lacks"
  }

  fail refusal.new(:no_value, "`{@written.text}` {problem}.", @written)
}

fn default_unit(inferred: Inferred, root: Node) -> Source {
  kind = inferred.kind else {
    message = "`{root.part.text}` could be a temperature or a difference. Give a unit, such as K or delta_K, to say which."
    fail refusal.new(:ambiguous_temperature, message, root.part)
  }

  Measure { dimension: inferred.dimension, kind }.si_unit_text()
}
