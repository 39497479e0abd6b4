// What an expression measures by the textbook's rules, for the claims about formulas, searches and
// matches. None of this runs.
import ./catalog { Catalog }
import ./dimension { Dimension }
import ./formula { Function }
import ./fraction
import ./measure { Kind, Measure }
import ./syntax { Node }
import ./tracing { Traced }

// A formula has no dimension if any sum in it, however deep, joins unlike dimensions.
pub spec fn dimension_of(catalog: Catalog, node: Node) -> Dimension? {
  match node.shape {
    :number(_) => dimension.unitless
    :measured(_, written) => unit_measure(catalog, written)?.dimension
    :name(name) => catalog.quantities.row(name)?.unit.measure.dimension
    :negate(operand) => dimension_of(catalog, operand)
    :call(name, argument) => {
      inner = try dimension_of(catalog, argument)
      match try Function.from_name(name) {
        :abs => inner
        :sqrt => inner.to_the(fraction.half)
        :ln | :exp | :sin | :cos | :tan => if inner == dimension.unitless { inner } else { none }
      }
    }
    :binary(operator, left, right) => {
      (a, b) = (try dimension_of(catalog, left), try dimension_of(catalog, right))
      match operator {
        :add | :subtract => if a == b { a } else { none }
        :multiply => a.times(b)
        :divide => a.over(b)
        :power if b != dimension.unitless => none
        :power => if a == dimension.unitless { a } else { a.to_the(try right.exact_value()) }
      }
    }
  }
}

fn unit_measure(catalog: Catalog, written: Node) -> Measure? {
  (catalog.evaluate_unit(written) catch _ { return none }).measure
}

// How many temperatures a formula adds, less those that it subtracts. That's 1 for a temperature,
// and 0 for a difference. It's none if the formula isn't in degrees, or if that can't be told.
pub spec fn net_temperatures(catalog: Catalog, traced: Traced, node: Node) -> Int? {
  if dimension_of(catalog, node) == dimension.temperature
      and has_parts_of_differences(catalog, traced, node) {
    return 0
  }

  match node.shape {
    :number(_) | :binary(:multiply | :divide | :power, _, _) | :negate(_) => none
    :measured(_, written) => temperatures_in(unit_measure(catalog, written)?.kind)
    :name(name) => temperatures_in(catalog.quantities.row(name)?.unit.measure.kind)
    :call(name, argument) => if name == "abs" {
      net_temperatures(catalog, traced, argument)
    } else {
      none
    }
    :binary(operator, left, right) => {
      (a, b) = (net_temperatures(catalog, traced, left), net_temperatures(catalog, traced, right))
      if operator is :subtract { return (try a) - (try b) }
      if is_negated_temperature(catalog, traced, left) and b == 1 { return 0 }
      if a == 1 and is_negated_temperature(catalog, traced, right) { return 0 }
      (try a) + (try b)
    }
  }
}

pub spec fn is_negated_temperature(catalog: Catalog, traced: Traced, node: Node) -> Bool {
  node.shape is :negate(operand) and net_temperatures(catalog, traced, operand) == 1
}

// Whether a formula is a difference, has no temperature in its dimension, or is built only from
// parts that are one or the other.
pub spec fn is_of_differences(catalog: Catalog, traced: Traced, node: Node) -> Bool {
  net_temperatures(catalog, traced, node) == 0
    or dimension_of(catalog, node)?.temperature.numerator == 0
    or has_parts_of_differences(catalog, traced, node)
}

spec fn has_parts_of_differences(catalog: Catalog, traced: Traced, node: Node) -> Bool {
  match node.shape {
    :number(_) | :measured(_, _) => false
    :name(name) => traced.is_of_differences(name)
    :negate(operand) | :call(_, operand) => is_of_differences(catalog, traced, operand)
    :binary(_, left, right) =>
      is_of_differences(catalog, traced, left) and is_of_differences(catalog, traced, right)
  }
}

pub spec fn temperatures_in(kind: Kind?) -> Int? {
  match try kind {
    :temperature => 1
    :temperature_difference => 0
    :ordinary => none
  }
}

pub spec fn is_pure(catalog: Catalog, node: Node) -> Bool {
  dimension_of(catalog, node) == dimension.unitless
}

// Whether a formula has a dimension, and no part of it comes to two temperatures or to minus one.
pub spec fn is_sound(catalog: Catalog, traced: Traced, node: Node) -> Bool {
  dimension_of(catalog, node) is not none
    and net_temperatures(catalog, traced, node) is none | some(0 | 1)
    and match node.shape {
      :number(_) | :measured(_, _) | :name(_) => true
      :negate(operand) | :call(_, operand) => is_sound(catalog, traced, operand)
      :binary(_, left, right) =>
        is_sound(catalog, traced, left) and is_sound(catalog, traced, right)
    }
}

// The sum or difference whose sides are sound but unlike, if that's the formula's first mistake.
pub spec fn unlike_sum(catalog: Catalog, traced: Traced, node: Node) -> Node? {
  match node.shape {
    :number(_) | :measured(_, _) | :name(_) => none
    :call(name, _) if Function.from_name(name) is none => none
    :negate(operand) | :call(_, operand) => unlike_sum(catalog, traced, operand)
    :binary(_, left, _) if not is_sound(catalog, traced, left) => unlike_sum(catalog, traced, left)
    :binary(_, _, right) if not is_sound(catalog, traced, right) =>
      unlike_sum(catalog, traced, right)
    :binary(:add | :subtract, left, right) => if dimension_of(catalog, left)
        != dimension_of(catalog, right) {
      node
    } else {
      none
    }
    :binary(:multiply | :divide | :power, _, _) => none
  }
}
