// What a formula measures by the textbook's rules, for the claims in formula.stet. None of this
// runs.
import ./catalog { Catalog }
import ./dimension { Dimension }
import ./formula { Function }
import ./fraction
import ./measure { Kind, Measure }
import ./syntax { Node }

// A formula has no dimension if any sum in it, however deep, joins unlike dimensions.
pub spec fn dimension_of(catalog: Catalog, node: Node) -> Dimension? {
  match node.shape {
    :number(_) => dimension.unitless
    :measured(_, written) => unit_measure(catalog, written)?.dimension
    :name(name) => catalog.quantities.row(name)?.unit.measure.dimension
    :negate(operand) => dimension_of(catalog, operand)
    :call(name, argument) => {
      inner = try dimension_of(catalog, argument)
      match try Function.from_name(name) {
        :abs => inner
        :sqrt => inner.to_the(fraction.half)
        :ln | :exp | :sin | :cos | :tan => if inner == dimension.unitless { inner } else { none }
      }
    }
    :binary(operator, left, right) => {
      (a, b) = (try dimension_of(catalog, left), try dimension_of(catalog, right))
      match operator {
        :add | :subtract => if a == b { a } else { none }
        :multiply => a.times(b)
        :divide => a.over(b)
        :power if b != dimension.unitless => none
        :power => if a == dimension.unitless { a } else { a.to_the(try right.exact_value()) }
      }
    }
  }
}

fn unit_measure(catalog: Catalog, written: Node) -> Measure? {
  (catalog.evaluate_unit(written) catch _ { return none }).measure
}

// How many temperatures a formula adds, less those that it subtracts. That's 1 for a temperature,
// and 0 for a difference. It's none if the formula isn't in degrees, or if that can't be told.
pub spec fn net_temperatures(catalog: Catalog, node: Node) -> Int? {
  match node.shape {
    :number(_) | :binary(:power, _, _) => none
    :measured(_, written) => temperatures_in(unit_measure(catalog, written)?.kind)
    :name(name) => temperatures_in(catalog.quantities.row(name)?.unit.measure.kind)
    :negate(operand) => if net_temperatures(catalog, operand) == 0 { 0 } else { none }
    :call(name, argument) => if name == "abs" { net_temperatures(catalog, argument) } else { none }
    :binary(:add, left, right) =>
      (try net_temperatures(catalog, left)) + (try net_temperatures(catalog, right))
    :binary(:subtract, left, right) =>
      (try net_temperatures(catalog, left)) - (try net_temperatures(catalog, right))
    :binary(:multiply, left, right) => {
      is_multiple = (net_temperatures(catalog, left) == 0 and is_pure(catalog, right))
        or (is_pure(catalog, left) and net_temperatures(catalog, right) == 0)
      if is_multiple { 0 } else { none }
    }
    :binary(:divide, left, right) => if net_temperatures(catalog, left) == 0
        and is_pure(catalog, right) {
      0
    } else {
      none
    }
  }
}

pub spec fn temperatures_in(kind: Kind?) -> Int? {
  match try kind {
    :temperature => 1
    :temperature_difference => 0
    :ordinary => none
  }
}

pub spec fn is_pure(catalog: Catalog, node: Node) -> Bool {
  dimension_of(catalog, node) == dimension.unitless
}

// Whether a formula has a dimension, and no part of it comes to two temperatures or to minus one.
pub spec fn is_sound(catalog: Catalog, node: Node) -> Bool {
  dimension_of(catalog, node) is not none
    and net_temperatures(catalog, node) is none | some(0 | 1)
    and match node.shape {
      :number(_) | :measured(_, _) | :name(_) => true
      :negate(operand) | :call(_, operand) => is_sound(catalog, operand)
      :binary(_, left, right) => is_sound(catalog, left) and is_sound(catalog, right)
    }
}

// The sum or difference whose sides are sound but unlike, if that's the formula's first mistake.
pub spec fn unlike_sum(catalog: Catalog, node: Node) -> Node? {
  match node.shape {
    :number(_) | :measured(_, _) | :name(_) => none
    :call(name, _) if Function.from_name(name) is none => none
    :negate(operand) | :call(_, operand) => unlike_sum(catalog, operand)
    :binary(_, left, _) if not is_sound(catalog, left) => unlike_sum(catalog, left)
    :binary(_, _, right) if not is_sound(catalog, right) => unlike_sum(catalog, right)
    :binary(:add | :subtract, left, right) => if dimension_of(catalog, left)
        != dimension_of(catalog, right) {
      node
    } else {
      none
    }
    :binary(:multiply | :divide | :power, _, _) => none
  }
}
