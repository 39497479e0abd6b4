// The definitions that a row names. None of them can be deleted while the row exists.
import error
import ./standard_units
import ./syntax { Node }
import ./unit

// `units` leaves out the standard ones, which are always there.
pub data Uses { units: List<Text> = [], quantities: List<Text> = [] }

// Every name in a unit is a unit's. In a formula, only those in brackets are.
pub type ReadAs = unit | formula

// Whether an expression has this unit in it, or the unit for its differences.
pub spec fn names_unit(node: Node, read_as: ReadAs, wanted: Str) -> Bool {
  match node.shape {
    :number(_) => false
    :name(name) => read_as is :unit and name.trim_prefix("delta_") == wanted
    :measured(_, written) => names_unit(written, :unit, wanted)
    :call(_, operand) | :negate(operand) => names_unit(operand, read_as, wanted)
    :binary(_, left, right) =>
      names_unit(left, read_as, wanted) or names_unit(right, read_as, wanted)
  }
}

// Whether a formula has this field or formula in it.
pub spec fn names_quantity(node: Node, wanted: Str) -> Bool {
  match node.shape {
    :number(_) | :measured(_, _) => false
    :name(name) => name == wanted
    :call(_, operand) | :negate(operand) => names_quantity(operand, wanted)
    :binary(_, left, right) => names_quantity(left, wanted) or names_quantity(right, wanted)
  }
}

pub fn of_unit(node: Node) -> Uses {
  claim result.quantities.is_empty()

  var found = Uses {}
  found.add_unit(node)
  prove if found.quantities.first() is some(first) { found.quantities.has(first) }
  found
}

pub fn Uses.add_unit(edit self, node: Node) { @add_names(node, :unit) }

pub fn Uses.add_formula(edit self, node: Node) { @add_names(node, :formula) }

fn Uses.add_names(edit self, node: Node, read_as: ReadAs) {
  // It adds every name in the expression, and no others.
  claim every name: Text {
    @units.has(name)
      == ((old @units).has(name)
        or (names_unit(node, read_as, name) and not standard_units.all.has(name)))
  }

  claim every name: Text {
    @quantities.has(name)
      == ((old @quantities).has(name) or (read_as is :formula and names_quantity(node, name)))
  }

  match node.shape {
    :number(_) => {}
    :name(name) if read_as is :unit => {
      defined = name.trim_prefix(unit.difference_prefix)
      if not standard_units.all.has(defined) { _ = @units.push_unique(defined) }
    }
    :name(name) => _ = @quantities.push_unique(name)
    :measured(_, written) => @add_unit(written)
    :call(_, operand) | :negate(operand) => @add_names(operand, read_as)
    :binary(_, left, right) => {
      @add_names(left, read_as)
      @add_names(right, read_as)
    }
  }
}

// Returns these definitions and all that they're built on, each once, and after its own parts.
// `parts_of` returns none for one that's to be left out. This doesn't recurse, since definitions
// can be thousands deep.
pub fn parts_first(names: [Text], parts_of: fn(Str) -> List<Text>?) -> List<Text> {
  var ordered = List<Text>(), seen = Set<Text>(), waiting = names.map(name => (name, false))
  while waiting.pop() is some((name, are_parts_done)) {
    if are_parts_done {
      ordered.push(name)
    } else if seen.add(name) and parts_of(name) is some(parts) {
      waiting.push((name, true))
      for it in parts { waiting.push((it, false)) }
    }
  }

  ordered
}

pub fn in_use() -> error.Error {
  error.conflict("A run or another definition uses this.", code: "in_use")
}
