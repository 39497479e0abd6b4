// The definitions that a row names. None of them can be deleted while the row exists.
import error
import ./standard_units
import ./syntax { Node }
import ./unit

// `units` leaves out the standard ones, which are always there.
pub data Uses { units: List<Text> = [], quantities: List<Text> = [] }

pub fn of_unit(node: Node) -> Uses {
  var found = Uses {}
  found.add_unit(node)
  found
}

pub fn Uses.add_unit(edit self, node: Node) { @add_names(node, are_units: true) }

pub fn Uses.add_formula(edit self, node: Node) { @add_names(node, are_units: false) }

fn Uses.add_names(edit self, node: Node, are_units: Bool) {
  match node.shape {
    :number(_) => {}
    :name(name) if are_units => {
      defined = name.trim_prefix(unit.difference_prefix)
      if not standard_units.all.has(defined) { _ = @units.push_unique(defined) }
    }
    :name(name) => _ = @quantities.push_unique(name)
    :measured(_, written) => @add_unit(written)
    :call(_, operand) | :negate(operand) => @add_names(operand, are_units)
    :binary(_, left, right) => {
      @add_names(left, are_units)
      @add_names(right, are_units)
    }
  }
}

pub fn in_use() -> error.Error {
  error.conflict("A run or another definition uses this.", code: "in_use")
}
