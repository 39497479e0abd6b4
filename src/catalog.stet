// The definitions that all facilities share. None is ever edited, so whatever was worked out from
// one stays true.
import error
import server/store
import ./consistency
import ./names { Description }
import ./program { Program }
import ./refusal
import ./standard_units
import ./syntax { Node, Source }
import ./unit { Unit }
import ./uses { Uses }

// `facility` is the one whose lead defined it. A value x in it is `factor * x + offset` of `base`.
pub data DefinedUnit {
  facility: Text,
  description: Description,
  factor: F64,
  offset: F64,
  base: Source,
  unit: Unit,
  uses: Uses,
}

pub data Formula { expression: Source, program: Program }

// A field that runs measure, or else a formula. Its values are shown in `unit`, which also says
// what it measures.
pub data Quantity {
  facility: Text,
  description: Description,
  unit_text: Source,
  unit: Unit,
  formula: Formula? = none,
  uses: Uses,
}

pub data UnitIndexes { facility: store.Index<Text>, used_unit: store.Index<Text> }

pub UnitIndexes is store.Indexes<Text, DefinedUnit> {
  fn add_keys(edit self, _name: Text, defined: DefinedUnit) {
    claim every name: Text {
      @used_unit.has(name) == (old @used_unit.has(name) or defined.uses.units.has(name))
    }

    @facility.add(defined.facility)
    for name in defined.uses.units { @used_unit.add(name) }
  }
}

pub data QuantityIndexes {
  facility: store.Index<Text>,
  is_formula: store.Index<Bool>,
  used_unit: store.Index<Text>,
  used_quantity: store.Index<Text>,
}

pub QuantityIndexes is store.Indexes<Text, Quantity> {
  fn add_keys(edit self, _name: Text, quantity: Quantity) {
    claim every name: Text {
      @used_unit.has(name) == (old @used_unit.has(name) or quantity.uses.units.has(name))
    }

    claim every name: Text {
      @used_quantity.has(name)
        == (old @used_quantity.has(name) or quantity.uses.quantities.has(name))
    }

    @facility.add(quantity.facility)
    @is_formula.add(quantity.formula is not none)
    for name in quantity.uses.units { @used_unit.add(name) }
    for name in quantity.uses.quantities { @used_quantity.add(name) }
  }
}

// Both tables go by name. A unit and a quantity may share one, since units are written in brackets.
pub type Catalog {
  pub units: store.Table<Text, DefinedUnit, store.InMemory, UnitIndexes> = store.Table(),
  pub quantities: store.Table<Text, Quantity, store.InMemory, QuantityIndexes> = store.Table(),
}

pub Catalog is store.Tables

pub fn Catalog.find_unit(self, name: Str) -> Unit? {
  standard_units.all.get(name) else @units.get(name)?.unit
}

pub fn Catalog.has_all(self, used: Uses) -> Bool {
  claim result == consistency.all_exist(used, self)

  used.units.all(name => @units.has(name)) and used.quantities.all(name => @quantities.has(name))
}

// Whether each unit in an expression is a standard one, or one that's defined here.
pub spec fn Catalog.has_units_in(self, node: Node, read_as: uses.ReadAs) -> Bool {
  every name: Text {
    if uses.names_unit(node, read_as, name) {
      standard_units.all.has(name) or @units.row(name) is not none
    }
  }
}

pub spec fn Catalog.has_quantities_in(self, node: Node) -> Bool {
  every name: Text {
    if uses.names_quantity(node, name) { @quantities.row(name) is not none }
  }
}

spec fn Catalog.is_scale(self, name: Str) -> Bool {
  @find_unit(name) is some(found) and found.measure.kind is :temperature
}

pub fn Catalog.evaluate_unit(self, node: Node) -> Unit {
  claim if succeeds { @has_units_in(node, :unit) }

  // Only a scale's name on its own is a temperature.
  claim if succeeds {
    (result.measure.kind is :temperature)
      == (node.shape is :name(name) and not name.starts_with("delta_") and @is_scale(name))
  }

  // With delta_ in front, it's a difference, in degrees of the same size.
  claim if succeeds and node.shape is :name(name) and name.strip_prefix("delta_") is some(scale) {
    result.measure.kind is :temperature_difference
      and @is_scale(scale)
      and identical(@find_unit(scale)?.size, some(result.size))
  }

  unit.evaluate(node, name => @find_unit(name))
}

pub fn Catalog.parse_unit(self, source: Source) -> Unit { @evaluate_unit(syntax.parse(source)) }

// Checks a new unit, in which x is `factor * x + offset` of `base`.
pub fn Catalog.define_unit(
  self,
  facility: Str,
  description: Description,
  base: Source,
  factor: F64,
  offset: F64,
) -> DefinedUnit {
  claim if succeeds { result.unit.measure == @parse_unit(base).measure }
  claim if succeeds { result.facility == facility and @has_all(result.uses) }
  claim if succeeds {
    consistency.lists_names_of_unit(result) and result.uses.quantities.is_empty()
  }

  written = syntax.parse(base)
  defined = @evaluate_unit(written).scaled(factor, offset)
  DefinedUnit {
    facility,
    description,
    factor,
    offset,
    base,
    unit: defined,
    uses: uses.of_unit(written),
  }
}

pub fn Catalog.add_unit(edit self, name: Str, take defined: DefinedUnit) {
  if name.starts_with(unit.difference_prefix) {
    fail error.conflict("Names that begin with delta_ are kept for differences.", code: "taken")
  }

  if @find_unit(name) is not none { fail names.taken() }
  @units.insert(name, defined)
}

// `part` is where the name was written, if that's in an expression.
pub fn Catalog.quantity(self, name: Str, part: refusal.Part? = none) -> Quantity {
  @quantities.get(name) else fail refusal.new(:unknown_name, "Nothing is called `{name}`.", part)
}

// Checks a new field, which measures whatever its unit does.
pub fn Catalog.define_field(
  self,
  facility: Str,
  description: Description,
  unit_text: Source,
) -> Quantity {
  claim if succeeds { result.unit.measure == @parse_unit(unit_text).measure }
  claim if succeeds { result.facility == facility and @has_all(result.uses) }
  claim if succeeds { consistency.lists_names_of_quantity(result) }

  written = syntax.parse(unit_text)
  Quantity {
    facility,
    description,
    unit_text,
    unit: @evaluate_unit(written),
    uses: uses.of_unit(written),
  }
}

pub fn Catalog.add_quantity(edit self, name: Str, take quantity: Quantity) {
  if @quantities.has(name) { fail names.taken() }
  @quantities.insert(name, quantity)
}
