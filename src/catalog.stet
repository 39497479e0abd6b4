// The definitions that all facilities share. None is ever edited, so whatever was worked out from
// one stays true.
import error
import server/store
import ./names { Description }
import ./standard_units
import ./syntax { Node, Source }
import ./unit { Unit }

// `facility` is the one whose lead defined it. A value x in it is `factor * x + offset` of `base`.
pub data DefinedUnit {
  facility: Text,
  description: Description,
  factor: F64,
  offset: F64,
  base: Source,
  unit: Unit,
}

pub data ByFacility { facility: store.Index<Text> }

pub ByFacility is store.Indexes<Text, DefinedUnit> {
  fn add_keys(edit self, _name: Text, defined: DefinedUnit) { @facility.add(defined.facility) }
}

pub type Catalog {
  pub units: store.Table<Text, DefinedUnit, store.InMemory, ByFacility> = store.Table(),  // by name
}

pub Catalog is store.Tables

pub fn Catalog.find_unit(self, name: Str) -> Unit? {
  standard_units.all.get(name) else @units.get(name)?.unit
}

pub fn Catalog.evaluate_unit(self, node: Node) -> Unit {
  unit.evaluate(node, name => @find_unit(name))
}

pub fn Catalog.parse_unit(self, source: Source) -> Unit { @evaluate_unit(syntax.parse(source)) }

pub fn Catalog.add_unit(edit self, name: Str, take defined: DefinedUnit) {
  if name.starts_with(unit.difference_prefix) {
    fail error.conflict("Names that begin with delta_ are kept for differences.", code: "taken")
  }

  if @find_unit(name) is not none { fail names.taken() }
  @units.insert(name, defined)
}
