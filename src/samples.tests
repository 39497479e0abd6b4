// A catalog for the tests of formulas and combinations.
import ./catalog { Catalog, Quantity }
import ./syntax { Source }
import ./uses

pub fn catalog_of(fields: [(Text, Source)]) -> Catalog {
  var sample = Catalog {}
  for (name, unit_text) in fields {
    unit = sample.parse_unit(unit_text)
    sample.add_quantity(name, Quantity {
      facility: "north",
      description: "",
      unit_text,
      unit,
      uses: uses.Uses {},
    })
  }

  sample
}

pub fn aerodynamics() -> Catalog {
  catalog_of([
    ("density", "kg/m^3"),
    ("speed", "m/s"),
    ("chord", "m"),
    ("viscosity", "Pa*s"),
    ("drag", "N"),
    ("pressure", "Pa"),
    ("angle", "deg"),
    ("air", "degC"),
    ("wall", "K"),
    ("rise", "delta_degF"),
  ])
}
