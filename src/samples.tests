// A catalog for the tests of formulas, combinations and searches.
import ./catalog { Catalog }
import ./formula
import ./program { Program }
import ./run { Run }
import ./syntax { Source }

pub fn add_unit(edit sample: Catalog, name: Str, factor: F64, base: Source, offset: F64 = 0.0) {
  sample.add_unit(name, sample.define_unit("north", "", base, factor, offset))
}

pub fn add_field(edit sample: Catalog, name: Str, unit: Source) {
  sample.add_quantity(name, sample.define_field("north", "", unit))
}

pub fn add_formula(edit sample: Catalog, name: Str, expression: Source) {
  sample.add_quantity(name, formula.define(sample, "north", "", expression, none))
}

// Doesn't check the expression's dimensions.
pub fn compile(sample: Catalog, expression: Source) -> Program {
  program.compile(sample, syntax.parse(expression))
}

pub fn aerodynamics() -> Catalog {
  var sample = Catalog {}
  add_unit(edit sample, "kt", 1852.0, "m/h")
  add_unit(edit sample, "degRe", 1.25, "degC")  // Réaumur's scale
  for (name, unit) in [
    ("density", "kg/m^3"),
    ("speed", "m/s"),
    ("chord", "m"),
    ("viscosity", "Pa*s"),
    ("drag", "N"),
    ("pressure", "Pa"),
    ("angle", "deg"),
    ("air", "degC"),
    ("wall", "K"),
    ("rise", "delta_degF"),
    ("gust", "kt"),
    ("coolant", "degRe"),
  ] {
    add_field(edit sample, name, unit)
  }

  sample
}

// Takes each reading's field, value and unit.
pub fn run_with(sample: Catalog, entered: [(Str, F64, Source)], facility: Str = "north") -> Run {
  readings =
    Map.of(entered, ((name, value, unit)) => (Text(name), run.reading(sample, name, value, unit)))
  Run { facility, label: "a", entered_by: "ann", entered_at: Moment.epoch(), readings }
}

// A unit for drawn numbers, which come out as short decimals in each unit of a list below. A drawn
// 1 is `size` small parts of the unit. A temperature scale's own 0 is `zero` hundredths of a degree
// above absolute zero.
pub data Scale { name: Source, size: Int, zero: Int = 0 }

pub const temperature_scales: List<Scale> = [
  Scale { name: "K", size: 5 },
  Scale { name: "degC", size: 5, zero: 27_315 },
  Scale { name: "degF", size: 9, zero: 45_967 },
  Scale { name: "degRe", size: 4, zero: 21_852 },
]

pub const pressure_scales: List<Scale> = [
  Scale { name: "psi", size: 1 },
  Scale { name: "lbf/ft^2", size: 144 },
]

pub const speed_scales: List<Scale> = [
  Scale { name: "kt", size: 250 },
  Scale { name: "km/h", size: 463 },
]

// `parts` is how many make one of the unit, such as a million.
pub fn Scale.value(self, drawn: Int, parts: Int) -> F64 {
  F64(drawn * @size - @zero * parts / 100) / F64(parts)
}
