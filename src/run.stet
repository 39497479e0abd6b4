// A run: one set of readings from a tunnel.
import ./angle
import ./catalog { Catalog, Quantity }
import ./consistency
import ./measure
import ./refusal
import ./syntax { Source }
import ./unit { Amount }

pub type Label = Text where 1 <= it.char_count() <= 200, "must have 1 to 200 characters"

// `value` and `unit` are as they were entered.
pub data Reading { value: F64, unit: Text, amount: Amount }

// Whether a reading measures what a field does. A formula has no readings.
pub fn Reading.fits(self, field: Quantity) -> Bool {
  field.formula is none and @amount.measure == field.unit.measure
}

pub data Run {
  facility: Text,
  label: Label,
  entered_by: Text,
  entered_at: Moment,
  readings: Map<Text, Reading>,  // by field
  units: List<Text> = [],        // those in the readings that leads defined
}

// Whether a run's units and fields exist, and its readings fit those fields.
pub fn Run.fits(self, catalog: Catalog) -> Bool {
  claim result == consistency.run_fits(self, catalog)

  @units.all(name => catalog.units.has(name))
    and @readings.all((name, it) => catalog.quantities.get(name) is some(field) and it.fits(field))
}

// Each reading's unit, with its field's.
fn Run.unit_pairs(self, catalog: Catalog) -> List<angle.Pair> {
  claim if succeeds {
    every name, it in @readings {
      catalog.quantities.row(name) is some(field)
        and result.any(pair => pair.found == it.unit and pair.needed == field.unit_text)
    }
  }

  var pairs = List<angle.Pair>()
  for name, it in @readings {
    needed = catalog.quantity(name).unit_text
    pairs.push(angle.Pair { found: it.unit, needed, field: "readings.{name}" })
  }

  pairs
}

// Whether each reading's unit has the same power of angle as its field's. This isn't part of
// `fits`, since a run that an earlier release saved may not.
pub spec fn Run.keeps_angles(self, catalog: Catalog) -> Bool {
  @unit_pairs(catalog) returns pairs and every name, it in @readings {
    catalog.quantities.row(name) is some(field)
      and Source.of(it.unit) is some(entered_in)
      and angle.are_same(catalog, pairs, entered_in, field.unit_text)
  }
}

pub fn Run.check_angles(self, catalog: Catalog) {
  claim if succeeds { @keeps_angles(catalog) }

  angle.check(catalog, @unit_pairs(catalog))
}

// Checks and converts what a technician entered for a field.
pub fn reading(catalog: Catalog, name: Str, value: F64, unit: Source) -> Reading {
  claim if succeeds {
    catalog.quantities.row(name) is some(field) and result.fits(field)
  }

  claim if succeeds { result.amount.measure == catalog.parse_unit(unit).measure }

  field = catalog.quantity(name)
  if field.formula is not none {
    fail refusal.new(:unknown_name, "`{name}` is a formula, so it's worked out and not entered.")
  }

  entered_in = catalog.parse_unit(unit)
  measure.check_same(entered_in.measure, field.unit.measure, unit)
  amount = entered_in.amount(value)

  // A value that can't be shown in the field's own unit would make the run unreadable.
  _ = amount.in_unit(field.unit, field.unit_text)
  Reading { value, unit, amount }
}
