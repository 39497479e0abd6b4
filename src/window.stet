// The values that one of a match's conditions accepts, and how far a run is from the middle of
// them.
import ./estimate { Estimate }
import ./formula { Checked }
import ./ranking
import ./refusal
import ./run { Run }
import ./unit { Unit }

pub type Positive = F64 where it > 0.0, "must be more than 0"

// How far either side of the target a window goes: in its unit, or as a share of the target's size.
pub type Width = within(Positive) | tolerance(Positive)

// `target` and `within` are in SI units, so a temperature counts from absolute zero.
pub data Window { column: Checked, target: Estimate, within: Estimate }

// Returns a target that's given in the column's unit.
pub fn given_target(column: Checked, value: F64) -> Estimate {
  estimate.of_reading(column.unit.amount(value))
}

pub fn around(column: Checked, target: Estimate, width: Width) -> Window {
  // `within` is only scaled, as a pure number would be, even on a temperature scale.
  claim if succeeds and width is :within(gap) {
    spec scaled = Unit { ..unit.one, size: column.unit.size }.amount(gap).si
    identical(result.within, estimate.of_constant(scaled))
  }

  within = match width {
    :within(gap) => estimate.of_constant(column.unit.for_gaps().amount(gap).si)
    :tolerance(share) => share_of(target, share)
  }

  Window { column, target, within }
}

fn share_of(target: Estimate, share: Positive) -> Estimate {
  if target.is_zero() {
    message = "A `tolerance` leaves no window around a target of 0. Use `within`."
    fail refusal.new(:zero_target, message)
  }

  if target.part(share) is some(within) and within.fits_float() { return within }
  fail unit.out_of_range()
}

// Returns the target and `within` in the column's unit.
pub fn Window.shown(self) -> (F64, F64) {
  target = @column.unit.from_si(@target.to_float()) else fail unit.out_of_range()
  within = @column.unit.for_gaps().from_si(@within.to_float()) else fail unit.out_of_range()
  (target, within)
}

// Returns |value - target| / within to nine places, or none if the run has no value.
pub fn Window.distance(self, run: Run) -> F64? {
  value = try @column.program.estimate(run.readings)
  ranking.distance(
    value,
    @target,
    edge: () => @within,
    limit: 1.0,
    unrounded: gap => gap.ratio_to(@within),
  )
}
