// A unit's power of angle. An angle is no dimension, so formulas ignore it, but a reading or a
// conversion mustn't gain or lose one: 50 Hz isn't 50 rad/s. It's worked out from a unit's text, so
// it's known for every unit and field, whenever that was saved.
import ./catalog { Catalog }
import ./fraction { Fraction }
import ./refusal
import ./standard_units
import ./syntax { Node, Source }
import ./unit
import ./uses

// The powers of some of the units that leads defined. One that's too large to keep is none.
pub type Powers { defined: Map<Text, Fraction?> = Map() }

// Works out the powers of these defined units, and of all that they're built on.
pub fn powers(catalog: Catalog, names: [Text]) -> Powers {
  var found = Powers {}
  for name in uses.parts_first(names, it => catalog.units.get(it)?.uses.units) {
    base = catalog.units.get(name)?.base else panic("it was just found")
    found.defined[name] = found.of(syntax.parse(base))
  }

  found
}

// The unit has to be a valid one. Returns none if its power doesn't fit.
fn Powers.of(self, written: Node) -> Fraction? {
  match written.shape {
    :name(name) => {
      if name is "rad" | "deg" { return fraction.one }
      listed = name.trim_prefix(unit.difference_prefix)
      if standard_units.all.has(listed) { return fraction.zero }
      @defined.get(listed) else panic("`powers` was given each unit that's asked about")
    }
    :number(_) => fraction.zero
    :binary(:multiply, left, right) => (try @of(left)).plus(try @of(right))
    :binary(:divide, left, right) => (try @of(left)).plus((try @of(right)).negated())
    :binary(:power, base, exponent) => (try @of(base)).times(try exponent.exact_value())
    else => panic("a valid unit has only names, 1, *, / and ^")
  }
}

pub spec fn Powers.are_same(self, a: Source, b: Source) -> Bool {
  syntax.parse(a) returns left
    and syntax.parse(b) returns right
    and @of(left) is some(power)
    and @of(right) == power
}

// Fails unless the unit `found` has the same power of angle as `needed`.
pub fn Powers.check_same(self, found: Source, needed: Source) {
  claim succeeds == @are_same(found, needed)

  (has, needs) = (@of(syntax.parse(found)), @of(syntax.parse(needed)))
  part = refusal.Part { text: found, start: 0 }
  (some(a), some(b)) = (has, needs) else {
    message = "`{found}` or `{needed}` has a power of angle that's too large to keep exactly."
    fail refusal.new(:exponent_too_large, message, part)
  }

  if a == b { return }
  message = "`{found}` has an angle to the power {a}, and `{needed}` has one to the power {b}."
  fail refusal.new(:angle_mixup, message, part)
}
