// A unit's power of angle. An angle is no dimension, so formulas ignore it, but a reading or a
// conversion mustn't gain or lose one: 50 Hz isn't 50 rad/s. It's worked out from a unit's text, so
// it's known for every unit and field, whenever that was saved.
import error
import ./catalog { Catalog }
import ./fraction { Fraction }
import ./refusal
import ./standard_units
import ./syntax { Node, Source }
import ./unit
import ./uses

// Two valid units that have to have the same power. `field` is the part of the request that a
// refusal should name.
pub data Pair { found: Source, needed: Source, field: Text? = none }

// Powers by a unit's text or name. One that's too large to keep is none.
type Powers = Map<Text, Fraction?>

// Whether `a` and `b` are among the units of these pairs, and have the same power.
pub spec fn are_same(catalog: Catalog, pairs: [Pair], a: Source, b: Source) -> Bool {
  powers_in(catalog, pairs) returns powers
    and powers.get(a) is some(some(power))
    and powers.get(b) is some(some(other))
    and power == other
}

// Fails at the first pair whose powers differ. This takes all of a request's pairs, so that a unit
// which many are built on is worked out once.
pub fn check(catalog: Catalog, pairs: [Pair]) {
  claim succeeds
    == (powers_in(catalog, pairs) returns _
      and every it in pairs { are_same(catalog, pairs, it.found, it.needed) })

  powers = powers_in(catalog, pairs)
  for it in pairs {
    (has, needs) = (powers[it.found], powers[it.needed])
    if has is none or has != needs { fail it.mismatch(has, needs) }
  }
}

fn Pair.mismatch(self, has: Fraction?, needs: Fraction?) -> error.Error {
  part = refusal.Part { text: @found, start: 0 }
  failure = if (has, needs) is (some(a), some(b)) {
    message = "`{@found}` has an angle to the power {a}, and `{@needed}` has one to the power {b}."
    refusal.new(:angle_mixup, message, part)
  } else {
    message = "`{@found}` or `{@needed}` has a power of angle that's too large to keep exactly."
    refusal.new(:exponent_too_large, message, part)
  }

  if @field is some(name) { refusal.in_field(failure, name) } else { failure }
}

// Returns the power of each unit in these pairs, by its text.
fn powers_in(catalog: Catalog, pairs: [Pair]) -> Powers {
  var found = Powers(), defined = Powers()
  for it in pairs {
    for text in [it.found, it.needed] {
      if found.has(text) { continue }
      written = syntax.parse(text)
      add_defined(edit defined, catalog, uses.of_unit(written).units)
      found[text] = power_of(written, defined)
    }
  }

  found
}

// Adds any of these leads' units that are missing, and all that they're built on, by name.
fn add_defined(edit defined: Powers, catalog: Catalog, names: [Text]) {
  missing = uses.parts_first(names, it => if defined.has(it) {
    none
  } else {
    catalog.units.get(it)?.uses.units
  })

  for name in missing {
    base = catalog.units.get(name)?.base else panic("it was just found")
    defined[name] = power_of(syntax.parse(base), defined)
  }
}

fn power_of(written: Node, defined: Powers) -> Fraction? {
  match written.shape {
    :name("rad" | "deg") => fraction.one
    :name(name) => {
      listed = name.trim_prefix(unit.difference_prefix)
      if standard_units.all.has(listed) { fraction.zero } else { defined[listed] }
    }
    :number(_) => fraction.zero
    :binary(:multiply, left, right) =>
      (try power_of(left, defined)).plus(try power_of(right, defined))
    :binary(:divide, left, right) =>
      (try power_of(left, defined)).plus((try power_of(right, defined)).negated())
    :binary(:power, base, exponent) =>
      (try power_of(base, defined)).times(try exponent.exact_value())
    else => panic("a valid unit has only names, 1, *, / and ^")
  }
}
