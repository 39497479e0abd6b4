# Notes

## Open questions about the spec

None.

## Rules that must always hold

1. A formula that adds unlike dimensions is refused, and I'm told which part is at fault.
2. A temperature is never converted as a temperature difference, nor a difference as a temperature.
   A formula whose degrees all come from differences is never accepted as a temperature.
3. Exponents are exact fractions, and are never rounded.
4. Every combination that's suggested to me cancels to exactly zero.
5. My reading is accepted only in a unit that fits its field, and once it's saved it isn't lost and
   never changes its meaning. Every unit, field or formula that a run or a definition names exists.
6. A search shows me the other facilities' runs that are within my tolerance, and no others,
   whatever units they were entered in, and even if a step is too large or too small for a float.
7. Only leads define things, only a facility's own people change its runs, and someone with no role
   sees nothing.
8. My reading or conversion is never accepted in a unit that has gained or lost an angle.
9. A match finds every searched run that's inside all of my windows, and no other, whatever units
   the runs, targets and windows were given in, and even if a step is too large or too small for a
   float.
10. Extra columns never change which runs match, or their order.
11. Once my password has been changed, neither the old one nor any session from before lets anyone
    in, even after a restart.
12. No lead can set my password while I have a role at a facility that they don't lead.

## Other rules

People
- A facility is one tunnel, so a site with two tunnels is two facilities.
- Any role reads every facility's runs. There are no confidential runs.
- An administrator may read everything and appoint people anywhere, but needs a role to define
  things or enter runs. A lead may appoint or dismiss any of their facility's people, even a lead.
- Nobody can join under an email address, since nothing here could confirm that it's theirs. A name
  counts as one if it has an @ and doesn't begin with one.
- Two account names can look alike, as when one has a Cyrillic letter.
- A person has one role at a facility, and may have roles at several.
- Accounts and facilities are never removed. A run is corrected by deleting it and entering it again.

Passwords
- A lead may set the password of another lead of their facility, and an administrator that of
  another administrator who has a role there. An administrator who is also a lead counts as an
  administrator, so rule 12 doesn't limit them.
- Nobody has to choose their own password once it's been set for them, since the service can't tell
  who is typing.
- A caller's own name is refused in upper or lower case.
- In setting someone's password, a 403 or a 404 comes before any 400. In changing one's own, a bad
  new password gets its 400 before the old one is checked.
- A new password may be the same as the old one. The person's sessions still end.
- A read whose headers came before a change of password can be answered for about 3 seconds more.

Definitions
- Units, fields and formulas belong to the whole center. Any lead may add one, and every facility
  then uses it under the same name.
- A definition is never edited. It's corrected by deleting it while nothing uses it.

Names
- A name is a letter and up to 63 more ASCII letters, digits or underscores, and case matters.
- Fields and formulas share one set of names, and units have their own. A new unit's name can't
  begin with `delta_`.

Temperatures
- Only a scale's name on its own is a temperature. A compound unit that comes out in degrees is a
  difference. `K` and `degR` may be part of a compound unit, and `degC` and `degF` may not.
- Only a temperature scale can have an offset, so there's no unit for gauge pressure. Each new scale
  gets a `delta_` unit.
- A temperature below absolute zero is refused. In a product or a power, a temperature counts from
  absolute zero.
- A minus sign is part of a constant, so `-40 [degC]` is 233.15 K. A power comes first, as in
  `-2 [m]^2`, but on a scale that has an offset it needs parentheses, as in `(-40 [degC])^4`.
- A product, quotient, power or root that comes out in degrees is a difference if it's built only
  from differences and from parts that have no temperature in their dimension. A formula that it
  names counts as if it were written out. Parts are as they're grouped, so `rise*(air/wall)` is a
  difference, and `rise*air/wall` could be either.
- A negated temperature plus a temperature, in either order, is a difference. Any other negated
  temperature, product or power that comes out in degrees could be either, and so could a sum that
  has one, such as `-air + rise + wall`.
- `(wall-air)/ln(wall/air)` counts as a difference, so that mean temperature is written
  `air*(wall/air - 1)/ln(wall/air)`, in `K`.
- A formula that an earlier release saved in degC, but that's made of differences, is a difference
  to whatever names it, even through other formulas, and so may be negative there. A saved formula
  with a sum that would now be refused isn't looked into for that, and counts as just what its unit
  says.
- `GET /runs/:id` still shows that formula's old values, and lists it as `undefined` where it's
  negative. So it does for formulas on it that earlier releases saved, though searches, matches and
  new formulas that name those get a value.
- The degrees in a field or a constant in `delta_K/m` or `delta_K^2` aren't taken to come from
  differences, since those are the same units as `K/m` and `K^2`. So a gradient that's entered as a
  field, times a length, is settled by its `unit`.

Values
- Values are 64-bit floats, kept in SI units to 15 digits and shown to 12. A run also keeps each
  reading as it was entered, and every reading needs a unit. A JSON number that's too small for a
  float, such as 1e-400, is read as 0, but one in a formula is refused.
- A cold temperature that's within a float's noise of a shorter number is kept as that number, so
  -268.95 degC and 4.2 K are the same.
- In any expression, a sum, logarithm, sine or cosine that's within its noise of 0 is 0, and
  an exponent that's within its noise of a whole number is that number. Each reading and constant
  counts as good to 14 digits, and a temperature to 1e-12 K at best. A small difference of large
  readings has fewer good digits than are shown.
- Angles are checked last, so a request that has any other mistake is refused for that. A run that an
  earlier release saved keeps its values, even if a reading's unit has gained or lost an angle.
- A formula with no `unit` is shown in SI units. `GET /runs/:id` shows every formula that the run has
  the fields for, even one that was defined later.
- A formula is listed as `undefined` for a run if any step divides by zero, takes a root of a
  negative number, is past README.md's limit or is all noise, as `sin(1e15)` is. So it is if its
  result doesn't fit in a float, in SI units or in its own, or if it or a formula that it names gives
  a temperature below absolute zero.
- A number, a constant and a unit's size each still have to fit in a float as they're written.

Combinations and searches
- Combinations have whole exponents in lowest terms. There's one for each field whose dimension can
  be made from those listed before it, and that field is above the line, and in no other.
- A search takes any unitless expressions. A run's `deviation` is the largest of
  |value / reference - 1| over them, rounded to nine places, and matches if it's at most the
  tolerance. A value that's within its noise of the reference is at 0, and otherwise one that's within
  its noise of the tolerance's edge is at the tolerance. So is one that's inside, and that rounding
  would take past it. Tolerance is only relative, so a reference of 0 is matched only by 0, give or
  take their noise.
- Matches come closest first, and then oldest first. Other facilities' runs that have no value for
  an expression are counted as `not_comparable`.

Matches
- A condition's or a column's expression and unit are checked as a formula's are. With no unit, a
  field's or a formula's name on its own, even in parentheses, is in its own unit. So a formula
  that's saved in degC but made of differences gets `temperature_mixup`, until it's given a unit for
  differences.
- For a field's name on its own, the unit has to have the field's power of angle.
- `within` on a temperature scale is a difference in that scale's degrees. A `tolerance` is a share
  of the target's size, counted from absolute zero, and gets `zero_target` on a target of 0.
- A target that's taken from `run` is used with all of its digits, and not as it's shown.
- A run's `distance` is the largest of |value - target| / within, rounded to nine places, and it
  matches if that's at most 1. A value that's within its noise of the target is at 0, and otherwise
  one that's within its noise of the window's edge is at 1.
- A window that's narrower than a value's noise isn't refused. It takes any run that may be inside.
- The runs searched are those of `facilities`, or else the other facilities' if there's a `run`, or
  else everyone's. `run` itself is never searched or counted.
- A target or a window that a float can't hold, in its unit or in SI units, gets `out_of_range`. A
  run's value that a float can't hold in the unit asked for is still compared, and is shown as null.
- An unknown run or facility is refused before any condition is looked at.

Limits
- A facility has up to 500 units, 500 fields and formulas together, and 100,000 runs. A run has up
  to 500 readings, and a request's body is up to 64 KiB. The quota counts runs, and not their size.
- An expression has up to 1,000 characters and 64 levels. With the formulas that it names written
  out, it has up to 1,000 steps, as do all of a search's expressions together, and all of a match's
  conditions and columns.
- A request names up to 32 fields to combine, 32 expressions to search by, or 32 conditions and 32
  columns to match by and show.
- An exponent's numerator and denominator are each up to 1,000,000,000. Past that, or if finding
  the combinations needs numbers that are too large, the request is refused. A power of angle has
  that limit only where it's checked.
