# Notes

## Open questions about the spec

None.

## Rules that must always hold

1. A formula that adds unlike dimensions is refused, and I'm told which part is at fault.
2. A temperature is never converted as a temperature difference, nor a difference as a temperature.
   A formula whose degrees all come from differences is never accepted as a temperature.
3. Exponents are exact fractions, and are never rounded.
4. Every combination that's suggested to me cancels to exactly zero.
5. My reading is accepted only in a unit that fits its field, and once it's saved it isn't lost and
   never changes its meaning. Every unit, field or formula that a run or a definition names exists.
6. My reading or conversion is never accepted in a unit that has gained or lost an angle.
7. A search finds the other facilities' runs that are within my tolerance, and a match the searched
   runs that are inside all of my windows. Each finds all of those and no others, whatever units
   anything was given in, and even if a step is too large or too small for a float.
8. Extra columns never change which runs match, or their order.
9. Only leads define things, only a facility's own people change its runs, and someone with no role
   sees nothing.
10. Once my password has been changed, neither the old one nor any session from before lets anyone
    in, even after a restart.
11. No lead can set my password while I have a role at a facility that they don't lead.

## Other rules

People
- An administrator may read everything and appoint people anywhere, but needs a role to define
  things or enter runs. A lead may appoint or dismiss any of their facility's people, even a lead.
- Nobody can join under an email address, since nothing here could confirm that it's theirs. A name
  counts as one if it has an @ and doesn't begin with one.
- Two account names can look alike, as when one has a Cyrillic letter.
- A person has one role at a facility, and may have roles at several.
- Accounts and facilities are never removed.

Passwords
- A lead may set the password of another lead of their facility, and an administrator that of
  another administrator who has a role there. An administrator who is also a lead counts as an
  administrator, so rule 11 doesn't limit them.
- A caller's own name is refused in upper or lower case.
- In setting someone's password, a 403 or a 404 comes before any 400. In changing one's own, a bad
  new password gets its 400 before the old one is checked.
- A new password may be the same as the old one. The person's sessions still end.

Definitions and runs
- Units, fields and formulas belong to the whole center. Any lead may add one, and every facility
  then uses it under the same name.
- A name is a letter and up to 63 more ASCII letters, digits or underscores, and case matters.
- Fields and formulas share one set of names, and units have their own. A new unit's name can't
  begin with `delta_`.
- A run or a definition is corrected by deleting it and entering it again.
- Every reading needs a unit.
- A facility's list of runs has the newest first, and shows no formulas. `GET /runs/:id` shows every
  formula that the run has the fields for, even one that was defined later.
- A formula with no `unit` is shown in SI units.
- Angles are checked last, so a request that has any other mistake is refused for that.

Temperatures
- A compound unit that comes out in degrees is a difference. `K` and `degR` may be part of a compound
  unit, and `degC` and `degF` may not.
- Only a temperature scale can have an offset, so there's no unit for gauge pressure. Each new scale
  gets a `delta_` unit.
- A temperature below absolute zero is refused. In a product or a power, a temperature counts from
  absolute zero.
- A minus sign is part of a constant, so `-40 [degC]` is 233.15 K. A power comes first, as in
  `-2 [m]^2`, but on a scale that has an offset it needs parentheses, as in `(-40 [degC])^4`.
- In telling whether a formula's degrees all come from differences, a formula that it names counts as
  if it were written out. Parts are as they're grouped, so `rise*(air/wall)` is a difference, and
  `rise*air/wall` could be either.
- `(wall-air)/ln(wall/air)` counts as a difference, so that mean temperature is written
  `air*(wall/air - 1)/ln(wall/air)`, in `K`.
- A negated temperature plus a temperature, in either order, is a difference. Any other negated
  temperature could be either, and so could any other sum with a part that could be either.
- The degrees in a field or a constant in `delta_K/m` or `delta_K^2` aren't taken to come from
  differences, since those are the same units as `K/m` and `K^2`. So a gradient that's entered as a
  field, times a length, is settled by its `unit`.

Formulas that an earlier release saved
- One that's in degC, but is made of differences, is a difference to any new formula, search or match
  that names it, even through other formulas, and so may be negative there. On its own in a match, it
  gets `temperature_mixup` until it's given a unit for differences.
- `GET /runs/:id` shows that formula as a temperature. Where it's negative, it's listed as
  `undefined`, and so are the formulas on it that earlier releases saved.
- One with a sum that would now be refused counts as just what its unit says.

Values
- A number, a constant and a unit's size each have to fit in a float as they're written. A JSON number
  that's too small for one, such as 1e-400, is read as 0, but one in a formula is refused.
- Each reading and constant counts as good to 14 digits, and a temperature to 1e-12 K at best. The
  rest is noise, so a small difference of large readings has fewer good digits than are shown.
- A cold temperature that's within its noise of a shorter number is kept as that number, so
  -268.95 degC and 4.2 K are the same. In any expression, a sum, logarithm, sine or cosine that's
  within its noise of 0 is 0, and an exponent that's within its noise of a whole number is that number.
- A formula is listed as `undefined` for a run if any step divides by zero, takes a root of a
  negative number, is past README.md's limit or is all noise, as `sin(1e15)` is. So it is if its
  result doesn't fit in a float, in SI units or in its own, or if it or a formula that it names gives
  a temperature below absolute zero.

Combinations, searches and matches
- Combinations have whole exponents in lowest terms. The field that one has to itself is the last of
  its fields that was listed.
- A run is found if its rounded deviation is at most the tolerance, or its rounded distance at most 1.
  One that's inside a tolerance, and that rounding would take past it, is at the tolerance.
- A search's tolerance is only relative, so a reference of 0 is matched only by 0, give or take their
  noise.
- In a match, a name is on its own even if it's in parentheses.
- A target that's taken from `run` is used with all of its digits, and not as it's shown. `run` itself
  is in none of the counts.
- A window that's narrower than a value's noise isn't refused. It takes any run that may be inside.
- A target or a window that a float can't hold, in its unit or in SI units, gets `out_of_range`. A
  run's value that a float can't hold in the unit asked for is still compared, and is shown as null.
- An unknown run or facility gets 404 before any expression is looked at.

Limits
- A facility has up to 500 units, 500 fields and formulas together, and 100,000 runs. A run has up
  to 500 readings, and a request's body is up to 64 KiB. The quota counts runs, and not their size.
- An expression has up to 1,000 characters and 64 levels. With the formulas that it names written
  out, it has up to 1,000 steps, as do all of a search's expressions together, and all of a match's
  conditions and columns.
- A request names up to 32 fields to combine, or 32 expressions to search by.
- An exponent's numerator and denominator are each up to 1,000,000,000. Past that, or if finding
  the combinations needs numbers that are too large, the request is refused. A power of angle has
  that limit only where it's checked.
