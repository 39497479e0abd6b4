# Notes

## Open questions about the spec

- **Are units, fields and formulas a facility's own, or the center's?** They're the center's. Any
  lead may add one, and every facility then uses it under the same name, which is what makes runs
  comparable. Two leads who give one thing two names won't find each other's runs.
- **Who may see a facility's runs?** Everyone who has a role at any facility, since researchers have
  to search the others. There are no confidential runs.
- **Is a facility one tunnel?** Yes. A site with two tunnels is two facilities.
- **What is "similar"?** Every combination is within a relative tolerance of its value in a run that
  the researcher picks.
- **Can a definition be corrected?** Only by deleting it while nothing uses it. An edit would
  silently change the meaning of runs that are already saved.

## Rules that must always hold

1. A formula that adds unlike dimensions is refused, and I'm told which part is at fault.
2. A temperature is never converted as a temperature difference, nor a difference as a temperature.
3. Exponents are exact fractions, and are never rounded.
4. Every combination that's suggested to me cancels to exactly zero.
5. My reading is accepted only in a unit that fits its field, and once it's saved it isn't lost and
   never changes its meaning.
6. A search shows me the other facilities' runs that are within my tolerance, and no others,
   whatever units they were entered in.
7. Only leads define things, only a facility's own people change its runs, and someone with no role
   sees nothing.
