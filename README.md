# Wind tunnel quantity tables

An HTTP service that checks the dimensions of measurements and formulas, and finds comparable runs
across wind tunnels. SPEC.md describes it.
