# noncommutative
A Stet package for polynomials in operators that don't commute. SPEC.md says what it's for.
