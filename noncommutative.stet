// Polynomials in operators that don't commute, brought to a standard order by swapping rules.

pub module

import ./core/rational

pub type Rational = rational.Rational
