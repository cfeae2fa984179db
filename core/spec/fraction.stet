// The rational numbers, for claims. Unlike a Rational, a Fraction has no size limit and is never
// built, so a claim can add up any number of them.

import big
import ../gcd { bezout, cancelling_leaves_coprime, gcd, lowest_terms_are_unique }

part proofs/fraction

// Each number has one form, so `==` compares values.
pub spec type Fraction { pub readonly top: Int, pub readonly bottom: Int }
  claim @bottom > 0 and gcd(@top, @bottom) == 1

// Whether this number is `top / bottom`.
pub spec fn Fraction.is_ratio(self, top: Int, bottom: Int) -> Bool {
  @top * bottom == top * @bottom
}

pub spec fn ratio(top: Int, bottom: Int) -> Fraction {
  opaque

  require bottom > 0
  claim result.is_ratio(top, bottom)

  parts = bezout(top, bottom)
  proof cancelling_leaves_coprime(top, bottom, parts.in_a, parts.in_b)
  Fraction { top: parts.in_a, bottom: parts.in_b }
}

pub spec fn whole(number: Int) -> Fraction {
  opaque
  ratio(number, 1)
}

pub spec fn Fraction.plus(self, other: Fraction) -> Fraction {
  opaque
  ratio(@top * other.bottom + other.top * @bottom, @bottom * other.bottom)
}

pub spec fn Fraction.times(self, other: Fraction) -> Fraction {
  opaque
  ratio(@top * other.top, @bottom * other.bottom)
}

pub spec fn Fraction.power(self, exponent: Int) -> Fraction {
  if exponent <= 0 { whole(1) } else { @times(@power(exponent - 1)) }
}
