// What the gcd is, and what follows for numbers that have no common factor.

part of gcd

// The gcd is `x*a + y*b`, and goes `in_a` times into a and `in_b` times into b.
pub spec data Bezout { x: Int, y: Int, in_a: Int, in_b: Int }

pub spec fn Bezout.shows(self, common: Int, a: Int, b: Int) -> Bool {
  common == @x * a + @y * b and a == common * @in_a and b == common * @in_b
}

pub spec fn bezout(a: Int, b: Int) -> Bezout {
  opaque

  decreases max(b, -b)
  claim result.shows(gcd(a, b), a, b)

  if b == 0 {
    sign = if a < 0 { -1 } else { 1 }
    return Bezout { x: sign, y: 0, in_a: sign, in_b: 0 }
  }

  next = bezout(b, a % b)
  Bezout {
    x: next.y,
    y: next.x - a / b * next.y,
    in_a: a / b * next.in_a + next.in_b,
    in_b: next.in_a,
  }
}

proof fn divisors_of_each_other(a: Int, b: Int, in_a: Int, in_b: Int) {
  require a >= 0, b >= 0, a == b * in_a, b == a * in_b
  claim a == b
}

proof fn gcd_is_unique(common: Int, a: Int, b: Int, given: Bezout) {
  require common >= 0, given.shows(common, a, b)
  claim gcd(a, b) == common

  spec own = bezout(a, b)
  divisors_of_each_other(
    gcd(a, b),
    common,
    own.x * given.in_a + own.y * given.in_b,
    given.x * own.in_a + given.y * own.in_b,
  )
}

proof fn any_quotient_keeps_gcd(a: Int, b: Int, quotient: Int) {
  claim gcd(b, a - quotient * b) == gcd(a, b)

  spec own = bezout(a, b)
  gcd_is_unique(gcd(a, b), b, a - quotient * b, Bezout {
    x: own.y + quotient * own.x,
    y: own.x,
    in_a: own.in_b,
    in_b: own.in_a - quotient * own.in_b,
  })
}

proof fn order_is_ignored(a: Int, b: Int) { claim gcd(b, a) == gcd(a, b) }

pub proof fn signs_are_ignored(a: Int, b: Int) {
  claim gcd(-a, b) == gcd(a, b), gcd(a, -b) == gcd(a, b), gcd(-a, -b) == gcd(a, b)

  spec own = bezout(a, b)
  gcd_is_unique(gcd(a, b), -a, b, Bezout { ..own, x: -own.x, in_a: -own.in_a })
}

proof fn agrees_with_int_gcd(a: Int, b: Int) {
  require 0 <= a <= Int.max_value(), 0 <= b <= Int.max_value()
  claim a.gcd(b) == gcd(a, b)

  spec own = bezout(a, b)
  spec common = a.gcd(b)
  if a != 0 or b != 0 {
    prove 0 < gcd(a, b) <= max(a, b)
    prove a % gcd(a, b) == 0 and b % gcd(a, b) == 0
    prove common % gcd(a, b) == 0
    divisors_of_each_other(
      gcd(a, b),
      common,
      own.x * (a / common) + own.y * (b / common),
      common / gcd(a, b),
    )
  }
}

pub proof fn coprime_if_mix_is_one(a: Int, b: Int, x: Int, y: Int) {
  require x * a + y * b == 1
  claim gcd(a, b) == 1, gcd(b, a) == 1

  gcd_is_unique(1, a, b, Bezout { x, y, in_a: a, in_b: b })
}

pub proof fn cancelling_leaves_coprime(a: Int, b: Int, in_a: Int, in_b: Int) {
  require b != 0, a == gcd(a, b) * in_a, b == gcd(a, b) * in_b
  claim gcd(in_a, in_b) == 1

  spec own = bezout(a, b)
  prove gcd(a, b) * (own.x * in_a + own.y * in_b) == gcd(a, b)
  coprime_if_mix_is_one(in_a, in_b, own.x, own.y)
}

proof fn product_stays_coprime(a: Int, b: Int, c: Int) {
  require gcd(a, b) == 1, gcd(a, c) == 1
  claim gcd(a, b * c) == 1, gcd(b * c, a) == 1

  spec first = bezout(a, b)
  spec second = bezout(a, c)
  spec x = first.x + first.y * b * second.x
  coprime_if_mix_is_one(a, b * c, x, first.y * second.y)
}

// If one side of a fraction has no factor in common with a number, then nor has what's left of it
// in lowest terms.
proof fn lowest_terms_stay_coprime(
  top: Int,
  bottom: Int,
  low_top: Int,
  low_bottom: Int,
  other: Int,
) {
  require gcd(low_top, low_bottom) == 1, low_top * bottom == top * low_bottom
  claim if gcd(top, other) == 1 { gcd(low_top, other) == 1 and gcd(other, low_top) == 1 }

  spec low = bezout(low_top, low_bottom)
  spec times = low.x * top + low.y * bottom
  spec given = bezout(top, other)
  if gcd(top, other) == 1 {
    coprime_if_mix_is_one(low_top, other, given.x * times, given.y)
  }
}

// For a/b times c/d, where a/d is e/f in lowest terms, and c/b is g/h.
pub proof fn product_is_in_lowest_terms(
  a: Int,
  b: Int,
  c: Int,
  d: Int,
  e: Int,
  f: Int,
  g: Int,
  h: Int,
) {
  require gcd(a, b) == 1, gcd(c, d) == 1, gcd(e, f) == 1, gcd(g, h) == 1
  require e * d == a * f, g * b == c * h
  claim gcd(e * g, f * h) == 1

  order_is_ignored(e, f)
  lowest_terms_stay_coprime(a, d, e, f, b)
  lowest_terms_stay_coprime(b, c, h, g, e)
  lowest_terms_stay_coprime(c, b, g, h, d)
  lowest_terms_stay_coprime(d, a, f, e, g)
  product_stays_coprime(e, f, h)
  product_stays_coprime(g, f, h)
}

// For a/(common*own) plus c/(common*others), where e/f is the sum's numerator over `common`, in
// lowest terms.
pub proof fn sum_is_in_lowest_terms(
  a: Int,
  c: Int,
  common: Int,
  own: Int,
  others: Int,
  e: Int,
  f: Int,
) {
  spec top = a * others + c * own

  require gcd(a, common * own) == 1, gcd(c, common * others) == 1, gcd(own, others) == 1
  require gcd(e, f) == 1, e * common == top * f

  claim gcd(e, f * own * others) == 1

  order_is_ignored(own, others)
  numerator_is_coprime(a, c, common, own, others)
  numerator_is_coprime(c, a, common, others, own)
  lowest_terms_stay_coprime(top, common, e, f, own)
  lowest_terms_stay_coprime(top, common, e, f, others)
  product_stays_coprime(e, f * own, others)
}

proof fn numerator_is_coprime(a: Int, c: Int, common: Int, own: Int, others: Int) {
  require gcd(a, common * own) == 1, gcd(own, others) == 1
  claim gcd(a * others + c * own, own) == 1

  spec given = bezout(a, common * own)
  coprime_if_mix_is_one(a, own, given.x, given.y * common)
  product_stays_coprime(own, a, others)
  any_quotient_keeps_gcd(a * others, own, -c)
  order_is_ignored(own, a * others + c * own)
}

proof fn power_stays_coprime(a: Int, b: Int, exponent: Int) {
  require gcd(a, b) == 1
  decreases max(exponent, 0)
  claim gcd(b, big.power(a, exponent)) == 1

  if exponent > 0 {
    power_stays_coprime(a, b, exponent - 1)
    product_stays_coprime(b, a, big.power(a, exponent - 1))
  }
}

pub proof fn powers_stay_coprime(a: Int, b: Int, exponent: Int) {
  require gcd(a, b) == 1
  claim gcd(big.power(a, exponent), big.power(b, exponent)) == 1

  power_stays_coprime(a, b, exponent)
}

// A number has only one form in lowest terms.
pub proof fn lowest_terms_are_unique(a: Int, b: Int, c: Int, d: Int) {
  require b > 0, d > 0, gcd(a, b) == 1, gcd(c, d) == 1, a * d == c * b
  claim a == c and b == d

  spec first = bezout(a, b)
  spec second = bezout(c, d)
  divisors_of_each_other(b, d, second.x * a + second.y * b, first.x * c + first.y * d)
}
