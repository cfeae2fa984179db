// The laws of arithmetic for fractions.

part of fraction

pub proof fn same_ratio(a: Int, b: Int, c: Int, d: Int) {
  require b > 0, d > 0
  claim (ratio(a, b) == ratio(c, d)) == (a * d == c * b)

  spec (x, y) = (ratio(a, b), ratio(c, d))
  if a * d == c * b { lowest_terms_are_unique(x.top, x.bottom, y.top, y.bottom) }
}

proof fn is_own_ratio(x: Fraction) { claim ratio(x.top, x.bottom) == x }

pub proof fn sum_of_ratios(a: Int, b: Int, c: Int, d: Int) {
  require b > 0, d > 0
  claim ratio(a, b).plus(ratio(c, d)) == ratio(a * d + c * b, b * d)

  spec (x, y) = (ratio(a, b), ratio(c, d))
  same_ratio(x.top * y.bottom + y.top * x.bottom, x.bottom * y.bottom, a * d + c * b, b * d)
}

pub proof fn product_of_ratios(a: Int, b: Int, c: Int, d: Int) {
  require b > 0, d > 0
  claim ratio(a, b).times(ratio(c, d)) == ratio(a * c, b * d)

  spec (x, y) = (ratio(a, b), ratio(c, d))
  same_ratio(x.top * y.top, x.bottom * y.bottom, a * c, b * d)
}

pub proof fn power_of_ratio(a: Int, b: Int, exponent: Int) {
  require b > 0
  decreases max(exponent, 0)
  claim ratio(a, b).power(exponent) == ratio(big.power(a, exponent), big.power(b, exponent))

  if exponent > 0 {
    power_of_ratio(a, b, exponent - 1)
    product_of_ratios(a, b, big.power(a, exponent - 1), big.power(b, exponent - 1))
  }
}

// The laws of arithmetic. Other proofs go by these, and don't look inside a Fraction.

pub proof fn plus_commutes(x: Fraction, y: Fraction) { claim x.plus(y) == y.plus(x) }

pub proof fn times_commutes(x: Fraction, y: Fraction) { claim x.times(y) == y.times(x) }

pub proof fn adding_zero(x: Fraction, y: Fraction) {
  about x.plus(y)
  claim if y == whole(0) { x.plus(y) == x }
  claim if x == whole(0) { x.plus(y) == y }
}

pub proof fn multiplying_by_zero_or_one(x: Fraction, y: Fraction) {
  about x.times(y)
  claim if x == whole(0) or y == whole(0) { x.times(y) == whole(0) }
  claim if y == whole(1) { x.times(y) == x }
  claim if x == whole(1) { x.times(y) == y }

  times_zero_and_one(x)
  times_zero_and_one(y)
}

proof fn times_zero_and_one(x: Fraction) {
  claim x.times(whole(0)) == whole(0), x.times(whole(1)) == x

  is_own_ratio(x)
  product_of_ratios(x.top, x.bottom, 0, 1)
  product_of_ratios(x.top, x.bottom, 1, 1)
  same_ratio(0, x.bottom, 0, 1)
}

pub proof fn plus_associates(x: Fraction, y: Fraction, z: Fraction) {
  claim x.plus(y).plus(z) == x.plus(y.plus(z))

  is_own_ratio(x)
  sum_of_ratios(x.top * y.bottom + y.top * x.bottom, x.bottom * y.bottom, z.top, z.bottom)
  sum_of_ratios(x.top, x.bottom, y.top * z.bottom + z.top * y.bottom, y.bottom * z.bottom)
}

pub proof fn times_associates(x: Fraction, y: Fraction, z: Fraction) {
  claim x.times(y).times(z) == x.times(y.times(z))

  is_own_ratio(z)
  product_of_ratios(x.top * y.top, x.bottom * y.bottom, z.top, z.bottom)
  product_of_ratios(x.top, x.bottom, y.top * z.top, y.bottom * z.bottom)
}

pub proof fn times_distributes(x: Fraction, y: Fraction, z: Fraction) {
  claim x.times(y.plus(z)) == x.times(y).plus(x.times(z))
  claim y.plus(z).times(x) == y.times(x).plus(z.times(x))

  is_own_ratio(x)
  spec (top, bottom) = (y.top * z.bottom + z.top * y.bottom, y.bottom * z.bottom)
  product_of_ratios(x.top, x.bottom, top, bottom)
  sum_of_ratios(x.top * y.top, x.bottom * y.bottom, x.top * z.top, x.bottom * z.bottom)
  same_ratio(
    x.top * top,
    x.bottom * bottom,
    x.top * y.top * (x.bottom * z.bottom) + x.top * z.top * (x.bottom * y.bottom),
    x.bottom * y.bottom * (x.bottom * z.bottom),
  )
}

pub proof fn power_of_one(exponent: Int) {
  decreases max(exponent, 0)
  claim whole(1).power(exponent) == whole(1)

  if exponent > 0 { power_of_one(exponent - 1) }
}

pub proof fn power_of_product(x: Fraction, y: Fraction, exponent: Int) {
  decreases max(exponent, 0)
  claim x.times(y).power(exponent) == x.power(exponent).times(y.power(exponent))

  if exponent > 0 {
    spec (xs, ys) = (x.power(exponent - 1), y.power(exponent - 1))
    power_of_product(x, y, exponent - 1)
    times_associates(x, y, xs.times(ys))
    times_commutes(y, xs)
    times_associates(x, xs, y.times(ys))
  }
}

pub proof fn power_of_sum(x: Fraction, a: Int, b: Int) {
  require a >= 0, b >= 0
  decreases a
  claim x.power(a + b) == x.power(a).times(x.power(b))

  if a > 0 {
    power_of_sum(x, a - 1, b)
    times_associates(x, x.power(a - 1), x.power(b))
  }
}

pub proof fn plus_in_either_order(x: Fraction, y: Fraction, z: Fraction) {
  claim x.plus(y).plus(z) == x.plus(z).plus(y)

  plus_associates(x, y, z)
  plus_associates(x, z, y)
}

pub proof fn times_in_either_order(x: Fraction, y: Fraction, z: Fraction) {
  claim x.times(y.times(z)) == y.times(x.times(z))

  times_associates(x, y, z)
  times_associates(y, x, z)
}

pub proof fn sum_of_wholes(a: Int, b: Int) {
  claim whole(a).plus(whole(b)) == whole(a + b)

  sum_of_ratios(a, 1, b, 1)
}

pub proof fn ratio_times_inverse(a: Int, b: Int) {
  require a > 0, b > 0
  claim ratio(a, b).times(ratio(b, a)) == whole(1)

  product_of_ratios(a, b, b, a)
  same_ratio(a * b, b * a, 1, 1)
}
