// The laws of arithmetic for fractions.

part of fraction

pub proof fn same_ratio(a: Int, b: Int, c: Int, d: Int) {
  require b > 0, d > 0
  claim (ratio(a, b) == ratio(c, d)) == (a * d == c * b)

  spec (x, y) = (ratio(a, b), ratio(c, d))
  prove b * d * (x.top * y.bottom - y.top * x.bottom) == x.bottom * y.bottom * (a * d - c * b)
  if a * d == c * b {
    cancel_factor(b * d, x.top * y.bottom - y.top * x.bottom)
    lowest_terms_are_unique(x.top, x.bottom, y.top, y.bottom)
  }

  if x == y { cancel_factor(x.bottom * y.bottom, a * d - c * b) }
}

proof fn cancel_factor(factor: Int, number: Int) {
  require factor > 0, factor * number == 0
  claim number == 0
}

proof fn is_own_ratio(x: Fraction) {
  claim ratio(x.top, x.bottom) == x

  spec y = ratio(x.top, x.bottom)
  lowest_terms_are_unique(y.top, y.bottom, x.top, x.bottom)
}

pub proof fn sum_of_ratios(a: Int, b: Int, c: Int, d: Int) {
  require b > 0, d > 0
  claim ratio(a, b).plus(ratio(c, d)) == ratio(a * d + c * b, b * d)

  spec (x, y) = (ratio(a, b), ratio(c, d))
  unfold x.plus(y)
  same_ratio(x.top * y.bottom + y.top * x.bottom, x.bottom * y.bottom, a * d + c * b, b * d)
}

pub proof fn product_of_ratios(a: Int, b: Int, c: Int, d: Int) {
  require b > 0, d > 0
  claim ratio(a, b).times(ratio(c, d)) == ratio(a * c, b * d)

  spec (x, y) = (ratio(a, b), ratio(c, d))
  unfold x.times(y)
  same_ratio(x.top * y.top, x.bottom * y.bottom, a * c, b * d)
}

pub proof fn power_of_ratio(a: Int, b: Int, exponent: Int) {
  require b > 0
  decreases max(exponent, 0)
  claim ratio(a, b).power(exponent) == ratio(big.power(a, exponent), big.power(b, exponent))

  if exponent > 0 {
    power_of_ratio(a, b, exponent - 1)
    product_of_ratios(a, b, big.power(a, exponent - 1), big.power(b, exponent - 1))
  }
}

// The laws of arithmetic. Other proofs go by these, and don't look inside a Fraction.

pub proof fn plus_commutes(x: Fraction, y: Fraction) {
  claim x.plus(y) == y.plus(x)

  unfold x.plus(y)
  unfold y.plus(x)
}

pub proof fn times_commutes(x: Fraction, y: Fraction) {
  claim x.times(y) == y.times(x)

  unfold x.times(y)
  unfold y.times(x)
}

pub proof fn adding_zero(x: Fraction, y: Fraction) {
  about x.plus(y)
  claim if y == whole(0) { x.plus(y) == x }
  claim if x == whole(0) { x.plus(y) == y }

  is_own_ratio(x)
  is_own_ratio(y)
  sum_of_ratios(x.top, x.bottom, 0, 1)
  sum_of_ratios(0, 1, y.top, y.bottom)
}

pub proof fn multiplying_by_zero_or_one(x: Fraction, y: Fraction) {
  about x.times(y)
  claim if x == whole(0) or y == whole(0) { x.times(y) == whole(0) }
  claim if y == whole(1) { x.times(y) == x }
  claim if x == whole(1) { x.times(y) == y }

  times_zero_and_one(x)
  times_zero_and_one(y)
  times_commutes(x, y)
}

proof fn times_zero_and_one(x: Fraction) {
  claim x.times(whole(0)) == whole(0), x.times(whole(1)) == x

  is_own_ratio(x)
  product_of_ratios(x.top, x.bottom, 0, 1)
  product_of_ratios(x.top, x.bottom, 1, 1)
  same_ratio(0, x.bottom, 0, 1)
}

pub proof fn plus_associates(x: Fraction, y: Fraction, z: Fraction) {
  claim x.plus(y).plus(z) == x.plus(y.plus(z))

  is_own_ratio(x)
  is_own_ratio(y)
  is_own_ratio(z)
  sum_of_ratios(x.top, x.bottom, y.top, y.bottom)
  sum_of_ratios(y.top, y.bottom, z.top, z.bottom)
  sum_of_ratios(x.top * y.bottom + y.top * x.bottom, x.bottom * y.bottom, z.top, z.bottom)
  sum_of_ratios(x.top, x.bottom, y.top * z.bottom + z.top * y.bottom, y.bottom * z.bottom)
}

pub proof fn times_associates(x: Fraction, y: Fraction, z: Fraction) {
  claim x.times(y).times(z) == x.times(y.times(z))

  is_own_ratio(x)
  is_own_ratio(y)
  is_own_ratio(z)
  product_of_ratios(x.top, x.bottom, y.top, y.bottom)
  product_of_ratios(y.top, y.bottom, z.top, z.bottom)
  product_of_ratios(x.top * y.top, x.bottom * y.bottom, z.top, z.bottom)
  product_of_ratios(x.top, x.bottom, y.top * z.top, y.bottom * z.bottom)
}

pub proof fn times_distributes(x: Fraction, y: Fraction, z: Fraction) {
  claim x.times(y.plus(z)) == x.times(y).plus(x.times(z))
  claim y.plus(z).times(x) == y.times(x).plus(z.times(x))

  is_own_ratio(x)
  is_own_ratio(y)
  is_own_ratio(z)
  spec (top, bottom) = (y.top * z.bottom + z.top * y.bottom, y.bottom * z.bottom)
  sum_of_ratios(y.top, y.bottom, z.top, z.bottom)
  product_of_ratios(x.top, x.bottom, top, bottom)
  product_of_ratios(x.top, x.bottom, y.top, y.bottom)
  product_of_ratios(x.top, x.bottom, z.top, z.bottom)
  sum_of_ratios(x.top * y.top, x.bottom * y.bottom, x.top * z.top, x.bottom * z.bottom)
  same_ratio(
    x.top * top,
    x.bottom * bottom,
    x.top * y.top * (x.bottom * z.bottom) + x.top * z.top * (x.bottom * y.bottom),
    x.bottom * y.bottom * (x.bottom * z.bottom),
  )
  times_commutes(x, y)
  times_commutes(x, z)
  times_commutes(x, y.plus(z))
}

pub proof fn power_of_one(exponent: Int) {
  decreases max(exponent, 0)
  claim whole(1).power(exponent) == whole(1)

  if exponent > 0 { power_of_one(exponent - 1) }
}

pub proof fn power_of_product(x: Fraction, y: Fraction, exponent: Int) {
  decreases max(exponent, 0)
  claim x.times(y).power(exponent) == x.power(exponent).times(y.power(exponent))

  if exponent > 0 {
    spec (xs, ys) = (x.power(exponent - 1), y.power(exponent - 1))
    power_of_product(x, y, exponent - 1)
    times_associates(x, y, xs.times(ys))
    times_associates(y, xs, ys)
    times_commutes(y, xs)
    times_associates(xs, y, ys)
    times_associates(x, xs, y.times(ys))
  }
}

pub proof fn plus_in_either_order(x: Fraction, y: Fraction, z: Fraction) {
  claim x.plus(y).plus(z) == x.plus(z).plus(y)

  plus_associates(x, y, z)
  plus_associates(x, z, y)
  plus_commutes(y, z)
}

pub proof fn times_in_either_order(x: Fraction, y: Fraction, z: Fraction) {
  claim x.times(y.times(z)) == y.times(x.times(z))

  times_associates(x, y, z)
  times_associates(y, x, z)
  times_commutes(x, y)
}
