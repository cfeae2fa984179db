// Ties a Rational's two parts to its value.

part of rational

// `==` is true of two numbers exactly when they have the same value.
pub proof fn equal_by_value(a: Rational, b: Rational) {
  claim (a == b) == a.is_ratio(b.top(), b.bottom())
  claim (a == b) == (a.value() == b.value())

  fraction.same_ratio(a.top(), a.bottom(), b.top(), b.bottom())
  a.numerator.equals_by_value(b.numerator)
  a.denominator.equals_by_value(b.denominator)
}

pub proof fn value_is_zero(number: Rational) {
  claim (number.value() == whole(0)) == (number.top() == 0)
}

proof fn value_of_sum(sum: Rational, a: Rational, b: Rational) {
  require sum.is_sum(a, b)
  claim sum.value() == a.value().plus(b.value())

  fraction.sum_of_ratios(a.top(), a.bottom(), b.top(), b.bottom())
  fraction.same_ratio(
    sum.top(),
    sum.bottom(),
    a.top() * b.bottom() + b.top() * a.bottom(),
    a.bottom() * b.bottom(),
  )
}

proof fn value_of_product(product: Rational, a: Rational, b: Rational) {
  require product.is_ratio(a.top() * b.top(), a.bottom() * b.bottom())
  claim product.value() == a.value().times(b.value())

  fraction.product_of_ratios(a.top(), a.bottom(), b.top(), b.bottom())
  fraction.same_ratio(product.top(), product.bottom(), a.top() * b.top(), a.bottom() * b.bottom())
}
