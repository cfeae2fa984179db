// Exact fractions of any size, which are the coefficients of every expression.

import big { Integer }
import ./gcd
import ./spec/fraction { Fraction, whole }

part proofs/rational

// It's always in lowest terms, so `==` compares values.
pub type Rational { pub readonly numerator: Integer, pub readonly denominator: Integer }
  claim @denominator.value() > 0
  claim gcd.gcd(@numerator.value(), @denominator.value()) == 1

Rational is Equal

pub Rational is Shown {
  fn text(self) -> Text {
    if @is_whole() { "{@numerator}" } else { "{@numerator}/{@denominator}" }
  }
}

// The number, for claims that go on to work with it.
internal spec fn Rational.value(self) -> Fraction {
  opaque
  fraction.ratio(@top(), @bottom())
}

// Whether this number is `top / bottom`.
pub spec fn Rational.is_ratio(self, top: Int, bottom: Int) -> Bool {
  @top() * bottom == top * @bottom()
}

// Whether this number is `a + b`.
pub spec fn Rational.is_sum(self, a: Rational, b: Rational) -> Bool {
  @is_ratio(a.top() * b.bottom() + b.top() * a.bottom(), a.bottom() * b.bottom())
}

pub spec fn Rational.top(self) -> Int { @numerator.value() }
pub spec fn Rational.bottom(self) -> Int { @denominator.value() }

pub fn Rational.from_int(number: Int) -> Rational {
  claim result.top() == number and result.bottom() == 1
  claim result.value() == whole(number)

  Rational.from_integer(Integer.from_int(number))
}

pub fn Rational.from_integer(take number: Integer) -> Rational {
  claim result.top() == (old number).value() and result.bottom() == 1

  Rational { numerator: number, denominator: Integer.from_int(1) }
}

// Returns none if the denominator is 0.
pub fn Rational.fraction(numerator: Int, denominator: Int) -> Rational? {
  claim (result is none) == (denominator == 0)
  claim if result is some(number) { number.is_ratio(numerator, denominator) }

  Rational.from_int(numerator).div(Rational.from_int(denominator))
}

pub fn Rational.is_zero(self) -> Bool {
  claim result == (@top() == 0)
  claim result == (@value() == whole(0))

  @numerator.is_zero()
}

pub fn Rational.is_one(self) -> Bool {
  claim result == (@top() == 1 and @bottom() == 1)
  claim if result { @value() == whole(1) }

  @is_whole() and @numerator.to_int() == 1
}

pub fn Rational.is_whole(self) -> Bool {
  claim result == (@bottom() == 1)

  @denominator.to_int() == 1
}

pub fn Rational.is_negative(self) -> Bool { @numerator.negative }

pub fn Rational.neg(self) -> Rational {
  claim result.top() == -@top() and result.bottom() == @bottom()
  claim result.value() == whole(-1).times(@value()) by {
    fraction.product_of_ratios(-1, 1, @top(), @bottom())
  }

  proof gcd.signs_are_ignored(@top(), @bottom())
  Rational { numerator: @numerator.neg(), denominator: @denominator }
}

pub fn Rational.add(self, other: Rational) -> Rational {
  claim result.is_sum(self, other)
  claim result.value() == @value().plus(other.value()) by { value_of_sum(result, self, other) }

  if @is_whole() and other.is_whole() {
    return Rational.from_integer(@numerator.add(other.numerator))
  }

  if have_short_denominators(self, other) {
    crossed = @numerator.mul(other.denominator).add(other.numerator.mul(@denominator))
    return in_lowest_terms(crossed, @denominator.mul(other.denominator))
  }

  // Only what the denominators share can cancel, and a gcd with that is quicker than one with both.
  (common, own, others) = gcd.cancel(copy @denominator, other.denominator)
  top = @numerator.mul(others).add(other.numerator.mul(own))
  spec common_value = common.value()
  cancelled = in_lowest_terms(top, common)
  proof gcd.sum_is_in_lowest_terms(
    @top(),
    other.top(),
    common_value,
    own.value(),
    others.value(),
    cancelled.top(),
    cancelled.bottom(),
  )
  Rational {
    numerator: cancelled.numerator,
    denominator: cancelled.denominator.mul(own).mul(others),
  }
}

pub fn Rational.sub(self, other: Rational) -> Rational {
  claim result.is_sum(self, other.neg())

  @add(other.neg())
}

pub fn Rational.mul(self, other: Rational) -> Rational {
  claim result.is_ratio(@top() * other.top(), @bottom() * other.bottom())
  claim result.value() == @value().times(other.value()) by { value_of_product(result, self, other) }

  if have_short_denominators(self, other) {
    return in_lowest_terms(@numerator.mul(other.numerator), @denominator.mul(other.denominator))
  }

  // Cancelling crosswise first keeps the gcds small.
  a = in_lowest_terms(copy @numerator, other.denominator)
  b = in_lowest_terms(other.numerator, copy @denominator)
  proof gcd.product_is_in_lowest_terms(
    @top(),
    @bottom(),
    other.top(),
    other.bottom(),
    a.top(),
    a.bottom(),
    b.top(),
    b.bottom(),
  )
  Rational {
    numerator: a.numerator.mul(b.numerator),
    denominator: a.denominator.mul(b.denominator),
  }
}

// Returns none if the divisor is 0.
pub fn Rational.div(self, divisor: Rational) -> Rational? {
  claim (result is none) == (divisor.top() == 0)
  claim if result is some(quotient) {
    quotient.is_ratio(@top() * divisor.bottom(), @bottom() * divisor.top())
  }

  if divisor.is_zero() { return none }
  top = @numerator.mul(divisor.denominator)
  bottom = @denominator.mul(divisor.numerator)
  if bottom.negative {
    in_lowest_terms(top.neg(), bottom.neg())
  } else {
    in_lowest_terms(top, bottom)
  }
}

// Anything to the power 0 is 1.
pub fn Rational.pow(self, exponent: Size) -> Rational {
  claim result.top() == big.power(@top(), exponent)
  claim result.bottom() == big.power(@bottom(), exponent)
  claim result.value() == @value().power(exponent) by {
    fraction.power_of_ratio(@top(), @bottom(), exponent)
  }

  proof gcd.powers_stay_coprime(@top(), @bottom(), exponent)
  Rational { numerator: @numerator.pow(exponent), denominator: @denominator.pow(exponent) }
}

// A gcd with one machine word is quick, so then it's best to multiply out and cancel once.
fn have_short_denominators(a: Rational, b: Rational) -> Bool {
  a.denominator.magnitude.bit_length() + b.denominator.magnitude.bit_length() < 64
}

fn in_lowest_terms(take top: Integer, take bottom: Integer) -> Rational {
  proved require bottom.value() > 0
  claim result.is_ratio((old top).value(), (old bottom).value())

  if bottom.to_int() == 1 { return Rational { numerator: top, denominator: bottom } }
  (_, numerator, denominator) = gcd.cancel(top, bottom)
  Rational { numerator, denominator }
}
