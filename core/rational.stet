// Exact fractions of any size, which are the coefficients of every expression.

import big { Integer }

// It's always in lowest terms, so `==` compares values.
pub type Rational { pub readonly numerator: Integer, pub readonly denominator: Integer }
  claim @denominator.value() > 0

Rational is Equal

pub Rational is Shown {
  fn text(self) -> Text {
    if @is_whole() { "{@numerator}" } else { "{@numerator}/{@denominator}" }
  }
}

// Whether this number is `top / bottom`.
pub spec fn Rational.is_ratio(self, top: Int, bottom: Int) -> Bool {
  @top() * bottom == top * @bottom()
}

// Whether this number is `a + b`.
pub spec fn Rational.is_sum(self, a: Rational, b: Rational) -> Bool {
  @is_ratio(a.top() * b.bottom() + b.top() * a.bottom(), a.bottom() * b.bottom())
}

pub spec fn Rational.top(self) -> Int { @numerator.value() }
pub spec fn Rational.bottom(self) -> Int { @denominator.value() }

pub fn Rational.from_int(number: Int) -> Rational {
  claim result.top() == number and result.bottom() == 1

  Rational.from_integer(Integer.from_int(number))
}

pub fn Rational.from_integer(take number: Integer) -> Rational {
  claim result.top() == (old number).value() and result.bottom() == 1

  Rational { numerator: number, denominator: Integer.from_int(1) }
}

// Returns none if the denominator is 0.
pub fn Rational.fraction(numerator: Int, denominator: Int) -> Rational? {
  claim (result is none) == (denominator == 0)
  claim if result is some(fraction) { fraction.is_ratio(numerator, denominator) }

  Rational.from_int(numerator).div(Rational.from_int(denominator))
}

pub fn Rational.is_zero(self) -> Bool {
  claim result == (@top() == 0)

  @numerator.is_zero()
}

pub fn Rational.is_one(self) -> Bool {
  claim result == (@top() == 1 and @bottom() == 1)

  @is_whole() and @numerator.to_int() == 1
}

pub fn Rational.is_whole(self) -> Bool {
  claim result == (@bottom() == 1)

  @denominator.to_int() == 1
}

pub fn Rational.is_negative(self) -> Bool { @numerator.negative }

pub fn Rational.neg(self) -> Rational {
  claim result.top() == -@top() and result.bottom() == @bottom()

  Rational { numerator: @numerator.neg(), denominator: @denominator }
}

pub fn Rational.add(self, other: Rational) -> Rational {
  claim result.is_sum(self, other)

  if @is_whole() and other.is_whole() {
    return Rational.from_integer(@numerator.add(other.numerator))
  }

  top = @numerator.mul(other.denominator).add(other.numerator.mul(@denominator))
  in_lowest_terms(top, @denominator.mul(other.denominator))
}

pub fn Rational.sub(self, other: Rational) -> Rational {
  claim result.is_sum(self, other.neg())

  @add(other.neg())
}

pub fn Rational.mul(self, other: Rational) -> Rational {
  claim result.is_ratio(@top() * other.top(), @bottom() * other.bottom())

  in_lowest_terms(@numerator.mul(other.numerator), @denominator.mul(other.denominator))
}

// Returns none if the divisor is 0.
pub fn Rational.div(self, divisor: Rational) -> Rational? {
  claim (result is none) == (divisor.top() == 0)
  claim if result is some(quotient) {
    quotient.is_ratio(@top() * divisor.bottom(), @bottom() * divisor.top())
  }

  if divisor.is_zero() { return none }
  top = @numerator.mul(divisor.denominator)
  bottom = @denominator.mul(divisor.numerator)
  if bottom.negative {
    in_lowest_terms(top.neg(), bottom.neg())
  } else {
    in_lowest_terms(top, bottom)
  }
}

// Anything to the power 0 is 1.
pub fn Rational.pow(self, exponent: Size) -> Rational {
  claim result.top() == big.power(@top(), exponent)
  claim result.bottom() == big.power(@bottom(), exponent)

  Rational { numerator: @numerator.pow(exponent), denominator: @denominator.pow(exponent) }
}

fn in_lowest_terms(take top: Integer, take bottom: Integer) -> Rational {
  proved require bottom.value() > 0
  claim result.is_ratio((old top).value(), (old bottom).value())

  if bottom.to_int() == 1 { return Rational { numerator: top, denominator: bottom } }
  common = top.magnitude.gcd(bottom.magnitude).to_integer()
  Rational { numerator: divide_exactly(top, common), denominator: divide_exactly(bottom, common) }
}

// The library's gcd isn't proved, so this checks that what it found is a divisor.
fn divide_exactly(number: Integer, divisor: Integer) -> Integer {
  claim result.value() * divisor.value() == number.value() and divisor.value() != 0

  division = number.div_rem_truncated(divisor) else panic("a common divisor isn't 0")
  if not division.remainder.is_zero() { panic("a common divisor leaves no remainder") }
  division.quotient
}
