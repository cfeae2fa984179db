// Sums of terms, each a coefficient times a product. The caller says how products multiply.

import ./product { Operator, Product }
import ./rational { Rational }

// With no terms, it's the number 0.
pub type Sum<P: Key + Copy + Owned> { pub readonly terms: Map<P, Rational> }
  // Terms that cancel are gone, so `==` compares values.
  claim every _, coefficient in @terms { coefficient.top() != 0 }

pub type Multiply<P: Product, E> = fn(Sum<P>, Sum<P>) -> Sum<P> fails E

pub fn Sum.zero() -> Sum<P> { Sum { terms: Map() } }

pub fn Sum.term(take coefficient: Rational, product: P) -> Sum<P> {
  var sum = Sum<P>.zero()
  sum.add_term(coefficient, product)
  sum
}

pub fn Sum.constant<P: Product>(take number: Rational) -> Sum<P> { Sum.term(number, P.one()) }

// One operator by itself.
pub fn Sum.of<P: Product>(operator: Operator) -> Sum<P> {
  Sum.term(Rational.from_int(1), P.of(operator))
}

// Returns none if any term has an operator.
pub fn Sum.to_constant<P: Product>(self) -> Rational? {
  if @terms.any((product, _) => product != P.one()) { none } else { @coefficient(P.one()) }
}

pub fn Sum.is_zero(self) -> Bool { @terms.is_empty() }

// Returns 0 for a product that isn't there.
pub fn Sum.coefficient(self, product: P) -> Rational {
  @terms.get(product) else Rational.from_int(0)
}

pub fn Sum.add_term(edit self, take coefficient: Rational, product: P) {
  // The product's coefficient grows by exactly that much, and no other changes.
  claim @coefficient(product).is_sum((old self).coefficient(product), old coefficient)
  claim every other: P {
    other == product or @terms.get(other) == (old @terms).get(other)
  }

  total = if @terms.get(product) is some(present) { present.add(coefficient) } else { coefficient }
  spec was = @coefficient(product)
  prove total.is_sum(was, old coefficient)
  prove if total.top() == 0 {
    was.top() * (old coefficient).bottom() + (old coefficient).top() * was.bottom() == 0
  }

  if total.is_zero() { @terms.swap_remove(product) } else { @terms[product] = total }
}

pub fn Sum.add(edit self, other: Sum<P>) {
  claim every product: P {
    @coefficient(product).is_sum((old self).coefficient(product), other.coefficient(product))
  }

  for product, coefficient in other.terms {
    invariant every each: P {
      if _rest.has(each) or not other.terms.has(each) {
        @terms.get(each) == (old @terms).get(each)
      } else {
        @coefficient(each).is_sum((old self).coefficient(each), other.coefficient(each))
      }
    }

    @add_term(coefficient, product)
  }
}

// Adds `factor` times another sum.
pub fn Sum.add_multiple(edit self, factor: Rational, other: Sum<P>) {
  if factor.is_one() { return @add(other) }
  for product, coefficient in other.terms { @add_term(factor.mul(coefficient), product) }
}

pub fn Sum.subtract(edit self, other: Sum<P>) {
  for product, coefficient in other.terms { @add_term(coefficient.neg(), product) }
}

pub fn Sum.scaled(self, factor: Rational) -> Sum<P> {
  var scaled = Sum<P>.zero()
  scaled.add_multiple(factor, self)
  scaled
}

// Anything to the power 0 is 1.
pub fn power<P: Product, E>(base: Sum<P>, exponent: Size, multiply: Multiply<P, E>) -> Sum<P>
    fails E {
  var total = Sum<P>.constant(Rational.from_int(1)), factor = copy base, left = exponent
  while left > 0 {
    decreases left

    // Squaring only pays for a single term. The powers of a longer sum have so many terms that
    // multiplying two of them costs more than taking one short factor at a time.
    if left % 2 == 0 and factor.terms.size <= 1 {
      factor = multiply(factor, factor)
      left /= 2
    } else {
      total = multiply(factor, total)
      left -= 1
    }
  }

  total
}

// Returns a*b - b*a.
pub fn commutator<P: Product, E>(a: Sum<P>, b: Sum<P>, multiply: Multiply<P, E>) -> Sum<P> fails E {
  var difference = multiply(a, b)
  difference.subtract(multiply(b, a))
  difference
}
