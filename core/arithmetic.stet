// Powers and commutators, for any way of multiplying sums.

import ./product { Product }
import ./rational { Rational }
import ./side { Side }
import ./sum { Sum }

// A way to multiply sums of one kind of product: by an algebra's rules, or just as they're written.
pub trait Arithmetic {
  type Product: Product
  type Failure

  times(edit self, left: Sum<Self.Product>, right: Sum<Self.Product>) -> Sum<Self.Product>
    fails Self.Failure

  // Where a power takes each new factor.
  side_for(self, _base: Sum<Self.Product>, _exponent: Size) -> Side { :left }
}

// Anything to the power 0 is 1.
pub fn Arithmetic.power(edit self, base: Sum<Self.Product>, exponent: Size) -> Sum<Self.Product>
    fails Self.Failure {
  var total = Sum<Self.Product>.constant(Rational.from_int(1))
  var factor = copy base
  var remaining = exponent

  // Squaring only pays for a single term. The powers of a longer sum have so many terms that
  // multiplying two of them costs more than taking one short factor at a time.
  while remaining > 0 and factor.terms.size <= 1 {
    decreases remaining

    if remaining % 2 == 0 {
      factor = @times(factor, factor)
      remaining /= 2
    } else {
      total = @times(factor, total)
      remaining -= 1
    }
  }

  if remaining == 0 { return total }
  side = @side_for(base, exponent)
  for _ in 0..remaining {
    total = match side {
      :left => @times(factor, total)
      :right => @times(total, factor)
    }
  }

  total
}

// Returns a*b - b*a.
pub fn Arithmetic.commutator(
  edit self,
  a: Sum<Self.Product>,
  b: Sum<Self.Product>,
) -> Sum<Self.Product> fails Self.Failure {
  var difference = @times(a, b)
  difference.subtract(@times(b, a))
  difference
}
