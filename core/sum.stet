// Sums of terms, each a coefficient times a product. Multiplying them is left to an Arithmetic.

import ./product { Operator, Product }
import ./rational { Rational }
import ./spec/fraction { Fraction, whole }
import ./spec/maps { is_left }
import ./spec/pieces { Piece, collected }
import ./spec/substitution { Substitution, one_more_applied, rest_of }

part proofs/sum

// With no terms, it's the number 0.
pub type Sum<P: Key + Copy + Owned> { pub readonly terms: Map<P, Rational> }
  // Terms that cancel are gone, so `==` compares values.
  claim every _, coefficient in @terms { coefficient.top() != 0 }

// A product's coefficient, which is 0 if it isn't there.
pub spec fn Sum.amount(self, product: P) -> Fraction {
  if @terms.get(product) is some(coefficient) { coefficient.value() } else { whole(0) }
}

// Whether this is `start + factor*other`.
pub spec fn Sum.is_combination(self, start: Sum<P>, factor: Fraction, other: Sum<P>) -> Bool {
  every product: P {
    @amount(product) == start.amount(product).plus(factor.times(other.amount(product)))
  }
}

// Whether each product here is in one of the two others.
pub spec fn Sum.is_within(self, first: Sum<P>, second: Sum<P>) -> Bool {
  every product, _ in @terms { first.terms.has(product) or second.terms.has(product) }
}

// Whether this is `start + coefficient*product`.
pub spec fn Sum.is_one_term_more(self, start: Sum<P>, coefficient: Fraction, product: P) -> Bool {
  every each: P {
    @amount(each)
      == if each == product { start.amount(each).plus(coefficient) } else { start.amount(each) }
  }
}

pub fn Sum.zero() -> Sum<P> { Sum { terms: Map() } }

pub fn Sum.term(take coefficient: Rational, product: P) -> Sum<P> {
  claim every each: P {
    result.amount(each) == if each == product { coefficient.value() } else { whole(0) }
  }

  claim if not coefficient.is_zero() {
    result.terms.size == 1 and result.terms.get(product) == coefficient
  }

  var sum = Sum<P>.zero()
  sum.add_term(coefficient, product)
  sum
}

pub fn Sum.constant<P: Product>(take number: Rational) -> Sum<P> { Sum.term(number, P.one()) }

// One operator by itself.
pub fn Sum.of<P: Product>(operator: Operator) -> Sum<P> {
  Sum.term(Rational.from_int(1), P.of(operator))
}

// Returns none if any term has an operator.
pub fn Sum.to_constant<P: Product>(self) -> Rational? {
  if @terms.any((product, _) => product != P.one()) { none } else { @coefficient(P.one()) }
}

pub fn Sum.is_zero(self) -> Bool {
  claim result == every product: P { @amount(product) == whole(0) } by {
    if @terms.entry_list().first() is some(first) { rational.value_is_zero(first.value) }
  }

  @terms.is_empty()
}

// Returns 0 for a product that isn't there.
pub fn Sum.coefficient(self, product: P) -> Rational {
  claim result.value() == @amount(product)

  @terms.get(product) else Rational.from_int(0)
}

pub fn Sum.add_term(edit self, take coefficient: Rational, product: P) {
  // The product's coefficient grows by exactly that much, and no other changes.
  claim @is_one_term_more(old self, coefficient.value(), product)
  claim every other: P {
    other == product or identical(@terms.get(other), (old @terms).get(other))
  }

  total = if @terms.get(product) is some(present) { present.add(coefficient) } else { coefficient }
  if total.is_zero() { @terms.swap_remove(product) } else { @terms[product] = total }
}

// Whether this is `start + factor*other`, but for the terms of `other` that are still in `rest`.
spec fn Sum.is_partly_combined(
  self,
  start: Sum<P>,
  factor: Fraction,
  other: Sum<P>,
  rest: SpecMap<P, Rational>,
) -> Bool {
  every product: P {
    @amount(product) == start.amount(product)
      .plus(if rest.has(product) { whole(0) } else { factor.times(other.amount(product)) })
  }
}

pub fn Sum.add(edit self, other: Sum<P>) {
  claim @is_combination(old self, whole(1), other), @is_within(old self, other)

  for product, coefficient in other.terms {
    invariant @is_partly_combined(old self, whole(1), other, _rest)

    @add_term(coefficient, product)
  }
}

// Adds `factor` times another sum.
pub fn Sum.add_multiple(edit self, factor: Rational, other: Sum<P>) {
  claim @is_combination(old self, factor.value(), other), @is_within(old self, other)

  if factor.is_one() { return @add(other) }
  for product, coefficient in other.terms {
    invariant @is_partly_combined(old self, factor.value(), other, _rest)

    @add_term(factor.mul(coefficient), product)
  }
}

pub fn Sum.subtract(edit self, other: Sum<P>) {
  claim @is_combination(old self, whole(-1), other), @is_within(old self, other)

  for product, coefficient in other.terms {
    invariant @is_partly_combined(old self, whole(-1), other, _rest)

    @add_term(coefficient.neg(), product)
  }
}

pub fn Sum.scaled(self, factor: Rational) -> Sum<P> {
  claim every product: P {
    result.amount(product) == factor.value().times(@amount(product))
  }

  var scaled = Sum<P>.zero()
  scaled.add_multiple(factor, self)
  scaled
}

// The terms, written out.
pub spec fn Sum.written<P: Product>(self) -> [Piece] {
  opaque

  claim result.size == @terms.size

  @terms.entry_list()
    .map(entry => Piece { coefficient: entry.value.value(), word: entry.key.letters() })
}

// Whether this is what a written sum collects to.
pub spec fn Sum.is_collected<P: Product>(self, pieces: [Piece]) -> Bool {
  every product: P { @amount(product) == collected(pieces, product.letters()) }
    and every piece in pieces {
      any product: P { product.letters() == piece.word }
    }
}

// Whether this is `start` with the number written in, and like terms collected.
pub spec fn Sum.is_substituted<P: Product>(
  self,
  start: Sum<P>,
  substitution: Substitution,
) -> Bool {
  @is_collected(substitution.applied(start.written()))
}

// Puts a number in place of an operator, and renumbers the others.
pub fn Sum.with_number<P: Product>(self, operator: Operator, number: Rational) -> Sum<P> {
  spec substitution = Substitution { operator, number: number.value() }
  claim result.is_substituted(self, substitution)

  var total = Sum<P>.zero()
  spec var done = 0
  for product, coefficient in @terms {
    invariant is_left(_rest, @terms, done)

    // `total` is the terms that are done, with the number written in.
    invariant total.is_collected(substitution.applied(@written()[..done]))

    (rest, exponent) = product.without(operator)
    spec was = total
    total.add_term(coefficient.mul(number.pow(exponent)), rest)
    prove @written()[done] == Piece { coefficient: coefficient.value(), word: product.letters() }
    proof collected_one_more(total, was, substitution, @written(), done, rest)
    spec done += 1
  }

  total
}
