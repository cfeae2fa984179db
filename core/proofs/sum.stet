// When two sums are equal, and how a sum's terms are collected as a number goes into them.

part of sum

// `==` is true of two sums exactly when each product has the same coefficient in both.
pub proof fn equal_by_amounts<P: Key + Copy + Owned>(a: Sum<P>, b: Sum<P>) {
  claim (a == b) == every product: P { a.amount(product) == b.amount(product) }

  prove every product: P {
    (a.amount(product) == b.amount(product)) == (a.terms.get(product) == b.terms.get(product))
  } by {
    if a.terms.get(product) is some(x) { rational.value_is_zero(x) }
    if a.terms.get(product) is some(x) and b.terms.get(product) is some(y) {
      rational.equal_by_value(x, y)
    }
  }
}

proof fn collected_one_more<P: Product>(
  sum: Sum<P>,
  start: Sum<P>,
  substitution: Substitution,
  pieces: [Piece],
  at: Int,
  rest: P,
) {
  require 0 <= at < pieces.size, start.is_collected(substitution.applied(pieces[..at]))
  require rest.letters() == rest_of(pieces[at].word, substitution.operator)
  require every other: P { (other.letters() == rest.letters()) == (other == rest) }
  require sum.is_one_term_more(
    start,
    pieces[at].coefficient.times(substitution.factor(pieces[at].word)),
    rest,
  )
  claim sum.is_collected(substitution.applied(pieces[..at + 1]))

  prove every product: P {
    sum.amount(product) == collected(substitution.applied(pieces[..at + 1]), product.letters())
  } by {
    one_more_applied(substitution, pieces, at, product.letters())
  }
}
