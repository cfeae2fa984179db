// How a sum's terms are collected as a number goes into them.

part of sum

proof fn collected_one_more<P: Product>(
  sum: Sum<P>,
  start: Sum<P>,
  substitution: Substitution,
  pieces: [Piece],
  at: Int,
  rest: P,
) {
  require 0 <= at < pieces.size, start.is_collected(substitution.applied(pieces[..at]))
  require rest.letters() == rest_of(pieces[at].word, substitution.operator)
  require every other: P { (other.letters() == rest.letters()) == (other == rest) }
  require sum.is_one_term_more(
    start,
    pieces[at].coefficient.times(substitution.factor(pieces[at].word)),
    rest,
  )
  claim sum.is_collected(substitution.applied(pieces[..at + 1]))

  prove every product: P {
    sum.amount(product) == collected(substitution.applied(pieces[..at + 1]), product.letters())
  } by {
    one_more_applied(substitution, pieces, at, product.letters())
  }
}
