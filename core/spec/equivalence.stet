// When two written sums have the same standard form, and how long their terms are, for claims.

import ../monomial { Monomial, pieces_of }
import ../product { Operator }
import ../rational
import ../rules { Rules }
import ../sum { Sum }
import ./fraction { Fraction, whole }
import ./pieces {
  Letters, Piece, collected, degree, repeated, same_worths, substituted, total, total_of_join,
  total_of_substituted,
}
import ./rank { highest_of_its_length, lower_is_no_longer, rank }
import ./reordering { reordered, share, share_within, total_is_share }
import ./square_free { are_reduced }

part proofs/equivalence

// One way to look at a sum: put a product on its left, reorder it, and read one coefficient.
pub spec data View { before: List<Operator>, target: List<Operator> }

pub spec fn seen(rules: Rules, view: View, pieces: [Piece]) -> Fraction {
  opaque
  share_within(rules, view.before, pieces, [], view.target)
}

// Whether two sums reorder alike, whatever is put on their left.
pub spec fn is_equivalent(rules: Rules, a: [Piece], b: [Piece]) -> Bool {
  every view: View { seen(rules, view, a) == seen(rules, view, b) }
}

// Whether a sum of monomials is the standard form of a written sum, provided that it's reduced.
pub spec fn stands_for(rules: Rules, sum: Sum<Monomial>, pieces: [Piece]) -> Bool {
  is_equivalent(rules, pieces_of(sum), pieces)
}

pub spec fn ranks_at_most(pieces: [Piece], limit: Int) -> Bool {
  every piece in pieces { rank(piece.word) <= limit }
}

pub spec fn single(coefficient: Fraction, word: [Operator]) -> [Piece] {
  [Piece { coefficient, word }]
}

// Returns before*(pieces)*after, multiplied out.
pub spec fn surrounded(before: [Operator], pieces: [Piece], after: [Operator]) -> [Piece] {
  opaque

  claim result.size == pieces.size

  pieces.map(piece => Piece { coefficient: piece.coefficient, word: before + piece.word + after })
}

// Returns (left)*(right), multiplied out with no swaps.
pub spec fn multiplied_out(left: [Piece], right: [Piece]) -> [Piece] {
  opaque
  substituted(left, word => surrounded(word, right, []))
}

pub spec fn degree_of(sum: Sum<Monomial>) -> Int { degree(pieces_of(sum)) }

// Whether a product of this many operators could have an exponent that's too large.
pub spec fn is_too_long(count: Int) -> Bool { count > 1 << 56 }

// Returns operator^exponent * sum, multiplied out.
pub spec fn power_of(operator: Operator, exponent: Int, sum: Sum<Monomial>) -> [Piece] {
  surrounded(repeated(operator, exponent), pieces_of(sum), [])
}

// Whether `sum` is `start + coefficient*word`.
pub spec fn has_gained(
  rules: Rules,
  sum: Sum<Monomial>,
  start: Sum<Monomial>,
  coefficient: Fraction,
  word: [Operator],
) -> Bool {
  opaque
  every view: View {
    seen(rules, view, pieces_of(sum))
      == seen(rules, view, pieces_of(start)).plus(seen(rules, view, single(coefficient, word)))
  }
}
