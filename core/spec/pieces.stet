// Sums as they're written on paper, for claims: a list of products in any order, with like terms
// not yet collected.

import ../product { Operator }
import ./fraction {
  Fraction, plus_associates, times_associates, times_commutes, times_distributes, whole,
}

part proofs/pieces

pub spec data Piece { coefficient: Fraction, word: List<Operator> }

// One product, of any length, for an `every` to go over.
pub spec data Letters { word: List<Operator> }

// An operator's power, written out.
pub spec fn repeated(operator: Operator, count: Int) -> [Operator] {
  opaque

  claim result.size == max(count, 0)
  claim every each in result { each == operator }

  if count <= 0 { [] } else { repeated(operator, count - 1) + [operator] }
}

// The most operators that any piece has.
pub spec fn degree(pieces: [Piece]) -> Int {
  opaque

  claim every piece in pieces { piece.word.size <= result }
  claim result == 0 or any piece in pieces { piece.word.size == result }
  claim result >= 0

  last = pieces.last() else return 0
  max(degree(pieces[..pieces.size - 1]), last.word.size)
}

// What the sum comes to if each product is worth `f` of it.
pub spec fn total(pieces: [Piece], f: fn([Operator]) -> Fraction) -> Fraction {
  last = pieces.last() else return whole(0)
  total(pieces[..pieces.size - 1], f).plus(last.coefficient.times(f(last.word)))
}

// A product's coefficient, once like terms are collected.
pub spec fn collected(pieces: [Piece], target: [Operator]) -> Fraction {
  total(pieces, word => if word == target { whole(1) } else { whole(0) })
}

pub spec fn scaled(factor: Fraction, pieces: [Piece]) -> [Piece] {
  pieces.map(piece => Piece { coefficient: factor.times(piece.coefficient), word: piece.word })
}

// Puts a sum in place of each product.
pub spec fn substituted(pieces: [Piece], g: fn([Operator]) -> [Piece]) -> [Piece] {
  pieces.flat_map(piece => scaled(piece.coefficient, g(piece.word)))
}
