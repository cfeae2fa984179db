// How totals of pieces add, scale and regroup.

part of pieces

pub proof fn total_of_one(piece: Piece, f: fn([Operator]) -> Fraction) {
  claim total([piece], f) == piece.coefficient.times(f(piece.word))
}

pub proof fn total_of_join(a: [Piece], b: [Piece], f: fn([Operator]) -> Fraction) {
  decreases b.size
  claim total(a + b, f) == total(a, f).plus(total(b, f))

  if b.last() is some(last) {
    spec rest = b[..b.size - 1]
    total_of_join(a, rest, f)
    plus_associates(total(a, f), total(rest, f), last.coefficient.times(f(last.word)))
  }
}

pub proof fn total_of_scaled(factor: Fraction, pieces: [Piece], f: fn([Operator]) -> Fraction) {
  decreases pieces.size
  claim total(scaled(factor, pieces), f) == factor.times(total(pieces, f))

  if pieces.last() is some(last) {
    spec rest = pieces[..pieces.size - 1]
    total_of_scaled(factor, rest, f)
    prove scaled(factor, pieces)[..rest.size] == scaled(factor, rest)
    times_associates(factor, last.coefficient, f(last.word))
    times_distributes(factor, total(rest, f), last.coefficient.times(f(last.word)))
  }
}

pub proof fn total_of_substituted(
  pieces: [Piece],
  g: fn([Operator]) -> [Piece],
  f: fn([Operator]) -> Fraction,
) {
  decreases pieces.size
  claim total(substituted(pieces, g), f) == total(pieces, word => total(g(word), f))

  if pieces.last() is some(last) {
    spec rest = pieces[..pieces.size - 1]
    spec ending = scaled(last.coefficient, g(last.word))
    total_of_substituted(rest, g, f)
    total_of_join(substituted(rest, g), ending, f)
    total_of_scaled(last.coefficient, g(last.word), f)
  }
}

pub proof fn collected_in_substituted(
  pieces: [Piece],
  g: fn([Operator]) -> [Piece],
  target: [Operator],
) {
  claim collected(substituted(pieces, g), target)
    == total(pieces, word => collected(g(word), target))

  total_of_substituted(pieces, g, word => if word == target { whole(1) } else { whole(0) })
}

pub proof fn holds_when_substituted(
  pieces: [Piece],
  g: fn([Operator]) -> [Piece],
  holds: fn([Operator]) -> Bool,
) {
  require every piece in pieces {
    every inner in g(piece.word) { holds(inner.word) }
  }

  decreases pieces.size
  claim every piece in substituted(pieces, g) { holds(piece.word) }

  if pieces.last() is some(last) {
    spec rest = pieces[..pieces.size - 1]
    holds_when_substituted(rest, g, holds)
  }
}

pub proof fn same_worths(
  pieces: [Piece],
  f: fn([Operator]) -> Fraction,
  g: fn([Operator]) -> Fraction,
) {
  require every piece in pieces { f(piece.word) == g(piece.word) }
  decreases pieces.size
  claim total(pieces, f) == total(pieces, g)

  if pieces.size > 0 { same_worths(pieces[..pieces.size - 1], f, g) }
}

pub proof fn same_piece_by_piece(a: [Piece], b: [Piece], f: fn([Operator]) -> Fraction) {
  require a.size == b.size
  require every at in 0..a.size {
    a[at].coefficient == b[at].coefficient and f(a[at].word) == f(b[at].word)
  }

  decreases a.size
  claim total(a, f) == total(b, f)

  if a.size > 0 { same_piece_by_piece(a[..a.size - 1], b[..b.size - 1], f) }
}

// (a + k*b) + (c + k*d) is (a + c) + k*(b + d).
pub proof fn combinations_add(a: Fraction, b: Fraction, c: Fraction, d: Fraction, k: Fraction) {
  claim a.plus(k.times(b)).plus(c.plus(k.times(d))) == a.plus(c).plus(k.times(b.plus(d)))

  times_distributes(k, b, d)
  plus_associates(k.times(b), c, k.times(d))
  plus_associates(c, k.times(b), k.times(d))
}

// c*(a + k*b) is c*a + k*(c*b).
pub proof fn combination_scales(c: Fraction, a: Fraction, b: Fraction, k: Fraction) {
  claim c.times(a.plus(k.times(b))) == c.times(a).plus(k.times(c.times(b)))

  times_distributes(c, a, k.times(b))
  times_associates(c, k, b)
  times_commutes(c, k)
}

pub proof fn combined_worths(
  pieces: [Piece],
  h: fn([Operator]) -> Fraction,
  f: fn([Operator]) -> Fraction,
  factor: Fraction,
  g: fn([Operator]) -> Fraction,
) {
  require every piece in pieces {
    h(piece.word) == f(piece.word).plus(factor.times(g(piece.word)))
  }

  decreases pieces.size
  claim total(pieces, h) == total(pieces, f).plus(factor.times(total(pieces, g)))

  if pieces.last() is some(last) {
    spec rest = pieces[..pieces.size - 1]
    spec c = last.coefficient
    combined_worths(rest, h, f, factor, g)
    combination_scales(c, f(last.word), g(last.word), factor)
    combinations_add(
      total(rest, f),
      total(rest, g),
      c.times(f(last.word)),
      c.times(g(last.word)),
      factor,
    )
  }
}

pub proof fn worthless(pieces: [Piece], f: fn([Operator]) -> Fraction) {
  require every piece in pieces { f(piece.word) == whole(0) }
  decreases pieces.size
  claim total(pieces, f) == whole(0)

  if pieces.size > 0 { worthless(pieces[..pieces.size - 1], f) }
}

// A sum over two lists can be taken in either order.
pub proof fn totals_commute(a: [Piece], b: [Piece], f: fn([Operator], [Operator]) -> Fraction) {
  decreases a.size
  claim total(a, x => total(b, y => f(x, y))) == total(b, y => total(a, x => f(x, y)))

  if a.last() is some(last) {
    spec rest = a[..a.size - 1]
    totals_commute(rest, b, f)
    combined_worths(
      b,
      y => total(a, x => f(x, y)),
      y => total(rest, x => f(x, y)),
      last.coefficient,
      y => f(last.word, y),
    )
  } else {
    worthless(b, y => total(a, x => f(x, y)))
  }
}

// Leaves out the pieces that have this product.
spec fn others(pieces: [Piece], word: [Operator]) -> [Piece] {
  claim result.size <= pieces.size
  claim if pieces.last() is some(last) and last.word == word { result.size < pieces.size }

  last = pieces.last() else return []
  rest = others(pieces[..pieces.size - 1], word)
  if last.word == word { rest } else { rest + [last] }
}

proof fn collect_one(pieces: [Piece], word: [Operator], f: fn([Operator]) -> Fraction) {
  decreases pieces.size
  claim total(pieces, f)
    == total(others(pieces, word), f).plus(collected(pieces, word).times(f(word)))

  if pieces.last() is some(last) {
    spec rest = pieces[..pieces.size - 1]
    spec kept = total(others(rest, word), f)
    spec like = collected(rest, word).times(f(word))
    spec worth = last.coefficient.times(f(last.word))
    collect_one(rest, word, f)
    plus_associates(kept, like, worth)
    if last.word == word {
      times_distributes(f(word), collected(rest, word), last.coefficient)
    } else {
      plus_associates(kept, worth, like)
    }
  }
}

proof fn collected_in_others(pieces: [Piece], word: [Operator], target: [Operator]) {
  decreases pieces.size
  claim collected(others(pieces, word), target)
    == if word == target { whole(0) } else { collected(pieces, target) }

  if pieces.last() is some(last) { collected_in_others(pieces[..pieces.size - 1], word, target) }
}

// Only the collected coefficients matter to a total.
pub proof fn same_when_collected(a: [Piece], b: [Piece], f: fn([Operator]) -> Fraction) {
  require every target: Letters { collected(a, target.word) == collected(b, target.word) }
  decreases a.size + b.size
  claim total(a, f) == total(b, f)

  if a.size + b.size > 0 {
    spec word = if a.size > 0 { a[a.size - 1].word } else { b[b.size - 1].word }
    prove every target: Letters {
      collected(others(a, word), target.word) == collected(others(b, word), target.word)
    } by {
      collected_in_others(a, word, target.word)
    }

    same_when_collected(others(a, word), others(b, word), f)
    collect_one(a, word, f)
    collect_one(b, word, f)
  }
}

pub proof fn collected_if_absent(pieces: [Piece], target: [Operator]) {
  require every piece in pieces { piece.word != target }
  claim collected(pieces, target) == whole(0)
}

pub proof fn collected_if_once(pieces: [Piece], at: Int) {
  require 0 <= at < pieces.size
  require every other, piece in pieces { other == at or piece.word != pieces[at].word }
  decreases pieces.size
  claim collected(pieces, pieces[at].word) == pieces[at].coefficient

  spec rest = pieces[..pieces.size - 1]
  if at == rest.size {
    collected_if_absent(rest, pieces[at].word)
  } else {
    collected_if_once(rest, at)
  }
}

pub proof fn combined_when_collected(
  pieces: [Piece],
  start: [Piece],
  factor: Fraction,
  other: [Piece],
  f: fn([Operator]) -> Fraction,
) {
  require every target: Letters {
    collected(pieces, target.word)
      == collected(start, target.word).plus(factor.times(collected(other, target.word)))
  }

  claim total(pieces, f) == total(start, f).plus(factor.times(total(other, f)))

  spec written = start + scaled(factor, other)
  prove every target: Letters {
    collected(pieces, target.word) == collected(written, target.word)
  } by {
    collected_in_combination(start, factor, other, target.word)
  }

  same_when_collected(pieces, written, f)
  total_of_join(start, scaled(factor, other), f)
  total_of_scaled(factor, other, f)
}

proof fn collected_in_combination(
  start: [Piece],
  factor: Fraction,
  other: [Piece],
  target: [Operator],
) {
  claim collected(start + scaled(factor, other), target)
    == collected(start, target).plus(factor.times(collected(other, target)))

  total_of_join(start, scaled(factor, other), word => if word == target {
    whole(1)
  } else {
    whole(0)
  })

  total_of_scaled(factor, other, word => if word == target { whole(1) } else { whole(0) })
}

pub proof fn total_in_any_order(a: [Piece], b: [Piece], f: fn([Operator]) -> Fraction) {
  require is_permutation(a, b)
  decreases a.size
  claim total(a, f) == total(b, f)

  if a.last() is some(last) {
    spec at = b.find_where(piece => piece == last) else 0
    spec (before, after) = (b[..at], b[at + 1..])
    total_in_any_order(a[..a.size - 1], before + after, f)
    total_of_join(before + [last], after, f)
    fraction.plus_in_either_order(total(before, f), total([last], f), total(after, f))
  }
}

pub proof fn collected_is_total(
  pieces: [Piece],
  target: [Operator],
  f: fn([Operator]) -> Fraction,
) {
  require every piece in pieces {
    f(piece.word) == if piece.word == target { whole(1) } else { whole(0) }
  }

  claim collected(pieces, target) == total(pieces, f)
}
