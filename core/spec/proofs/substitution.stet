// How a number goes into products and sums that are built in each way.

part of substitution

pub proof fn rest_of_join(a: [Operator], b: [Operator], removed: Operator) {
  decreases b.size
  claim rest_of(a + b, removed) == rest_of(a, removed) + rest_of(b, removed)

  if b.size > 0 { rest_of_join(a, b[..b.size - 1], removed) }
}

pub proof fn rest_of_power(operator: Operator, count: Int, removed: Operator) {
  require count >= 0
  decreases count
  claim rest_of(repeated(operator, count), removed)
    == repeated(place_after(removed, operator), if operator == removed { 0 } else { count })

  if count > 0 { rest_of_power(operator, count - 1, removed) }
}

pub proof fn rest_is_filtered(word: [Operator], removed: Operator) {
  decreases word.size
  claim rest_of(word, removed)
    == word.filter(letter => letter != removed).map(letter => place_after(removed, letter))

  if word.size > 0 { rest_is_filtered(word[..word.size - 1], removed) }
}

pub proof fn one_more_applied(
  substitution: Substitution,
  pieces: [Piece],
  at: Int,
  target: [Operator],
) {
  require 0 <= at < pieces.size

  spec (piece, so_far) = (pieces[at], collected(substitution.applied(pieces[..at]), target))
  claim collected(substitution.applied(pieces[..at + 1]), target)
    == if rest_of(piece.word, substitution.operator) == target {
      so_far.plus(piece.coefficient.times(substitution.factor(piece.word)))
    } else {
      so_far
    }

  prove substitution.applied(pieces[..at + 1])[..at] == substitution.applied(pieces[..at])
}

// Two other operators that commute still do.
pub proof fn still_commute(substitution: Substitution, pair: Pair) {
  require not substitution.is_in(pair)

  spec moved = substitution.moved(pair)
  spec before = [Piece { coefficient: whole(1), word: [pair.earlier, pair.later] }]
  spec after = [Piece { coefficient: whole(1), word: [moved.earlier, moved.later] }]
  claim substitution.turns(before, after)

  prove substitution.factor([pair.earlier, pair.later]) == whole(1)
  prove substitution.applied(before) == after
}

// Each other operator comes as often as it did.
pub proof fn count_in_rest(word: [Operator], removed: Operator, place: Operator) {
  decreases word.size
  claim rest_of(word, removed).count(letter => letter == place)
    == word.count(letter => letter == if place < removed { Int(place) } else { place + 1 })

  if word.size > 0 { count_in_rest(word[..word.size - 1], removed, place) }
}

pub proof fn total_of_applied(
  substitution: Substitution,
  pieces: [Piece],
  f: fn([Operator]) -> Fraction,
  g: fn([Operator]) -> Fraction,
) {
  require every piece in pieces {
    g(piece.word)
      == substitution.factor(piece.word).times(f(rest_of(piece.word, substitution.operator)))
  }

  decreases pieces.size
  claim total(substitution.applied(pieces), f) == total(pieces, g)

  if pieces.last() is some(last) {
    spec rest = pieces[..pieces.size - 1]
    total_of_applied(substitution, rest, f, g)
    prove substitution.applied(pieces)[..rest.size] == substitution.applied(rest)
    times_associates(
      last.coefficient,
      substitution.factor(last.word),
      f(rest_of(last.word, substitution.operator)),
    )
  }
}

// What a product adds to `target`'s coefficient, with the number put in and nothing reordered.
pub spec fn Substitution.part_in(self, word: [Operator], target: [Operator]) -> Fraction {
  if rest_of(word, @operator) == target { @factor(word) } else { whole(0) }
}

pub proof fn collected_in_applied(substitution: Substitution, pieces: [Piece], target: [Operator]) {
  claim collected(substitution.applied(pieces), target)
    == total(pieces, word => substitution.part_in(word, target))

  total_of_applied(
    substitution,
    pieces,
    word => if word == target { whole(1) } else { whole(0) },
    word => substitution.part_in(word, target),
  )
}

pub proof fn factor_of_join(substitution: Substitution, a: [Operator], b: [Operator]) {
  claim substitution.factor(a + b) == substitution.factor(a).times(substitution.factor(b))

  spec operator = substitution.operator
  fraction.power_of_sum(
    substitution.number,
    a.count(letter => letter == operator),
    b.count(letter => letter == operator),
  )
}

// The number comes out as a factor from either side of another operator.
pub proof fn number_beside(substitution: Substitution, other: Operator) {
  spec (operator, factor) =
    (substitution.operator, substitution.number.times(substitution.factor([other])))
  claim rest_of([operator, other], operator) == rest_of([other], operator)
  claim rest_of([other, operator], operator) == rest_of([other], operator)
  claim substitution.factor([operator, other]) == factor,
    substitution.factor([other, operator]) == factor
}
