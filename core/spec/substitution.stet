// What it is to write a number in place of an operator, for claims. It works on sums as they're
// written, a letter at a time, and shares nothing with the code.

import ../product { Operator }
import ../rules { Pair, Rules }
import ./fraction { Fraction, times_associates, whole }
import ./pieces { Letters, Piece, collected, repeated, total }
import ./reordering { can_rewrite, reordered, replacement }

part proofs/substitution

pub spec data Substitution { operator: Operator, number: Fraction }

// Where another operator is in the shorter list.
pub spec fn place_after(removed: Operator, other: Operator) -> Operator {
  if other <= removed { other } else { other - 1 }
}

// The other operators of a product, by their places in the shorter list.
pub spec fn rest_of(word: [Operator], removed: Operator) -> [Operator] {
  opaque

  last = word.last() else return []
  rest = rest_of(word[..word.size - 1], removed)
  if last == removed { rest } else { rest + [place_after(removed, last)] }
}

// What the numbers in a product multiply to.
pub spec fn Substitution.factor(self, word: [Operator]) -> Fraction {
  opaque
  @number.power(word.count(letter => letter == @operator))
}

// The sum with the number written in. Like terms aren't collected.
pub spec fn Substitution.applied(self, pieces: [Piece]) -> [Piece] {
  opaque

  claim result.size == pieces.size

  pieces.map(piece => Piece {
    coefficient: piece.coefficient.times(@factor(piece.word)),
    word: rest_of(piece.word, @operator),
  })
}

// Whether writing the number into `before`, and collecting like terms, gives `after`.
pub spec fn Substitution.turns(self, before: [Piece], after: [Piece]) -> Bool {
  opaque
  every target: Letters {
    collected(after, target.word) == collected(@applied(before), target.word)
  }
}

pub spec fn Substitution.is_in(self, pair: Pair) -> Bool {
  pair.later == @operator or pair.earlier == @operator
}

// Where a pair of the other operators is in the shorter list.
pub spec fn Substitution.moved(self, pair: Pair) -> Pair {
  Pair { later: place_after(@operator, pair.later), earlier: place_after(@operator, pair.earlier) }
}

// Whether `after` rewrites this pair just if `before` does, and to the same with the number put in.
pub spec fn Substitution.turns_rule(self, before: Rules, after: Rules, pair: Pair) -> Bool {
  moved = @moved(pair)
  if can_rewrite(before, pair.later, pair.earlier) {
    can_rewrite(after, moved.later, moved.earlier)
      and @turns(
        replacement(before, pair.later, pair.earlier),
        replacement(after, moved.later, moved.earlier),
      )
  } else {
    not can_rewrite(after, moved.later, moved.earlier)
  }
}

// Whether `after` has the other operators in the same order, and their rules with the number put
// in.
pub spec fn Substitution.turns_rules(self, before: Rules, after: Rules) -> Bool {
  opaque
  @operator < before.names.size
    and after.names == before.names[..@operator] + before.names[@operator + 1..]
    and every pair: Pair { @is_in(pair) or @turns_rule(before, after, pair) }
}

// Whether later*earlier and its standard form are still the same sum with the number put in.
pub spec fn Substitution.obeys(self, rules: Rules, later: Operator, earlier: Operator) -> Bool {
  opaque
  @turns(
    reordered(rules, [later, earlier]),
    @applied([Piece { coefficient: whole(1), word: [later, earlier] }]),
  )
}

// Whether the number obeys each rule for its operator's swaps and square.
pub spec fn Substitution.obeys_all(self, rules: Rules) -> Bool {
  every pair, _ in rules.by_pair { not @is_in(pair) or @obeys(rules, pair.later, pair.earlier) }
}
