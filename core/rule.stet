// One rule for a swap or a square, which can only exist if it makes terms simpler.

import ./product { Operator, renumbered }
import ./rational { Rational }
import ./sum { Sum }
import ./word { Word }
import ./spec/fraction { whole }
import ./spec/pieces { Letters, Piece, collected }
import ./spec/substitution { Substitution }

part proofs/rule

// Says that later*earlier equals the replacement. The two are out of order, or else they're one
// operator, and this is the rule for its square.
pub type Rule {
  pub readonly later: Operator,
  pub readonly earlier: Operator,
  pub readonly replacement: Sum<Word>,
}
  claim @earlier <= @later
  claim every word, _ in @replacement.terms { is_simpler(word.operators, @later, @earlier) }

// Whether a product is shorter than later*earlier, or as long and before it in dictionary order.
pub spec fn is_simpler(operators: [Operator], later: Operator, earlier: Operator) -> Bool {
  operators.size < 2
    or (operators.size == 2
      and (operators[0] < later or (operators[0] == later and operators[1] < earlier)))
}

// The replacement, for claims.
pub spec fn Rule.pieces(self) -> [Piece] {
  @replacement.terms.entry_list()
    .map(entry => Piece { coefficient: entry.value.value(), word: entry.key.operators })
}

// Returns none if some term of the replacement isn't simpler than the pair.
pub fn Rule.new(later: Operator, earlier: Operator, replacement: Sum<Word>) -> Rule? {
  require earlier <= later
  claim (result is not none)
    == every word, _ in replacement.terms { is_simpler(word.operators, later, earlier) }
  claim if result is some(rule) {
    rule.later == later and rule.earlier == earlier and identical(rule.replacement, replacement)
  }

  for word, _ in replacement.terms {
    match word.operators {
      [] | [_] => {}
      [first, second] if (first, second) < (later, earlier) => {}
      else => return none
    }
  }

  Rule { later, earlier, replacement }
}

// Puts a number in place of an operator that isn't one of the pair, and renumbers the others.
pub fn Rule.with_number(self, operator: Operator, number: Rational) -> Rule {
  require operator != @later, operator != @earlier
  spec substitution = Substitution { operator, number: number.value() }
  claim result.later == renumbered(@later, operator),
    result.earlier == renumbered(@earlier, operator)
  claim substitution.turns(@pieces(), result.pieces()) by {
    turned_as_written(substitution, self, result)
  }

  (later, earlier) = (renumbered(@later, operator), renumbered(@earlier, operator))
  Rule.new(later, earlier, @replacement.with_number(operator, number))
    else panic("a term that loses an operator only gets simpler")
}

// Whether the rule mentions only the first `count` operators.
pub fn Rule.is_among(self, count: Size) -> Bool {
  @later < count
    and every word, _ in @replacement.terms { word.operators.all(operator => operator < count) }
}

// Returns q if the rule is later*earlier = q*earlier*later, with nothing else left behind.
pub fn Rule.factor(self) -> Rational? {
  claim (result is not none) == (@pieces().size == 1 and @pieces()[0].word == [@earlier, @later])
  claim if result is some(factor) { @pieces()[0].coefficient == factor.value() }

  if @replacement.terms.size != 1 { return none }
  try @replacement.terms.get(Word { operators: [@earlier, @later] })
}

// Whether the rule only says that its pair commutes.
pub fn Rule.commutes(self) -> Bool {
  claim result == @only_commutes()

  @factor() is some(factor) and factor.is_one()
}

pub spec fn Rule.only_commutes(self) -> Bool {
  @earlier < @later and @pieces() == [Piece { coefficient: whole(1), word: [@earlier, @later] }]
}

// Says that later*earlier = earlier*later + number + of_earlier*earlier + of_later*later.
pub data Leftover { number: Rational, of_earlier: Rational, of_later: Rational }

// What later*earlier is replaced with, for claims.
pub spec fn Leftover.pieces(self, later: Operator, earlier: Operator) -> [Piece] {
  [
    Piece { coefficient: whole(1), word: [earlier, later] },
    Piece { coefficient: @number.value(), word: [] },
    Piece { coefficient: @of_earlier.value(), word: [earlier] },
    Piece { coefficient: @of_later.value(), word: [later] },
  ]
}

// Returns none unless the rule has that form.
pub fn Rule.leftover(self) -> Leftover? {
  claim if result is some(leftover) {
    every target: Letters {
      collected(@pieces(), target.word) == collected(leftover.pieces(@later, @earlier), target.word)
    }
  } by {
    if result is some(leftover) { collected_in_leftover(self, leftover, target.word) }
  }

  words = [[@earlier, @later].list(), [], [@earlier], [@later]].map(operators => Word { operators })
  if not @replacement.terms.all((word, _) => words.has(word)) { return none }
  if not @replacement.coefficient(words[0]).is_one() { return none }
  Leftover {
    number: @replacement.coefficient(words[1]),
    of_earlier: @replacement.coefficient(words[2]),
    of_later: @replacement.coefficient(words[3]),
  }
}
