// Products of operators in any order, as they're written in a rule.

import ./monomial { Monomial, piece_of_term, pieces_of, written_out }
import ./product { Operator, Product, renumbered }
import ./sum { Sum }
import ./spec/maps { is_left }
import ./spec/substitution

pub data Word { operators: List<Operator> }

pub Word is Product {
  fn one() -> Word { Word { operators: [] } }
  fn of(operator: Operator) -> Word { Word { operators: [operator] } }

  spec fn letters(self) -> [Operator] { @operators }

  fn without(self, removed: Operator) -> (Word, Size) {
    proof substitution.rest_is_filtered(@operators, removed)
    others = @operators.filter(operator => operator != removed)
    word = Word { operators: others.map(operator => renumbered(operator, removed)) }
    (word, @operators.size - others.size)
  }
}

// The same sum, with its powers written out.
pub fn in_words(sum: Sum<Monomial>) -> Sum<Word> {
  claim result.is_collected(pieces_of(sum))

  var total = Sum<Word>.zero()
  spec var done = 0
  for monomial, coefficient in sum.terms {
    invariant is_left(_rest, sum.terms, done) and total.is_collected(pieces_of(sum)[..done])

    word = word_of(monomial)
    total.add_term(coefficient, word)
    proof piece_of_term(sum, done)
    spec done += 1
  }

  total
}

fn word_of(monomial: Monomial) -> Word {
  claim result.operators == monomial.word()

  var operators = List<Operator>()
  for at, power in monomial.powers {
    invariant operators == written_out(monomial.powers[..at])

    operators.grow_by(power.exponent, power.operator)
  }

  Word { operators }
}
