// Products of operators in any order, as they're written in a rule.

import ./monomial { Monomial, piece_of_term, pieces_of, written_join, written_one, written_out }
import ./multiplier { is_left }
import ./pieces { Piece, repeated }
import ./product { Operator, Product, renumbered }
import ./substitution
import ./sum { Sum }

pub data Word { operators: List<Operator> }

pub Word is Product {
  fn one() -> Word { Word { operators: [] } }
  fn of(operator: Operator) -> Word { Word { operators: [operator] } }

  spec fn letters(self) -> [Operator] { @operators }

  fn without(self, removed: Operator) -> (Word, Size) {
    proof substitution.rest_is_filtered(@operators, removed)
    others = @operators.filter(operator => operator != removed)
    word = Word { operators: others.map(operator => renumbered(operator, removed)) }
    (word, @operators.size - others.size)
  }
}

// The same sum, with its powers written out.
pub fn in_words(sum: Sum<Monomial>) -> Sum<Word> {
  claim result.is_collected(pieces_of(sum))

  var total = Sum<Word>.zero()
  spec var done = 0
  for monomial, coefficient in sum.terms {
    invariant is_left(_rest, sum.terms, done) and total.is_collected(pieces_of(sum)[..done])

    word = word_of(monomial)
    spec was = total
    total.add_term(coefficient, word)
    proof piece_of_term(sum, done)
    proof one_more_written(total, was, pieces_of(sum), done, word)
    spec done += 1
  }

  prove pieces_of(sum)[..done] == pieces_of(sum)
  total
}

fn word_of(monomial: Monomial) -> Word {
  claim result.operators == monomial.word()

  var operators = List<Operator>()
  for at, power in monomial.powers {
    invariant operators == written_out(monomial.powers[..at])

    proof written_join(monomial.powers[..at], [power])
    proof written_one(power)
    prove monomial.powers[..at + 1] == monomial.powers[..at] + [power]
    spec was = operators
    operators.grow_by(power.exponent, power.operator)
    prove operators == was + repeated(power.operator, power.exponent)
  }

  Word { operators }
}

proof fn one_more_written(sum: Sum<Word>, start: Sum<Word>, pieces: [Piece], at: Int, word: Word) {
  require 0 <= at < pieces.size, start.is_collected(pieces[..at]), word.operators == pieces[at].word
  require sum.is_one_term_more(start, pieces[at].coefficient, word)
  claim sum.is_collected(pieces[..at + 1])

  prove pieces[..at + 1][..at] == pieces[..at]
}

// The number 1 has an empty text.
pub fn Word.spelled(self, names: [Text]) -> Text {
  @operators.map(operator => names[operator]).join("*")
}
