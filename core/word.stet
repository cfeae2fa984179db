// Products of operators in any order, as they're written in a rule.

import ./monomial { Monomial }
import ./product { Operator, Product, renumbered }
import ./substitution

pub data Word { operators: List<Operator> }

pub Word is Product {
  fn one() -> Word { Word { operators: [] } }
  fn of(operator: Operator) -> Word { Word { operators: [operator] } }

  spec fn letters(self) -> [Operator] { @operators }

  fn without(self, removed: Operator) -> (Word, Size) {
    proof substitution.rest_is_filtered(@operators, removed)
    others = @operators.filter(operator => operator != removed)
    word = Word { operators: others.map(operator => renumbered(operator, removed)) }
    (word, @operators.size - others.size)
  }
}

// Writes the powers out.
pub fn Word.from(monomial: Monomial) -> Word {
  var operators = List<Operator>()
  for power in monomial.powers { operators.grow_by(power.exponent, power.operator) }
  Word { operators }
}

// The number 1 has an empty text.
pub fn Word.spelled(self, names: [Text]) -> Text {
  @operators.map(operator => names[operator]).join("*")
}
