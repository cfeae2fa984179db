// Products of operators in any order, as they're written in a rule.

import ./product { Operator, Product }

pub data Word { operators: List<Operator> }

pub Word is Product {
  fn one() -> Word { Word { operators: [] } }
  fn of(operator: Operator) -> Word { Word { operators: [operator] } }
}

// The number 1 has an empty text.
pub fn Word.spelled(self, names: [Text]) -> Text {
  @operators.map(operator => names[operator]).join("*")
}
