// What a sum needs of the products in its terms. A Monomial is a product in the standard order, and
// a Word is one in any order.

import ./spec/substitution { rest_of }

// An operator is known by its place in the user's list.
pub type Operator = Size

// An operator's place once another has been taken out of the list.
pub fn renumbered(operator: Operator, removed: Operator) -> Operator {
  if operator > removed { operator - 1 } else { operator }
}

pub trait Product: Key + Copy + Owned {
  one() -> Self
  of(operator: Operator) -> Self

  // The operators, written out.
  spec letters(self) -> [Operator]

  // Takes an operator out, and renumbers the others. Also returns how many times it was there.
  without(self, removed: Operator) -> (Self, Size)
    claim result.1 == @letters().count(letter => letter == removed)
    claim result.0.letters() == rest_of(@letters(), removed)
    claim every other: Self {
      (other.letters() == result.0.letters()) == (other == result.0)
    }
}
