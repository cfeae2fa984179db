// What a sum needs of the products in its terms. A Monomial is a product in the standard order, and
// a Word is one in any order.

// An operator is known by its place in the user's list.
pub type Operator = Size

pub trait Product: Key + Copy + Owned {
  one() -> Self
  of(operator: Operator) -> Self
}
