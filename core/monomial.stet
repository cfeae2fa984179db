// Products of operators that are in the standard order, such as x^2*D.

import ./product { Operator, Product, renumbered }
import ./rational { Rational }
import ./sum { Sum, equal_by_amounts }
import ./spec/fraction { Fraction, whole }
import ./spec/pieces { Letters, Piece, collected, repeated, total }
import ./spec/substitution { Substitution, place_after, rest_of }

part proofs/monomial

// A Size is the largest power that `big` can raise a coefficient to.
pub type Exponent = Size where it >= 1

pub data Power { operator: Operator, exponent: Exponent }

Power is Ordered

// With no powers, it's the number 1.
pub type Monomial { pub readonly powers: List<Power> }
  // The operators are in the user's order, and none comes twice.
  claim every j in 0..@powers.size {
    every i in 0..j { @powers[i].operator < @powers[j].operator }
  }

Monomial is Equal

pub Monomial is Product {
  fn one() -> Monomial { Monomial { powers: [] } }

  fn of(operator: Operator) -> Monomial { Monomial { powers: [Power { operator, exponent: 1 }] } }

  spec fn letters(self) -> [Operator] { @word() }

  fn without(self, removed: Operator) -> (Monomial, Size) {
    proof written_without(@powers, removed)
    proof exponent_is_count(self, removed)
    proof all_words_differ()
    powers = @powers
      .filter(power => power.operator != removed)
      .map(power => Power { ..power, operator: renumbered(power.operator, removed) })
    (Monomial { powers }, @exponent_of(removed))
  }
}

// A sum whose terms each have their operators in the standard order. It doesn't know the rules, so
// it may still have a square to rewrite. It's a standard form only if `Rules.are_reduced` says so.
pub type Standard = Sum<Monomial>

pub fn operator_alone(operator: Operator) -> Standard {
  claim pieces_of(result) == [Piece { coefficient: whole(1), word: [operator] }] by {
    written_one(Power { operator, exponent: 1 })
  }

  Standard.of(operator)
}

// The powers written out, as x*x*D is for x^2*D.
pub spec fn written_out(powers: [Power]) -> [Operator] {
  opaque

  claim result.size >= powers.size

  first = powers.first() else return []
  repeated(first.operator, first.exponent) + written_out(powers[1..])
}

pub spec fn Monomial.word(self) -> [Operator] { written_out(@powers) }

// A sum's terms, written out.
pub spec fn pieces_of(sum: Sum<Monomial>) -> [Piece] {
  opaque

  claim result.size == sum.terms.size

  sum.terms.entry_list()
    .map(entry => Piece { coefficient: entry.value.value(), word: entry.key.word() })
}

// The powers whose operators come after this one.
pub spec fn Monomial.powers_after(self, operator: Operator) -> [Power] {
  at = @place(operator)
  if at < @powers.size and @powers[at].operator == operator {
    @powers[at + 1..]
  } else {
    @powers[at..]
  }
}

// How many of the powers come before an operator's place.
pub spec fn Monomial.place(self, operator: Operator) -> Int {
  opaque

  claim 0 <= result <= @powers.size
  claim every at, power in @powers { (power.operator < operator) == (at < result) }

  @powers.find_where(power => power.operator >= operator) else @powers.size
}

pub data ExponentTooLarge {}

pub ExponentTooLarge is Shown {
  fn text(self) -> Text { "an exponent can't be more than 2^56" }
}

// Returns 0 for an operator that isn't there.
pub fn Monomial.exponent_of(self, operator: Operator) -> Size {
  claim every power in @powers {
    if power.operator == operator { result == power.exponent }
  }

  claim result == 0 or any power in @powers { power.operator == operator }

  for power in @powers {
    if power.operator == operator { return power.exponent }
  }

  0
}

// An exponent of 0 takes the operator out.
pub fn Monomial.with_exponent(self, operator: Operator, exponent: Size) -> Monomial {
  claim result.exponent_of(operator) == exponent
  claim every other: Operator {
    other == operator or result.exponent_of(other) == @exponent_of(other)
  }

  claim result.word()
    == written_out(@powers[..@place(operator)])
      + repeated(operator, exponent)
      + written_out(@powers_after(operator))

  at = @powers.find_where(power => power.operator >= operator) else @powers.size
  is_there = at < @powers.size and @powers[at].operator == operator
  var powers = copy @powers[..at]
  if exponent > 0 { powers.push(Power { operator, exponent }) }
  powers.extend(@powers[if is_there { at + 1 } else { at }..])
  proof written_around(@powers[..at], operator, exponent, @powers_after(operator), powers)
  Monomial { powers }
}

// Adds to one operator's exponent, as multiplying would if everything commuted.
pub fn Monomial.raised(self, operator: Operator, more: Size) -> Monomial {
  claim fails == (@exponent_of(operator) + more > 1 << 56)
  claim if fails { @word().size + more > 1 << 56 }
  claim if succeeds {
    every other: Operator {
      result.exponent_of(other) == @exponent_of(other) + if other == operator { more } else { 0 }
    }
  }

  claim if succeeds {
    result.word()
      == written_out(@powers[..@place(operator)])
        + repeated(operator, more)
        + written_out(@powers[@place(operator)..])
  }

  exponent = Size.of(@exponent_of(operator) + more) else fail ExponentTooLarge {}
  @with_exponent(operator, exponent)
}

pub fn Monomial.degree(self) -> i128 { @powers.sum(power => i128(power.exponent)) }

// Sorts the highest degree first, and then in dictionary order, as in x^2, x*D, D^2, x, D, 1.
fn Monomial.display_key(self) -> (i128, List<(Int, Int)>) {
  (-@degree(), @powers.map(power => (Int(power.operator), -power.exponent)))
}

pub fn in_display_order(sum: Sum<Monomial>) -> List<(Rational, Monomial)> {
  var keyed = sum.terms.map(
    (monomial, coefficient) => (monomial.display_key(), copy coefficient, copy monomial)
  )
  keyed.sort_with((a, b) => a.0 < b.0)
  keyed.map(((_, coefficient, monomial)) => (copy coefficient, copy monomial))
}

// The number 1 has an empty text.
pub fn Monomial.spelled(self, names: [Text]) -> Text {
  factors = @powers.map(power => {
    name = names[power.operator]
    if power.exponent == 1 { "{name}" } else { "{name}^{power.exponent}" }
  })

  factors.join("*")
}
