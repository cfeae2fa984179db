// Reads one equation, and solves it for its square, or for the product of its pair that's out of
// order. That gives a rule, if it makes terms simpler.

import scan { ParseError }
import ./arithmetic { Arithmetic }
import ./notation
import ./rational { Rational }
import ./rule { Rule }
import ./rule_error { RuleError }
import ./rules { Pair }
import ./sum { Sum }
import ./word { Word }

// The right side stays as it's written, with nothing swapped.
pub fn solve(text: Str, names: [Text]) -> Rule fails RuleError {
  (left, right) = notation.read_equation(text, names, AsWritten {}) catch e {
    match e {
      ParseError(error) => fail :unreadable(text, error)
      TooLong(_) => fail :not_simpler(text)
    }
  }

  Pair { later, earlier } = swapped_pair(left) else fail :not_a_swap(text)
  swapped = Word { operators: [later, earlier] }

  // A rule such as "y*x = 2*y*x" would replace the pair with itself forever.
  if left.terms.has(swapped) and right.terms.has(swapped) { fail :not_simpler(text) }

  var difference = right
  difference.subtract(left)
  weight = difference.coefficient(swapped).neg()
  inverse = Rational.from_int(1).div(weight) else fail :not_a_swap(text)
  difference.add_term(weight, swapped)
  Rule.new(later, earlier, difference.scaled(inverse)) else fail :not_simpler(text)
}

// Returns the pair that a rule's left side is about, if each term is those two in some order. They
// may be the same operator.
fn swapped_pair(left: Sum<Word>) -> Pair? {
  var found: Pair? = none
  for word, _ in left.terms {
    [a, b] = word.operators else return none
    pair = Pair { later: max(a, b), earlier: min(a, b) }
    if found is not none and found != pair { return none }
    found = pair
  }

  found
}

data TooLong {}

// Multiplies with no swapping. No product of three operators is simpler than a pair, so this stops
// at the first, before a power such as (x + y)^50 can fill the memory.
data AsWritten {}

AsWritten is Arithmetic {
  fn times(edit self, left: Sum<Word>, right: Sum<Word>) -> Sum<Word> fails TooLong {
    var total = Sum<Word>.zero()
    for first, a in left.terms {
      for second, b in right.terms {
        operators = first.operators + second.operators
        if operators.size > 2 { fail TooLong {} }
        total.add_term(a.mul(b), Word { operators })
      }
    }

    total
  }
}
