// Compares the package with the slow model, on rules and expressions that are made up at random.

import noncommutative { Algebra, Conflict, Expression }
import random { Rng }
import ./model { Expansion, Swaps, Written }

const letters: [Str] = ["a", "b", "c", "d"]

fn spelled(terms: [Written]) -> Text {
  var text = "0"
  for term in terms {
    text.add(" + {term.coefficient}")
    for operator in term.operators { text.add("*{letters[operator]}") }
  }

  text
}

fn algebra_of(swaps: Swaps, count: Int) -> Algebra {
  rules = swaps.map((pair, terms) => "{letters[pair.0]}*{letters[pair.1]} = {spelled(terms)}")
  Algebra.new(letters[..count], rules)
}

fn expansion_of(expression: Expression) -> Expansion {
  Map.of(expression.terms(), term => {
    expect term.coefficient.is_whole()
    var word = List<Int>()
    for operator, exponent in term.exponents { word.grow_by(exponent, operator) }
    (word, copy term.coefficient.numerator)
  })
}

fn random_term(edit rng: Rng, count: Int, max_length: Int) -> Written {
  var operators = List<Int>()
  for _ in 0..rng.below(max_length + 1) { operators.push(rng.below(count)) }
  Written { coefficient: [1, -1, 2, -3][rng.below(4)], operators }
}

fn random_sum(edit rng: Rng, count: Int) -> List<Written> {
  var terms = List<Written>()
  for _ in 0..=rng.below(4) { terms.push(random_term(edit rng, count, 3)) }
  terms
}

// The rules are all simpler, and sparse enough that many sets of them don't conflict.
fn random_swaps(edit rng: Rng, count: Int) -> Swaps {
  var swaps = Swaps()
  for later in 0..count {
    for earlier in 0..later {
      if rng.below(count) > 1 { continue }

      var terms = [
        Written { coefficient: [1, 1, 1, -1, 2, 0][rng.below(6)], operators: [earlier, later] },
      ].list()
      for _ in 0..rng.below(4) {
        term = random_term(edit rng, count, 2)
        if term.operators.size < 2 or term.operators < [later, earlier] { terms.push(term) }
      }

      swaps[(later, earlier)] = terms
    }
  }

  swaps
}

// Makes up rules, and compares the verdicts on them, and then a product if they're accepted.
// Returns whether they were.
fn compare(edit rng: Rng, count: Int) -> Bool {
  swaps = random_swaps(edit rng, count)
  if model.has_conflict(swaps, count) {
    expect algebra_of(swaps, count) fails Conflict { .. }
    return false
  }

  algebra = algebra_of(swaps, count)
  left = random_sum(edit rng, count)
  right = random_sum(edit rng, count)
  product = expansion_of(algebra.parse(spelled(left)).mul(algebra.parse(spelled(right))))

  written = model.times(left, right)
  expect product == model.reorder(swaps, written, _ => 0)
  expect product == model.reorder(swaps, written, n => n - 1)
  expect product == model.reorder(swaps, written, n => rng.below(n))
  true
}

type Count = Int where 2 <= it <= 4

test "any order of swaps gives the package's answer, unless it refused the rules" (
  seed: Int,
  count: Count,
) {
  var rng = random.new(seed)
  _ = compare(edit rng, count)
}

test "the made-up rules are often accepted, and often refused" {
  var rng = random.new(1), accepted = 0
  count = each(3, 4)
  for _ in 0..300 { accepted += Int(compare(edit rng, count)) }
  expect 50 <= accepted <= 250
}
