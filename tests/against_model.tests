// Compares the package with the slow model, on rules and expressions that are made up at random.

import noncommutative { Conflict, Rational }
import random { Rng }
import ./made_up {
  algebra_of, expansion_of, random_number, random_sum, random_swaps, random_swaps_and_squares,
  spelled,
}
import ./model { Swaps, Written }
import ./ratio { Ratio }

fn random_rules(edit rng: Rng, count: Int, has_squares: Bool) -> Swaps {
  if has_squares {
    random_swaps_and_squares(edit rng, count)
  } else {
    random_swaps(edit rng, count)
  }
}

// Makes up rules, and compares the verdicts on them, and then a product if they're accepted.
// Returns whether they were.
fn compare(edit rng: Rng, count: Int, has_squares: Bool) -> Bool {
  swaps = random_rules(edit rng, count, has_squares)
  if model.has_conflict(swaps, count) {
    expect algebra_of(swaps, count) fails Conflict { .. }
    return false
  }

  algebra = algebra_of(swaps, count)
  left = random_sum(edit rng, count)
  right = random_sum(edit rng, count)
  product = expansion_of(algebra.parse(spelled(left)).mul(algebra.parse(spelled(right))))

  written = model.times(left, right)
  expect product == model.reorder(swaps, written, _ => 0)
  expect product == model.reorder(swaps, written, n => n - 1)
  expect product == model.reorder(swaps, written, n => rng.below(n))
  true
}

type Count = Int where 2 <= it <= 4

test "any order of swaps gives the package's answer, unless it refused the rules" (
  seed: Int,
  count: Count,
) {
  var rng = random.new(seed)
  _ = compare(edit rng, count, each(false, true))
}

test "the made-up rules are often accepted, and often refused" {
  var rng = random.new(1), accepted = 0
  (count, has_squares) = each((3, false), (4, false), (2, true), (3, true), (4, true))
  for _ in 0..300 { accepted += Int(compare(edit rng, count, has_squares)) }
  expect 50 <= accepted <= 250
}

fn consistent_swaps(edit rng: Rng, count: Int, has_squares: Bool) -> Swaps {
  loop {
    swaps = random_rules(edit rng, count, has_squares)
    if not model.has_conflict(swaps, count) { return swaps }
  }
}

// Terms in standard order, with up to six operators. Each differs from the one before in a single
// exponent, so that the multiplier finds work to share between them.
fn random_powers(edit rng: Rng, count: Int, size: Int) -> List<Written> {
  var exponents = List.filled(count, 0), terms = List<Written>()
  exponents[rng.below(count)] = rng.below(4)
  for _ in 0..size {
    changed = rng.below(count)
    exponents[changed] = rng.below(7 - (exponents.sum() - exponents[changed]))

    var operators = List<Int>()
    for operator, exponent in exponents { operators.grow_by(exponent, operator) }
    terms.push(Written { coefficient: random_number(edit rng), operators })
  }

  terms
}

test "high powers multiply as the model's do" (seed: Int, count: Count) {
  var rng = random.new(seed)
  swaps = consistent_swaps(edit rng, count, each(false, true))
  algebra = algebra_of(swaps, count)
  left = random_powers(edit rng, count, 5)
  right = random_powers(edit rng, count, 2)

  product = algebra.parse(spelled(left)).mul(algebra.parse(spelled(right)))
  expect expansion_of(product) == model.reorder(swaps, model.times(left, right), n => rng.below(n))
}

test "a power is what the model's repeated product is" (seed: Int, count: Count) {
  var rng = random.new(seed)
  swaps = consistent_swaps(edit rng, count, each(false, true))
  algebra = algebra_of(swaps, count)

  // One term is squared where it can be, and a longer sum is taken a factor at a time.
  size = 1 + rng.below(3)
  var base = List<Written>()
  for _ in 0..size { base.push(made_up.random_term(edit rng, count, 2)) }

  var written: List<Written> = [Written { coefficient: Ratio(1), operators: [] }]
  for exponent in 0..=if size == 1 { 6 } else { 4 } {
    expected = model.reorder(swaps, written, n => rng.below(n))
    expect expansion_of(algebra.parse(spelled(base)).pow(exponent)) == expected
    expect expansion_of(algebra.parse("({spelled(base)})^{exponent}")) == expected
    written = model.times(written, base)
  }
}

test "differences, multiples and commutators are the model's, by calls and by text" (
  seed: Int,
  count: Count,
) {
  var rng = random.new(seed)
  swaps = consistent_swaps(edit rng, count, each(false, true))
  algebra = algebra_of(swaps, count)
  left = random_sum(edit rng, count)
  right = random_sum(edit rng, count)
  (a, b) = (algebra.parse(spelled(left)), algebra.parse(spelled(right)))
  factor = Rational.fraction(-2, 3) else panic("3 isn't 0")

  written = model.times(left, right)
    + model.scaled(Ratio(-1), model.times(right, left))
    + model.scaled(Ratio(2, 3), left)
    + model.scaled(Ratio(-1), right)
  expected = model.reorder(swaps, written, n => rng.below(n))
  expect expansion_of(a.commutator(b).sub(a.scale(factor)).add(b.neg())) == expected
  expect expansion_of(algebra.parse("[{a}, {b}] - ({a})*-2/3 + -({b})")) == expected
}
