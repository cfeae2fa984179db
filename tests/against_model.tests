// Compares the package with the slow model, on rules and expressions that are made up at random.

import noncommutative { Algebra, BrokenRule, Conflict, DifferentAlgebras, Rational }
import random { Rng }
import ./helpers/made_up {
  algebra_of, expansion_of, letters, random_number, random_rules, random_sum, respelled, rules_of,
  spelled,
}
import ./helpers/model { Swaps, Written }
import ./helpers/ratio { Ratio }

// Makes up rules, and compares the verdicts on them, and then a product if they're accepted.
// Returns whether they were.
fn compare(edit rng: Rng, count: Int, has_squares: Bool) -> Bool {
  swaps = random_rules(edit rng, count, has_squares)
  if model.has_conflict(swaps, count) {
    expect algebra_of(swaps, count) fails Conflict { .. }
    return false
  }

  algebra = algebra_of(swaps, count)
  left = random_sum(edit rng, count)
  right = random_sum(edit rng, count)
  product = expansion_of(algebra.parse(spelled(left)).mul(algebra.parse(spelled(right))))

  written = model.times(left, right)
  expect product == model.reorder(swaps, written, _ => 0)
  expect product == model.reorder(swaps, written, n => n - 1)
  expect product == model.reorder(swaps, written, n => rng.below(n))
  true
}

type Count = Int where 2 <= it <= 4

test "any order of swaps gives the package's answer, unless it refused the rules" (
  seed: Int,
  count: Count,
) {
  var rng = random.new(seed)
  _ = compare(edit rng, count, each(false, true))
}

test "the made-up rules are often accepted, and often refused" {
  var rng = random.new(1), accepted = 0
  (count, has_squares) = each((3, false), (4, false), (2, true), (3, true), (4, true))
  for _ in 0..300 { accepted += Int(compare(edit rng, count, has_squares)) }
  expect 50 <= accepted <= 250
}

fn consistent_swaps(edit rng: Rng, count: Int, has_squares: Bool) -> Swaps {
  loop {
    swaps = random_rules(edit rng, count, has_squares)
    if not model.has_conflict(swaps, count) { return swaps }
  }
}

test "rules in other words, or given twice, make the same algebra or conflict too" (
  seed: Int,
  count: Count,
) {
  var rng = random.new(seed)
  swaps = random_rules(edit rng, count, each(false, true))
  var rules = rules_of(respelled(edit rng, swaps, count))
  if each(false, true) { rules.append(rules_of(respelled(edit rng, swaps, count))) }
  rng.shuffle(edit rules)
  if model.has_conflict(swaps, count) {
    expect Algebra.new(letters[..count], rules) fails Conflict { .. }
    return
  }

  algebra = Algebra.new(letters[..count], rules)
  expect algebra == algebra_of(swaps, count)

  written = model.times(random_sum(edit rng, count), random_sum(edit rng, count))
  expect expansion_of(algebra.parse(spelled(written))) == model.reorder(swaps, written, _ => 0)
}

// Adds a term or a commutator to one rule, and compares the verdicts on having both forms of it,
// and on mixing the two algebras. Returns whether what was added came to 0.
fn compare_altered(edit rng: Rng, count: Int, has_squares: Bool) -> Bool {
  loop {
    swaps = consistent_swaps(edit rng, count, has_squares)
    var altered = respelled(edit rng, swaps, count)
    pair = altered.keys()[rng.below(altered.size)]
    term = made_up.random_term(edit rng, count, 2)
    var more = [term].list()
    if rng.below(3) == 0 {
      more.push(Written {
        coefficient: term.coefficient.neg(),
        operators: term.operators.reversed(),
      })
    }

    altered[pair].extend(more)
    if not more.all(each => model.is_simpler(each.operators, [pair.0, pair.1]))
        or model.has_conflict(altered, count) {
      continue
    }

    rules = rules_of(respelled(edit rng, swaps, count)) + rules_of(altered)
    (a, b) = (algebra_of(swaps, count).operator("a"), algebra_of(altered, count).operator("a"))
    if model.reorder(swaps, more, _ => 0).is_empty() {
      expect a == b and a.sub(b).is_zero() and Algebra.new(letters[..count], rules) == a.algebra
      return true
    }

    expect a != b and a.algebra != b.algebra
    expect a.add(b) fails DifferentAlgebras {}
    expect a.mul(b) fails DifferentAlgebras {}
    expect Algebra.new(letters[..count], rules) fails :second_rule(_)
    return false
  }
}

test "adding to one rule makes another algebra, unless it comes to 0" {
  var rng = random.new(1), same = 0
  (count, has_squares) = each((3, false), (4, false), (3, true), (4, true))
  for _ in 0..200 { same += Int(compare_altered(edit rng, count, has_squares)) }
  expect 40 <= same <= 160
}

// Terms in standard order, with up to six operators. Each differs from the one before in a single
// exponent, so that the multiplier finds work to share between them.
fn random_powers(edit rng: Rng, count: Int, size: Int) -> List<Written> {
  var exponents = List.filled(count, 0), terms = List<Written>()
  exponents[rng.below(count)] = rng.below(4)
  for _ in 0..size {
    changed = rng.below(count)
    exponents[changed] = rng.below(7 - (exponents.sum() - exponents[changed]))

    var operators = List<Int>()
    for operator, exponent in exponents { operators.grow_by(exponent, operator) }
    terms.push(Written { coefficient: random_number(edit rng), operators })
  }

  terms
}

test "high powers multiply as the model's do" (seed: Int, count: Count) {
  var rng = random.new(seed)
  swaps = consistent_swaps(edit rng, count, each(false, true))
  algebra = algebra_of(swaps, count)
  left = random_powers(edit rng, count, 5)
  right = random_powers(edit rng, count, 2)

  product = algebra.parse(spelled(left)).mul(algebra.parse(spelled(right)))
  expect expansion_of(product) == model.reorder(swaps, model.times(left, right), n => rng.below(n))
}

test "a power is what the model's repeated product is" (seed: Int, count: Count) {
  var rng = random.new(seed)
  swaps = consistent_swaps(edit rng, count, each(false, true))
  algebra = algebra_of(swaps, count)

  // One term is squared where it can be, and a longer sum is taken a factor at a time.
  size = 1 + rng.below(3)
  var base = List<Written>()
  for _ in 0..size { base.push(made_up.random_term(edit rng, count, 2)) }

  var written: List<Written> = [Written { coefficient: Ratio(1), operators: [] }]
  for exponent in 0..=if size == 1 { 6 } else { 4 } {
    expected = model.reorder(swaps, written, n => rng.below(n))
    expect expansion_of(algebra.parse(spelled(base)).pow(exponent)) == expected
    expect expansion_of(algebra.parse("({spelled(base)})^{exponent}")) == expected
    written = model.times(written, base)
  }
}

test "differences, multiples and commutators are the model's, by calls and by text" (
  seed: Int,
  count: Count,
) {
  var rng = random.new(seed)
  swaps = consistent_swaps(edit rng, count, each(false, true))
  algebra = algebra_of(swaps, count)
  left = random_sum(edit rng, count)
  right = random_sum(edit rng, count)
  (a, b) = (algebra.parse(spelled(left)), algebra.parse(spelled(right)))
  factor = Rational.fraction(-2, 3) else panic("3 isn't 0")

  written = model.times(left, right)
    + model.scaled(Ratio(-1), model.times(right, left))
    + model.scaled(Ratio(2, 3), left)
    + model.scaled(Ratio(-1), right)
  expected = model.reorder(swaps, written, n => rng.below(n))
  expect expansion_of(a.commutator(b).sub(a.scale(factor)).add(b.neg())) == expected
  expect expansion_of(algebra.parse("[{a}, {b}] - ({a})*-2/3 + -({b})")) == expected
}

// Few made-up rules leave an operator with none of its own, as h is, so at times they're taken
// away.
fn swaps_around(edit rng: Rng, count: Int, has_squares: Bool, operator: Int) -> Swaps {
  if rng.below(2) == 0 { return consistent_swaps(edit rng, count, has_squares) }
  loop {
    var swaps = random_rules(edit rng, count, has_squares)
    swaps.retain((pair, _) => pair.0 != operator and pair.1 != operator)
    if not model.has_conflict(swaps, count) { return swaps }
  }
}

// What a number did to the rules: broke one, obeyed its operator's own, went into the others', or
// met none.
type Outcome = refused | obeyed | put_in | unused

// Puts a number in place of an operator, under made-up rules, and compares the verdict, the
// algebra, a sum and a product.
fn compare_numbers(edit rng: Rng, count: Int, has_squares: Bool) -> Outcome {
  operator = rng.below(count)
  swaps = swaps_around(edit rng, count, has_squares, operator)
  (top, bottom) = [(0, 1), (0, 1), (1, 1), (-1, 1), (2, 1), (-2, 3)][rng.below(6)]
  (name, ratio) = (letters[operator], Ratio(top, bottom))
  number = Rational.fraction(top, bottom) else panic("the bottom isn't 0")

  algebra = algebra_of(swaps, count)
  left = random_sum(edit rng, count)
  right = random_powers(edit rng, count, 3)
  (a, b) = (algebra.parse(spelled(left)), algebra.parse(spelled(right)))
  kept = model.swaps_with_number(swaps, count, operator, ratio) else {
    expect a.substitute(name, number) fails BrokenRule(e) and e.name == name
    return :refused
  }

  by_hand = Algebra.new(letters[..count].filter(letter => letter != name), rules_of(kept))
  (new_a, new_b) = (a.substitute(name, number), b.substitute(name, number))
  expect new_a.algebra == by_hand
  expect new_a == by_hand.parse(spelled(model.with_number(left, operator, ratio)))
  expect a.add(b).substitute(name, number) == new_a.add(new_b)

  product = a.mul(b).substitute(name, number)
  expect product == new_a.mul(new_b)

  written = model.with_number(model.times(left, right), operator, ratio)
  expected = model
    .reorder(kept, written, n => rng.below(n))
    .map((word, coefficient) => (word.map(each => each - Int(each > operator)), copy coefficient))
  expect expansion_of(product) == Map.of_pairs(expected)

  // A drawn rule may only say that its pair commutes, so this asks the algebra.
  symbol = algebra.operator(name)
  if swaps.has((operator, operator))
      or letters[..count].any(other => not symbol.commutator(algebra.operator(other)).is_zero()) {
    return :obeyed
  }

  is_put_in = kept.any((pair, _) => swaps[pair].any(term => term.operators.has(operator)))
  if is_put_in { :put_in } else { :unused }
}

test "a number gives what writing it from the start would, unless it breaks a rule" (
  seed: Int,
  count: Count,
) {
  var rng = random.new(seed)
  _ = compare_numbers(edit rng, count, each(false, true))
}

test "made-up numbers often break a rule, obey one, or go into one" {
  var rng = random.new(1), outcomes = List<Outcome>()
  (count, has_squares) = each((3, false), (4, false), (2, true), (3, true), (4, true))
  for _ in 0..300 { outcomes.push(compare_numbers(edit rng, count, has_squares)) }
  for outcome in Outcome.all { expect outcomes.count(seen => seen == outcome) >= 5 }
}
