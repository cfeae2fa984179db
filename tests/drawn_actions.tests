// Compares actions with a slow model, on roles and rules that are made up at random.

import noncommutative { Action, Algebra, Conflict, Role }
import random { Rng }
import ./helpers/made_up {
  Part, algebra_of, expansion_of, letters, random_number, random_parts, random_square, random_sum,
  random_term, spelled, usual_swaps,
}
import ./helpers/model { Expansion, Swaps, Written, collect }
import ./helpers/ratio { Ratio }

// What one operator does to a polynomial, by the schoolbook, with no formula for a power.
fn act_once(part: Part, operator: Int, polynomial: Expansion) -> Expansion {
  var image = Expansion()
  for word, coefficient in polynomial {
    match part {
      :variable => collect(edit image, (word + [operator]).sorted(), coefficient)
      :derivative(variable) => for at, factor in word {
        if factor == variable {
          collect(edit image, word[..at] + word[at + 1..], coefficient)
        }
      }
      :shift(variable, step) => {
        var terms: List<Written> = [Written { coefficient, operators: [] }]
        for factor in word {
          var shifted: List<Written> = [Written { coefficient: Ratio(1), operators: [factor] }]
          if factor == variable { shifted.push(Written { coefficient: step, operators: [] }) }
          terms = model.times(terms, shifted)
        }

        for term in terms { collect(edit image, term.operators, term.coefficient) }
      }
    }
  }

  image
}

// Applies each product's operators in turn, from the right, and never swaps them.
fn act(parts: [Part], terms: [Written], polynomial: Expansion) -> Expansion {
  var total = Expansion()
  for term in terms {
    var image = copy polynomial
    for operator in reverse term.operators { image = act_once(parts[operator], operator, image) }
    for word, coefficient in image { collect(edit total, word, coefficient.mul(term.coefficient)) }
  }

  total
}

fn say_the_same(a: Swaps, b: Swaps, count: Int) -> Bool {
  for later in 0..count {
    for earlier in 0..later {
      pair = [Written { coefficient: Ratio(1), operators: [later, earlier] }]
      if model.reorder(a, pair, _ => 0) != model.reorder(b, pair, _ => 0) { return false }
    }
  }

  true
}

// The usual rules for these roles or for others, perhaps with one pair's rule lost or changed.
fn nearly_usual_swaps(edit rng: Rng, parts: [Part]) -> Swaps {
  var swaps = usual_swaps(parts)
  later = 1 + rng.below(parts.size - 1)
  earlier = rng.below(later)
  commuted: List<Written> = [Written { coefficient: Ratio(1), operators: [earlier, later] }]
  match rng.below(5) {
    0 => swaps = usual_swaps(random_parts(edit rng, parts.size))
    1 => swaps[(later, earlier)] = commuted
    2 => {
      term = random_term(edit rng, parts.size, 2)
      if model.is_simpler(term.operators, [later, earlier]) {
        swaps.get_or_insert((later, earlier), commuted).push(term)
      }
    }
    else => {}
  }

  swaps
}

fn action_of(edit rng: Rng, algebra: Algebra, parts: [Part]) -> Action {
  var roles = List<(Str, Role)>()
  for operator, part in parts {
    role: Role = match part {
      :variable => :variable
      :derivative(variable) => :derivative(letters[variable])
      :shift(variable, step) =>
        :shift(letters[variable], algebra.parse("{step}").to_constant() else panic("it's a number"))
    }

    roles.push((letters[operator], role))
  }

  rng.shuffle(edit roles)
  Action.new(algebra, roles)
}

fn random_polynomial(edit rng: Rng, parts: [Part]) -> List<Written> {
  var terms = List<Written>()
  for _ in 0..=rng.below(3) {
    var operators = List<Int>()
    for operator, part in parts {
      if part is :variable { operators.grow_by(rng.below(5), operator) }
    }

    terms.push(Written { coefficient: random_number(edit rng), operators })
  }

  terms
}

type Verdict = conflicting | refused | accepted

fn compare(edit rng: Rng, count: Int) -> Verdict {
  parts = random_parts(edit rng, count)
  swaps = nearly_usual_swaps(edit rng, parts)
  is_usual = say_the_same(swaps, usual_swaps(parts), count)
  algebra = algebra_of(swaps, count) catch Conflict(_) {
    expect not is_usual
    return :conflicting
  }

  if not is_usual {
    expect action_of(edit rng, algebra, parts) fails :needs_rule(_)
    return :refused
  }

  compare_products(edit rng, algebra, swaps, parts)
  :accepted
}

fn compare_products(edit rng: Rng, algebra: Algebra, swaps: Swaps, parts: [Part]) {
  count = parts.size
  action = action_of(edit rng, algebra, parts)
  left = random_sum(edit rng, count)
  right = random_sum(edit rng, count)
  terms = random_polynomial(edit rng, parts)
  (a, b, polynomial) =
    (algebra.parse(spelled(left)), algebra.parse(spelled(right)), algebra.parse(spelled(terms)))

  // Squares are only rewritten at the end.
  image = act(parts, left, act(parts, right, model.reorder(Swaps(), terms, _ => 0)))
  written = image.map((operators, coefficient) => Written { coefficient, operators })
  expected = model.reorder(swaps, written, _ => 0)
  expect expansion_of(action.apply(a.mul(b), polynomial)) == expected
  expect expansion_of(action.apply(a, action.apply(b, polynomial))) == expected
}

// Adds square rules to the usual ones, mostly for a variable that nothing acts on.
fn compare_with_squares(edit rng: Rng, count: Int) -> Verdict {
  var parts = random_parts(edit rng, count)
  parts.grow_by(2, :variable)
  var swaps = usual_swaps(parts), has_only_variables = true
  for operator in 0..parts.size {
    if rng.below(8) >= if operator < count { 1 } else { 6 } { continue }

    terms = random_square(edit rng, operator, parts.size)
    var collected = Expansion()
    for term in terms { collect(edit collected, term.operators, term.coefficient) }
    if parts[operator] is not :variable
        or collected.any((word, _) => word.any(other => parts[other] is not :variable)) {
      has_only_variables = false
    }

    swaps[(operator, operator)] = terms
  }

  algebra = algebra_of(swaps, parts.size) catch Conflict(_) {
    expect model.has_conflict(swaps, parts.size)
    return :conflicting
  }

  if not has_only_variables {
    expect action_of(edit rng, algebra, parts) fails :has_square_rule(_) | :in_square_rule(_, _)
    return :refused
  }

  compare_products(edit rng, algebra, swaps, parts)
  :accepted
}

type Count = Int where 2 <= it <= 4

test "roles are accepted just when they fit, and a product then acts as its factors do in turn" (
  seed: Int,
  count: Count,
) {
  var rng = random.new(seed)
  _ = compare(edit rng, count)
}

test "the made-up roles are often accepted, and often refused" {
  var rng = random.new(1), verdicts = List<Verdict>()
  count = each(2, 3, 4)
  for _ in 0..150 { verdicts.push(compare(edit rng, count)) }
  expect verdicts.count(verdict => verdict is :accepted) >= 50
  expect verdicts.count(verdict => verdict is :refused) >= 30
}

test "with square rules, a product acts as its factors do, unless a rule has more than variables" (
  seed: Int,
  count: Count,
) {
  var rng = random.new(seed)
  _ = compare_with_squares(edit rng, count)
}

test "the made-up square rules often allow an action, and at times forbid it" {
  var rng = random.new(1), verdicts = List<Verdict>()
  for round in 0..450 { verdicts.push(compare_with_squares(edit rng, 2 + round % 3)) }
  expect verdicts.count(verdict => verdict is :accepted) >= 150
  expect verdicts.count(verdict => verdict is :refused) >= 5
}
