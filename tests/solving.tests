// Writes a rule in each way that a user might. What it says is known, since it's drawn first, so
// the package has to find the same swap in it, or else refuse it as not simpler.

import noncommutative { Algebra }
import random { Rng }
import ./helpers/made_up { expansion_of, letters, random_number, random_term, spelled }
import ./helpers/model { Expansion, Written }
import ./helpers/ratio { Ratio }

type Way = plain | bracket | reversed_bracket | both_on_left | pair_on_right

// Returns the sides of an equation which says that b*a is these terms.
fn sides(edit rng: Rng, way: Way, b: Str, a: Str, terms: [Written]) -> (Text, Text) {
  (rest, j, k) = (spelled(terms), random_number(edit rng), random_number(edit rng))
  match way {
    :plain => ("{b}*{a}", rest)
    :bracket => ("[{b}, {a}]", "{rest} - {a}*{b}")
    :reversed_bracket => ("[{a}, {b}]/{k}", "({a}*{b} - ({rest}))/{k}")
    :both_on_left => ("{j}*{a}*{b} + {b}*{k}*{a}", "{k}*({rest}) + {j}*{a}*{b}")
    :pair_on_right => ("{j}*{a}*{b}", "{k}*{b}*{a} + {j}*{a}*{b} - {k}*({rest})")
  }
}

// Returns whether the rule was accepted.
fn check_rule(edit rng: Rng, way: Way, later: Int, earlier: Int, terms: [Written]) -> Bool {
  (left, right) = sides(edit rng, way, letters[later], letters[earlier], terms)
  rule = "{left} = {right}"
  var collected = Expansion()
  for term in terms {
    model.collect(edit collected, term.operators, term.coefficient)
  }

  // A product of three is refused even if it cancels.
  if terms.any(term => term.operators.size > 2)
      or collected.any((word, _) => not model.is_simpler(word, [later, earlier])) {
    expect Algebra.new(letters[..3], [rule]) fails :not_simpler(quoted) and quoted == rule
    return false
  }

  // The third operator commutes with the pair, which a simpler rule can still conflict with.
  swaps = Map.of_pairs([((later, earlier), copy terms)])
  if model.has_conflict(swaps, 3) {
    expect Algebra.new(letters[..3], [rule]) fails noncommutative.Conflict { .. }
    return false
  }

  algebra = Algebra.new(letters[..3], [rule])
  pair = algebra.parse("{letters[later]}*{letters[earlier]}")
  expect expansion_of(pair) == model.reorder(swaps, terms, _ => 0)
  expect algebra.parse(left) == algebra.parse(right)
  expect algebra == made_up.algebra_of(swaps, 3)
  true
}

fn check_random_rule(edit rng: Rng, way: Way) -> Bool {
  (later, earlier) = [(1, 0), (2, 0), (2, 1)][rng.below(3)]
  var terms = List<Written>()
  if rng.below(4) > 0 {
    terms.push(Written { coefficient: Ratio(1), operators: [earlier, later] })
  }

  for _ in 0..rng.below(4) {
    term = random_term(edit rng, 3, if rng.below(8) == 0 { 3 } else { 2 })

    // With the pair on the right already, more of it would only make another rule.
    if way is :pair_on_right and term.operators == [later, earlier] { continue }
    terms.push(term)
  }

  check_rule(edit rng, way, later, earlier, terms)
}

test "a rule means the same however it's written" (seed: Int, way: Way) {
  var rng = random.new(seed)
  _ = check_random_rule(edit rng, way)
}

test "the made-up equations are often accepted, and often refused" {
  var rng = random.new(1), accepted = 0
  way = each(Way.all)
  for _ in 0..100 { accepted += Int(check_random_rule(edit rng, way)) }
  expect 25 <= accepted <= 85
}

test "every product of up to three operators is tried as what a swap leaves behind" {
  var rng = random.new(1)
  way = each(Way.all)
  (later, earlier) = each((1, 0), (2, 0), (2, 1))
  var words: List<List<Int>> = [[]]
  for at in 0..13 {
    for operator in 0..3 { words.push(words[at] + [operator]) }
  }

  for word in words {
    if way is :pair_on_right and word == [later, earlier] { continue }
    terms = [
      Written { coefficient: Ratio(1), operators: [earlier, later] },
      Written { coefficient: Ratio(-3, 2), operators: word },
    ]
    _ = check_rule(edit rng, way, later, earlier, terms)
  }
}

test "every product of up to three operators is tried as what a square leaves" {
  operator = each(0..3)
  name = letters[operator]
  left = each("{name}^2*2", "{name}*{name} + {name}*{name}", "[{name}, {name}] + 4*{name}^2/2")
  var words: List<List<Int>> = [[]]
  for at in 0..13 {
    for next in 0..3 { words.push(words[at] + [next]) }
  }

  for word in words {
    terms = [Written { coefficient: Ratio(-3, 2), operators: word }].list()
    rule = "{left} = 2*({spelled(terms)})"
    if model.is_simpler(word, [operator, operator]) {
      swaps = Map.of_pairs([((operator, operator), copy terms)])
      square = Algebra.new(letters[..3], [rule]).parse("{name}^2")
      expect expansion_of(square) == model.reorder(swaps, terms, _ => 0)
    } else {
      expect Algebra.new(letters[..3], [rule]) fails :not_simpler(quoted) and quoted == rule
    }
  }
}
