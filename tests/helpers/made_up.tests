// Makes up rules and sums for the slow models, and carries them to the package and back.

import noncommutative { Algebra, Expression }
import random { Rng }
import ./model { Expansion, Swaps, Written }
import ./ratio { Ratio }

pub const letters: [Str] = ["a", "b", "c", "d", "e", "f"]

// Writes each run of one operator as a power.
pub fn spelled(terms: [Written]) -> Text {
  var text = "0"
  for term in terms {
    text.add(" + {term.coefficient}")
    for run in term.operators.chunks_by(operator => operator) {
      text.add("*{letters[run[0]]}")
      if run.size > 1 { text.add("^{run.size}") }
    }
  }

  text
}

pub fn rules_of(swaps: Swaps) -> List<Text> {
  swaps.map((pair, terms) => "{letters[pair.0]}*{letters[pair.1]} = {spelled(terms)}")
}

pub fn algebra_of(swaps: Swaps, count: Int) -> Algebra {
  Algebra.new(letters[..count], rules_of(swaps))
}

// `taken_out` is an operator, and a power of it to take out of each term.
pub fn expansion_of(expression: Expression, taken_out: (Int, Int) = (0, 0)) -> Expansion {
  (factor, power) = taken_out
  Map.of(expression.terms(), term => {
    var word = List<Int>()
    for operator, exponent in term.exponents {
      word.grow_by(if operator == factor { exponent - power } else { exponent }, operator)
    }

    (word, Ratio { top: term.coefficient.numerator, bottom: term.coefficient.denominator })
  })
}

// It's never 0.
pub fn random_number(edit rng: Rng) -> Ratio {
  Ratio([1, -1, 2, -3][rng.below(4)], [1, 1, 1, 2, 3, 6][rng.below(6)])
}

pub fn random_term(edit rng: Rng, count: Int, max_length: Int) -> Written {
  var operators = List<Int>()
  for _ in 0..rng.below(max_length + 1) { operators.push(rng.below(count)) }
  Written { coefficient: random_number(edit rng), operators }
}

pub fn random_sum(edit rng: Rng, count: Int) -> List<Written> {
  var terms = List<Written>()
  for _ in 0..=rng.below(4) { terms.push(random_term(edit rng, count, 3)) }
  terms
}

// The rules are all simpler, and sparse enough that many sets of them don't conflict.
fn random_swaps(edit rng: Rng, count: Int) -> Swaps {
  var swaps = Swaps()
  for later in 0..count {
    for earlier in 0..later {
      if rng.below(count) > 1 { continue }

      (top, bottom) = [(1, 1), (1, 1), (1, 1), (-1, 1), (2, 1), (0, 1), (-2, 3)][rng.below(7)]
      var terms = [Written { coefficient: Ratio(top, bottom), operators: [earlier, later] }].list()
      for _ in 0..rng.below(4) {
        term = random_term(edit rng, count, 2)
        if model.is_simpler(term.operators, [later, earlier]) { terms.push(term) }
      }

      swaps[(later, earlier)] = terms
    }
  }

  swaps
}

// What replaces an operator's square. It's always simpler, and is often just a number.
pub fn random_square(edit rng: Rng, operator: Int, count: Int) -> List<Written> {
  var terms = List<Written>()
  for _ in 0..rng.below(4) {
    term = random_term(edit rng, count, rng.below(3))
    if model.is_simpler(term.operators, [operator, operator]) { terms.push(term) }
  }

  terms
}

// At least one operator has a square rule. Few of the other made-up swaps agree with one, so at
// times these are a Clifford algebra's rules, where pairs anticommute and leave only numbers.
fn random_swaps_and_squares(edit rng: Rng, count: Int) -> Swaps {
  var swaps = random_swaps(edit rng, count)
  is_clifford = rng.below(4) == 0
  if is_clifford {
    for later in 0..count {
      for earlier in 0..later {
        var terms = [Written { coefficient: Ratio(-1), operators: [earlier, later] }].list()
        if rng.below(2) == 0 { terms.push(random_term(edit rng, count, 0)) }
        swaps[(later, earlier)] = terms
      }
    }
  }

  for _ in 0..=rng.below(2 * count) {
    operator = rng.below(count)
    var terms = random_square(edit rng, operator, count)
    if is_clifford { terms.retain(term => term.operators.is_empty()) }
    swaps[(operator, operator)] = terms
  }

  swaps
}

pub fn random_rules(edit rng: Rng, count: Int, has_squares: Bool) -> Swaps {
  if has_squares {
    random_swaps_and_squares(edit rng, count)
  } else {
    random_swaps(edit rng, count)
  }
}

// What replaces a pair or a square, or none for a square that has no rule.
fn replacement_in(swaps: Swaps, later: Int, earlier: Int) -> List<Written>? {
  if swaps.get((later, earlier)) is some(terms) { return terms }
  if earlier >= later { return none }
  [Written { coefficient: Ratio(1), operators: [earlier, later] }].list()
}

// The same rules in other words. A right side may gain the two sides of simpler rules, with
// opposite signs, and so may a pair that only commutes. Terms and rules come in any order.
pub fn respelled(edit rng: Rng, swaps: Swaps, count: Int) -> Swaps {
  var rules = List<((Int, Int), List<Written>)>()
  for later in 0..count {
    for earlier in 0..=later {
      var terms = replacement_in(swaps, later, earlier) else continue
      for _ in 0..rng.below(5) {
        (b, a, number) = (rng.below(count), rng.below(count), random_number(edit rng))
        if model.is_simpler([b, a], [later, earlier])
            and replacement_in(swaps, b, a) is some(same) {
          terms.push(Written { coefficient: number.neg(), operators: [b, a] })
          terms.append(model.scaled(number, same))
        }
      }

      rng.shuffle(edit terms)
      rules.push(((later, earlier), terms))
    }
  }

  rng.shuffle(edit rules)
  Map.of_pairs(rules)
}

// What an operator does to a polynomial.
pub type Part = variable | derivative(Int) | shift(Int, Ratio)

// At least one is a variable. Operators may share a role, and a shift may be by 0.
pub fn random_parts(edit rng: Rng, count: Int) -> List<Part> {
  var variables: List<Int> = [rng.below(count)]
  if rng.below(2) == 0 { variables.push(rng.below(count)) }

  var parts = List<Part>()
  for operator in 0..count {
    variable = variables[rng.below(variables.size)]
    step = if rng.below(6) == 0 { Ratio(0) } else { random_number(edit rng) }
    parts.push(
      if variables.has(operator) {
        :variable
      } else if rng.below(2) == 0 {
        :derivative(variable)
      } else {
        :shift(variable, step)
      }
    )
  }

  parts
}

// The rules that NOTES.md gives: [D, x] = 1, [S, x] = step*S, and every other pair commuting.
pub fn usual_swaps(parts: [Part]) -> Swaps {
  var swaps = Swaps()
  for operator, part in parts {
    (variable, left_behind) = match part {
      :variable => continue
      :derivative(on) => (on, Written { coefficient: Ratio(1), operators: [] })
      :shift(on, step) => (on, Written { coefficient: step, operators: [operator] })
    }

    (later, earlier) = (max(operator, variable), min(operator, variable))
    var terms = model.scaled(Ratio(if operator == later { 1 } else { -1 }), [left_behind])
    terms.push(Written { coefficient: Ratio(1), operators: [earlier, later] })
    swaps[(later, earlier)] = terms
  }

  swaps
}
