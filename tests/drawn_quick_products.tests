// Multiplies terms with very high powers, under derivative and shift rules that are made up at
// random. A product that took a step for each unit of such a power would run out of time here.
//
// Each high exponent is n plus a little. Where n adds no terms to the answer, each coefficient is a
// polynomial in n. So the slow model's answers for a few small n settle the answer for any n.

import noncommutative { Expression }
import random { Rng }
import ./helpers/made_up { Part, algebra_of, letters, random_number, random_parts, usual_swaps }
import ./helpers/model { Swaps, Written, collect }
import ./helpers/ratio { Ratio }

const high = 1_000_000_000_000

// The exponent of_n*n + more.
data Exponent { of_n: Int, more: Int }

// An exponent for each operator.
type Term = List<Exponent>

// Each term's exponents and its coefficient.
type Answer = Map<List<Int>, Ratio>

fn Exponent.at(self, n: Int) -> Int { @of_n * n + @more }

fn word_of(term: Term, n: Int) -> List<Int> {
  var word = List<Int>()
  for operator, exponent in term { word.grow_by(exponent.at(n), operator) }
  word
}

fn spelled(terms: [Term]) -> Text {
  var text = "0"
  for term in terms {
    text.add(" + 1")
    for operator, exponent in term { text.add("*{letters[operator]}^{exponent.at(high)}") }
  }

  text
}

fn answer_of(expression: Expression) -> Answer {
  Map.of(
    expression.terms(),
    term => (
      term.exponents.map(exponent => Int(exponent)),
      Ratio { top: term.coefficient.numerator, bottom: term.coefficient.denominator },
    ),
  )
}

// Whether n adds no terms to left*right. It does if a variable's high power has to pass a high
// derivative, or shifts that don't cancel.
fn is_short(parts: [Part], left: Term, right: Term) -> Bool {
  for variable in 0..parts.size {
    if right[variable].of_n > 0 and not is_gentle(parts, variable, left, variable, parts.size) {
      return false
    }

    if left[variable].of_n > 0 and not is_gentle(parts, variable, right, 0, variable) {
      return false
    }
  }

  true
}

// Whether a variable's high power stays short as it passes some of a term's operators.
fn is_gentle(parts: [Part], variable: Int, term: Term, from: Int, to: Int) -> Bool {
  var by_n = Ratio(0), by_more = Ratio(0)
  for operator in from..to {
    match parts[operator] {
      :derivative(on) if on == variable and term[operator].of_n > 0 => return false
      :shift(on, step) if on == variable => {
        by_n = by_n.add(step.mul(Ratio(term[operator].of_n)))
        by_more = by_more.add(step.mul(Ratio(term[operator].more)))
      }
      else => {}
    }
  }

  by_n.is_zero() and by_more.is_zero()
}

// Adds left*right for the high n, by Lagrange's formula. Each factor of n in a coefficient uses up
// one operator that isn't part of an n, which limits the polynomials' degree.
fn add_expected(edit answer: Answer, swaps: Swaps, left: Term, right: Term) {
  degree = (left + right).sum(exponent => exponent.more)
  for n in 0..=degree {
    var weight = Ratio(1)
    for other in 0..=degree {
      if other < n { weight = weight.mul(Ratio(high - other, n - other)) }
      if other > n { weight = weight.mul(Ratio(other - high, other - n)) }
    }

    written = Written { coefficient: weight, operators: word_of(left, n) + word_of(right, n) }
    for word, coefficient in model.reorder(swaps, [written], _ => 0) {
      exponents = List.filled_by(left.size, operator => {
        word.count(each => each == operator)
          + (left[operator].of_n + right[operator].of_n) * (high - n)
      })

      collect(edit answer, exponents, coefficient)
    }
  }
}

// Compares the product of two sums with the model's. Returns false if it would be too long to try.
fn compare(
  edit rng: Rng,
  parts: [Part],
  left: [Term],
  right: [Term],
  squares: Swaps = Swaps(),
) -> Bool {
  if not left.all(a => right.all(b => is_short(parts, a, b))) { return false }

  // Any number can stand for the 1 in [D, x] = 1.
  var swaps = copy squares
  for pair, terms in usual_swaps(parts) {
    number = random_number(edit rng)
    swaps[pair] = terms.map(term => if term.operators.is_empty() {
      Written { ..term, coefficient: number }
    } else {
      term
    })
  }

  var expected = Answer()
  for a in left {
    for b in right { add_expected(edit expected, swaps, a, b) }
  }

  (a, b) = (spelled(left), spelled(right))
  var speller = copy rng
  for spelling in [swaps, made_up.respelled(edit speller, swaps, parts.size)] {
    algebra = algebra_of(spelling, parts.size)
    expect answer_of(algebra.parse(a).mul(algebra.parse(b))) == expected
    expect answer_of(algebra.parse("({a})*({b})")) == expected
  }

  true
}

// Each term has up to two high powers, and two more operators.
fn random_terms(edit rng: Rng, count: Int) -> List<Term> {
  var terms = List<Term>()
  for _ in 0..=rng.below(2) {
    var term = List.filled(count, Exponent { of_n: 0, more: 0 })
    for _ in 0..2 {
      term[rng.below(count)].of_n = 1
      term[rng.below(count)].more += 1
    }

    terms.push(term)
  }

  terms
}

// The seeds are fixed, since running out of time on a generated input is only a note.
test "an exponent that adds no terms costs no time, whatever the roles and their order" {
  count = each(2..=6)
  var rng = random.new(count), compared = 0
  while compared < 40 {
    parts = random_parts(edit rng, count)
    left = random_terms(edit rng, count)
    right = random_terms(edit rng, count)
    compared += Int(compare(edit rng, parts, left, right))
  }
}

test "a variable's exponent costs no time if the shifts that it passes cancel" {
  count = each(3..=6)
  var rng = random.new(count), compared = 0
  while compared < 20 {
    var parts = random_parts(edit rng, count), places = List.filled_by(count, place => Int(place))
    rng.shuffle(edit places)
    (variable, forward, back) = (places[0], places[1], places[2])
    if parts[variable] is not :variable or parts[forward] is :variable or parts[back] is :variable {
      continue
    }

    step = random_number(edit rng)
    parts[forward] = :shift(variable, step)
    parts[back] = :shift(variable, step.neg())

    // The two shifts have the same exponent, and the other operators come between or around them.
    var shifts = List.filled_by(count, _ => Exponent { of_n: 0, more: rng.below(2) })
    shifts[forward] = Exponent { of_n: rng.below(2), more: 1 }
    shifts[back] = shifts[forward]
    var power = List.filled(count, Exponent { of_n: 0, more: 0 })
    power[rng.below(count)].more = 1
    power[variable].of_n = 1

    (left, right) = if variable < forward { (shifts, power) } else { (power, shifts) }
    compared += Int(compare(edit rng, parts, [left], [right]))
  }
}

fn is_acted_on(parts: [Part], operator: Int) -> Bool {
  parts.any(part => part is :derivative(on) | :shift(on, _) and on == operator)
}

test "an exponent that adds no terms costs no time beside commuting squares that are numbers" {
  count = each(3..=6)
  var rng = random.new(count), compared = 0
  while compared < 30 {
    var parts = random_parts(edit rng, count), squares = Swaps()
    var left = random_terms(edit rng, count), right = random_terms(edit rng, count)
    for _ in 0..2 {
      symbol = rng.below(count)
      if is_acted_on(parts, symbol) { continue }

      parts[symbol] = :variable
      number = if rng.below(4) == 0 { Ratio(0) } else { random_number(edit rng) }
      squares[(symbol, symbol)] = [Written { coefficient: number, operators: [] }]
      for edit term in left { term[symbol] = Exponent { of_n: 0, more: rng.below(3) } }
      for edit term in right { term[symbol] = Exponent { of_n: 0, more: 1 } }
    }

    if not squares.is_empty() {
      compared += Int(compare(edit rng, parts, left, right, squares))
    }
  }
}
