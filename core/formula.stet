// Formulas that put a whole power on the left of a sum, under derivative and shift rules. Each of
// their steps gives terms of the answer, so none is spent on an exponent that adds no terms.

import ./monomial {
  Exponent, Monomial, Power, Standard, piece_of_term, pieces_of, written_from_powers, written_join,
  written_out,
}
import ./product { Operator }
import ./rational { Rational }
import ./rule { Leftover }
import ./rules { Rules }
import ./spec/binomial { coefficient_in, first_terms, still_owed }
import ./spec/diamond { is_consistent }
import ./spec/equivalence {
  View, degree_of, has_gained, is_equivalent, is_too_long, power_of, put_on_one_more, seen, single,
  stands_for, surrounded,
}
import ./spec/fraction {
  Fraction, plus_associates, ratio, times_associates, times_distributes, whole,
}
import ./spec/gaps { Gap, are_alike }
import ./spec/maps { is_left }
import ./spec/passing { commute, leaves, shifts_by }
import ./spec/pieces { Piece, repeated, total }
import ./spec/reordering { can_rewrite, replacement, share }
import ./spec/square_free { are_reduced, is_reduced, stays_reduced }

part proofs/formula

// How an operator passes those that are listed before it, or that it needn't wait its turn.
pub type Formula =
  // No swap leaves the operator itself behind. That's so of a derivative after its variable, and of
  // a variable after its derivatives and shifts. An operator that isn't a key commutes with it.
  | binomial(Leftovers)

  // It shifts one variable by a step, and commutes with the rest.
  | shift(Operator, Rational)

  // Its square is 0, and it commutes with all the others. It goes on first, so that no work is done
  // on the terms that it wipes out.
  | vanishing

pub type Leftovers = Map<Operator, Leftover>

// Any other operator that commutes with all those before it needs no formula.
pub type Formulas = Map<Operator, Formula>

// Whether each formula says what the rules do. A function that's given both only needs the rules
// for its claims.
pub spec fn all_fit(rules: Rules, formulas: Formulas) -> Bool {
  every operator, formula in formulas { fits(rules, operator, formula) }
}

spec fn fits(rules: Rules, operator: Operator, formula: Formula) -> Bool {
  match formula {
    :binomial(leftovers) => is_binomial(rules, operator, leftovers) and is_free(rules, operator)
    :shift(variable, step) =>
      is_shift(rules, operator, variable, step.value()) and is_free(rules, operator)
    :vanishing => is_passed_freely(rules, operator)
  }
}

// Whether an operator has no square rule, so that its exponent can be raised.
pub spec fn is_free(rules: Rules, operator: Operator) -> Bool {
  not can_rewrite(rules, operator, operator)
}

// Whether an operator commutes with all that come after it.
pub spec fn is_passed_freely(rules: Rules, operator: Operator) -> Bool {
  every later: Operator { later <= operator or commute(rules, later, operator) }
}

pub spec fn is_binomial(rules: Rules, operator: Operator, leftovers: Leftovers) -> Bool {
  opaque
  every earlier: Operator {
    earlier >= operator
      or if leftovers.get(earlier) is some(leftover) {
        leaves(
          rules,
          operator,
          earlier,
          leftover.number.value(),
          leftover.of_earlier.value(),
          whole(0),
        )
      } else {
        commute(rules, operator, earlier)
      }
  }
}

spec fn is_shift(rules: Rules, operator: Operator, variable: Operator, step: Fraction) -> Bool {
  leaves(rules, operator, variable, whole(0), whole(0), step)
    and passes_all_but(rules, operator, variable)
}

// Whether an operator comes after a variable, and commutes with all else that's before it.
pub spec fn passes_all_but(rules: Rules, operator: Operator, variable: Operator) -> Bool {
  variable < operator and every earlier: Operator {
    earlier >= operator or earlier == variable or commute(rules, operator, earlier)
  }
}

// Returns no formulas unless they cover every swap. Under other swaps a term can vanish on the way,
// so the order of the work would decide whether an exponent gets too large.
pub fn formulas_for(rules: Rules) -> Formulas {
  claim if is_consistent(rules) { all_fit(rules, result) }

  var formulas = Formulas()
  for pair, rule in rules.by_pair {
    if pair.later == pair.earlier {
      if rule.replacement.is_zero() and has_no_swap(rules, pair.later) {
        formulas[pair.later] = :vanishing
      }
    } else if not formulas.has(pair.later) {
      formulas[pair.later] = formula_for(rules, pair.later) else return Formulas()
    }
  }

  formulas
}

fn has_no_swap(rules: Rules, operator: Operator) -> Bool {
  claim if is_consistent(rules) and result { is_passed_freely(rules, operator) } by {
    prove every later: Operator {
      if later > operator { commute(rules, later, operator) }
    } by {
      passing.pair_commutes(rules, later, operator)
    }
  }

  rules.by_pair.all((pair, _) => (pair.later == operator) == (pair.earlier == operator))
}

fn formula_for(rules: Rules, operator: Operator) -> Formula? {
  claim if is_consistent(rules) and result is some(formula) { fits(rules, operator, formula) }

  // A formula raises its own operator's exponent, and only lowers others. So it never leaves a
  // square to rewrite, unless it's that operator's.
  if rules.has_square(operator) { return none }

  var leftovers = Leftovers()
  for earlier in 0..operator {
    invariant every done, _ in leftovers { done < earlier }
    invariant if is_consistent(rules) {
      every done: Operator {
        done >= earlier or is_noted(rules, operator, done, leftovers.get(done))
      }
    }

    if rules.get(operator, earlier) is some(rule) {
      leftover = try rule.leftover()
      prove rule.pieces() == replacement(rules, operator, earlier)
      proof if is_consistent(rules) { passing.pair_leaves(rules, operator, earlier, leftover) }
      leftovers[earlier] = leftover
    } else {
      proof if is_consistent(rules) { passing.pair_commutes(rules, operator, earlier) }
    }
  }

  if leftovers.all((_, leftover) => leftover.of_later.is_zero()) { return :binomial(leftovers) }

  [only] = leftovers.entry_list() else return none
  if not only.value.number.is_zero() or not only.value.of_earlier.is_zero() { return none }
  :shift(only.key, only.value.of_later)
}

// Returns operator^exponent * sum.
//
// Putting the operator on once raises its exponent in each term, and adds what the swaps leave
// behind. Those two can be done in either order, so the binomial theorem gives the power. It stops
// as soon as nothing is left behind.
pub fn by_binomial(
  rules: Rules,
  leftovers: Leftovers,
  operator: Operator,
  exponent: Exponent,
  sum: Standard,
) -> Standard {
  spec does_fit = is_binomial(rules, operator, leftovers)
  claim if succeeds and does_fit { stands_for(rules, result, power_of(operator, exponent, sum)) }
  spec is_proper = is_free(rules, operator) and are_reduced(rules, sum)
  claim if succeeds and is_proper { are_reduced(rules, result) }
  claim if fails { is_too_long(exponent + degree_of(sum)) }

  power = Power { operator, exponent }
  var total = Standard.zero()
  proof all_owed(rules, power, sum, total)
  var part = add_part(rules, leftovers, edit total, power, 0, sum)
  spec var reached = 1
  for done in 1..exponent {
    invariant reached == done and degree_of(part) <= degree_of(sum)
    invariant if is_proper { are_reduced(rules, total) and are_reduced(rules, part) }

    // `total` and the theorem's later terms, which all come from `part`, add up to the answer.
    invariant if does_fit { is_on_course(rules, power, sum, total, done, part) }

    if part.is_zero() { break }

    part = add_part(rules, leftovers, edit total, power, done, part)
    spec reached += 1
  }

  spec start = total
  total.add(part)
  proof if does_fit { nothing_owed(rules, power, sum, total, start, reached, part) }
  total
}

// Takes what `done` swaps leave behind, times "exponent choose done". Adds it to `total` with the
// rest of the power in its place, and returns the same for one more swap.
fn add_part(
  rules: Rules,
  leftovers: Leftovers,
  edit total: Standard,
  power: Power,
  done: Size,
  part: Standard,
) -> Standard {
  require done < power.exponent
  claim if succeeds and is_binomial(rules, power.operator, leftovers) {
    is_paid(rules, power, done, part, result, total, old total)
  }

  claim if succeeds
      and is_free(rules, power.operator)
      and are_reduced(rules, part)
      and are_reduced(rules, old total) {
    are_reduced(rules, total) and are_reduced(rules, result)
  }

  claim if succeeds {
    degree_of(result) <= degree_of(part)
  } else {
    is_too_long(power.exponent + degree_of(part))
  }

  add_raised(rules, edit total, power.operator, power.exponent - done, part)
  next = left_behind(rules, leftovers, power.operator, part, binomial_ratio(power.exponent, done))
  proof if is_binomial(rules, power.operator, leftovers) {
    part_added(rules, power, done, part, next, total, old total)
  }

  next
}

// Adds each of a sum's terms, with more of an operator in its place.
fn add_raised(rules: Rules, edit total: Standard, operator: Operator, more: Size, sum: Standard) {
  claim if succeeds {
    has_raised(rules, total, old total, operator, more, pieces_of(sum))
  }

  spec is_proper =
    is_free(rules, operator) and are_reduced(rules, sum) and are_reduced(rules, old total)
  claim if succeeds and is_proper { are_reduced(rules, total) }
  claim if fails { is_too_long(more + degree_of(sum)) }

  spec var done = 0
  for monomial, coefficient in sum.terms {
    // `total` has gained the terms that are done.
    invariant is_left(_rest, sum.terms, done)
      and has_raised(rules, total, old total, operator, more, pieces_of(sum)[..done])
    invariant if is_proper { are_reduced(rules, total) }

    proof piece_of_term(sum, done)
    raised = monomial.raised(operator, more)
    spec was = total
    total.add_term(coefficient, raised)
    proof stays_reduced(rules, raised, monomial, operator)
    proof raised_is_inserted(monomial, operator, more)
    proof raised_one_more(
      rules,
      total,
      was,
      old total,
      operator,
      more,
      pieces_of(sum),
      done,
      raised,
    )
    spec done += 1
  }
}

// Returns `scale` times what the swaps leave behind as an operator goes to its place in each term.
fn left_behind(
  rules: Rules,
  leftovers: Leftovers,
  operator: Operator,
  sum: Standard,
  scale: Rational,
) -> Standard {
  spec does_fit = is_binomial(rules, operator, leftovers)
  claim if does_fit {
    is_left_behind(rules, operator, result, scale.value(), pieces_of(sum))
  }

  claim degree_of(result) <= degree_of(sum)
  claim if are_reduced(rules, sum) { are_reduced(rules, result) }

  var total = Standard.zero()
  spec var done = 0
  for monomial, coefficient in sum.terms {
    // What's left behind is never longer than the terms that it came from.
    invariant is_left(_rest, sum.terms, done) and is_no_longer(total, degree_of(sum))
    invariant if does_fit {
      is_left_behind(rules, operator, total, scale.value(), pieces_of(sum)[..done])
    }

    proof piece_of_term(sum, done)
    spec way = Way {
      operator,
      monomial,
      factor: scale.value().times(coefficient.value()),
      start: total,
    }

    proof none_passed(rules, way)
    spec var passed = 0
    for at, power in monomial.powers {
      invariant passed == at
        and at <= monomial.place(operator)
        and is_no_longer(total, degree_of(sum))
      invariant if are_reduced(rules, sum) { are_reduced(rules, total) }
      invariant if does_fit { has_passed(rules, way, total, at) }

      if power.operator >= operator { break }
      spec was = total
      if leftovers.get(power.operator) is some(leftover) {
        add_leftover(rules, edit total, coefficient, scale, leftover, monomial, at)
      }

      proof if does_fit {
        one_more_passed(rules, way, total, was, at, leftovers.get(power.operator))
      }

      spec passed += 1
    }

    proof if does_fit {
      all_passed(rules, way, total, scale.value(), pieces_of(sum), done)
    }

    spec done += 1
  }

  proof degree_if_no_longer(total, degree_of(sum))

  total
}

// Adds `scale` times what's left behind when an operator passes one of a term's powers.
fn add_leftover(
  rules: Rules,
  edit total: Standard,
  coefficient: Rational,
  scale: Rational,
  leftover: Leftover,
  monomial: Monomial,
  at: Size,
) {
  require at < monomial.powers.size
  spec factor = scale.value().times(coefficient.value())
  claim has_leftover(total, old total, factor, monomial, at, leftover)
  claim if is_reduced(rules, monomial) and are_reduced(rules, old total) {
    are_reduced(rules, total)
  }

  claim every each, _ in total.terms {
    (old total).terms.has(each) or each.word().size <= monomial.word().size
  }

  power = monomial.powers[at]
  swaps = scale.mul(Rational.from_int(power.exponent))
  proof regrouped(coefficient.value(), scale.value(), whole(power.exponent))
  proof cut_at_power(monomial, at)
  if not leftover.number.is_zero() {
    lowered = monomial.with_exponent(power.operator, power.exponent - 1)
    proof stays_reduced(rules, lowered, monomial, power.operator)
    total.add_term(coefficient.mul(swaps.mul(leftover.number)), lowered)
    spec amount = factor.times(whole(power.exponent)).times(leftover.number.value())
    prove has_term_more(total, old total, amount, lowered_at(monomial, at))
  }

  if not leftover.of_earlier.is_zero() {
    total.add_term(coefficient.mul(swaps.mul(leftover.of_earlier)), monomial)
  }
}

// About how many terms `by_binomial` goes through.
pub fn work_of_binomial(leftovers: Leftovers, exponent: Exponent, sum: Standard) -> i128 {
  var work: i128 = 0
  for monomial, _ in sum.terms {
    var derivatives: i128 = 0, distance = Rational.from_int(0)
    for power in monomial.powers {
      leftover = leftovers.get(power.operator) else continue
      if not leftover.number.is_zero() { derivatives += power.exponent }
      if not leftover.of_earlier.is_zero() {
        distance = distance.add(leftover.of_earlier.mul(Rational.from_int(power.exponent)))
      }
    }

    work += 1 + if distance.is_zero() { min(derivatives, exponent) } else { exponent }
  }

  work
}

// Returns the variable that an operator shifts, if its formula is a shift.
pub fn shifted_by(formulas: Formulas, operator: Operator) -> Operator? {
  if formulas.get(operator) is some(:shift(variable, _)) { variable } else { none }
}

// Returns shifts*sum, for powers that all shift the same variable.
pub fn by_shifting(
  rules: Rules,
  formulas: Formulas,
  variable: Operator,
  shifts: [Power],
  sum: Standard,
) -> Standard {
  spec does_fit = all_fit(rules, formulas)
  spec word = written_out(shifts)
  claim if succeeds and does_fit {
    stands_for(rules, result, surrounded(word, pieces_of(sum), []))
  }

  spec is_proper = does_fit and are_reduced(rules, sum)
  claim if succeeds and is_proper { are_reduced(rules, result) }
  claim if fails { is_too_long(word.size + degree_of(sum)) }

  distance = distance_of(rules, formulas, variable, shifts)

  // Sorting brings together the terms that need the same expansion, so only one is kept at a time.
  var terms = sum.terms.entry_list()
  terms.sort_by_int(term => term.key.exponent_of(variable))
  spec sorted = pieces_in(terms)
  proof any_order_of_terms(rules, word, sum, terms)

  var total = Standard.zero(), expansion = Expansion.new(distance, 0)
  for at, term in terms {
    invariant expansion.is_for(distance.value())
    invariant if is_proper { are_reduced(rules, total) }

    // `total` is the shifts times the terms that are done.
    invariant if does_fit { stands_for(rules, total, surrounded(word, sorted[..at], [])) }

    exponent = term.key.exponent_of(variable)
    if expansion.exponent != exponent { expansion = Expansion.new(distance, exponent) }
    prove sorted[at] == Piece { coefficient: term.value.value(), word: term.key.word() }
    raised = raised_by(rules, term.key, shifts)
    prove if is_proper { is_reduced(rules, term.key) and is_reduced(rules, raised) }
    spec shifted = Shifted {
      word,
      variable,
      distance: distance.value(),
      coefficient: term.value.value(),
      term: term.key,
      raised,
      start: total,
    }

    proof if does_fit { raised_is_ready(rules, shifted, shifts) }
    total.add_term(term.value, raised)
    proof if does_fit { first_expanded(rules, shifted, total) }
    for lost in 1..expansion.coefficients.size {
      invariant if is_proper { are_reduced(rules, total) }
      invariant if does_fit { has_expanded(rules, shifted, total, lost) }

      lowered = raised.with_exponent(variable, exponent - lost)
      proof stays_reduced(rules, lowered, raised, variable)
      spec was = total
      total.add_term(term.value.mul(expansion.coefficients[lost]), lowered)
      proof if does_fit { expanded_one_more(rules, shifted, total, was, lost, lowered) }
    }

    proof if does_fit {
      all_expanded(rules, shifted, total, expansion.coefficients.size)
      put_on_one_more(rules, total, shifted.start, word, sorted, at)
    }
  }

  prove sorted[..terms.size] == sorted

  total
}

// How far some powers shift a variable, all together.
fn distance_of(rules: Rules, formulas: Formulas, variable: Operator, shifts: [Power]) -> Rational {
  spec does_fit = all_fit(rules, formulas)
  claim if does_fit {
    shifts_by(rules, written_out(shifts), variable, result.value()) and every shift in shifts {
      passes_all_but(rules, shift.operator, variable) and is_free(rules, shift.operator)
    }
  }

  var distance = Rational.from_int(0)
  for at, shift in shifts {
    // The powers so far shift the variable by `distance`.
    invariant if does_fit {
      shifts_by(rules, written_out(shifts[..at]), variable, distance.value())
        and every done in 0..at {
          passes_all_but(rules, shifts[done].operator, variable)
            and is_free(rules, shifts[done].operator)
        }
    }

    step = match formulas.get(shift.operator) {
      some(:shift(shifted, step)) if shifted == variable => step
      else => panic("they all shift the variable")
    }

    proof if does_fit {
      shifted_further(rules, shifts, at, variable, distance.value(), step.value())
    }

    distance = distance.add(step.mul(Rational.from_int(shift.exponent)))
  }

  distance
}

// Multiplies a monomial by some powers, as if everything commuted.
fn raised_by(rules: Rules, monomial: Monomial, powers: [Power]) -> Monomial {
  spec is_proper = is_reduced(rules, monomial)
    and every power in powers { is_free(rules, power.operator) }
  claim if succeeds and is_proper { is_reduced(rules, result) }
  claim if succeeds {
    every operator: Operator {
      result.exponent_of(operator) >= monomial.exponent_of(operator)
    }
  }

  claim if succeeds { result.word() == all_inserted(powers, monomial.word()) }
  claim if fails { is_too_long(written_out(powers).size + monomial.word().size) }

  var raised = copy monomial
  for at, power in reverse powers {
    invariant raised.word() == all_inserted(powers[at..], monomial.word())

    proof raised_is_inserted(raised, power.operator, power.exponent)
    proof one_more_inserted(powers, at, monomial.word())
    spec was = raised
    raised = raised.raised(power.operator, power.exponent)
    proof stays_reduced(rules, raised, was, power.operator)
  }

  raised
}

// The coefficients of (x + distance)^exponent, from the highest power of x down.
type Expansion { exponent: Size, coefficients: List<Rational> }

// With a distance of 0, all but the first are 0 and are left out.
spec fn Expansion.is_for(self, distance: Fraction) -> Bool {
  @coefficients.size == (if distance == whole(0) { 1 } else { @exponent + 1 })
    and every lost, coefficient in @coefficients {
      coefficient.value() == coefficient_in(distance, @exponent, lost)
    }
}

fn Expansion.new(distance: Rational, exponent: Size) -> Expansion {
  claim result.exponent == exponent and result.is_for(distance.value())

  var coefficients: List<Rational> = [Rational.from_int(1)]
  proof binomial.first_coefficient(distance.value(), exponent)
  if not distance.is_zero() {
    for done in 0..exponent {
      invariant coefficients.size == done + 1 and every lost, coefficient in coefficients {
        coefficient.value() == coefficient_in(distance.value(), exponent, lost)
      }

      proof binomial.next_coefficient(distance.value(), exponent, done)
      coefficients.push(coefficients[done].mul(binomial_ratio(exponent, done).mul(distance)))
    }
  }

  Expansion { exponent, coefficients }
}

// What "n choose k" is multiplied by to give "n choose k + 1". Going by these ratios keeps one side
// of each product short, and so its gcds quick.
fn binomial_ratio(n: Size, k: Size) -> Rational {
  claim result.value() == ratio(n - k, k + 1) by {
    fraction.same_ratio(result.top(), result.bottom(), n - k, k + 1)
  }

  Rational.fraction(n - k, k + 1) else panic("k + 1 isn't 0")
}
