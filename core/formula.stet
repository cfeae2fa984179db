// Formulas that put a whole power on the left of a sum, under derivative and shift rules. Each of
// their steps gives terms of the answer, so none is spent on an exponent that adds no terms.

import ./monomial { Exponent, Monomial, Power }
import ./multiplier { Standard }
import ./product { Operator }
import ./rational { Rational }
import ./rule { Leftover }
import ./rules { Rules }

// How an operator passes those that are listed before it.
pub type Formula =
  // No swap leaves the operator itself behind. That's so of a derivative after its variable, and of
  // a variable after its derivatives and shifts. An operator that isn't a key commutes with it.
  | binomial(Leftovers)

  // It shifts one variable by a step, and commutes with the rest.
  | shift(Operator, Rational)

pub type Leftovers = Map<Operator, Leftover>

// An operator that commutes with all those before it needs no formula.
pub type Formulas = Map<Operator, Formula>

// Returns no formulas unless they cover every rule. Under other rules a term can vanish on the way,
// so the order of the work would decide whether an exponent gets too large.
pub fn formulas_for(rules: Rules) -> Formulas {
  var formulas = Formulas()
  for pair, _ in rules.by_pair {
    if formulas.has(pair.later) { continue }
    formulas[pair.later] = formula_for(rules, pair.later) else return Formulas()
  }

  formulas
}

fn formula_for(rules: Rules, operator: Operator) -> Formula? {
  var leftovers = Leftovers()
  for earlier in 0..operator {
    rule = rules.get(operator, earlier) else continue
    leftovers[earlier] = try rule.leftover()
  }

  if leftovers.all((_, leftover) => leftover.of_later.is_zero()) { return :binomial(leftovers) }

  [only] = leftovers.entry_list() else return none
  if not only.value.number.is_zero() or not only.value.of_earlier.is_zero() { return none }
  :shift(only.key, only.value.of_later)
}

// Returns operator^exponent * sum.
//
// Putting the operator on once raises its exponent in each term, and adds what the swaps leave
// behind. Those two can be done in either order, so the binomial theorem gives the power. It stops
// as soon as nothing is left behind.
pub fn by_binomial(
  leftovers: Leftovers,
  operator: Operator,
  exponent: Exponent,
  sum: Standard,
) -> Standard {
  var total = Standard.zero()
  add_raised(edit total, operator, exponent, sum)
  var part = left_behind(leftovers, sum, binomial_ratio(exponent, 0))
  for done in 1..=exponent {
    if part.is_zero() { break }

    add_raised(edit total, operator, exponent - done, part)
    if done < exponent {
      part = left_behind(leftovers, part, binomial_ratio(exponent, done))
    }
  }

  total
}

// About how many terms `by_binomial` goes through.
pub fn work_of_binomial(leftovers: Leftovers, exponent: Exponent, sum: Standard) -> i128 {
  var work: i128 = 0
  for monomial, _ in sum.terms {
    var derivatives: i128 = 0, distance = Rational.from_int(0)
    for power in monomial.powers {
      leftover = leftovers.get(power.operator) else continue
      if not leftover.number.is_zero() { derivatives += power.exponent }
      if not leftover.of_earlier.is_zero() {
        distance = distance.add(leftover.of_earlier.mul(Rational.from_int(power.exponent)))
      }
    }

    work += 1 + if distance.is_zero() { min(derivatives, exponent) } else { exponent }
  }

  work
}

fn add_raised(edit total: Standard, operator: Operator, more: Size, sum: Standard) {
  for monomial, coefficient in sum.terms {
    total.add_term(coefficient, monomial.raised(operator, more))
  }
}

// Returns `scale` times what the swaps leave behind as an operator goes to its place in each term.
fn left_behind(leftovers: Leftovers, sum: Standard, scale: Rational) -> Standard {
  var total = Standard.zero()
  for monomial, coefficient in sum.terms {
    for power in monomial.powers {
      leftover = leftovers.get(power.operator) else continue
      swaps = scale.mul(Rational.from_int(power.exponent))
      if not leftover.number.is_zero() {
        lowered = monomial.with_exponent(power.operator, power.exponent - 1)
        total.add_term(coefficient.mul(swaps.mul(leftover.number)), lowered)
      }

      if not leftover.of_earlier.is_zero() {
        total.add_term(coefficient.mul(swaps.mul(leftover.of_earlier)), monomial)
      }
    }
  }

  total
}

// Returns the variable that an operator shifts, if its formula is a shift.
pub fn shifted_by(formulas: Formulas, operator: Operator) -> Operator? {
  if formulas.get(operator) is some(:shift(variable, _)) { variable } else { none }
}

// Returns shifts*sum, for powers that all shift the same variable.
pub fn by_shifting(
  formulas: Formulas,
  variable: Operator,
  shifts: [Power],
  sum: Standard,
) -> Standard {
  var distance = Rational.from_int(0)
  for shift in shifts {
    step = match formulas.get(shift.operator) {
      some(:shift(shifted, step)) if shifted == variable => step
      else => panic("they all shift the variable")
    }

    distance = distance.add(step.mul(Rational.from_int(shift.exponent)))
  }

  // Sorting brings together the terms that need the same expansion, so only one is kept at a time.
  var terms = sum.terms.entry_list()
  terms.sort_by_int(term => term.key.exponent_of(variable))

  var total = Standard.zero(), expansion = Expansion.new(distance, 0)
  for term in terms {
    power = term.key.exponent_of(variable)
    if expansion.exponent != power { expansion = Expansion.new(distance, power) }
    var raised = copy term.key
    for shift in reverse shifts { raised = raised.raised(shift.operator, shift.exponent) }
    for lost, coefficient in expansion.coefficients {
      total.add_term(term.value.mul(coefficient), raised.with_exponent(variable, power - lost))
    }
  }

  total
}

// The coefficients of (x + distance)^exponent, from the highest power of x down.
type Expansion { exponent: Size, coefficients: List<Rational> }

fn Expansion.new(distance: Rational, exponent: Size) -> Expansion {
  var coefficients: List<Rational> = [Rational.from_int(1)]

  // With a distance of 0 the others are all 0, and are left out.
  if not distance.is_zero() {
    for done in 0..exponent {
      coefficients.push(coefficients[done].mul(binomial_ratio(exponent, done).mul(distance)))
    }
  }

  Expansion { exponent, coefficients }
}

// What "n choose k" is multiplied by to give "n choose k + 1". Going by these ratios keeps one side
// of each product short, and so its gcds quick.
fn binomial_ratio(n: Size, k: Size) -> Rational {
  Rational.fraction(n - k, k + 1) else panic("k + 1 isn't 0")
}
