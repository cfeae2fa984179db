// Multiplies sums that are in standard form, and gives a sum in standard form.
//
// All of it comes down to one step: putting an operator on the left of a monomial. If the operator
// can slide to its place, leaving only a factor, that's done at once. Otherwise it's swapped with
// the monomial's first operator, which asks for the same step on simpler products. Those answers
// are remembered, since the same ones come up again and again.

import ./monomial { Monomial, Power }
import ./product { Operator }
import ./rational { Rational }
import ./rules { Rules }
import ./sum { Sum }

pub type Standard = Sum<Monomial>

// The product operator*monomial.
data Step { operator: Operator, monomial: Monomial }

// It only ever applies the rules, so it can be used on rules that may still turn out to conflict.
pub type Multiplier { rules: read Rules, known: Map<Step, Standard> }

pub fn Multiplier.new(rules: Rules) -> Multiplier { Multiplier { rules, known: Map() } }

// The right-hand sum after some of a monomial's powers have been put on it, and the latest of
// those.
data Partial { power: Power, product: Standard }

pub fn Multiplier.multiply(edit self, left: Standard, right: Standard) -> Standard {
  // A monomial's powers go on from its end. Sorting by the ends brings together the monomials that
  // can share that work: x*D^3 and x^2*D^3 both need D^3*right, which is one more D than D^2*right.
  var terms =
    left.terms.map((monomial, coefficient) => (monomial.powers.reversed(), copy coefficient))
  terms.sort_with((a, b) => a.0 < b.0)

  var total = Standard.zero(), partials = List<Partial>()
  for (powers, coefficient) in terms {
    for depth, power in powers { @extend_partials(edit partials, depth, power, right) }
    if powers.is_empty() {
      total.add_multiple(coefficient, right)
    } else {
      total.add_multiple(coefficient, partials[powers.size - 1].product)
    }
  }

  total
}

// Makes `partials[depth]` the product of `power` and the partial before it, reusing what's there if
// it's for the same operator. The terms are sorted, so its exponent is then no higher.
fn Multiplier.extend_partials(
  edit self,
  edit partials: List<Partial>,
  depth: Size,
  power: Power,
  right: Standard,
) {
  if partials.get(depth)?.power == power { return }

  product = if partials.get(depth) is some(lower) and lower.power.operator == power.operator {
    @power_times(power.operator, power.exponent - lower.power.exponent, lower.product)
  } else if depth > 0 {
    @power_times(power.operator, power.exponent, partials[depth - 1].product)
  } else {
    @power_times(power.operator, power.exponent, right)
  }

  partials.truncate(depth)
  partials.push(Partial { power, product })
}

// Returns operator^exponent * sum. A term is finished as soon as the rest of the power can slide.
fn Multiplier.power_times(
  edit self,
  operator: Operator,
  exponent: Size,
  sum: Standard,
) -> Standard {
  var total = Standard.zero()
  var unfinished = @advance(edit total, operator, exponent, sum)
  for remaining in reverse 1..exponent {
    if unfinished.is_zero() { break }
    unfinished = @advance(edit total, operator, remaining, unfinished)
  }

  total.add(unfinished)
  total
}

// Adds operator^exponent times each term that it can slide into to `total`. Returns the other
// terms, with the operator put on just once.
fn Multiplier.advance(
  edit self,
  edit total: Standard,
  operator: Operator,
  exponent: Size,
  sum: Standard,
) -> Standard {
  var unfinished = Standard.zero()
  for monomial, coefficient in sum.terms {
    if @can_slide(operator, monomial) {
      @add_slid(edit total, coefficient, operator, exponent, monomial)
    } else {
      step = Step { operator, monomial }
      if not @known.has(step) { @learn(step) }
      unfinished.add_multiple(coefficient, @known[step])
    }
  }

  unfinished
}

// Whether each swap on the operator's way to its place leaves only a factor.
fn Multiplier.can_slide(self, operator: Operator, monomial: Monomial) -> Bool {
  for power in monomial.powers {
    if power.operator >= operator { break }
    if @rules.get(operator, power.operator) is some(rule) and rule.factor() is none { return false }
  }

  true
}

// Adds coefficient * operator^exponent * monomial to `total`, for an operator that can slide.
fn Multiplier.add_slid(
  self,
  edit total: Standard,
  coefficient: Rational,
  operator: Operator,
  exponent: Size,
  monomial: Monomial,
) {
  var scaled = copy coefficient
  for power in monomial.powers {
    if power.operator >= operator { break }
    rule = @rules.get(operator, power.operator) else continue
    factor = rule.factor() else panic("the operator can slide")
    scaled = scaled.mul(factor.pow(power.exponent).pow(exponent))
  }

  total.add_term(scaled, monomial.raised(operator, exponent))
}

// Works out a step, and first all that it needs. A chain of those is as long as an exponent, which
// is too deep for recursion. It ends because each is simpler than the step that needs it.
fn Multiplier.learn(edit self, goal: Step) {
  var pending: List<Step> = [goal]
  while pending.pop() is some(step) {
    if @known.has(step) { continue }

    var missing = List<Step>()
    product = @swap_first(step, edit missing)
    if missing.is_empty() {
      @known[step] = product
    } else {
      pending.push(step)
      pending.append(missing)
    }
  }
}

// Swaps a step's operator with the monomial's first, and multiplies out what that leaves. The
// result is incomplete if any step is added to `missing`.
fn Multiplier.swap_first(self, step: Step, edit missing: List<Step>) -> Standard {
  first = step.monomial.powers[0]
  rest = step.monomial.with_exponent(first.operator, first.exponent - 1)
  rule = @rules.get(step.operator, first.operator) else return @known_times(
    [first.operator, step.operator],
    Rational.from_int(1),
    rest,
    edit missing,
  )

  var total = Standard.zero()
  for word, coefficient in rule.replacement.terms {
    total.add(@known_times(word.operators, coefficient, rest, edit missing))
  }

  total
}

// Returns factor * operators * start, as far as the steps that are known allow.
fn Multiplier.known_times(
  self,
  operators: [Operator],
  factor: Rational,
  start: Monomial,
  edit missing: List<Step>,
) -> Standard {
  var product = Standard.term(factor, start)
  for operator in reverse operators {
    var next = Standard.zero()
    for monomial, coefficient in product.terms {
      if @can_slide(operator, monomial) {
        @add_slid(edit next, coefficient, operator, 1, monomial)
      } else if @known.get(Step { operator, monomial }) is some(answer) {
        next.add_multiple(coefficient, answer)
      } else {
        missing.push(Step { operator, monomial })
      }
    }

    product = next
  }

  product
}
