// Puts a power on the left of a sum by applying the rules, and remembers the swaps that it made.
//
// It all comes down to one step: putting an operator on the left of a monomial. If the operator can
// slide to its place, leaving only a factor, that's done at once. Otherwise it passes the
// monomial's first power, or the rule for it and the first operator is applied, which asks for the
// same step on simpler products. That rule is a square's if the two are the same. Those answers are
// remembered, since the same ones come up again and again.

import ./monomial {
  Exponent, Monomial, Power, Standard, piece_of_term, pieces_of, written_from_powers, written_join,
  written_one, written_out,
}
import ./product { Operator }
import ./rational { Rational }
import ./rules { Pair, Rules }
import ./spec/equivalence {
  View, degree_of, has_gained, is_equivalent, is_too_long, power_of, put_on_one_more, ranks_at_most,
  seen, single, stands_for, surrounded,
}
import ./spec/fraction { Fraction, whole }
import ./spec/maps { is_left }
import ./spec/pieces { Piece, repeated }
import ./spec/rank {
  ending_ranks_lower, longer_ranks_higher, lower_is_no_longer, rank, same_beginning,
  swapping_lowers_rank,
}
import ./spec/reordering { can_rewrite, replacement, share }
import ./spec/sliding { factor_of, factor_past, leaves_only_factor }
import ./spec/square_free { are_reduced, can_stand, is_reduced, reduced_is_standard, stays_reduced }

part proofs/swapper

// The product operator*monomial, which is out of order or begins with a square.
type Step { operator: Operator, monomial: Monomial }
  claim @monomial.powers.size > 0 and @monomial.powers[0].operator <= @operator

spec fn Step.word(self) -> [Operator] { [@operator] + @monomial.word() }

// Whether the monomial is in standard form, and its first operator can be rewritten with the
// step's.
spec fn Step.is_proper(self, rules: Rules) -> Bool {
  is_reduced(rules, @monomial) and can_rewrite(rules, @operator, @monomial.powers[0].operator)
}

pub type Swapper { pub readonly rules: read Rules, known: Map<Step, Standard> }
  // Each answer that's remembered is right.
  claim every step, answer in @known { stands_for(@rules, answer, single(whole(1), step.word())) }
  claim every _, answer in @known { are_reduced(@rules, answer) }
  claim every method { identical(@rules, old @rules) }

pub fn Swapper.new(rules: Rules) -> Swapper { Swapper { rules, known: Map() } }

// Returns operator^exponent * sum, by swaps. A term is finished as soon as the rest of the power
// can slide.
pub fn Swapper.power_times(
  edit self,
  operator: Operator,
  exponent: Exponent,
  sum: Standard,
) -> Standard {
  spec goal = power_of(operator, exponent, sum)
  spec is_proper = can_stand(old @rules, operator, exponent) and are_reduced(old @rules, sum)
  claim if succeeds and is_proper {
    stands_for(@rules, result, goal) and are_reduced(@rules, result)
  }

  claim if fails { is_too_long(exponent + degree_of(sum)) }

  var total = Standard.zero()
  var unfinished = @advance(edit total, operator, exponent, sum)
  for remaining in reverse 1..exponent {
    invariant remaining - 1 + degree_of(unfinished) <= exponent + degree_of(sum)
    invariant if is_proper {
      are_reduced(@rules, total)
        and is_equivalent(
          @rules,
          pieces_of(total) + power_of(operator, remaining - 1, unfinished),
          goal,
        )
    }

    if unfinished.is_zero() { break }

    unfinished = @advance(edit total, operator, remaining, unfinished)
  }

  spec start = total
  total.add(unfinished)
  proof power_finished(@rules, total, start, operator, unfinished)
  total
}

// Adds operator^exponent times each term that it can slide into to `total`. Returns the other
// terms, with the operator put on just once.
fn Swapper.advance(
  edit self,
  edit total: Standard,
  operator: Operator,
  exponent: Exponent,
  sum: Standard,
) -> Standard {
  spec is_proper = can_stand(old @rules, operator, exponent)
    and are_reduced(old @rules, sum)
    and are_reduced(old @rules, old total)
  claim if succeeds and is_proper {
    are_reduced(@rules, total)
      and is_equivalent(
        @rules,
        pieces_of(total) + power_of(operator, exponent - 1, result),
        pieces_of(old total) + power_of(operator, exponent, sum),
      )
  }

  claim if succeeds {
    are_reduced(@rules, result) and degree_of(result) <= 1 + degree_of(sum)
  } else {
    is_too_long(exponent + degree_of(sum))
  }

  var unfinished = Standard.zero()
  spec goal = Goal { start: total, operator, exponent, sum }
  spec var done = 0
  proof nothing_advanced(@rules, goal, unfinished)
  for monomial, coefficient in sum.terms {
    invariant identical(@rules, old @rules) and is_left(_rest, sum.terms, done)
    invariant are_reduced(@rules, unfinished) and degree_of(unfinished) <= 1 + degree_of(sum)
    invariant if is_proper {
      are_reduced(@rules, total) and has_advanced(@rules, goal, done, total, unfinished)
    }

    proof piece_of_term(sum, done)
    if @can_slide(operator, monomial) {
      spec was = total
      @add_slid(edit total, coefficient, operator, exponent, monomial)
      proof if is_proper {
        advanced_by_sliding(@rules, goal, done, total, was, unfinished)
      }
    } else {
      step = Step { operator, monomial }
      if not @known.has(step) { @learn(step) }
      spec was = unfinished
      unfinished.add_multiple(coefficient, @known[step])
      proof answer_added(@rules, unfinished, was, coefficient.value(), @known[step], step.word())
      proof gain_keeps_degree(@rules, unfinished, was, coefficient.value(), step.word())
      proof if is_proper { advanced_by_one(@rules, goal, done, total, unfinished, was) }
    }

    spec done += 1
  }

  prove pieces_of(sum)[..done] == pieces_of(sum)

  unfinished
}

// Whether each swap on the operator's way to its place leaves only a factor, and it makes no square
// there that has a rule.
pub fn Swapper.can_slide(self, operator: Operator, monomial: Monomial) -> Bool {
  claim result == slides(@rules, operator, monomial)

  for power in monomial.powers {
    if power.operator > operator { break }
    if @rules.get(operator, power.operator) is some(rule) and rule.factor() is none { return false }
  }

  true
}

// Adds coefficient * operator^exponent * monomial to `total`, for an operator that can slide.
fn Swapper.add_slid(
  self,
  edit total: Standard,
  coefficient: Rational,
  operator: Operator,
  exponent: Size,
  monomial: Monomial,
) {
  spec is_proper = slides(@rules, operator, monomial)
    and can_stand(@rules, operator, exponent)
    and is_reduced(@rules, monomial)
  claim if succeeds and is_proper and are_reduced(@rules, old total) { are_reduced(@rules, total) }
  claim if succeeds and is_proper {
    has_gained(
      @rules,
      total,
      old total,
      coefficient.value(),
      repeated(operator, exponent) + monomial.word(),
    )
  }

  claim if fails { is_too_long(exponent + monomial.word().size) }

  var scaled = copy coefficient
  proof nothing_passed(@rules, operator, exponent, monomial)
  for at, power in monomial.powers {
    invariant at <= monomial.place(operator)
    invariant scaled.value()
      == coefficient.value().times(slide_factor(@rules, operator, exponent, monomial, at))

    if power.operator >= operator { break }
    proof one_more_passed(@rules, coefficient.value(), operator, exponent, monomial, at)
    rule = @rules.get(operator, power.operator) else continue
    factor = rule.factor() else panic("the operator can slide")
    scaled = scaled.mul(factor.pow(power.exponent).pow(exponent))
  }

  prove scaled.value() == coefficient.value()
    .times(slide_factor(@rules, operator, exponent, monomial, monomial.place(operator)))
  raised = monomial.raised(operator, exponent)
  total.add_term(scaled, raised)
  proof if is_proper {
    slid_is_reduced(@rules, operator, exponent, monomial, raised)
    slid(@rules, total, old total, coefficient.value(), operator, exponent, monomial, raised)
  }
}

// Works out a step, and first all that it needs. A chain of those is as long as an exponent, which
// is too deep for recursion. It ends because each is simpler than the step that needs it.
fn Swapper.learn(edit self, goal: Step) {
  require @is_proper(goal)
  claim if succeeds { @known.has(goal) } else { is_too_long(goal.word().size) }

  spec limit = rank(goal.word())
  var pending: List<Step> = [goal]
  while pending.pop() is some(step) {
    invariant identical(@rules, old @rules) and (@known.has(goal) or pending.first() == goal)
    invariant every waiting in pending {
      waiting.is_proper(@rules) and rank(waiting.word()) <= limit
    }

    // Each pass learns one of the steps up to the goal, drops a known one, or goes on to a simpler
    // one.
    decreases (
      steps_to_learn(@known, limit),
      pending.count(waiting => @known.has(waiting)),
      rank_of_last(pending),
    )

    if @known.has(step) { continue }

    proof lower_is_no_longer(step.word(), goal.word())
    var missing = List<Step>()
    product = @pass_first(step, edit missing) else @swap_first(step, edit missing)
    if missing.is_empty() {
      @known[step] = product
    } else {
      pending.push(step)
      pending.append(missing)
    }
  }
}

// No caller gives `learn` any other step. It's checked so that learning ends whatever it's given.
fn Swapper.is_proper(self, step: Step) -> Bool {
  claim result == step.is_proper(@rules)

  @rules.is_reduced(step.monomial)
    and (step.monomial.powers[0].operator < step.operator or @rules.has_square(step.operator))
}

// Takes a step's operator past all of the monomial's first power at once. Returns none unless that
// leaves only a factor, and the power can then slide back into each term. The result is incomplete
// if any step is added to `missing`.
fn Swapper.pass_first(self, step: Step, edit missing: List<Step>) -> Standard? {
  spec is_proper = step.is_proper(@rules)
  claim if fails and is_proper { is_too_long(step.word().size) }
  claim if succeeds and is_proper { @are_added(missing, old missing, rank(step.word()) - 1) }
  claim if succeeds and is_proper and result is some(product) and missing.size == old missing.size {
    stands_for(@rules, product, single(whole(1), step.word())) and are_reduced(@rules, product)
  }

  first = step.monomial.powers[0]
  factor = if @rules.get(step.operator, first.operator) is some(rule) {
    (try rule.factor()).pow(first.exponent)
  } else {
    Rational.from_int(1)
  }

  rest = step.monomial.with_exponent(first.operator, 0)
  proof first_power(@rules, step, rest)
  proof stays_reduced(@rules, rest, step.monomial, first.operator)
  prove factor.value() == factor_of(@rules, step.operator, first.operator).power(first.exponent)
  passed = @known_times([step.operator], factor, rest, edit missing)
  proof if is_proper { degree_by_rank(passed, [step.operator] + rest.word()) }
  product = try @slid_into(first, passed)
  proof if is_proper and missing.size == old missing.size {
    passed_first(@rules, step, rest, passed, product)
  }

  product
}

// Returns power*sum, or none if there's a term that it can't slide into.
fn Swapper.slid_into(self, power: Power, sum: Standard) -> Standard? {
  spec is_proper = can_stand(@rules, power.operator, power.exponent) and are_reduced(@rules, sum)
  claim if succeeds and is_proper and result is some(product) {
    stands_for(@rules, product, power_of(power.operator, power.exponent, sum))
      and are_reduced(@rules, product)
  }

  claim if fails { is_too_long(power.exponent + degree_of(sum)) }

  var total = Standard.zero()
  spec word = repeated(power.operator, power.exponent)
  spec var done = 0
  for monomial, coefficient in sum.terms {
    // `total` is the power times the terms that are done.
    invariant is_left(_rest, sum.terms, done)
    invariant if is_proper {
      stands_for(@rules, total, surrounded(word, pieces_of(sum)[..done], []))
        and are_reduced(@rules, total)
    }

    if not @can_slide(power.operator, monomial) { return none }
    proof piece_of_term(sum, done)
    spec was = total
    @add_slid(edit total, coefficient, power.operator, power.exponent, monomial)
    proof if is_proper {
      put_on_one_more(@rules, total, was, word, pieces_of(sum), done)
    }

    spec done += 1
  }

  total
}

// Applies the rule for a step's operator and the monomial's first, and multiplies out what that
// leaves. The result is incomplete if any step is added to `missing`.
fn Swapper.swap_first(self, step: Step, edit missing: List<Step>) -> Standard {
  spec is_proper = step.is_proper(@rules)
  claim if fails and is_proper { is_too_long(step.word().size) }
  claim if succeeds and is_proper { @are_added(missing, old missing, rank(step.word()) - 1) }
  claim if succeeds and is_proper and missing.size == old missing.size {
    stands_for(@rules, result, single(whole(1), step.word())) and are_reduced(@rules, result)
  }

  first = step.monomial.powers[0]
  rest = step.monomial.with_exponent(first.operator, first.exponent - 1)
  proof if is_proper { first_swap(@rules, step, rest) }
  proof stays_reduced(@rules, rest, step.monomial, first.operator)
  rule = @rules.get(step.operator, first.operator) else return @known_times(
    [first.operator, step.operator],
    Rational.from_int(1),
    rest,
    edit missing,
  )

  var total = Standard.zero()
  spec var done = 0
  for word, coefficient in rule.replacement.terms {
    invariant is_left(_rest, rule.replacement.terms, done)
    invariant if is_proper {
      @are_added(missing, old missing, rank(step.word()) - 1) and are_reduced(@rules, total)
    }

    invariant if is_proper and missing.size == old missing.size {
      stands_for(@rules, total, surrounded([], rule.pieces()[..done], rest.word()))
    }

    spec missed = missing
    product = @known_times(word.operators, coefficient, rest, edit missing)

    // These steps spare the prover a long search, which each importer would have to repeat.
    proof if is_proper {
      prove rule.pieces()[done] == replacement(@rules, step.operator, first.operator)[done]
      prove rank(word.operators + rest.word()) < rank(step.word())
      added_in_turn(
        self,
        missing,
        missed,
        old missing,
        rank(word.operators + rest.word()),
        rank(step.word()) - 1,
      )
    }

    spec start = total
    total.add(product)
    proof if is_proper and missing.size == old missing.size {
      replaced_one_more(@rules, total, start, product, rule.pieces(), done, rest.word())
    }

    spec done += 1
  }

  prove rule.pieces()[..done] == replacement(@rules, step.operator, first.operator)

  total
}

// Returns factor * operators * start, as far as the steps that are known allow.
fn Swapper.known_times(
  self,
  operators: [Operator],
  factor: Rational,
  start: Monomial,
  edit missing: List<Step>,
) -> Standard {
  spec is_proper = is_reduced(@rules, start)
  claim if fails and is_proper { is_too_long(operators.size + start.word().size) }
  claim if succeeds and is_proper {
    @are_added(missing, old missing, rank(operators + start.word()))
      and are_reduced(@rules, result)
      and ranks_at_most(pieces_of(result), rank(operators + start.word()))
  }

  claim if succeeds and is_proper and missing.size == old missing.size {
    stands_for(@rules, result, single(factor.value(), operators + start.word()))
  }

  spec limit = rank(operators + start.word())
  var product = Standard.term(factor, start)
  proof equivalence.one_term(@rules, product, factor.value(), start)
  proof if is_proper {
    equivalence.no_higher_rank(
      @rules,
      product,
      single(factor.value(), start.word()),
      rank(start.word()),
    )
  }

  for at, operator in reverse operators {
    invariant if is_proper {
      @are_added(missing, old missing, limit)
        and are_reduced(@rules, product)
        and ranks_at_most(pieces_of(product), rank(operators[at..] + start.word()))
    }

    invariant if is_proper and missing.size == old missing.size {
      stands_for(@rules, product, single(factor.value(), operators[at..] + start.word()))
    }

    var next = Standard.zero()
    spec var done = 0
    spec missed = missing.size
    spec so_far = operators[at + 1..] + start.word()
    proof ending_ranks_lower(operators[..at], [operator] + so_far)
    prove operators + start.word() == operators[..at] + ([operator] + so_far)
    for monomial, coefficient in product.terms {
      // Even an incomplete product ranks no higher than the whole, so nor does a step that it
      // needs.
      invariant if is_proper {
        ranks_at_most(pieces_of(next), rank([operator] + so_far))
          and are_reduced(@rules, next)
          and @are_added(missing, old missing, limit)
      }

      // If no step was missing, `next` is the operator times the terms that are done.
      invariant is_left(_rest, product.terms, done) and missing.size >= missed
      invariant if is_proper and missing.size == missed {
        stands_for(@rules, next, surrounded([operator], pieces_of(product)[..done], []))
      }

      proof piece_of_term(product, done)
      proof if is_proper {
        same_beginning([operator], monomial.word(), so_far)
        lower_is_no_longer(monomial.word(), so_far)
      }

      spec (was, word) = (next, [operator] + monomial.word())
      if @can_slide(operator, monomial) {
        @add_slid(edit next, coefficient, operator, 1, monomial)
      } else if @known.get(Step { operator, monomial }) is some(answer) {
        next.add_multiple(coefficient, answer)
        proof answer_added(@rules, next, was, coefficient.value(), answer, word)
      } else {
        missing.push(Step { operator, monomial })
      }

      proof if is_proper {
        gain_keeps_rank(@rules, next, was, coefficient.value(), word, rank([operator] + so_far))
      }

      proof if is_proper and missing.size == missed {
        put_on_one_more(@rules, next, was, [operator], pieces_of(product), done)
      }

      spec done += 1
    }

    prove pieces_of(product)[..done] == pieces_of(product)
    proof if is_proper and missing.size == old missing.size {
      put_on_all(@rules, next, [operator], product, factor.value(), so_far)
    }

    product = next
  }

  product
}
