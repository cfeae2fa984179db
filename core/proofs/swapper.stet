// Why each of the swapper's steps keeps to what the rules say.

part of swapper

proof fn answer_added(
  rules: Rules,
  sum: Standard,
  start: Standard,
  coefficient: Fraction,
  answer: Standard,
  word: [Operator],
) {
  require sum.is_combination(start, coefficient, answer),
    stands_for(rules, answer, single(whole(1), word))
  claim has_gained(rules, sum, start, coefficient, word)

  prove every view: View {
    seen(rules, view, pieces_of(sum))
      == seen(rules, view, pieces_of(start)).plus(seen(rules, view, single(coefficient, word)))
  } by {
    equivalence.seen_in_combination(rules, view, sum, start, coefficient, answer)
    equivalence.seen_in_single(rules, view, whole(1), word)
  }
}

// Sliding

spec fn slides(rules: Rules, operator: Operator, monomial: Monomial) -> Bool {
  every power in monomial.powers {
    power.operator > operator or leaves_only_factor(rules, operator, power.operator)
  }
}

// The factor that's left when operator^exponent passes a monomial's first powers.
spec fn slide_factor(
  rules: Rules,
  operator: Operator,
  exponent: Int,
  monomial: Monomial,
  count: Int,
) -> Fraction {
  opaque

  require 0 <= count <= monomial.powers.size

  factor_past(rules, operator, written_out(monomial.powers[..count])).power(exponent)
}

proof fn nothing_passed(rules: Rules, operator: Operator, exponent: Int, monomial: Monomial) {
  claim slide_factor(rules, operator, exponent, monomial, 0) == whole(1)
}

proof fn one_more_passed(
  rules: Rules,
  coefficient: Fraction,
  operator: Operator,
  exponent: Int,
  monomial: Monomial,
  at: Int,
) {
  require 0 <= at < monomial.powers.size

  spec power = monomial.powers[at]
  spec so_far = slide_factor(rules, operator, exponent, monomial, at)
  spec factor = factor_of(rules, operator, power.operator)
  claim coefficient.times(slide_factor(rules, operator, exponent, monomial, at + 1))
    == coefficient.times(so_far).times(factor.power(power.exponent).power(exponent))
  claim if not rules.by_pair.has(Pair { later: operator, earlier: power.operator }) {
    slide_factor(rules, operator, exponent, monomial, at + 1) == so_far
  }

  written_join(monomial.powers[..at], [power])
  written_one(power)
  sliding.pass_power(
    rules,
    operator,
    exponent,
    written_out(monomial.powers[..at]),
    power.operator,
    power.exponent,
  )
  fraction.times_associates(coefficient, so_far, factor.power(power.exponent).power(exponent))
  fraction.power_of_one(power.exponent)
}

proof fn slid_is_reduced(
  rules: Rules,
  operator: Operator,
  exponent: Int,
  monomial: Monomial,
  raised: Monomial,
) {
  require slides(rules, operator, monomial),
    can_stand(rules, operator, exponent),
    is_reduced(rules, monomial)
  require every other: Operator {
    raised.exponent_of(other)
      == monomial.exponent_of(other) + if other == operator { exponent } else { 0 }
  }

  claim is_reduced(rules, raised)
}

proof fn slid(
  rules: Rules,
  sum: Standard,
  start: Standard,
  coefficient: Fraction,
  operator: Operator,
  exponent: Int,
  monomial: Monomial,
  raised: Monomial,
) {
  spec place = monomial.place(operator)
  spec passed = written_out(monomial.powers[..place])
  spec rest = written_out(monomial.powers[place..])
  spec factor = slide_factor(rules, operator, exponent, monomial, place)
  spec word = repeated(operator, exponent) + monomial.word()

  require slides(rules, operator, monomial),
    can_stand(rules, operator, exponent),
    is_reduced(rules, monomial)
  require raised.word() == passed + repeated(operator, exponent) + rest
  require sum.is_one_term_more(start, coefficient.times(factor), raised)

  claim has_gained(rules, sum, start, coefficient, word)

  written_join(monomial.powers[..place], monomial.powers[place..])
  reduced_is_standard(rules, monomial)
  written_from_powers(
    monomial.powers[..place],
    other => other < operator and leaves_only_factor(rules, operator, other),
  )
  written_from_powers(monomial.powers[place..], other => other >= operator)
  prove every view: View {
    seen(rules, view, pieces_of(sum))
      == seen(rules, view, pieces_of(start)).plus(seen(rules, view, single(coefficient, word)))
  } by {
    equivalence.seen_with_term(rules, view, sum, start, coefficient.times(factor), raised)
    equivalence.seen_in_single(rules, view, coefficient, word)
    sliding.slide(rules, view.before, operator, exponent, passed, rest, view.target)
    prove view.before + word == view.before + repeated(operator, exponent) + passed + rest
    fraction.times_associates(
      coefficient,
      factor,
      share(rules, view.before + raised.word(), view.target),
    )
  }
}

// Learning a step

// Whether `rest` is what follows the first power of a step's monomial.
spec fn is_after_first(step: Step, rest: Monomial) -> Bool {
  rest.word() == written_out(step.monomial.powers[1..])
}

proof fn first_power(rules: Rules, step: Step, rest: Monomial) {
  spec first = step.monomial.powers[0]

  require is_after_first(step, rest)

  claim step.word() == [step.operator] + repeated(first.operator, first.exponent) + rest.word()
  claim rank([step.operator] + rest.word()) < rank(step.word())
  claim if not rules.by_pair.has(Pair { later: step.operator, earlier: first.operator }) {
    leaves_only_factor(rules, step.operator, first.operator)
      and factor_of(rules, step.operator, first.operator).power(first.exponent) == whole(1)
  }

  fraction.power_of_one(first.exponent)
  longer_ranks_higher([step.operator] + rest.word(), step.word())
}

proof fn passed_first(
  rules: Rules,
  step: Step,
  rest: Monomial,
  passed: Standard,
  product: Standard,
) {
  spec first = step.monomial.powers[0]
  spec power = repeated(first.operator, first.exponent)
  spec factor = factor_of(rules, step.operator, first.operator).power(first.exponent)
  spec word = [step.operator] + rest.word()

  require step.is_proper(rules),
    is_after_first(step, rest),
    leaves_only_factor(rules, step.operator, first.operator)
  require stands_for(rules, passed, single(factor, word))
  require stands_for(rules, product, power_of(first.operator, first.exponent, passed))

  claim stands_for(rules, product, single(whole(1), step.word()))

  put_on_all(rules, product, power, passed, factor, word)
  reduced_is_standard(rules, step.monomial)
  sliding.factor_past_power(rules, step.operator, first.operator, first.exponent)
  prove every view: View {
    seen(rules, view, single(factor, power + word))
      == seen(rules, view, single(whole(1), step.word()))
  } by {
    equivalence.seen_in_single(rules, view, factor, power + word)
    sliding.slide_once(rules, view.before, step.operator, power, rest.word(), view.target)
  }
}

proof fn degree_by_rank(sum: Standard, word: [Operator]) {
  require ranks_at_most(pieces_of(sum), rank(word))
  claim degree_of(sum) <= word.size

  prove every piece in pieces_of(sum) { piece.word.size <= word.size } by {
    lower_is_no_longer(piece.word, word)
  }
}

proof fn first_swap(rules: Rules, step: Step, rest: Monomial) {
  spec first = step.monomial.powers[0]
  spec swaps = replacement(rules, step.operator, first.operator)

  require step.is_proper(rules)
  require rest.word()
    == written_out(step.monomial.powers[..step.monomial.place(first.operator)])
      + repeated(first.operator, first.exponent - 1)
      + written_out(step.monomial.powers_after(first.operator))

  claim step.word() == [step.operator, first.operator] + rest.word()
  claim every piece in swaps { rank(piece.word + rest.word()) < rank(step.word()) }

  claim if first.operator < step.operator {
    rank([first.operator, step.operator] + rest.word()) < rank(step.word())
  } by {
    swapping_lowers_rank(
      [],
      step.operator,
      first.operator,
      [first.operator, step.operator],
      rest.word(),
    )
  }

  claim is_equivalent(rules, surrounded([], swaps, rest.word()), single(whole(1), step.word()))
  claim if not rules.by_pair.has(Pair { later: step.operator, earlier: first.operator }) {
    surrounded([], swaps, rest.word())
      == single(whole(1), [first.operator, step.operator] + rest.word())
  }

  prove step.monomial.word() == [first.operator] + rest.word()

  reduced_is_standard(rules, step.monomial)
  prove every view: View {
    seen(rules, view, surrounded([], swaps, rest.word()))
      == seen(rules, view, single(whole(1), step.word()))
  } by {
    equivalence.seen_in_surrounded(rules, view, [], swaps, rest.word())
    equivalence.seen_in_single(rules, view, whole(1), step.word())
    reordering.last_swap(
      rules,
      view.before,
      step.operator,
      first.operator,
      rest.word(),
      view.target,
    )
  }
}

proof fn replaced_one_more(
  rules: Rules,
  sum: Standard,
  start: Standard,
  product: Standard,
  pieces: [Piece],
  done: Int,
  after: [Operator],
) {
  require 0 <= done < pieces.size, sum.is_combination(start, whole(1), product)

  spec next = single(pieces[done].coefficient, pieces[done].word + after)

  require stands_for(rules, start, surrounded([], pieces[..done], after)),
    stands_for(rules, product, next)

  claim stands_for(rules, sum, surrounded([], pieces[..done + 1], after))

  prove every view: View {
    seen(rules, view, pieces_of(sum))
      == seen(rules, view, surrounded([], pieces[..done], after) + next)
  } by {
    equivalence.seen_in_combination(rules, view, sum, start, whole(1), product)
    equivalence.seen_in_join(rules, view, surrounded([], pieces[..done], after), next)
  }
}

proof fn put_on_all(
  rules: Rules,
  next: Standard,
  before: [Operator],
  product: Standard,
  factor: Fraction,
  word: [Operator],
) {
  require stands_for(rules, product, single(factor, word)),
    stands_for(rules, next, surrounded(before, pieces_of(product), []))
  claim stands_for(rules, next, single(factor, before + word))

  equivalence.equivalent_behind(rules, before, pieces_of(product), single(factor, word))
}

// Why learning ends

// Whether all that `missing` has after `start` are proper steps that aren't known, and rank no
// higher than the limit.
spec fn Swapper.are_added(self, missing: [Step], start: [Step], limit: Int) -> Bool {
  start.is_prefix_of(missing) and every at in start.size..missing.size {
    missing[at].is_proper(@rules)
      and not @known.has(missing[at])
      and rank(missing[at].word()) <= limit
  }
}

proof fn added_in_turn(
  swapper: Swapper,
  missing: [Step],
  between: [Step],
  start: [Step],
  lower: Int,
  limit: Int,
) {
  require swapper.are_added(between, start, limit),
    swapper.are_added(missing, between, lower),
    lower <= limit
  claim swapper.are_added(missing, start, limit)
}

spec fn rank_of_last(steps: [Step]) -> Int {
  if steps.last() is some(step) { rank(step.word()) } else { 0 }
}

// At least as many as the steps up to a rank that aren't known yet.
spec fn steps_to_learn(known: Map<Step, Standard>, limit: Int) -> Int {
  require limit >= 0
  claim result >= 0 by { few_steps_rank_so_low(known, limit) }

  limit + 1 - known.entry_list().count(entry => rank(entry.key.word()) <= limit)
}

proof fn few_steps_rank_so_low(known: Map<Step, Standard>, limit: Int) {
  require limit >= 0
  claim known.entry_list().count(entry => rank(entry.key.word()) <= limit) <= limit + 1
}

proof fn gain_keeps_rank(
  rules: Rules,
  sum: Standard,
  start: Standard,
  coefficient: Fraction,
  word: [Operator],
  limit: Int,
) {
  require are_reduced(rules, sum), ranks_at_most(pieces_of(start), limit), rank(word) <= limit
  claim if has_gained(rules, sum, start, coefficient, word) { ranks_at_most(pieces_of(sum), limit) }

  if has_gained(rules, sum, start, coefficient, word) {
    gain_is_written(rules, sum, start, coefficient, word)
    equivalence.no_higher_rank(rules, sum, pieces_of(start) + single(coefficient, word), limit)
  }
}

proof fn gain_keeps_degree(
  rules: Rules,
  sum: Standard,
  start: Standard,
  coefficient: Fraction,
  word: [Operator],
) {
  require are_reduced(rules, sum), has_gained(rules, sum, start, coefficient, word)
  claim degree_of(sum) <= max(degree_of(start), word.size)

  gain_is_written(rules, sum, start, coefficient, word)
  equivalence.no_higher_degree(rules, sum, pieces_of(start) + single(coefficient, word))
}

proof fn gain_is_written(
  rules: Rules,
  sum: Standard,
  start: Standard,
  coefficient: Fraction,
  word: [Operator],
) {
  spec written = pieces_of(start) + single(coefficient, word)

  require has_gained(rules, sum, start, coefficient, word)

  claim stands_for(rules, sum, written)

  prove every view: View {
    seen(rules, view, pieces_of(sum)) == seen(rules, view, written)
  } by {
    equivalence.seen_in_join(rules, view, pieces_of(start), single(coefficient, word))
  }
}

// Putting on a power

// What `advance` works toward: start + operator^exponent * sum.
spec data Goal { start: Standard, operator: Operator, exponent: Int, sum: Standard }

// Whether `advance` has dealt with the sum's first terms.
spec fn has_advanced(
  rules: Rules,
  goal: Goal,
  done: Int,
  total: Standard,
  unfinished: Standard,
) -> Bool {
  require 0 <= done <= goal.sum.terms.size

  Goal { start, operator, exponent, sum } = goal

  is_equivalent(
    rules,
    pieces_of(total) + power_of(operator, exponent - 1, unfinished),
    pieces_of(start) + surrounded(repeated(operator, exponent), pieces_of(sum)[..done], []),
  )
}

proof fn nothing_advanced(rules: Rules, goal: Goal, unfinished: Standard) {
  require unfinished.terms.size == 0

  claim has_advanced(rules, goal, 0, goal.start, unfinished)
}

proof fn advanced_by_sliding(
  rules: Rules,
  goal: Goal,
  done: Int,
  total: Standard,
  was: Standard,
  unfinished: Standard,
) {
  spec (start, operator, exponent, sum) = (goal.start, goal.operator, goal.exponent, goal.sum)

  require 0 <= done < sum.terms.size

  spec power = repeated(operator, exponent)
  spec piece = pieces_of(sum)[done]

  require has_advanced(rules, goal, done, was, unfinished)
  require has_gained(rules, total, was, piece.coefficient, power + piece.word)

  claim has_advanced(rules, goal, done + 1, total, unfinished)

  spec next = single(piece.coefficient, power + piece.word)
  spec later = power_of(operator, exponent - 1, unfinished)
  spec so_far = pieces_of(start) + surrounded(power, pieces_of(sum)[..done], [])
  prove every view: View {
    seen(rules, view, pieces_of(total) + later) == seen(rules, view, so_far + next)
  } by {
    equivalence.seen_in_join(rules, view, pieces_of(was), later)
    fraction.plus_in_either_order(
      seen(rules, view, pieces_of(was)),
      seen(rules, view, next),
      seen(rules, view, later),
    )
  }
}

proof fn advanced_by_one(
  rules: Rules,
  goal: Goal,
  done: Int,
  total: Standard,
  unfinished: Standard,
  was: Standard,
) {
  spec (start, operator, exponent, sum) = (goal.start, goal.operator, goal.exponent, goal.sum)

  require 0 <= done < sum.terms.size, exponent >= 1

  spec piece = pieces_of(sum)[done]

  require has_advanced(rules, goal, done, total, was)
  require has_gained(rules, unfinished, was, piece.coefficient, [operator] + piece.word)

  claim has_advanced(rules, goal, done + 1, total, unfinished)

  spec (power, fewer) = (repeated(operator, exponent), repeated(operator, exponent - 1))
  spec next = single(piece.coefficient, power + piece.word)
  spec (later, later_before) =
    (power_of(operator, exponent - 1, unfinished), power_of(operator, exponent - 1, was))
  spec so_far = pieces_of(start) + surrounded(power, pieces_of(sum)[..done], [])
  prove every view: View {
    seen(rules, view, pieces_of(total) + later) == seen(rules, view, so_far + next)
  } by {
    equivalence.seen_in_join(rules, view, pieces_of(total), later_before)
    equivalence.seen_behind(rules, view, fewer, pieces_of(unfinished))
    equivalence.seen_behind(rules, view, fewer, pieces_of(was))
    equivalence.seen_in_single(
      rules,
      view.behind(fewer),
      piece.coefficient,
      [operator] + piece.word,
    )
    equivalence.seen_in_single(rules, view, piece.coefficient, power + piece.word)
    fraction.plus_associates(
      seen(rules, view, pieces_of(total)),
      seen(rules, view, later_before),
      seen(rules, view, next),
    )
  }
}

proof fn power_finished(
  rules: Rules,
  total: Standard,
  start: Standard,
  operator: Operator,
  unfinished: Standard,
) {
  require total.is_combination(start, whole(1), unfinished)
  claim stands_for(rules, total, pieces_of(start) + power_of(operator, 0, unfinished))

  prove every view: View {
    seen(rules, view, pieces_of(total))
      == seen(rules, view, pieces_of(start) + pieces_of(unfinished))
  } by {
    equivalence.seen_in_combination(rules, view, total, start, whole(1), unfinished)
    equivalence.seen_in_join(rules, view, pieces_of(start), pieces_of(unfinished))
  }
}
