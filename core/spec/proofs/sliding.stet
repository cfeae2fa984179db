// Shows that sliding makes the same swaps as reordering does.

part of sliding

pub proof fn swap_leaves_factor(
  rules: Rules,
  before: [Operator],
  later: Operator,
  earlier: Operator,
  after: [Operator],
  target: [Operator],
) {
  require earlier < later,
    leaves_only_factor(rules, later, earlier),
    is_standard(rules, [earlier] + after)
  claim share(rules, before + [later, earlier] + after, target)
    == factor_of(rules, later, earlier)
      .times(share(rules, before + [earlier, later] + after, target))

  last_swap(rules, before, later, earlier, after, target)
  unfold share_within(rules, before, replacement(rules, later, earlier), after, target)
}

pub proof fn slide_once(
  rules: Rules,
  before: [Operator],
  operator: Operator,
  passed: [Operator],
  rest: [Operator],
  target: [Operator],
) {
  require is_standard(rules, passed + rest)
  require every other in passed {
    other < operator and leaves_only_factor(rules, operator, other)
  }

  decreases passed.size
  claim share(rules, before + [operator] + passed + rest, target)
    == factor_past(rules, operator, passed)
      .times(share(rules, before + passed + [operator] + rest, target))

  if passed.first() is some(first) {
    spec others = passed[1..]
    swap_leaves_factor(rules, before, operator, first, others + rest, target)
    slide_once(rules, before + [first], operator, others, rest, target)
    times_associates(
      factor_of(rules, operator, first),
      factor_past(rules, operator, others),
      share(rules, before + passed + [operator] + rest, target),
    )
  }
}

pub proof fn slide(
  rules: Rules,
  before: [Operator],
  operator: Operator,
  exponent: Int,
  passed: [Operator],
  rest: [Operator],
  target: [Operator],
) {
  require is_standard(rules, passed + rest), every other in rest { other >= operator }
  require exponent <= 1 or not can_rewrite(rules, operator, operator)
  require every other in passed {
    other < operator and leaves_only_factor(rules, operator, other)
  }

  decreases max(exponent, 0)
  claim share(rules, before + repeated(operator, exponent) + passed + rest, target)
    == factor_past(rules, operator, passed)
      .power(exponent)
      .times(share(rules, before + passed + repeated(operator, exponent) + rest, target))

  spec all = repeated(operator, exponent)
  if exponent > 0 {
    spec fewer = repeated(operator, exponent - 1)
    spec factor = factor_past(rules, operator, passed)
    slide_once(rules, before + fewer, operator, passed, rest, target)
    if exponent > 1 {
      slide(rules, before, operator, exponent - 1, passed, [operator] + rest, target)
    }

    times_associates(
      factor,
      factor.power(exponent - 1),
      share(rules, before + passed + all + rest, target),
    )
  }
}

proof fn factor_past_join(rules: Rules, operator: Operator, a: [Operator], b: [Operator]) {
  decreases a.size
  claim factor_past(rules, operator, a + b)
    == factor_past(rules, operator, a).times(factor_past(rules, operator, b))

  if a.first() is some(first) {
    factor_past_join(rules, operator, a[1..], b)
    times_associates(
      factor_of(rules, operator, first),
      factor_past(rules, operator, a[1..]),
      factor_past(rules, operator, b),
    )
  }
}

pub proof fn factor_past_power(rules: Rules, operator: Operator, other: Operator, count: Int) {
  decreases max(count, 0)
  claim factor_past(rules, operator, repeated(other, count))
    == factor_of(rules, operator, other).power(count)

  if count > 0 { factor_past_power(rules, operator, other, count - 1) }
}

// What passing one more power does to the factor of operator^exponent.
pub proof fn pass_power(
  rules: Rules,
  operator: Operator,
  exponent: Int,
  passed: [Operator],
  other: Operator,
  count: Int,
) {
  claim factor_past(rules, operator, passed + repeated(other, count)).power(exponent)
    == factor_past(rules, operator, passed)
      .power(exponent)
      .times(factor_of(rules, operator, other).power(count).power(exponent))

  factor_past_join(rules, operator, passed, repeated(other, count))
  factor_past_power(rules, operator, other, count)
  fraction.power_of_product(
    factor_past(rules, operator, passed),
    factor_of(rules, operator, other).power(count),
    exponent,
  )
}
