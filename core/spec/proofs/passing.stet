// Goes from one swap to whole powers and words.

part of passing

// One swap

proof fn swap_in_gap(rules: Rules, gap: Gap, later: Operator, earlier: Operator) {
  require is_consistent(rules), earlier < later
  claim gap.worth(rules, [later, earlier])
    == total(replacement(rules, later, earlier), word => gap.worth(rules, word))

  spec swap = Swap { before: gap.before, later, earlier, after: gap.after }
  prove swap.is_harmless(rules)
  total_is_share(
    rules,
    gap.before,
    replacement(rules, later, earlier),
    gap.after,
    gap.target,
    word => gap.worth(rules, word),
  )
}

pub proof fn pair_commutes(rules: Rules, later: Operator, earlier: Operator) {
  require is_consistent(rules), earlier < later, not rules.by_pair.has(Pair { later, earlier })
  claim commute(rules, later, earlier)

  prove every gap: Gap {
    gap.worth(rules, [later, earlier]) == gap.worth(rules, [earlier, later])
  } by {
    swap_in_gap(rules, gap, later, earlier)
  }
}

pub proof fn pair_leaves(rules: Rules, later: Operator, earlier: Operator, leftover: Leftover) {
  spec (number, of_earlier, of_later) =
    (leftover.number.value(), leftover.of_earlier.value(), leftover.of_later.value())
  spec written = leftover.pieces(later, earlier)

  require is_consistent(rules), earlier < later
  require every target: Letters {
    collected(replacement(rules, later, earlier), target.word) == collected(written, target.word)
  }

  claim leaves(rules, later, earlier, number, of_earlier, of_later)

  prove every gap: Gap {
    gap.worth(rules, [later, earlier])
      == gap.worth(rules, [earlier, later])
        .plus(number.times(gap.worth(rules, [])))
        .plus(of_earlier.times(gap.worth(rules, [earlier])))
        .plus(of_later.times(gap.worth(rules, [later])))
  } by {
    swap_in_gap(rules, gap, later, earlier)
    pieces.same_when_collected(
      replacement(rules, later, earlier),
      written,
      word => gap.worth(rules, word),
    )
    unfold total(written, word => gap.worth(rules, word)) 5
  }
}

proof fn swap(
  rules: Rules,
  gap: Gap,
  later: Operator,
  earlier: Operator,
  number: Fraction,
  of_earlier: Fraction,
  of_later: Fraction,
) {
  require leaves(rules, later, earlier, number, of_earlier, of_later)
  claim gap.worth(rules, [later, earlier])
    == gap.worth(rules, [earlier, later])
      .plus(number.times(gap.worth(rules, [])))
      .plus(of_earlier.times(gap.worth(rules, [earlier])))
      .plus(of_later.times(gap.worth(rules, [later])))
}

// Commuting

pub proof fn words_commute(rules: Rules, a: [Operator], b: [Operator]) {
  require every later in a {
    every earlier in b { commute(rules, later, earlier) }
  }

  decreases a.size + b.size
  claim are_alike(rules, a + b, b + a)

  spec nothing: [Operator] = []
  if a.size == 0 or b.size == 0 {} else if a.size > 1 {
    spec (first, rest) = (a[..1], a[1..])
    words_commute(rules, rest, b)
    words_commute(rules, first, b)
    alike_inside(rules, first, rest + b, b + rest, nothing)
    alike_inside(rules, nothing, first + b, b + first, rest)
    prove first + (rest + b) + nothing == a + b and nothing + (b + first) + rest == b + a
    prove first + (b + rest) + nothing == nothing + (first + b) + rest
    alike_in_turn(rules, a + b, first + (b + rest) + nothing, b + a)
  } else if b.size > 1 {
    spec (first, rest) = (b[..1], b[1..])
    words_commute(rules, a, first)
    words_commute(rules, a, rest)
    alike_inside(rules, nothing, a + first, first + a, rest)
    alike_inside(rules, first, a + rest, rest + a, nothing)
    prove nothing + (a + first) + rest == a + b and first + (rest + a) + nothing == b + a
    prove first + (a + rest) + nothing == nothing + (first + a) + rest
    alike_in_turn(rules, a + b, first + (a + rest) + nothing, b + a)
  } else {
    prove a + b == [a[0], b[0]] and b + a == [b[0], a[0]]
  }
}

// Passing a power

pub proof fn repeated_join(operator: Operator, a: Int, b: Int) {
  require a >= 0, b >= 0
  claim repeated(operator, a) + repeated(operator, b) == repeated(operator, a + b)
}

// Each swap on an operator's way past earlier^count leaves the same behind.
pub proof fn pass_power(
  rules: Rules,
  gap: Gap,
  operator: Operator,
  earlier: Operator,
  number: Fraction,
  of_earlier: Fraction,
  count: Int,
  passed: Int,
) {
  require leaves(rules, operator, earlier, number, of_earlier, whole(0)), 0 <= passed <= count
  decreases passed

  spec each = number.times(gap.worth(rules, repeated(earlier, count - 1)))
    .plus(of_earlier.times(gap.worth(rules, repeated(earlier, count))))
  spec after =
    gap.worth(rules, repeated(earlier, passed) + [operator] + repeated(earlier, count - passed))
  claim gap.worth(rules, [operator] + repeated(earlier, count))
    == after.plus(whole(passed).times(each))

  if passed > 0 {
    spec (left, right) = (repeated(earlier, passed - 1), repeated(earlier, count - passed))
    spec inner = gap.inside(left, right)
    pass_power(rules, gap, operator, earlier, number, of_earlier, count, passed - 1)
    swap(rules, inner, operator, earlier, number, of_earlier, whole(0))
    prove inner.worth(rules, [operator, earlier])
        == gap.worth(rules, left + [operator] + repeated(earlier, count - (passed - 1))) by {
      worth_inside(rules, gap, left, [operator, earlier], right)
    }

    prove inner.worth(rules, [earlier, operator]) == after

    prove inner.worth(rules, []) == gap.worth(rules, repeated(earlier, count - 1))

    plus_associates(
      after,
      number.times(inner.worth(rules, [])),
      of_earlier.times(inner.worth(rules, [earlier])),
    )
    plus_associates(after, each, whole(passed - 1).times(each))
    sum_of_wholes(1, passed - 1)
    times_distributes(each, whole(1), whole(passed - 1))
  }
}

// Shifting

pub proof fn shift_in_gap(
  rules: Rules,
  gap: Gap,
  word: [Operator],
  variable: Operator,
  distance: Fraction,
) {
  require shifts_by(rules, word, variable, distance)
  claim gap.worth(rules, word + [variable])
    == gap.worth(rules, [variable] + word).plus(distance.times(gap.worth(rules, word)))
}

pub proof fn no_shift(rules: Rules, word: [Operator], variable: Operator) {
  require word.size == 0
  claim shifts_by(rules, word, variable, whole(0))
}

pub proof fn shifts_add(
  rules: Rules,
  a: [Operator],
  b: [Operator],
  variable: Operator,
  by_a: Fraction,
  by_b: Fraction,
) {
  require shifts_by(rules, a, variable, by_a), shifts_by(rules, b, variable, by_b)
  claim shifts_by(rules, a + b, variable, by_a.plus(by_b))

  spec nothing: [Operator] = []
  prove every gap: Gap {
    gap.worth(rules, a + b + [variable])
      == gap.worth(rules, [variable] + (a + b)).plus(by_a.plus(by_b).times(gap.worth(rules, a + b)))
  } by {
    spec both = gap.worth(rules, a + b)
    spec between = gap.worth(rules, a + [variable] + b)
    prove gap.worth(rules, a + b + [variable]) == between.plus(by_b.times(both)) by {
      shift_in_gap(rules, gap.inside(a, nothing), b, variable, by_b)
    }

    prove between == gap.worth(rules, [variable] + (a + b)).plus(by_a.times(both)) by {
      shift_in_gap(rules, gap.inside(nothing, b), a, variable, by_a)
    }

    plus_associates(gap.worth(rules, [variable] + (a + b)), by_a.times(both), by_b.times(both))
    times_distributes(both, by_a, by_b)
  }
}

pub proof fn power_shifts(
  rules: Rules,
  operator: Operator,
  count: Int,
  variable: Operator,
  step: Fraction,
) {
  require leaves(rules, operator, variable, whole(0), whole(0), step), count >= 0
  decreases count
  claim shifts_by(rules, repeated(operator, count), variable, step.times(whole(count)))

  if count == 0 {} else {
    power_shifts(rules, operator, count - 1, variable, step)
    shifts_add(
      rules,
      repeated(operator, count - 1),
      [operator],
      variable,
      step.times(whole(count - 1)),
      step,
    )
    sum_of_wholes(count - 1, 1)
    times_distributes(step, whole(count - 1), whole(1))
  }
}
