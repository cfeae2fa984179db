// Why comparing two sums says whether a number obeys a rule.

part of algebra

proof fn obeyed_if_equal(
  substitution: Substitution,
  rules: Rules,
  other: Operator,
  product: Standard,
  actual: Standard,
  factor: Standard,
  expected: Standard,
) {
  spec (later, earlier) = (max(substitution.operator, other), min(substitution.operator, other))
  spec (first, second) = (single(whole(1), [later]), single(whole(1), [earlier]))

  require are_reduced(rules, product), stands_for(rules, product, multiplied_out(first, second))
  require substitution.turns(pieces_of(product), pieces_of(actual))
  require substitution.turns(single(whole(1), [other]), pieces_of(factor))
  require every monomial: Monomial {
    expected.amount(monomial) == substitution.number.times(factor.amount(monomial))
  }

  claim (actual == expected) == substitution.obeys(rules, later, earlier)

  spec (written, standard) =
    (single(whole(1), [later, earlier]), reordered(rules, [later, earlier]))
  prove every target: Letters {
    collected(pieces_of(actual), target.word)
      == collected(substitution.applied(standard), target.word)
  } by {
    collected_in_applied(substitution, pieces_of(product), target.word)
    collected_in_applied(substitution, standard, target.word)
    total_in_pair(rules, later, earlier, product, word => substitution.part_in(word, target.word))
  }

  prove every target: Letters {
    collected(pieces_of(expected), target.word)
      == collected(substitution.applied(written), target.word)
  } by {
    collected_in_multiple(expected, substitution.number, factor, target.word)
    collected_in_applied(substitution, single(whole(1), [other]), target.word)
    collected_in_applied(substitution, written, target.word)
    number_beside(substitution, other)
  }

  monomial.equal_when_collected(actual, expected)
}

proof fn total_in_pair(
  rules: Rules,
  later: Operator,
  earlier: Operator,
  product: Standard,
  f: fn([Operator]) -> Fraction,
) {
  spec (first, second) = (single(whole(1), [later]), single(whole(1), [earlier]))

  require are_reduced(rules, product), stands_for(rules, product, multiplied_out(first, second))

  claim total(pieces_of(product), f) == total(reordered(rules, [later, earlier]), f)

  equivalence.total_in_standard(rules, product, multiplied_out(first, second), f)
  prove multiplied_out(first, second) == single(whole(1), [later, earlier])
}

proof fn collected_in_multiple(
  multiple: Standard,
  factor: Fraction,
  sum: Standard,
  target: [Operator],
) {
  require every monomial: Monomial {
    multiple.amount(monomial) == factor.times(sum.amount(monomial))
  }

  claim collected(pieces_of(multiple), target) == factor.times(collected(pieces_of(sum), target))

  monomial.total_of_combination(multiple, Standard.zero(), factor, sum, word => if word == target {
    whole(1)
  } else {
    whole(0)
  })
}
