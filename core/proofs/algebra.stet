// A number in place of an operator, for sums that are in standard form.

part of algebra

// Why comparing two sums says whether the number obeys a rule.
proof fn obeyed_if_equal(
  substitution: Substitution,
  rules: Rules,
  other: Operator,
  product: Standard,
  actual: Standard,
  partner: Standard,
  expected: Standard,
) {
  spec (later, earlier) = (max(substitution.operator, other), min(substitution.operator, other))
  spec (first, second) = (single(whole(1), [later]), single(whole(1), [earlier]))

  require are_reduced(rules, product), stands_for(rules, product, multiplied_out(first, second))
  require substitution.turns(pieces_of(product), pieces_of(actual))
  require substitution.turns(single(whole(1), [other]), pieces_of(partner))
  require every monomial: Monomial {
    expected.amount(monomial) == substitution.number.times(partner.amount(monomial))
  }

  claim (actual == expected) == substitution.obeys(rules, later, earlier)

  spec (written, standard) =
    (single(whole(1), [later, earlier]), reordered(rules, [later, earlier]))
  prove every target: Letters {
    collected(pieces_of(actual), target.word)
      == collected(substitution.applied(standard), target.word)
  } by {
    collected_in_applied(substitution, pieces_of(product), target.word)
    collected_in_applied(substitution, standard, target.word)
    equivalence.total_in_pair(
      rules,
      later,
      earlier,
      product,
      word => substitution.part_in(word, target.word),
    )
  }

  prove every target: Letters {
    collected(pieces_of(expected), target.word)
      == collected(substitution.applied(written), target.word)
  } by {
    collected_in_multiple(expected, substitution.number, partner, target.word)
    collected_in_applied(substitution, single(whole(1), [other]), target.word)
    collected_in_applied(substitution, written, target.word)
    number_beside(substitution, other)
  }

  monomial.equal_when_collected(actual, expected)
}

proof fn collected_in_multiple(
  multiple: Standard,
  factor: Fraction,
  sum: Standard,
  target: [Operator],
) {
  require every monomial: Monomial {
    multiple.amount(monomial) == factor.times(sum.amount(monomial))
  }

  claim collected(pieces_of(multiple), target) == factor.times(collected(pieces_of(sum), target))

  monomial.total_of_combination(multiple, Standard.zero(), factor, sum, word => if word == target {
    whole(1)
  } else {
    whole(0)
  })
}

proof fn sums_survive(
  substitution: Substitution,
  a: Standard,
  b: Standard,
  both: Standard,
  new_a: Standard,
  new_b: Standard,
  new_both: Standard,
  added: Standard,
) {
  require both.is_combination(a, whole(1), b), added.is_combination(new_a, whole(1), new_b)
  require substitution.turns(pieces_of(a), pieces_of(new_a)),
    substitution.turns(pieces_of(b), pieces_of(new_b))
  require substitution.turns(pieces_of(both), pieces_of(new_both))
  claim new_both == added

  prove every target: Letters {
    collected(pieces_of(new_both), target.word) == collected(pieces_of(added), target.word)
  } by {
    collected_in_applied(substitution, pieces_of(a), target.word)
    collected_in_applied(substitution, pieces_of(b), target.word)
    collected_in_applied(substitution, pieces_of(both), target.word)
    monomial.total_of_combination(
      both,
      a,
      whole(1),
      b,
      word => substitution.part_in(word, target.word),
    )
    monomial.total_of_combination(added, new_a, whole(1), new_b, word => if word == target.word {
      whole(1)
    } else {
      whole(0)
    })
  }

  monomial.equal_when_collected(new_both, added)
}

// A sum that's reordered, and then given the number, reads as it did when it was written.
proof fn product_then_number(
  reading: Reading,
  rules: Rules,
  written: [Piece],
  product: Standard,
  after: Standard,
) {
  require reading.fits(rules), are_reduced(rules, product), stands_for(rules, product, written)
  require reading.substitution.turns(pieces_of(product), pieces_of(after)),
    are_reduced(reading.smaller, after)
  claim collected(pieces_of(after), reading.target) == reading.within([], written, [])

  spec nothing: [Operator] = []
  equivalence.seen_in_standard(reading.smaller, after, reading.target)
  within_turned(reading, nothing, pieces_of(product), pieces_of(after), nothing)
  equivalence.total_in_standard(
    rules,
    product,
    written,
    word => reading.of(nothing + word + nothing),
  )
  prove every piece in written {
    total(reordered(rules, piece.word), word => reading.of(nothing + word + nothing))
      == reading.of(nothing + piece.word + nothing)
  } by {
    reordered_first(reading, rules, nothing, piece.word, nothing)
  }

  total_is_within(
    reading,
    nothing,
    written,
    nothing,
    outer => total(reordered(rules, outer), word => reading.of(nothing + word + nothing)),
  )
}

// So does a product whose factors were given the number.
proof fn number_then_product(
  reading: Reading,
  a: [Piece],
  b: [Piece],
  new_a: [Piece],
  new_b: [Piece],
  product: Standard,
) {
  spec (substitution, smaller) = (reading.substitution, reading.smaller)

  require substitution.turns(a, new_a), substitution.turns(b, new_b)
  require are_reduced(smaller, product), stands_for(smaller, product, multiplied_out(new_a, new_b))

  claim collected(pieces_of(product), reading.target)
    == reading.within([], multiplied_out(a, b), [])

  spec view = View { before: [], target: reading.target }
  spec nothing: [Operator] = []
  equivalence.seen_in_standard(smaller, product, reading.target)
  seen_in_product(smaller, view, new_a, new_b)
  pieces.same_when_collected(
    new_a,
    substitution.applied(a),
    word => seen(smaller, view.behind(word), new_b),
  )
  prove every piece in a {
    total(b, y => reading.of(piece.word + y)) == substitution.factor(piece.word)
      .times(seen(smaller, view.behind(rest_of(piece.word, substitution.operator)), new_b))
  } by {
    total_is_within(reading, piece.word, b, nothing, y => reading.of(piece.word + y))
    within_turned(reading, piece.word, b, new_b, nothing)
  }

  total_of_applied(
    substitution,
    a,
    word => seen(smaller, view.behind(word), new_b),
    x => total(b, y => reading.of(x + y)),
  )
  equivalence.total_of_product(a, b, word => reading.of(word))
  total_is_within(reading, nothing, multiplied_out(a, b), nothing, word => reading.of(word))
}
