// Why the triples that `find` tries are enough, and what it learns from each.

part of conflicts

// What an operator comes to when it's put on the left of a sum.
proof fn operator_times(rules: Rules, view: View, operator: Operator, right: [Piece]) {
  claim seen(rules, view, multiplied_out(single(whole(1), [operator]), right))
    == seen(rules, view.behind([operator]), right)

  equivalence.seen_in_product(rules, view, single(whole(1), [operator]), right)
}

proof fn product_of_pair(rules: Rules, left: Operator, right: Operator) {
  claim multiplied_out(single(whole(1), [left]), single(whole(1), [right]))
    == single(whole(1), [left, right])
}

proof fn left_pair_first(
  rules: Rules,
  c: Operator,
  b: Operator,
  a: Operator,
  pair: Standard,
  all: Standard,
) {
  spec last = single(whole(1), [a])

  require are_reduced(rules, pair), are_reduced(rules, all)
  require stands_for(rules, pair, multiplied_out(single(whole(1), [c]), single(whole(1), [b])))
  require stands_for(rules, all, multiplied_out(pieces_of(pair), last))

  claim every target: Letters {
    collected(pieces_of(all), target.word)
      == share_within(rules, [], reordered(rules, [c, b]), [a], target.word)
  } by {
    spec view = View { before: [], target: target.word }
    product_of_pair(rules, c, b)
    equivalence.seen_in_standard(rules, all, target.word)
    equivalence.seen_in_product(rules, view, pieces_of(pair), last)
    equivalence.total_in_standard(
      rules,
      pair,
      single(whole(1), [c, b]),
      word => seen(rules, view.behind(word), last),
    )
    prove every piece in reordered(rules, [c, b]) {
      seen(rules, view.behind(piece.word), last) == share(rules, [] + piece.word + [a], target.word)
    } by {
      equivalence.seen_in_single(rules, view.behind(piece.word), whole(1), [a])
    }

    total_is_share(
      rules,
      [],
      reordered(rules, [c, b]),
      [a],
      target.word,
      word => seen(rules, view.behind(word), last),
    )
  }
}

proof fn right_pair_first(
  rules: Rules,
  c: Operator,
  b: Operator,
  a: Operator,
  pair: Standard,
  all: Standard,
) {
  require are_reduced(rules, all)
  require stands_for(rules, pair, multiplied_out(single(whole(1), [b]), single(whole(1), [a])))
  require stands_for(rules, all, multiplied_out(single(whole(1), [c]), pieces_of(pair)))
  claim every target: Letters {
    collected(pieces_of(all), target.word) == share(rules, [c, b, a], target.word)
  } by {
    spec view = View { before: [], target: target.word }
    product_of_pair(rules, b, a)
    equivalence.seen_in_standard(rules, all, target.word)
    operator_times(rules, view, c, pieces_of(pair))
    equivalence.seen_in_single(rules, view.behind([c]), whole(1), [b, a])
  }
}

spec fn have_resolved(rules: Rules, tried: Set<List<Operator>>) -> Bool {
  every triple in tried {
    triple.size == 3 and resolves(rules, triple[2], triple[1], triple[0])
  }
}

// Whether a pair resolves with a third operator, wherever that falls in the order. An operator
// that comes twice is left to its square.
spec fn resolves_with(rules: Rules, pair: Pair, third: Operator) -> Bool {
  if pair.earlier < pair.later and (third == pair.later or third == pair.earlier) {
    true
  } else if third > pair.later {
    resolves(rules, third, pair.later, pair.earlier)
  } else if third > pair.earlier {
    resolves(rules, pair.later, third, pair.earlier)
  } else {
    resolves(rules, pair.later, pair.earlier, third)
  }
}

// Whether a pair needs no trying, or resolves with each of the first `count` operators.
spec fn is_cleared(rules: Rules, pair: Pair, count: Int) -> Bool {
  leaves_only_factor(rules, pair.later, pair.earlier)
    or every third: Operator { third >= count or resolves_with(rules, pair, third) }
}

proof fn sorted_triple(rules: Rules, pair: Pair, third: Operator, triple: [Operator]) {
  require rules.by_pair.has(pair)
  require pair.earlier == pair.later or (third != pair.earlier and third != pair.later)
  require is_permutation(triple, [pair.earlier, pair.later, third]),
    triple.size == 3,
    triple[0] <= triple[1] <= triple[2]
  claim overlap(rules, triple[2], triple[1], triple[0])
  claim resolves(rules, triple[2], triple[1], triple[0]) == resolves_with(rules, pair, third)
}

proof fn the_rest_resolve(rules: Rules) {
  require every pair, _ in rules.by_pair { is_cleared(rules, pair, rules.names.size) }
  claim all_resolve(rules)

  prove every c: Operator {
    every b: Operator {
      every a: Operator { not overlap(rules, c, b, a) or resolves(rules, c, b, a) }
    }
  } by {
    if c >= rules.names.size {
      stranger_resolves(rules, c, b, a)
    } else if c == b {
      square_was_tried(rules, b, a)
    } else if b == a {
      square_was_tried(rules, b, c)
    } else {
      // Either the triple was tried, or its three swaps leave only factors.
      tried_unless_factor(rules, Pair { later: c, earlier: b }, a)
      factors_resolve(rules, c, b, a)
    }
  }
}

proof fn tried_unless_factor(rules: Rules, pair: Pair, third: Operator) {
  require every each, _ in rules.by_pair { is_cleared(rules, each, rules.names.size) }
  require third < rules.names.size
  claim leaves_only_factor(rules, pair.later, pair.earlier) or resolves_with(rules, pair, third)
}

// No square leaves only a factor, since it isn't simpler than itself.
proof fn square_was_tried(rules: Rules, squared: Operator, third: Operator) {
  require every each, _ in rules.by_pair { is_cleared(rules, each, rules.names.size) }
  require can_rewrite(rules, squared, squared), third < rules.names.size
  claim resolves_with(rules, Pair { later: squared, earlier: squared }, third)
}

proof fn no_rule_commutes(rules: Rules, later: Operator, earlier: Operator) {
  require not rules.by_pair.has(Pair { later, earlier })
  claim leaves_only_factor(rules, later, earlier), factor_of(rules, later, earlier) == whole(1)
}

// If c*b and c*a leave only factors, then reordering c*b first comes to sliding c to the end.
proof fn left_pair_slides(rules: Rules, c: Operator, b: Operator, a: Operator, target: [Operator]) {
  require a <= b < c, leaves_only_factor(rules, c, b), leaves_only_factor(rules, c, a)
  claim share_within(rules, [], reordered(rules, [c, b]), [a], target)
    == factor_of(rules, c, b).times(factor_of(rules, c, a).times(share(rules, [b, a, c], target)))

  spec nothing: [Operator] = []
  reordering.total_by_last_swap(
    rules,
    nothing,
    c,
    b,
    nothing,
    word => share(rules, word + [a], target),
  )
  total_is_share(
    rules,
    [],
    reordered(rules, [c, b]),
    [a],
    target,
    word => share(rules, word + [a], target),
  )
  prove total(reordered(rules, [b, c]), word => share(rules, word + [a], target))
    == share(rules, [b, c] + [a], target)
  swap_leaves_factor(rules, [b], c, a, [], target)
  prove [b] + [c, a] + nothing == [b, c] + [a] and [b] + [a, c] + nothing == [b, a, c]
}

proof fn factors_resolve(rules: Rules, c: Operator, b: Operator, a: Operator) {
  require a < b < c
  require leaves_only_factor(rules, c, b),
    leaves_only_factor(rules, c, a),
    leaves_only_factor(rules, b, a)
  claim resolves(rules, c, b, a)

  spec (cb, ca, ba) = (factor_of(rules, c, b), factor_of(rules, c, a), factor_of(rules, b, a))
  prove every target: Letters {
    share_within(rules, [], reordered(rules, [c, b]), [a], target.word)
      == share(rules, [c, b, a], target.word)
  } by {
    spec ordered = share(rules, [a, b, c], target.word)
    left_pair_slides(rules, c, b, a, target.word)
    swap_leaves_factor(rules, [], b, a, [c], target.word)
    swap_leaves_factor(rules, [c], b, a, [], target.word)
    swap_leaves_factor(rules, [], c, a, [b], target.word)
    swap_leaves_factor(rules, [a], c, b, [], target.word)
    fraction.times_in_either_order(ca, ba, ordered)
    fraction.times_in_either_order(cb, ba, ca.times(ordered))
    fraction.times_in_either_order(cb, ca, ordered)
  }
}

// The claims cover every Operator, but one that's past the end of the user's list has no rules.

proof fn stranger_resolves(rules: Rules, c: Operator, b: Operator, a: Operator) {
  require overlap(rules, c, b, a), c >= rules.names.size
  claim resolves(rules, c, b, a)

  no_rule_commutes(rules, c, b)
  no_rule_commutes(rules, c, a)
  prove every target: Letters {
    share_within(rules, [], reordered(rules, [c, b]), [a], target.word)
      == share(rules, [c, b, a], target.word)
  } by {
    left_pair_slides(rules, c, b, a, target.word)
    stranger_commutes(rules, c, [b, a], target.word)
  }
}

proof fn stranger_commutes(rules: Rules, stranger: Operator, word: [Operator], target: [Operator]) {
  require stranger >= rules.names.size, every operator in word { operator < stranger }
  decreases rank(word)
  claim share(rules, [stranger] + word, target) == share(rules, word + [stranger], target)

  if is_standard(rules, word) {
    stranger_slides(rules, [], stranger, word, target)
  } else {
    spec cut = last_cut(rules, word)
    spec swaps = replacement(rules, cut.later, cut.earlier)
    spec (before, after) = ([stranger] + cut.before, cut.after + [stranger])
    last_swap(rules, before, cut.later, cut.earlier, cut.after, target)
    last_swap(rules, cut.before, cut.later, cut.earlier, after, target)
    reordering.swap_lowers_rank(rules, cut.before, cut.later, cut.earlier, cut.after)
    no_stranger_in_replacement(rules, stranger, cut.later, cut.earlier)
    prove every piece in swaps {
      share(rules, before + piece.word + cut.after, target)
        == share(rules, cut.before + piece.word + after, target)
    } by {
      spec swapped = cut.before + piece.word + cut.after
      stranger_commutes(rules, stranger, swapped, target)
    }

    total_is_share(
      rules,
      cut.before,
      swaps,
      after,
      target,
      swapped => share(rules, before + swapped + cut.after, target),
    )
  }
}

proof fn no_stranger_in_replacement(
  rules: Rules,
  stranger: Operator,
  later: Operator,
  earlier: Operator,
) {
  require stranger >= rules.names.size, earlier <= later < stranger
  claim every piece in replacement(rules, later, earlier) {
    every operator in piece.word { operator < stranger }
  }
}

proof fn stranger_slides(
  rules: Rules,
  before: [Operator],
  stranger: Operator,
  word: [Operator],
  target: [Operator],
) {
  require stranger >= rules.names.size,
    is_standard(rules, word),
    every operator in word { operator < stranger }
  decreases word.size
  claim share(rules, before + [stranger] + word, target)
    == share(rules, before + word + [stranger], target)

  if word.first() is some(first) {
    no_rule_commutes(rules, stranger, first)
    swap_leaves_factor(rules, before, stranger, first, word[1..], target)
    stranger_slides(rules, before + [first], stranger, word[1..], target)
  }
}
