// The laws of arithmetic, for sums that are in standard form.

part of algebra

proof fn one_standard_form(rules: Rules, a: Standard, b: Standard) {
  require are_reduced(rules, a), are_reduced(rules, b), stands_for(rules, a, pieces_of(b))
  claim a == b

  prove every target: Letters {
    collected(pieces_of(a), target.word) == collected(pieces_of(b), target.word)
  } by {
    equivalence.seen_in_standard(rules, a, target.word)

    // The same goes for the other sum.
    equivalence.seen_in_standard(rules, b, target.word)
  }

  monomial.equal_when_collected(a, b)
}

// This is where the rules have to be consistent: what's on the left can be reordered first.
proof fn equivalent_on_left(
  rules: Rules,
  view: View,
  left: Standard,
  written: [Piece],
  right: [Piece],
) {
  require is_consistent(rules), are_reduced(rules, left), stands_for(rules, left, written)
  claim seen(rules, view, multiplied_out(pieces_of(left), right))
    == seen(rules, view, multiplied_out(written, right))

  seen_in_product(rules, view, pieces_of(left), right)
  equivalence.total_in_standard(rules, left, written, word => seen(rules, view.behind(word), right))
  prove every piece in written {
    total(reordered(rules, piece.word), word => seen(rules, view.behind(word), right))
      == seen(rules, view.behind(piece.word), right)
  } by {
    reordered_on_left(rules, view, piece.word, right)
  }

  same_worths(
    written,
    word => seen(rules, view.behind(word), right),
    outer => total(reordered(rules, outer), word => seen(rules, view.behind(word), right)),
  )
}

proof fn reordered_on_left(rules: Rules, view: View, left: [Operator], right: [Piece]) {
  require is_consistent(rules)
  claim total(reordered(rules, left), word => seen(rules, view.behind(word), right))
    == seen(rules, view.behind(left), right)

  spec (before, target, lefts) = (view.before, view.target, reordered(rules, left))
  prove every piece in lefts {
    seen(rules, view.behind(piece.word), right)
      == total(right, y => share(rules, before + piece.word + y, target))
  } by {
    seen_by_worths(
      rules,
      view.behind(piece.word),
      right,
      y => share(rules, before + piece.word + y, target),
    )
  }

  same_worths(
    lefts,
    word => seen(rules, view.behind(word), right),
    x => total(right, y => share(rules, before + x + y, target)),
  )
  pieces.totals_commute(lefts, right, (x, y) => share(rules, before + x + y, target))
  prove every piece in right {
    total(lefts, x => share(rules, before + x + piece.word, target))
      == share(rules, before + left + piece.word, target)
  } by {
    any_part_first(rules, before, left, piece.word, target)
  }

  seen_by_worths(
    rules,
    view.behind(left),
    right,
    y => total(lefts, x => share(rules, before + x + y, target)),
  )
}

proof fn seen_by_worths(rules: Rules, view: View, written: [Piece], f: fn([Operator]) -> Fraction) {
  require every piece in written {
    f(piece.word) == share(rules, view.before + piece.word, view.target)
  }

  claim seen(rules, view, written) == total(written, f)

  total_is_share(rules, view.before, written, [], view.target, f)
}

proof fn multiplying_out_associates(rules: Rules, view: View, a: [Piece], b: [Piece], c: [Piece]) {
  claim seen(rules, view, multiplied_out(multiplied_out(a, b), c))
    == seen(rules, view, multiplied_out(a, multiplied_out(b, c)))

  seen_in_product(rules, view, multiplied_out(a, b), c)
  equivalence.total_of_product(a, b, word => seen(rules, view.behind(word), c))
  prove every piece in a {
    total(b, y => seen(rules, view.behind(piece.word + y), c))
      == seen(rules, view.behind(piece.word), multiplied_out(b, c))
  } by {
    spec inner = view.behind(piece.word)

    same_worths(
      b,
      y => seen(rules, view.behind(piece.word + y), c),
      word => seen(rules, inner.behind(word), c),
    )
  }

  same_worths(
    a,
    x => total(b, y => seen(rules, view.behind(x + y), c)),
    word => seen(rules, view.behind(word), multiplied_out(b, c)),
  )
}

proof fn sums_associate(
  rules: Rules,
  a: Standard,
  b: Standard,
  c: Standard,
  ab: Standard,
  ab_c: Standard,
  bc: Standard,
  a_bc: Standard,
) {
  spec (x, y, z) = (pieces_of(a), pieces_of(b), pieces_of(c))

  require is_consistent(rules),
    are_reduced(rules, ab),
    are_reduced(rules, ab_c),
    are_reduced(rules, a_bc)
  require stands_for(rules, ab, multiplied_out(x, y)),
    stands_for(rules, ab_c, multiplied_out(pieces_of(ab), z))
  require stands_for(rules, bc, multiplied_out(y, z)),
    stands_for(rules, a_bc, multiplied_out(x, pieces_of(bc)))

  claim ab_c == a_bc

  equivalence.equivalent_on_right(rules, x, pieces_of(bc), multiplied_out(y, z))
  prove every view: View {
    seen(rules, view, pieces_of(ab_c)) == seen(rules, view, pieces_of(a_bc))
  } by {
    equivalent_on_left(rules, view, ab, multiplied_out(x, y), z)
    multiplying_out_associates(rules, view, x, y, z)
  }

  one_standard_form(rules, ab_c, a_bc)
}

proof fn sum_on_left(rules: Rules, both: Standard, a: Standard, b: Standard, right: [Piece]) {
  spec (first, second) = (multiplied_out(pieces_of(a), right), multiplied_out(pieces_of(b), right))

  require both.is_combination(a, whole(1), b)

  claim every view: View {
    seen(rules, view, multiplied_out(pieces_of(both), right))
      == seen(rules, view, first).plus(seen(rules, view, second))
  } by {
    seen_in_product(rules, view, pieces_of(both), right)
    monomial.total_of_combination(
      both,
      a,
      whole(1),
      b,
      word => seen(rules, view.behind(word), right),
    )
  }
}

proof fn sum_on_right(rules: Rules, left: [Piece], both: Standard, a: Standard, b: Standard) {
  spec (x, y, z) = (pieces_of(both), pieces_of(a), pieces_of(b))

  require both.is_combination(a, whole(1), b)

  claim every view: View {
    seen(rules, view, multiplied_out(left, x))
      == seen(rules, view, multiplied_out(left, y)).plus(seen(rules, view, multiplied_out(left, z)))
  } by {
    seen_in_product(rules, view, left, x)
    prove every piece in left {
      seen(rules, view.behind(piece.word), x) == seen(rules, view.behind(piece.word), y)
        .plus(whole(1).times(seen(rules, view.behind(piece.word), z)))
    } by {
      equivalence.seen_in_combination(rules, view.behind(piece.word), both, a, whole(1), b)
    }

    pieces.combined_worths(
      left,
      word => seen(rules, view.behind(word), x),
      word => seen(rules, view.behind(word), y),
      whole(1),
      word => seen(rules, view.behind(word), z),
    )
  }
}

proof fn same_sum(
  rules: Rules,
  product: Standard,
  both: Standard,
  a: Standard,
  b: Standard,
  first: [Piece],
  second: [Piece],
) {
  require are_reduced(rules, product), are_reduced(rules, both)
  require both.is_combination(a, whole(1), b),
    stands_for(rules, a, first),
    stands_for(rules, b, second)
  require every view: View {
    seen(rules, view, pieces_of(product))
      == seen(rules, view, first).plus(seen(rules, view, second))
  }

  claim product == both

  prove every view: View {
    seen(rules, view, pieces_of(product)) == seen(rules, view, pieces_of(both))
  } by {
    equivalence.seen_in_combination(rules, view, both, a, whole(1), b)
  }

  one_standard_form(rules, product, both)
}

// Expressions mix if their rules are `==`, though those may hold their terms in different orders.

proof fn same_in_equal_rules(own: Rules, other: Rules, sum: Standard, written: [Piece]) {
  require own == other, stands_for(own, sum, written)
  claim stands_for(other, sum, written)

  prove every view: View {
    seen(other, view, pieces_of(sum)) == seen(other, view, written)
  } by {
    seen_in_equal_rules(own, other, view, pieces_of(sum))
  }
}

proof fn seen_in_equal_rules(own: Rules, other: Rules, view: View, written: [Piece]) {
  require own == other
  claim seen(own, view, written) == seen(other, view, written)

  prove every piece in written {
    share(own, view.before + piece.word, view.target)
      == share(other, view.before + piece.word, view.target)
  } by {
    share_in_equal_rules(own, other, view.before + piece.word, view.target)
  }
}

proof fn share_in_equal_rules(own: Rules, other: Rules, word: [Operator], target: [Operator]) {
  require own == other
  decreases rank(word)
  claim share(own, word, target) == share(other, word, target)

  if not is_standard(own, word) {
    spec cut = reordering.last_cut(own, word)
    spec (before, after) = (cut.before, cut.after)
    spec (owns, others) =
      (replacement(own, cut.later, cut.earlier), replacement(other, cut.later, cut.earlier))
    reordering.last_swap(own, before, cut.later, cut.earlier, after, target)
    reordering.last_swap(other, before, cut.later, cut.earlier, after, target)
    reordering.swap_lowers_rank(other, before, cut.later, cut.earlier, after)
    prove every piece in others {
      share(own, before + piece.word + after, target)
        == share(other, before + piece.word + after, target)
    } by {
      share_in_equal_rules(own, other, before + piece.word + after, target)
    }

    replacement_in_equal_rules(own, other, cut.later, cut.earlier)
    pieces.total_in_any_order(owns, others, swapped => share(own, before + swapped + after, target))
    total_is_share(
      other,
      before,
      others,
      after,
      target,
      swapped => share(own, before + swapped + after, target),
    )
  }
}

proof fn replacement_in_equal_rules(own: Rules, other: Rules, later: Operator, earlier: Operator) {
  require own == other
  claim is_permutation(replacement(own, later, earlier), replacement(other, later, earlier))

  spec pair = Pair { later, earlier }
  if own.by_pair.get(pair) is some(a) and other.by_pair.get(pair) is some(b) {
    permutation_of_equal_maps(a.replacement.terms, b.replacement.terms)
    permutation_map(
      a.replacement.terms.entry_list(),
      b.replacement.terms.entry_list(),
      entry => Piece { coefficient: entry.value.value(), word: entry.key.operators },
    )
  }
}
