// The diamond lemma's proof, by induction on the rank of a product.

part of diamond

pub proof fn diamond_lemma(rules: Rules) {
  claim is_consistent(rules) == all_resolve(rules)

  if all_resolve(rules) {
    prove every swap: Swap { not swap.can_be_made(rules) or swap.is_harmless(rules) } by {
      consistent_up_to(rules, rank(swap.word()) + 1)
    }
  }

  if is_consistent(rules) {
    prove every c: Operator {
      every b: Operator {
        every a: Operator { resolves(rules, c, b, a) }
      }
    } by {
      consistent_rules_resolve(rules, c, b, a)
    }
  }
}

// With consistent rules, any part of a product can be reordered first.
pub proof fn any_part_first(
  rules: Rules,
  before: [Operator],
  middle: [Operator],
  after: [Operator],
  target: [Operator],
) {
  require is_consistent(rules)
  claim share(rules, before + middle + after, target)
    == share_within(rules, before, reordered(rules, middle), after, target)

  middle_first(rules, rank(before + middle + after) + 1, before, middle, after, target)
}

spec fn is_consistent_below(rules: Rules, limit: Int) -> Bool {
  every swap: Swap {
    not swap.can_be_made(rules) or rank(swap.word()) >= limit or swap.is_harmless(rules)
  }
}

proof fn swap_first(rules: Rules, limit: Int, swap: Swap, target: [Operator]) {
  require is_consistent_below(rules, limit), swap.can_be_made(rules)
  require rank(swap.word()) < limit or is_standard(rules, [swap.earlier] + swap.after)
  claim share(rules, swap.word(), target) == share_within(
    rules,
    swap.before,
    replacement(rules, swap.later, swap.earlier),
    swap.after,
    target,
  )

  if rank(swap.word()) >= limit {
    last_swap(rules, swap.before, swap.later, swap.earlier, swap.after, target)
  }
}

// The middle of a product can be reordered first, if the product ranks below the limit. It may be
// at the limit if the middle has its last pair that can be rewritten.
proof fn middle_first(
  rules: Rules,
  limit: Int,
  before: [Operator],
  middle: [Operator],
  after: [Operator],
  target: [Operator],
) {
  spec whole_rank = rank(before + middle + after)

  require is_consistent_below(rules, limit)
  require whole_rank < limit
    or (whole_rank == limit
      and middle.size > 0
      and is_standard(rules, [middle[middle.size - 1]] + after))
  decreases rank(middle)

  claim share(rules, before + middle + after, target)
    == share_within(rules, before, reordered(rules, middle), after, target)

  if not is_standard(rules, middle) {
    spec cut = last_cut(rules, middle)
    spec swaps = replacement(rules, cut.later, cut.earlier)
    spec swap = Swap {
      before: before + cut.before,
      later: cut.later,
      earlier: cut.earlier,
      after: cut.after + after,
    }

    swap_first(rules, limit, swap, target)
    total_by_last_swap(
      rules,
      cut.before,
      cut.later,
      cut.earlier,
      cut.after,
      word => share(rules, before + word + after, target),
    )
    swap_lowers_rank(rules, cut.before, cut.later, cut.earlier, cut.after)
    prove every piece in swaps {
      share(rules, swap.before + piece.word + swap.after, target) == total(
        reordered(rules, cut.before + piece.word + cut.after),
        word => share(rules, before + word + after, target),
      )
    } by {
      spec swapped = cut.before + piece.word + cut.after
      context_keeps_order(before, swapped, middle, after)
      middle_first(rules, limit, before, swapped, after, target)
      total_is_share(
        rules,
        before,
        reordered(rules, swapped),
        after,
        target,
        word => share(rules, before + word + after, target),
      )
    }

    total_is_share(
      rules,
      swap.before,
      swaps,
      swap.after,
      target,
      swapped => total(
        reordered(rules, cut.before + swapped + cut.after),
        word => share(rules, before + word + after, target),
      ),
    )
  }
}

// Two swaps that share no operator can be made in either order.
proof fn swaps_apart(
  rules: Rules,
  first: Swap,
  between: [Operator],
  last: Swap,
  target: [Operator],
) {
  spec limit = rank(first.word())
  spec (firsts, lasts) =
    (replacement(rules, first.later, first.earlier), replacement(rules, last.later, last.earlier))

  require is_consistent_below(rules, limit), first.can_be_made(rules), last.can_be_made(rules)
  require first.after == between + [last.later, last.earlier] + last.after
  require last.before == first.before + [first.later, first.earlier] + between
  require is_standard(rules, [last.earlier] + last.after)

  claim share(rules, first.word(), target)
    == share_within(rules, first.before, firsts, first.after, target)

  spec (before, after) = (first.before, last.after)
  swap_first(rules, limit, last, target)
  swap_lowers_rank(rules, last.before, last.later, last.earlier, last.after)
  prove every piece in lasts {
    total(firsts, x => share(rules, before + x + between + piece.word + after, target))
      == share(rules, last.before + piece.word + after, target)
  } by {
    spec swap = Swap { ..first, after: between + piece.word + after }
    swap_first(rules, limit, swap, target)

    total_is_share(
      rules,
      before,
      firsts,
      swap.after,
      target,
      x => share(rules, before + x + between + piece.word + after, target),
    )
  }

  prove every piece in firsts {
    total(lasts, y => share(rules, before + piece.word + between + y + after, target))
      == share(rules, before + piece.word + first.after, target)
  } by {
    spec swap = Swap { ..last, before: before + piece.word + between }
    swap_first(rules, limit, swap, target)
  }

  total_is_share(
    rules,
    last.before,
    lasts,
    after,
    target,
    y => total(firsts, x => share(rules, before + x + between + y + after, target)),
  )
  total_is_share(
    rules,
    before,
    firsts,
    first.after,
    target,
    x => total(lasts, y => share(rules, before + x + between + y + after, target)),
  )
  totals_commute(firsts, lasts, (x, y) => share(rules, before + x + between + y + after, target))
}

// Swapping c*b is the same as reordering it fully, in a product that's at the limit.
proof fn pair_fully_first(rules: Rules, swap: Swap, target: [Operator]) {
  spec (c, b, before, after) = (swap.later, swap.earlier, swap.before, swap.after)

  require is_consistent_below(rules, rank(swap.word())), swap.can_be_made(rules)

  claim share_within(rules, before, replacement(rules, c, b), after, target)
    == share_within(rules, before, reordered(rules, [c, b]), after, target)

  prove every piece in replacement(rules, c, b) {
    total(
      reordered(rules, [] + piece.word + []),
      word => share(rules, before + word + after, target),
    ) == share(rules, before + piece.word + after, target)
  } by {
    middle_first(rules, rank(swap.word()), before, piece.word, after, target)
  }

  spec nothing: [Operator] = []
  total_by_last_swap(
    rules,
    nothing,
    c,
    b,
    nothing,
    word => share(rules, before + word + after, target),
  )
  total_is_share(
    rules,
    before,
    replacement(rules, c, b),
    after,
    target,
    swapped => total(
      reordered(rules, nothing + swapped + nothing),
      word => share(rules, before + word + after, target),
    ),
  )
}

// Two swaps that share an operator agree if those three operators resolve.
proof fn swaps_overlap(
  rules: Rules,
  before: [Operator],
  c: Operator,
  b: Operator,
  a: Operator,
  after: [Operator],
  target: [Operator],
) {
  spec swap = Swap { before, later: c, earlier: b, after: [a] + after }
  spec limit = rank(swap.word())

  require is_consistent_below(rules, limit),
    overlap(rules, c, b, a),
    resolves(rules, c, b, a),
    is_standard(rules, [a] + after)

  claim share(rules, swap.word(), target)
    == share_within(rules, before, replacement(rules, c, b), [a] + after, target)

  spec left_pair = reordered(rules, [c, b])
  spec left_first = substituted(left_pair, word => reordered(rules, word + [a]))
  spec right_first = reordered(rules, [c, b, a])
  middle_first(rules, limit, before, [c, b, a], after, target)

  pair_fully_first(rules, swap, target)
  reordering_simplifies(rules, [c, b])
  prove every piece in left_pair {
    total(reordered(rules, piece.word + [a]), word => share(rules, before + word + after, target))
      == share(rules, before + piece.word + ([a] + after), target)
  } by {
    context_keeps_order(before, piece.word, [c, b], [a] + after)
    middle_first(rules, limit, before, piece.word + [a], after, target)
  }

  total_is_share(
    rules,
    before,
    left_pair,
    [a] + after,
    target,
    pair => total(
      reordered(rules, pair + [a]),
      word => share(rules, before + word + after, target),
    ),
  )
  total_of_substituted(
    left_pair,
    word => reordered(rules, word + [a]),
    word => share(rules, before + word + after, target),
  )

  unfold resolves(rules, c, b, a)
  prove every other: Letters {
    collected(left_first, other.word) == collected(right_first, other.word)
  } by {
    collected_in_substituted(left_pair, word => reordered(rules, word + [a]), other.word)

    total_is_share(
      rules,
      [],
      left_pair,
      [a],
      other.word,
      word => collected(reordered(rules, word + [a]), other.word),
    )
  }

  same_when_collected(left_first, right_first, word => share(rules, before + word + after, target))
}

// Compares a swap with that of the product's last pair that can be rewritten.
proof fn swap_at_limit(rules: Rules, swap: Swap, target: [Operator]) {
  require all_resolve(rules), is_consistent_below(rules, rank(swap.word())), swap.can_be_made(rules)
  claim share(rules, swap.word(), target) == share_within(
    rules,
    swap.before,
    replacement(rules, swap.later, swap.earlier),
    swap.after,
    target,
  )

  spec ending = [swap.earlier] + swap.after
  if is_standard(rules, ending) {
    // It's the last pair itself.
    last_swap(rules, swap.before, swap.later, swap.earlier, swap.after, target)
  } else {
    spec cut = last_cut(rules, ending)
    if cut.before.size == 0 {
      swaps_overlap(rules, swap.before, swap.later, swap.earlier, cut.earlier, cut.after, target)
    } else {
      spec between = cut.before[1..]
      spec before = swap.before + [swap.later, swap.earlier] + between
      swaps_apart(
        rules,
        swap,
        between,
        Swap { before, later: cut.later, earlier: cut.earlier, after: cut.after },
        target,
      )
    }
  }
}

proof fn consistent_up_to(rules: Rules, limit: Int) {
  require all_resolve(rules)
  decreases max(limit, 0)
  claim is_consistent_below(rules, limit)

  if limit > 0 {
    consistent_up_to(rules, limit - 1)
    prove every swap: Swap {
      not swap.can_be_made(rules) or rank(swap.word()) != limit - 1 or swap.is_harmless(rules)
    } by {
      harmless_at_limit(rules, swap)
    }
  }
}

proof fn harmless_at_limit(rules: Rules, swap: Swap) {
  require all_resolve(rules), is_consistent_below(rules, rank(swap.word())), swap.can_be_made(rules)
  claim swap.is_harmless(rules)

  prove every target: Letters {
    share(rules, swap.word(), target.word) == share_within(
      rules,
      swap.before,
      replacement(rules, swap.later, swap.earlier),
      swap.after,
      target.word,
    )
  } by {
    swap_at_limit(rules, swap, target.word)
  }
}

proof fn consistent_rules_resolve(rules: Rules, c: Operator, b: Operator, a: Operator) {
  require is_consistent(rules)
  claim resolves(rules, c, b, a)

  prove every target: Letters {
    share_within(rules, [], reordered(rules, [c, b]), [a], target.word)
      == share(rules, [c, b, a], target.word)
  } by {
    any_part_first(rules, [], [c, b], [a], target.word)
  }
}
