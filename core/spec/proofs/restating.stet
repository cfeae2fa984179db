// Restated rules give the same products, by induction on the rank of a product.

part of restating

pub proof fn own_rule_can_replace(rules: Rules, pair: Pair) {
  spec pieces = replacement(rules, pair.later, pair.earlier)

  require is_consistent(rules), can_rewrite(rules, pair.later, pair.earlier)

  claim can_replace(rules, pair, pieces)

  prove every gap: Gap {
    gap.worth(rules, [pair.later, pair.earlier])
      == share_within(rules, gap.before, pieces, gap.after, gap.target)
  } by {
    spec swap = Swap {
      before: gap.before,
      later: pair.later,
      earlier: pair.earlier,
      after: gap.after,
    }

    prove swap.is_harmless(rules)
  }
}

pub proof fn standard_form_can_replace(rules: Rules, pair: Pair, pieces: [Piece]) {
  spec standard = reordered(rules, [pair.later, pair.earlier])

  require is_consistent(rules)
  require every target: Letters {
    collected(pieces, target.word) == collected(standard, target.word)
  }

  claim can_replace(rules, pair, pieces)

  prove every gap: Gap {
    gap.worth(rules, [pair.later, pair.earlier])
      == share_within(rules, gap.before, pieces, gap.after, gap.target)
  } by {
    any_part_first(rules, gap.before, [pair.later, pair.earlier], gap.after, gap.target)
    same_when_collected(pieces, standard, word => gap.worth(rules, word))
    total_is_share(rules, gap.before, pieces, gap.after, gap.target, word => gap.worth(rules, word))
    total_is_share(
      rules,
      gap.before,
      standard,
      gap.after,
      gap.target,
      word => gap.worth(rules, word),
    )
  }
}

// Restated rules give every product the standard form that it had, and don't conflict.
pub proof fn restating_is_harmless(after: Rules, before: Rules) {
  require restates(after, before)
  claim reorder_alike(before, after), is_consistent(after)

  prove every product: Letters {
    every target: Letters {
      share(before, product.word, target.word) == share(after, product.word, target.word)
    }
  } by {
    same_share(after, before, product.word, target.word)
  }

  prove every swap: Swap { not swap.can_be_made(after) or swap.is_harmless(after) } by {
    if swap.can_be_made(after) {
      spec pieces = replacement(after, swap.later, swap.earlier)
      prove every target: Letters {
        share(after, swap.word(), target.word)
          == share_within(after, swap.before, pieces, swap.after, target.word)
      } by {
        same_share_once_swapped(after, before, swap, target.word)
      }
    }
  }
}

proof fn same_share(after: Rules, before: Rules, word: [Operator], target: [Operator]) {
  require restates(after, before)
  decreases (rank(word), 1)
  claim share(before, word, target) == share(after, word, target)

  if not is_standard(after, word) {
    spec cut = last_cut(after, word)
    spec swap = Swap {
      before: cut.before,
      later: cut.later,
      earlier: cut.earlier,
      after: cut.after,
    }

    last_swap(after, cut.before, cut.later, cut.earlier, cut.after, target)
    same_share_once_swapped(after, before, swap, target)
  }
}

proof fn same_share_once_swapped(after: Rules, before: Rules, swap: Swap, target: [Operator]) {
  spec pieces = replacement(after, swap.later, swap.earlier)

  require restates(after, before), swap.can_be_made(after)
  decreases (rank(swap.word()), 0)

  claim share(before, swap.word(), target)
    == share_within(after, swap.before, pieces, swap.after, target)

  spec gap = Gap { before: swap.before, after: swap.after, target }
  prove can_replace(before, Pair { later: swap.later, earlier: swap.earlier }, pieces)
  swap_lowers_rank(after, swap.before, swap.later, swap.earlier, swap.after)
  prove every piece in pieces {
    gap.worth(before, piece.word) == share(after, swap.before + piece.word + swap.after, target)
  } by {
    same_share(after, before, swap.before + piece.word + swap.after, target)
  }

  total_is_share(before, swap.before, pieces, swap.after, target, word => gap.worth(before, word))
  total_is_share(after, swap.before, pieces, swap.after, target, word => gap.worth(before, word))
}
