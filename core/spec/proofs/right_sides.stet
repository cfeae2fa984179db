// Why right sides can be put in standard form, and what follows once they are.

part of right_sides

// Restating changes no product

pub proof fn own_rule_can_replace(rules: Rules, pair: Pair) {
  spec pieces = replacement(rules, pair.later, pair.earlier)

  require is_consistent(rules), can_rewrite(rules, pair.later, pair.earlier)

  claim can_replace(rules, pair, pieces)

  prove every gap: Gap {
    gap.worth(rules, [pair.later, pair.earlier])
      == share_within(rules, gap.before, pieces, gap.after, gap.target)
  } by {
    spec swap = Swap {
      before: gap.before,
      later: pair.later,
      earlier: pair.earlier,
      after: gap.after,
    }

    prove swap.is_harmless(rules)
  }
}

pub proof fn standard_form_can_replace(rules: Rules, pair: Pair, pieces: [Piece]) {
  spec standard = reordered(rules, [pair.later, pair.earlier])

  require is_consistent(rules)
  require every target: Letters {
    collected(pieces, target.word) == collected(standard, target.word)
  }

  claim can_replace(rules, pair, pieces)

  prove every gap: Gap {
    gap.worth(rules, [pair.later, pair.earlier])
      == share_within(rules, gap.before, pieces, gap.after, gap.target)
  } by {
    any_part_first(rules, gap.before, [pair.later, pair.earlier], gap.after, gap.target)
    same_when_collected(pieces, standard, word => gap.worth(rules, word))
    total_is_share(rules, gap.before, pieces, gap.after, gap.target, word => gap.worth(rules, word))
    total_is_share(
      rules,
      gap.before,
      standard,
      gap.after,
      gap.target,
      word => gap.worth(rules, word),
    )
  }
}

// Restated rules give every product the standard form that it had, and don't conflict.
pub proof fn restating_is_harmless(after: Rules, before: Rules) {
  require restates(after, before)
  claim reorder_alike(before, after), is_consistent(after)

  prove every product: Letters {
    every target: Letters {
      share(before, product.word, target.word) == share(after, product.word, target.word)
    }
  } by {
    same_share(after, before, product.word, target.word)
  }

  prove every swap: Swap { not swap.can_be_made(after) or swap.is_harmless(after) } by {
    if swap.can_be_made(after) {
      spec pieces = replacement(after, swap.later, swap.earlier)
      prove every target: Letters {
        share(after, swap.word(), target.word)
          == share_within(after, swap.before, pieces, swap.after, target.word)
      } by {
        same_share_once_swapped(after, before, swap, target.word)
      }
    }
  }
}

proof fn same_share(after: Rules, before: Rules, word: [Operator], target: [Operator]) {
  require restates(after, before)
  decreases (rank(word), 1)
  claim share(before, word, target) == share(after, word, target)

  if not is_standard(after, word) {
    spec cut = last_cut(after, word)
    spec swap = Swap {
      before: cut.before,
      later: cut.later,
      earlier: cut.earlier,
      after: cut.after,
    }

    last_swap(after, cut.before, cut.later, cut.earlier, cut.after, target)
    same_share_once_swapped(after, before, swap, target)
  }
}

proof fn same_share_once_swapped(after: Rules, before: Rules, swap: Swap, target: [Operator]) {
  spec pieces = replacement(after, swap.later, swap.earlier)

  require restates(after, before), swap.can_be_made(after)
  decreases (rank(swap.word()), 0)

  claim share(before, swap.word(), target)
    == share_within(after, swap.before, pieces, swap.after, target)

  spec gap = Gap { before: swap.before, after: swap.after, target }
  prove can_replace(before, Pair { later: swap.later, earlier: swap.earlier }, pieces)
  swap_lowers_rank(after, swap.before, swap.later, swap.earlier, swap.after)
  prove every piece in pieces {
    gap.worth(before, piece.word) == share(after, swap.before + piece.word + swap.after, target)
  } by {
    same_share(after, before, swap.before + piece.word + swap.after, target)
  }

  total_is_share(before, swap.before, pieces, swap.after, target, word => gap.worth(before, word))

  // The restated rules give the same total.
  total_is_share(after, swap.before, pieces, swap.after, target, word => gap.worth(before, word))
}

// The products settle the rules

pub proof fn equal_if_alike(a: Rules, b: Rules) {
  require are_standard(a), are_standard(b), a.names == b.names, reorder_alike(a, b)
  claim a == b

  // Each has all of the other's rules.
  prove every pair: Pair { a.by_pair.get(pair) == b.by_pair.get(pair) } by {
    same_rule(a, b, pair)

    // A rule that only `b` had would be missed otherwise.
    same_rule(b, a, pair)
  }
}

proof fn same_rule(a: Rules, b: Rules, pair: Pair) {
  require are_standard(a), are_standard(b), reorder_alike(a, b) or reorder_alike(b, a)
  claim if a.by_pair.get(pair) is some(own) { b.by_pair.get(pair) is some(other) and own == other }

  if a.by_pair.get(pair) is some(own) {
    spec product = Letters { word: [pair.later, pair.earlier] }

    // A square that had no rule would be its own standard form.
    if not can_rewrite(b, pair.later, pair.earlier) {
      share_in_pair(a, pair, product.word)
      pieces.collected_if_absent(replacement(a, pair.later, pair.earlier), product.word)
      reordering.already_standard(b, product.word, product.word)
      prove share(a, product.word, product.word) == share(b, product.word, product.word)
    }

    prove every word: Word {
      own.replacement.amount(word)
        == collected(replacement(b, pair.later, pair.earlier), word.operators)
    } by {
      spec target = Letters { word: word.operators }
      share_in_pair(a, pair, target.word)
      share_in_pair(b, pair, target.word)
      rule.collected_is_amount(own, word)
      prove share(a, product.word, target.word) == share(b, product.word, target.word)
    }

    if b.by_pair.get(pair) is some(other) {
      prove every word: Word {
        own.replacement.amount(word) == other.replacement.amount(word)
      } by {
        rule.collected_is_amount(other, word)
      }

      sum.equal_by_amounts(own.replacement, other.replacement)
    } else {
      own.commutes_by_amounts()
    }
  }
}

// A pair's standard form is just what replaces it.
proof fn share_in_pair(rules: Rules, pair: Pair, target: [Operator]) {
  spec written = replacement(rules, pair.later, pair.earlier)

  require are_standard(rules), can_rewrite(rules, pair.later, pair.earlier)

  claim share(rules, [pair.later, pair.earlier], target) == collected(written, target)

  reordering.last_swap(rules, [], pair.later, pair.earlier, [], target)
  prove every piece in written {
    share(rules, [] + piece.word + [], target)
      == if piece.word == target { whole(1) } else { whole(0) }
  } by {
    reordering.already_standard(rules, piece.word, target)
  }

  pieces.collected_is_total(written, target, word => share(rules, [] + word + [], target))
  total_is_share(rules, [], written, [], target, word => share(rules, [] + word + [], target))
}

// Putting in a number

// A number takes operators out of a right side's terms, which leaves them in standard form.
pub proof fn standard_with_number(substitution: Substitution, before: Rules, after: Rules) {
  require substitution.turns_rules(before, after), are_standard(before)
  claim are_standard(after)

  prove every pair, rule in after.by_pair {
    every word, _ in rule.replacement.terms { is_standard(after, word.operators) }
  } by {
    term_stays_standard(substitution, before, after, pair, word)
  }
}

proof fn term_stays_standard(
  substitution: Substitution,
  before: Rules,
  after: Rules,
  pair: Pair,
  word: Word,
) {
  spec removed = substitution.operator

  require substitution.turns_rules(before, after), are_standard(before)
  require after.by_pair.has(pair), after.by_pair[pair].replacement.terms.has(word)

  claim is_standard(after, word.operators)

  spec kept = after.by_pair[pair]
  prove pair.earlier <= pair.later < after.names.size < before.names.size
  spec was = Pair {
    later: if pair.later < removed { pair.later } else { pair.later + 1 },
    earlier: if pair.earlier < removed { pair.earlier } else { pair.earlier + 1 },
  }

  prove substitution.turns_rule(before, after, was) and substitution.moved(was) == pair
  spec start = replacement(before, was.later, was.earlier)
  spec (written, target) = (substitution.applied(start), Letters { word: word.operators })
  rule.collected_is_amount(kept, word)
  rational.value_is_zero(kept.replacement.terms[word])
  prove collected(written, target.word) == kept.replacement.amount(word)
  if written.find_where(piece => piece.word == target.word) is some(at) {
    prove is_standard(before, start[at].word)
    rest_is_standard(substitution, before, after, start[at].word)
  } else {
    pieces.collected_if_absent(written, target.word)
  }
}

proof fn rest_is_standard(
  substitution: Substitution,
  before: Rules,
  after: Rules,
  word: [Operator],
) {
  require substitution.turns_rules(before, after), word.size <= 2, is_standard(before, word)
  claim is_standard(after, rest_of(word, substitution.operator))

  prove rest_of(word, substitution.operator).size <= word.size by {
    unfold rest_of(word, substitution.operator) 3
  }
}
