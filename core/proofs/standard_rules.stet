// Why a pair's standard form can take the place of its rule.

part of standard_rules

// Whether a rule is for this pair, has a right side in standard form, and follows from these rules.
spec fn is_restated(rules: Rules, pair: Pair, rule: Rule) -> Bool {
  rule.later == pair.later
    and rule.earlier == pair.earlier
    and (not is_consistent(rules) or can_replace(rules, pair, rule.pieces()))
    and every word, _ in rule.replacement.terms { is_standard(rules, word.operators) }
}

proof fn product_restates(rules: Rules, pair: Pair, product: Sum<Monomial>, rule: Rule) {
  spec (first, second) = (single(whole(1), [pair.later]), single(whole(1), [pair.earlier]))

  require are_reduced(rules, product), stands_for(rules, product, multiplied_out(first, second))
  require rule.later == pair.later, rule.earlier == pair.earlier
  require rule.replacement.is_collected(pieces_of(product))

  claim is_restated(rules, pair, rule)

  rule.collects_as(pieces_of(product))
  prove every word, _ in rule.replacement.terms { is_standard(rules, word.operators) } by {
    rational.value_is_zero(rule.replacement.terms[word])
    if monomial.monomial_in(product, word.operators) is some(term) {
      square_free.reduced_is_standard(rules, term)
    } else {
      monomial.collected_without_monomial(product, word.operators)
    }
  }

  if is_consistent(rules) {
    prove every target: Letters {
      collected(rule.pieces(), target.word)
        == collected(reordered(rules, [pair.later, pair.earlier]), target.word)
    } by {
      equivalence.total_in_pair(
        rules,
        pair.later,
        pair.earlier,
        product,
        word => if word == target.word { whole(1) } else { whole(0) },
      )
    }

    right_sides.standard_form_can_replace(rules, pair, rule.pieces())
  }
}

proof fn all_restated(before: Rules, kept: Map<Pair, Rule>, after: Rules) {
  require after.says_as(kept)
  require every pair: Pair {
    if before.by_pair.has(pair) {
      kept.get(pair) is some(rule) and is_restated(before, pair, rule)
    } else {
      not kept.has(pair)
    }
  }

  claim are_standard(after)
  claim if is_consistent(before) { is_consistent(after) and reorder_alike(before, after) }

  if is_consistent(before) {
    prove every pair: Pair {
      if can_rewrite(before, pair.later, pair.earlier) {
        can_replace(before, pair, replacement(after, pair.later, pair.earlier))
      }
    } by {
      own_rule_can_replace(before, pair)
    }

    right_sides.restating_is_harmless(after, before)
  }
}
