// Ties the rules that are stored to what each pair is replaced with.

part of rules

// Whether these are the given rules, but for some that only say that a pair commutes.
spec fn Rules.says_as(self, given: Map<Pair, Rule>) -> Bool {
  every pair: Pair {
    identical(@by_pair.get(pair), given.get(pair))
      or (not @by_pair.has(pair)
        and given.get(pair) is some(rule)
        and pair.earlier < pair.later
        and rule.pieces() == [Piece { coefficient: whole(1), word: [pair.earlier, pair.later] }])
  }
}

// Whether there's neither rule, or the second is the first with the number put in.
spec fn is_turned(substitution: Substitution, before: Rule?, after: Rule?) -> Bool {
  if before is some(rule) {
    after is some(kept) and substitution.turns(rule.pieces(), kept.pieces())
  } else {
    after is none
  }
}

proof fn all_turned(
  substitution: Substitution,
  before: Rules,
  kept: Map<Pair, Rule>,
  after: Rules,
) {
  spec operator = substitution.operator

  require operator < before.names.size
  require after.names == before.names[..operator] + before.names[operator + 1..],
    after.says_as(kept)
  require every pair: Pair {
    substitution.is_in(pair)
      or is_turned(substitution, before.by_pair.get(pair), kept.get(substitution.moved(pair)))
  }

  claim substitution.turns_rules(before, after)

  prove every pair: Pair {
    substitution.is_in(pair) or substitution.turns_rule(before, after, pair)
  } by {
    if not substitution.is_in(pair) { still_commute(substitution, pair) }
  }
}

// Whether a rule is for this pair, has a right side in standard form, and follows from these rules.
spec fn Rules.is_restated(self, pair: Pair, rule: Rule) -> Bool {
  rule.later == pair.later
    and rule.earlier == pair.earlier
    and (not is_consistent(self) or can_replace(self, pair, rule.pieces()))
    and every word, _ in rule.replacement.terms { is_standard(self, word.operators) }
}

proof fn product_restates(rules: Rules, pair: Pair, product: Sum<Monomial>, rule: Rule) {
  spec (first, second) = (single(whole(1), [pair.later]), single(whole(1), [pair.earlier]))

  require are_reduced(rules, product), stands_for(rules, product, multiplied_out(first, second))
  require rule.later == pair.later, rule.earlier == pair.earlier
  require rule.replacement.is_collected(pieces_of(product))

  claim rules.is_restated(pair, rule)

  rule.collects_as(pieces_of(product))
  prove every word, _ in rule.replacement.terms { is_standard(rules, word.operators) } by {
    rational.value_is_zero(rule.replacement.terms[word])
    if monomial.monomial_in(product, word.operators) is some(term) {
      square_free.reduced_is_standard(rules, term)
    } else {
      monomial.collected_without_monomial(product, word.operators)
    }
  }

  if is_consistent(rules) {
    prove every target: Letters {
      collected(rule.pieces(), target.word)
        == collected(reordered(rules, [pair.later, pair.earlier]), target.word)
    } by {
      equivalence.total_in_pair(
        rules,
        pair.later,
        pair.earlier,
        product,
        word => if word == target.word { whole(1) } else { whole(0) },
      )
    }

    right_sides.standard_form_can_replace(rules, pair, rule.pieces())
  }
}

proof fn all_restated(before: Rules, kept: Map<Pair, Rule>, after: Rules) {
  require after.says_as(kept)
  require every pair: Pair {
    if before.by_pair.has(pair) {
      kept.get(pair) is some(rule) and before.is_restated(pair, rule)
    } else {
      not kept.has(pair)
    }
  }

  claim are_standard(after)
  claim if is_consistent(before) { is_consistent(after) and reorder_alike(before, after) }

  if is_consistent(before) {
    prove every pair: Pair {
      if can_rewrite(before, pair.later, pair.earlier) {
        can_replace(before, pair, replacement(after, pair.later, pair.earlier))
      }
    } by {
      own_rule_can_replace(before, pair)
    }

    right_sides.restating_is_harmless(after, before)
  }
}
