// Ties the rules that are stored to what each pair is replaced with.

part of rules

// Whether there's neither rule, or the second is the first with the number put in.
spec fn is_turned(substitution: Substitution, before: Rule?, after: Rule?) -> Bool {
  if before is some(rule) {
    after is some(kept) and substitution.turns(rule.pieces(), kept.pieces())
  } else {
    after is none
  }
}

proof fn all_turned(
  substitution: Substitution,
  before: Rules,
  kept: Map<Pair, Rule>,
  after: Rules,
) {
  spec operator = substitution.operator

  require operator < before.names.size
  require after.names == before.names[..operator] + before.names[operator + 1..],
    after.says_as(kept)
  require every pair: Pair {
    substitution.is_in(pair)
      or is_turned(substitution, before.by_pair.get(pair), kept.get(substitution.moved(pair)))
  }

  claim substitution.turns_rules(before, after)

  prove every pair: Pair {
    substitution.is_in(pair) or substitution.turns_rule(before, after, pair)
  } by {
    if not substitution.is_in(pair) { still_commute(substitution, pair) }
  }
}
