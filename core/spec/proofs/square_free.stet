// A reduced monomial is in standard form, and what keeps it so.

part of square_free

pub proof fn reduced_is_standard(rules: Rules, monomial: Monomial) {
  require is_reduced(rules, monomial)
  claim is_standard(rules, monomial.word())

  powers_are_standard(rules, monomial.powers)
}

proof fn powers_are_standard(rules: Rules, powers: [Power]) {
  require monomial.is_rising(powers), can_all_stand(rules, powers)
  decreases powers.size
  claim is_standard(rules, written_out(powers))

  if powers.first() is some(first) { powers_are_standard(rules, powers[1..]) }
}

// Changing one exponent keeps a monomial reduced, if it's lowered or the new power can stand.
pub proof fn stays_reduced(
  rules: Rules,
  changed: Monomial,
  monomial: Monomial,
  operator: Operator,
) {
  require every other: Operator {
    other == operator or changed.exponent_of(other) == monomial.exponent_of(other)
  }

  claim if is_reduced(rules, monomial)
      and (changed.exponent_of(operator) <= monomial.exponent_of(operator)
        or can_stand(rules, operator, changed.exponent_of(operator))) {
    is_reduced(rules, changed)
  }
}

// A number makes no new square, and gives no square a rule.
pub proof fn reduced_with_number(
  substitution: Substitution,
  rules: Rules,
  sum: Sum<Monomial>,
  smaller: Rules,
  after: Sum<Monomial>,
) {
  require substitution.turns_rules(rules, smaller), are_reduced(rules, sum)
  require substitution.turns(pieces_of(sum), pieces_of(after))
  claim are_reduced(smaller, after)

  spec (written, entries) = (substitution.applied(pieces_of(sum)), sum.terms.entry_list())
  prove every term, _ in after.terms { is_reduced(smaller, term) } by {
    monomial.collected_is_amount(after, term)
    rational.value_is_zero(after.terms[term])
    prove collected(written, term.word()) == after.amount(term)
    if written.find_where(piece => piece.word == term.word()) is some(at) {
      monomial.piece_of_term(sum, at)
      rest_is_reduced(substitution, rules, entries[at].key, smaller, term)
    } else {
      pieces.collected_if_absent(written, term.word())
    }
  }
}

proof fn rest_is_reduced(
  substitution: Substitution,
  rules: Rules,
  term: Monomial,
  smaller: Rules,
  rest: Monomial,
) {
  spec removed = substitution.operator

  require substitution.turns_rules(rules, smaller), is_reduced(rules, term)
  require rest.word() == rest_of(term.word(), removed)

  claim is_reduced(smaller, rest)

  prove every power in rest.powers { can_stand(smaller, power.operator, power.exponent) } by {
    exponent_is_count(rest, power.operator)
    count_in_rest(term.word(), removed, power.operator)
    if power.operator < 1 << 56 {
      spec was: Operator = if power.operator < removed {
        power.operator
      } else {
        power.operator + 1
      }

      exponent_is_count(term, was)
      prove substitution.turns_rule(rules, smaller, Pair { later: was, earlier: was })
    }
  }
}
