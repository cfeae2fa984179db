// Monomials and sums that have no square left to rewrite, for claims. A monomial is in order by its
// type, but doesn't know the rules, so this is the rest of what makes it a standard form.

import ./monomial { Monomial, Power, written_out }
import ./product { Operator }
import ./reordering { can_rewrite, is_standard }
import ./rules { Rules }
import ./sum { Sum }

// Whether a standard form can have this power. An operator with a square rule has none above 1.
pub spec fn can_stand(rules: Rules, operator: Operator, exponent: Int) -> Bool {
  exponent <= 1 or not can_rewrite(rules, operator, operator)
}

pub spec fn can_all_stand(rules: Rules, powers: [Power]) -> Bool {
  every power in powers { can_stand(rules, power.operator, power.exponent) }
}

pub spec fn is_reduced(rules: Rules, monomial: Monomial) -> Bool {
  opaque
  can_all_stand(rules, monomial.powers)
}

pub spec fn are_reduced(rules: Rules, sum: Sum<Monomial>) -> Bool {
  every monomial, _ in sum.terms { is_reduced(rules, monomial) }
}

pub proof fn reduced_is_standard(rules: Rules, monomial: Monomial) {
  require is_reduced(rules, monomial)
  claim is_standard(rules, monomial.word())

  powers_are_standard(rules, monomial.powers)
}

proof fn powers_are_standard(rules: Rules, powers: [Power]) {
  require monomial.is_rising(powers), can_all_stand(rules, powers)
  decreases powers.size
  claim is_standard(rules, written_out(powers))

  if powers.first() is some(first) { powers_are_standard(rules, powers[1..]) }
}

// Changing one exponent keeps a monomial reduced, if it's lowered or the new power can stand.
pub proof fn stays_reduced(
  rules: Rules,
  changed: Monomial,
  monomial: Monomial,
  operator: Operator,
) {
  require every other: Operator {
    other == operator or changed.exponent_of(other) == monomial.exponent_of(other)
  }

  claim if is_reduced(rules, monomial)
      and (changed.exponent_of(operator) <= monomial.exponent_of(operator)
        or can_stand(rules, operator, changed.exponent_of(operator))) {
    is_reduced(rules, changed)
  }
}
