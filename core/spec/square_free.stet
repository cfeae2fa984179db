// Monomials and sums that have no square left to rewrite, for claims. A monomial is in order by its
// type, but doesn't know the rules, so this is the rest of what makes it a standard form.

import ../monomial { Monomial, Power, exponent_is_count, pieces_of, written_out }
import ../product { Operator }
import ../rational
import ../rules { Pair, Rules }
import ../sum { Sum }
import ./pieces { collected }
import ./reordering { can_rewrite, is_standard }
import ./substitution { Substitution, count_in_rest, rest_of }

part proofs/square_free

// Whether a standard form can have this power. An operator with a square rule has none above 1.
pub spec fn can_stand(rules: Rules, operator: Operator, exponent: Int) -> Bool {
  exponent <= 1 or not can_rewrite(rules, operator, operator)
}

pub spec fn can_all_stand(rules: Rules, powers: [Power]) -> Bool {
  every power in powers { can_stand(rules, power.operator, power.exponent) }
}

pub spec fn is_reduced(rules: Rules, monomial: Monomial) -> Bool {
  opaque
  can_all_stand(rules, monomial.powers)
}

pub spec fn are_reduced(rules: Rules, sum: Sum<Monomial>) -> Bool {
  every monomial, _ in sum.terms { is_reduced(rules, monomial) }
}
