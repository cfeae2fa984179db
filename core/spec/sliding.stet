// Why a power can pass a run of operators in one go, if each swap leaves only a factor.

import ../product { Operator }
import ../rules { Rules }
import ./fraction { Fraction, times_associates, whole }
import ./pieces { repeated }
import ./reordering { can_rewrite, is_standard, last_swap, replacement, share, share_within }

part proofs/sliding

// Whether later*earlier is some multiple of earlier*later, with nothing else left behind.
pub spec fn leaves_only_factor(rules: Rules, later: Operator, earlier: Operator) -> Bool {
  pieces = replacement(rules, later, earlier)
  pieces.size == 1 and pieces[0].word == [earlier, later]
}

pub spec fn factor_of(rules: Rules, later: Operator, earlier: Operator) -> Fraction {
  if replacement(rules, later, earlier).first() is some(piece) {
    piece.coefficient
  } else {
    whole(0)
  }
}

// What the factors come to as an operator passes each one in a word.
pub spec fn factor_past(rules: Rules, operator: Operator, word: [Operator]) -> Fraction {
  opaque
  first = word.first() else return whole(1)
  factor_of(rules, operator, first).times(factor_past(rules, operator, word[1..]))
}
