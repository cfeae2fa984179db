// Why products survive a number that obeys the rules, for claims: it doesn't matter whether a
// product is reordered before the number goes in, or only after.

import ../product { Operator }
import ../rules { Pair, Rules }
import ./diamond { Swap, is_consistent }
import ./fraction { Fraction, times_associates, whole }
import ./pieces { Piece, same_when_collected, total }
import ./rank { rank }
import ./reordering {
  can_rewrite, is_standard, last_cut, reordered, replacement, share, share_within,
  total_by_last_swap,
}
import ./substitution {
  Substitution, factor_of_join, number_beside, rest_of, rest_of_join, total_of_applied,
}

part proofs/surviving

// One way to look at a product: put the number in, reorder it by the smaller algebra's rules, and
// read one coefficient.
pub spec data Reading { substitution: Substitution, smaller: Rules, target: List<Operator> }

// Whether the smaller algebra is what the number leaves of these rules, and it breaks none of them.
pub spec fn Reading.fits(self, rules: Rules) -> Bool {
  @substitution.turns_rules(rules, @smaller)
    and @substitution.obeys_all(rules)
    and is_consistent(@smaller)
}

pub spec fn Reading.of(self, word: [Operator]) -> Fraction {
  opaque
  @substitution.factor(word).times(share(@smaller, rest_of(word, @substitution.operator), @target))
}

// What's read of before*(pieces)*after.
pub spec fn Reading.within(
  self,
  before: [Operator],
  pieces: [Piece],
  after: [Operator],
) -> Fraction {
  opaque
  total(pieces, word => @of(before + word + after))
}
