// Why a rule's right side can be reordered without changing what the rules mean, for claims.

import ../product { Operator }
import ../rules { Pair, Rules }
import ./diamond { Swap, any_part_first, is_consistent }
import ./passing { Gap }
import ./pieces { Letters, Piece, collected, same_when_collected }
import ./rank { rank }
import ./reordering {
  can_rewrite, is_standard, last_cut, last_swap, reorder_alike, reordered, replacement, share,
  share_within, swap_lowers_rank, total_is_share,
}

part proofs/restating

// Whether these pieces can stand for a pair, anywhere in a product.
pub spec fn can_replace(rules: Rules, pair: Pair, pieces: [Piece]) -> Bool {
  opaque
  every gap: Gap {
    gap.worth(rules, [pair.later, pair.earlier])
      == share_within(rules, gap.before, pieces, gap.after, gap.target)
  }
}

// Whether `after` rewrites the same pairs as `before`, each to something that can stand for it.
pub spec fn restates(after: Rules, before: Rules) -> Bool {
  every pair: Pair {
    if can_rewrite(before, pair.later, pair.earlier) {
      can_rewrite(after, pair.later, pair.earlier)
        and can_replace(before, pair, replacement(after, pair.later, pair.earlier))
    } else {
      not can_rewrite(after, pair.later, pair.earlier)
    }
  }
}
