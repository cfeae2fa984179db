// Rules whose right sides are in standard form, for claims. Putting them in that form changes no
// product, and two such sets of rules that give the same products are equal.

import ../product { Operator }
import ../rational
import ../rule
import ../rules { Pair, Rules }
import ../sum
import ../word { Word }
import ./diamond { Swap, any_part_first, is_consistent }
import ./fraction { whole }
import ./gaps { Gap }
import ./pieces { Letters, Piece, collected, same_when_collected }
import ./rank { rank }
import ./reordering {
  can_rewrite, is_standard, last_cut, last_swap, reorder_alike, reordered, replacement, share,
  share_within, swap_lowers_rank, total_is_share,
}
import ./substitution { Substitution, rest_of }

part proofs/right_sides

// Whether no right side has anything left to rewrite.
pub spec fn are_standard(rules: Rules) -> Bool {
  every _, rule in rules.by_pair {
    every word, _ in rule.replacement.terms { is_standard(rules, word.operators) }
  }
}

// Whether these pieces can stand for a pair, anywhere in a product.
pub spec fn can_replace(rules: Rules, pair: Pair, pieces: [Piece]) -> Bool {
  opaque
  every gap: Gap {
    gap.worth(rules, [pair.later, pair.earlier])
      == share_within(rules, gap.before, pieces, gap.after, gap.target)
  }
}

// Whether `after` rewrites the same pairs as `before`, each to something that can stand for it.
pub spec fn restates(after: Rules, before: Rules) -> Bool {
  every pair: Pair {
    if can_rewrite(before, pair.later, pair.earlier) {
      can_rewrite(after, pair.later, pair.earlier)
        and can_replace(before, pair, replacement(after, pair.later, pair.earlier))
    } else {
      not can_rewrite(after, pair.later, pair.earlier)
    }
  }
}
