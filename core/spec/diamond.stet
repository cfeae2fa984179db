// What it is for rules to be consistent, for claims. By Bergman's diamond lemma, if no three
// operators conflict, then the order of swaps never matters.

import ../product { Operator }
import ../rules { Rules }
import ./pieces {
  Letters, collected, collected_in_substituted, same_when_collected, substituted, total,
  total_of_substituted, totals_commute,
}
import ./rank { context_keeps_order, rank }
import ./reordering {
  can_rewrite, is_standard, last_cut, last_swap, reordered, reordering_simplifies, replacement,
  share, share_within, swap_lowers_rank, total_by_last_swap, total_is_share,
}

part proofs/diamond

// A pair somewhere in a product. It may be a square.
pub spec data Swap {
  before: List<Operator>,
  later: Operator,
  earlier: Operator,
  after: List<Operator>,
}

pub spec fn Swap.word(self) -> [Operator] { @before + [@later, @earlier] + @after }

pub spec fn Swap.can_be_made(self, rules: Rules) -> Bool { can_rewrite(rules, @later, @earlier) }

// Whether making this swap first leaves the product's standard form as it is.
pub spec fn Swap.is_harmless(self, rules: Rules) -> Bool {
  opaque
  every target: Letters {
    share(rules, @word(), target.word)
      == share_within(rules, @before, replacement(rules, @later, @earlier), @after, target.word)
  }
}

// Whether every product has one standard form, whichever swap or square is rewritten first.
pub spec fn is_consistent(rules: Rules) -> Bool {
  opaque
  every swap: Swap { not swap.can_be_made(rules) or swap.is_harmless(rules) }
}

// Whether c*b*a comes out the same if c*b is reordered first, as it does if b*a is.
pub spec fn resolves(rules: Rules, c: Operator, b: Operator, a: Operator) -> Bool {
  opaque
  every target: Letters {
    share_within(rules, [], reordered(rules, [c, b]), [a], target.word)
      == share(rules, [c, b, a], target.word)
  }
}

// Whether both pairs in c*b*a can be rewritten.
pub spec fn overlap(rules: Rules, c: Operator, b: Operator, a: Operator) -> Bool {
  can_rewrite(rules, c, b) and can_rewrite(rules, b, a)
}

pub spec fn all_resolve(rules: Rules) -> Bool {
  every c: Operator {
    every b: Operator {
      every a: Operator { not overlap(rules, c, b, a) or resolves(rules, c, b, a) }
    }
  }
}
