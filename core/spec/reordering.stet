// What the rules make of a product, for claims. It rewrites one pair at a time, as the spec says,
// and shares nothing with the multiplier. Applying a square's rule counts as a swap here, and in
// the lemmas that build on this: the square is a pair whose two operators are the same.

import ../product { Operator }
import ../rule { is_simpler }
import ../rules { Pair, Rules }
import ./fraction { Fraction, whole }
import ./pieces {
  Letters, Piece, collected, collected_in_substituted, holds_when_substituted, scaled, substituted,
  total, total_of_substituted,
}
import ./rank { rank, swapping_lowers_rank }

part proofs/reordering

// Whether later*earlier is out of order, or is a square that has a rule.
pub spec fn can_rewrite(rules: Rules, later: Operator, earlier: Operator) -> Bool {
  earlier < later or (earlier == later and rules.by_pair.has(Pair { later, earlier }))
}

// Whether a product is in order, and has no operator twice whose square has a rule.
pub spec fn is_standard(rules: Rules, word: [Operator]) -> Bool {
  every j in 0..word.size {
    every i in 0..j { not can_rewrite(rules, word[i], word[j]) }
  }
}

// What later*earlier is replaced with. A pair that has no rule commutes.
pub spec fn replacement(rules: Rules, later: Operator, earlier: Operator) -> [Piece] {
  opaque

  claim if can_rewrite(rules, later, earlier) {
    every piece in result { is_simpler(piece.word, later, earlier) }
  }

  rule = rules.by_pair.get(Pair { later, earlier })
    else return [Piece { coefficient: whole(1), word: [earlier, later] }]
  rule.pieces()
}

// Where the last pair that can be rewritten begins.
spec fn last_disorder(rules: Rules, word: [Operator]) -> Int? {
  opaque

  decreases word.size
  claim if result is some(at) {
    0 <= at < word.size - 1
      and can_rewrite(rules, word[at], word[at + 1])
      and is_standard(rules, word[at + 1..])
  } else {
    is_standard(rules, word)
  }

  if word.size < 2 { return none }
  if last_disorder(rules, word[1..]) is some(at) { return at + 1 }
  if can_rewrite(rules, word[0], word[1]) { 0 } else { none }
}

// Rewrites the last pair that it can, until there's none.
pub spec fn reordered(rules: Rules, word: [Operator]) -> [Piece] {
  opaque

  decreases (rank(word), 1, 0)

  at = last_disorder(rules, word) else return [Piece { coefficient: whole(1), word }]
  reordered_after_swap(rules, word, at, replacement(rules, word[at], word[at + 1]))
}

// Puts each piece in place of the pair that begins at `at`, and reorders that.
spec fn reordered_after_swap(rules: Rules, word: [Operator], at: Int, pieces: [Piece]) -> [Piece] {
  opaque

  require 0 <= at < word.size - 1
  require every piece in pieces { is_simpler(piece.word, word[at], word[at + 1]) }
  decreases (rank(word), 0, pieces.size)

  last = pieces.last() else return []
  proof swapping_lowers_rank(word[..at], word[at], word[at + 1], last.word, word[at + 2..])
  prove word == word[..at] + [word[at], word[at + 1]] + word[at + 2..]
  reordered_after_swap(rules, word, at, pieces[..pieces.size - 1])
    + scaled(last.coefficient, reordered(rules, word[..at] + last.word + word[at + 2..]))
}

// The coefficient of `target` in the standard form of a product.
pub spec fn share(rules: Rules, word: [Operator], target: [Operator]) -> Fraction {
  opaque
  collected(reordered(rules, word), target)
}

// The coefficient of `target` in the standard form of before*(pieces)*after.
pub spec fn share_within(
  rules: Rules,
  before: [Operator],
  pieces: [Piece],
  after: [Operator],
  target: [Operator],
) -> Fraction {
  opaque
  total(pieces, word => share(rules, before + word + after, target))
}

// Whether two sets of rules give every product the same standard form.
pub spec fn reorder_alike(a: Rules, b: Rules) -> Bool {
  opaque
  every product: Letters {
    every target: Letters {
      share(a, product.word, target.word) == share(b, product.word, target.word)
    }
  }
}
