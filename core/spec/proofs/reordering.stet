// What follows from swapping the last pair first, whether or not the rules conflict.

part of reordering

pub proof fn total_is_share(
  rules: Rules,
  before: [Operator],
  pieces: [Piece],
  after: [Operator],
  target: [Operator],
  f: fn([Operator]) -> Fraction,
) {
  require every piece in pieces {
    f(piece.word) == share(rules, before + piece.word + after, target)
  }

  claim total(pieces, f) == share_within(rules, before, pieces, after, target)
}

pub proof fn swap_lowers_rank(
  rules: Rules,
  before: [Operator],
  later: Operator,
  earlier: Operator,
  after: [Operator],
) {
  require can_rewrite(rules, later, earlier)
  claim every piece in replacement(rules, later, earlier) {
    rank(before + piece.word + after) < rank(before + [later, earlier] + after)
  }
}

// A product that isn't standard, cut around the last pair that can be rewritten.
pub spec data Cut {
  before: List<Operator>,
  later: Operator,
  earlier: Operator,
  after: List<Operator>,
}

pub spec fn last_cut(rules: Rules, word: [Operator]) -> Cut {
  opaque

  require not is_standard(rules, word)
  claim word == result.before + [result.later, result.earlier] + result.after
  claim can_rewrite(rules, result.later, result.earlier)
    and is_standard(rules, [result.earlier] + result.after)

  at = last_disorder(rules, word) else 0
  Cut { before: word[..at], later: word[at], earlier: word[at + 1], after: word[at + 2..] }
}

pub proof fn already_standard(rules: Rules, word: [Operator], target: [Operator]) {
  require is_standard(rules, word)
  claim reordered(rules, word) == [Piece { coefficient: whole(1), word }]
  claim share(rules, word, target) == if word == target { whole(1) } else { whole(0) }
}

proof fn reordered_by_last_swap(
  rules: Rules,
  before: [Operator],
  later: Operator,
  earlier: Operator,
  after: [Operator],
) {
  require can_rewrite(rules, later, earlier), is_standard(rules, [earlier] + after)
  claim reordered(rules, before + [later, earlier] + after) == substituted(
    replacement(rules, later, earlier),
    word => reordered(rules, before + word + after),
  )

  swap_substitutes(rules, before, later, earlier, after, replacement(rules, later, earlier))
}

proof fn swap_substitutes(
  rules: Rules,
  before: [Operator],
  later: Operator,
  earlier: Operator,
  after: [Operator],
  pieces: [Piece],
) {
  require every piece in pieces { is_simpler(piece.word, later, earlier) }
  decreases pieces.size
  claim reordered_after_swap(rules, before + [later, earlier] + after, before.size, pieces)
    == substituted(pieces, word => reordered(rules, before + word + after))

  if pieces.size > 0 {
    swap_substitutes(rules, before, later, earlier, after, pieces[..pieces.size - 1])
  }
}

pub proof fn total_by_last_swap(
  rules: Rules,
  before: [Operator],
  later: Operator,
  earlier: Operator,
  after: [Operator],
  f: fn([Operator]) -> Fraction,
) {
  require can_rewrite(rules, later, earlier), is_standard(rules, [earlier] + after)
  claim total(reordered(rules, before + [later, earlier] + after), f) == total(
    replacement(rules, later, earlier),
    word => total(reordered(rules, before + word + after), f),
  )

  reordered_by_last_swap(rules, before, later, earlier, after)
  total_of_substituted(
    replacement(rules, later, earlier),
    word => reordered(rules, before + word + after),
    f,
  )
}

pub proof fn last_swap(
  rules: Rules,
  before: [Operator],
  later: Operator,
  earlier: Operator,
  after: [Operator],
  target: [Operator],
) {
  require can_rewrite(rules, later, earlier), is_standard(rules, [earlier] + after)
  claim share(rules, before + [later, earlier] + after, target)
    == share_within(rules, before, replacement(rules, later, earlier), after, target)

  spec swaps = replacement(rules, later, earlier)
  reordered_by_last_swap(rules, before, later, earlier, after)
  collected_in_substituted(swaps, word => reordered(rules, before + word + after), target)
  total_is_share(
    rules,
    before,
    swaps,
    after,
    target,
    word => collected(reordered(rules, before + word + after), target),
  )
}

// Reordering leaves only products that are standard, and simpler than one that wasn't.
pub proof fn reordering_simplifies(rules: Rules, word: [Operator]) {
  decreases rank(word)
  claim every piece in reordered(rules, word) {
    is_standard(rules, piece.word) and (rank(piece.word) < rank(word) or piece.word == word)
  }

  if not is_standard(rules, word) {
    spec cut = last_cut(rules, word)
    reordered_by_last_swap(rules, cut.before, cut.later, cut.earlier, cut.after)
    prove every swapped in replacement(rules, cut.later, cut.earlier) {
      every piece in reordered(rules, cut.before + swapped.word + cut.after) {
        is_standard(rules, piece.word) and rank(piece.word) < rank(word)
      }
    } by {
      reordering_simplifies(rules, cut.before + swapped.word + cut.after)
    }

    holds_when_substituted(
      replacement(rules, cut.later, cut.earlier),
      swapped => reordered(rules, cut.before + swapped + cut.after),
      left => is_standard(rules, left) and rank(left) < rank(word),
    )
  }
}

// The end of a product can be reordered first, even if the rules conflict.
pub proof fn ending_first(
  rules: Rules,
  before: [Operator],
  ending: [Operator],
  target: [Operator],
) {
  decreases rank(ending)
  claim share(rules, before + ending, target)
    == share_within(rules, before, reordered(rules, ending), [], target)

  total_is_share(
    rules,
    before,
    reordered(rules, ending),
    [],
    target,
    word => share(rules, before + word, target),
  )
  if not is_standard(rules, ending) {
    spec cut = last_cut(rules, ending)
    spec swaps = replacement(rules, cut.later, cut.earlier)
    last_swap(rules, before + cut.before, cut.later, cut.earlier, cut.after, target)
    total_by_last_swap(
      rules,
      cut.before,
      cut.later,
      cut.earlier,
      cut.after,
      word => share(rules, before + word, target),
    )
    prove every piece in swaps {
      share(rules, before + cut.before + piece.word + cut.after, target) == total(
        reordered(rules, cut.before + piece.word + cut.after),
        word => share(rules, before + word, target),
      )
    } by {
      spec swapped = cut.before + piece.word + cut.after
      ending_first(rules, before, swapped, target)
      total_is_share(
        rules,
        before,
        reordered(rules, swapped),
        [],
        target,
        word => share(rules, before + word, target),
      )
    }

    total_is_share(
      rules,
      before + cut.before,
      swaps,
      cut.after,
      target,
      swapped => total(
        reordered(rules, cut.before + swapped + cut.after),
        word => share(rules, before + word, target),
      ),
    )
  }
}
