// Why sharing work between a sum's terms changes no product.

part of multiplier

// What the partial at this depth puts its stage on.
spec fn source_of(partials: [Partial], depth: Int, right: Standard) -> Standard {
  require 0 <= depth <= partials.size

  if depth > 0 { partials[depth - 1].product } else { right }
}

// Returns stage*sum, multiplied out.
spec fn stage_on(stage: [Power], sum: Standard) -> [Piece] {
  surrounded(written_out(stage), pieces_of(sum), [])
}

spec fn is_right(rules: Rules, partial: Partial, source: Standard) -> Bool {
  opaque
  stands_for(rules, partial.product, stage_on(partial.stage, source))
    and are_reduced(rules, partial.product)
}

spec fn are_right(rules: Rules, partials: [Partial], right: Standard) -> Bool {
  are_reduced(rules, right) and every depth in 0..partials.size {
    is_right(rules, partials[depth], source_of(partials, depth, right))
  }
}

proof fn shortcut_taken(
  rules: Rules,
  lower: Partial,
  more: Power,
  stage: [Power],
  source: Standard,
  product: Standard,
) {
  require written_out(stage) == written_out([more]) + written_out(lower.stage)
  require is_right(rules, lower, source),
    stands_for(rules, product, stage_on([more], lower.product))

  claim stands_for(rules, product, stage_on(stage, source))

  equivalence.equivalent_behind(
    rules,
    written_out([more]),
    pieces_of(lower.product),
    stage_on(lower.stage, source),
  )
  equivalence.surrounded_twice(written_out([more]), written_out(lower.stage), pieces_of(source))
}

proof fn partial_extended(
  rules: Rules,
  partials: [Partial],
  depth: Int,
  next: Partial,
  right: Standard,
) {
  require 0 <= depth <= partials.size, are_right(rules, partials, right)
  require are_reduced(rules, next.product)
  require stands_for(rules, next.product, stage_on(next.stage, source_of(partials, depth, right)))

  claim are_right(rules, partials[..depth] + [next], right)
}

proof fn partial_is_product(rules: Rules, partials: [Partial], stages: [Stage], right: Standard) {
  require stages.size <= partials.size, are_right(rules, partials, right)
  require every depth in 0..stages.size { partials[depth].stage == stages[depth] }
  decreases stages.size
  claim are_reduced(rules, source_of(partials, stages.size, right))
  claim stands_for(
    rules,
    source_of(partials, stages.size, right),
    surrounded(word_of(stages), pieces_of(right), []),
  )

  if stages.last() is some(last) {
    spec rest = stages[..stages.size - 1]
    spec source = source_of(partials, rest.size, right)
    partial_is_product(rules, partials, rest, right)
    equivalence.equivalent_behind(
      rules,
      written_out(last),
      pieces_of(source),
      surrounded(word_of(rest), pieces_of(right), []),
    )
    equivalence.surrounded_twice(written_out(last), word_of(rest), pieces_of(right))
  }
}

proof fn degree_of_partial(rules: Rules, partial: Partial, source: Standard) {
  require is_right(rules, partial, source)
  claim are_reduced(rules, partial.product)
  claim degree_of(partial.product) <= written_out(partial.stage).size + degree_of(source)

  equivalence.degree_behind(rules, partial.product, written_out(partial.stage), pieces_of(source))
}

proof fn partial_is_shorter(
  rules: Rules,
  partials: [Partial],
  terms: [(List<Stage>, Rational)],
  at: Int,
  depth: Int,
  right: Standard,
) {
  require 0 <= at < terms.size

  spec stages = terms[at].0

  require 0 <= depth < stages.size, depth <= partials.size, are_right(rules, partials, right)
  require every done in 0..depth { partials[done].stage == stages[done] }

  claim written_out(stages[depth]).size + degree_of(source_of(partials, depth, right))
    <= degree(pieces_in(terms)) + degree_of(right)

  partial_is_product(rules, partials, stages[..depth], right)
  equivalence.degree_behind(
    rules,
    source_of(partials, depth, right),
    word_of(stages[..depth]),
    pieces_of(right),
  )
  first_stages_are_shorter(stages, depth + 1)
}

// The left-hand terms, which are in stages, written out.
spec fn pieces_in(terms: [(List<Stage>, Rational)]) -> [Piece] {
  opaque

  claim result.size == terms.size

  terms.map(term => Piece { coefficient: term.1.value(), word: word_of(term.0) })
}

proof fn sorting_changes_nothing(
  rules: Rules,
  left: Standard,
  unsorted: [(List<Stage>, Rational)],
  terms: [(List<Stage>, Rational)],
  right: Standard,
) {
  spec entries = left.terms.entry_list()

  require is_permutation(terms, unsorted), unsorted.size == entries.size
  require every at, entry in entries {
    are_stages_of(rules, unsorted[at].0, entry.key) and unsorted[at].1 == entry.value
  }

  claim is_equivalent(
    rules,
    multiplied_out(pieces_in(terms), pieces_of(right)),
    multiplied_out(pieces_of(left), pieces_of(right)),
  )

  claim degree(pieces_in(terms)) <= degree_of(left)

  unfold pieces_in(terms)
  unfold pieces_in(unsorted)
  spec (staged, others) = (pieces_in(unsorted), pieces_of(right))
  prove every at in 0..entries.size {
    staged[at].coefficient == pieces_of(left)[at].coefficient
      and staged[at].word.size == pieces_of(left)[at].word.size
      and gaps.are_alike(rules, staged[at].word, pieces_of(left)[at].word)
  } by {
    piece_of_term(left, at)
  }

  // Sorting the terms only reorders their pieces.
  permutation_map(terms, unsorted, term => Piece {
    coefficient: term.1.value(),
    word: word_of(term.0),
  })

  prove every view: View {
    seen(rules, view, multiplied_out(pieces_in(terms), others))
      == seen(rules, view, multiplied_out(pieces_of(left), others))
  } by {
    equivalence.seen_in_product(rules, view, pieces_in(terms), others)

    // The product before sorting is read in the same way.
    equivalence.seen_in_product(rules, view, pieces_of(left), others)
    pieces.total_in_any_order(
      pieces_in(terms),
      staged,
      word => seen(rules, view.behind(word), others),
    )
    prove every at in 0..entries.size {
      seen(rules, view.behind(staged[at].word), others)
        == seen(rules, view.behind(pieces_of(left)[at].word), others)
    } by {
      alike_on_the_left(rules, view, staged[at].word, pieces_of(left)[at].word, others)
    }

    pieces.same_piece_by_piece(
      staged,
      pieces_of(left),
      word => seen(rules, view.behind(word), others),
    )
  }
}

proof fn sorted_stages_can_stand(
  rules: Rules,
  left: Standard,
  unsorted: [(List<Stage>, Rational)],
  terms: [(List<Stage>, Rational)],
) {
  spec entries = left.terms.entry_list()

  require are_reduced(rules, left), is_permutation(terms, unsorted), unsorted.size == entries.size
  require every at, entry in entries { are_stages_of(rules, unsorted[at].0, entry.key) }

  claim every term in terms {
    every stage in term.0 { can_all_stand(rules, stage) }
  }
}

proof fn alike_on_the_left(rules: Rules, view: View, a: [Operator], b: [Operator], right: [Piece]) {
  require gaps.are_alike(rules, a, b)
  claim seen(rules, view.behind(a), right) == seen(rules, view.behind(b), right)

  prove every piece in right {
    share(rules, view.before + a + piece.word, view.target)
      == share(rules, view.before + b + piece.word + [], view.target)
  } by {
    gaps.alike_in_gap(
      rules,
      gaps.Gap { before: view.before, after: piece.word, target: view.target },
      a,
      b,
    )
  }

  reordering.total_is_share(
    rules,
    view.before + a,
    right,
    [],
    view.target,
    word => share(rules, view.before + a + word, view.target),
  )
  reordering.total_is_share(
    rules,
    view.before + b,
    right,
    [],
    view.target,
    word => share(rules, view.before + a + word, view.target),
  )
}

proof fn nothing_multiplied(rules: Rules, total: Standard, left: [Piece], right: Standard) {
  require total.terms.size == 0
  claim stands_for(rules, total, multiplied_out(left[..0], pieces_of(right)))
}

proof fn term_multiplied(
  rules: Rules,
  total: Standard,
  start: Standard,
  terms: [(List<Stage>, Rational)],
  at: Int,
  partials: [Partial],
  right: Standard,
) {
  require 0 <= at < terms.size

  spec (stages, coefficient) = (terms[at].0, terms[at].1)
  spec (left, others) = (pieces_in(terms), pieces_of(right))

  require stages.size <= partials.size, are_right(rules, partials, right)
  require every depth in 0..stages.size { partials[depth].stage == stages[depth] }
  require total.is_combination(start, coefficient.value(), source_of(partials, stages.size, right))
  require stands_for(rules, start, multiplied_out(left[..at], others))

  claim stands_for(rules, total, multiplied_out(left[..at + 1], others))
  claim are_reduced(rules, source_of(partials, stages.size, right))

  partial_is_product(rules, partials, stages, right)
  prove left[at] == Piece { coefficient: coefficient.value(), word: word_of(stages) }

  prove left[..at + 1][..at] == left[..at]
  prove every view: View {
    seen(rules, view, pieces_of(total)) == seen(rules, view, multiplied_out(left[..at + 1], others))
  } by {
    equivalence.seen_in_combination(
      rules,
      view,
      total,
      start,
      coefficient.value(),
      source_of(partials, stages.size, right),
    )
    equivalence.seen_in_product(rules, view, left[..at], others)
    equivalence.seen_behind(rules, view, left[at].word, others)
  }
}
