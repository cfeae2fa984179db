// How a view sees sums that are built in each way.

part of equivalence

pub spec fn View.behind(self, word: [Operator]) -> View {
  View { before: @before + word, target: @target }
}

pub proof fn seen_is_total(rules: Rules, view: View, pieces: [Piece]) {
  claim seen(rules, view, pieces)
    == total(pieces, word => share(rules, view.before + word, view.target))

  total_is_share(
    rules,
    view.before,
    pieces,
    [],
    view.target,
    word => share(rules, view.before + word, view.target),
  )
}

pub proof fn seen_in_nothing(rules: Rules, view: View, pieces: [Piece]) {
  about seen(rules, view, pieces)
  claim if pieces.size == 0 { seen(rules, view, pieces) == whole(0) }
}

pub proof fn seen_in_single(rules: Rules, view: View, coefficient: Fraction, word: [Operator]) {
  claim seen(rules, view, single(coefficient, word))
    == coefficient.times(share(rules, view.before + word, view.target))

  seen_is_total(rules, view, single(coefficient, word))
}

pub proof fn seen_in_join(rules: Rules, view: View, a: [Piece], b: [Piece]) {
  claim seen(rules, view, a + b) == seen(rules, view, a).plus(seen(rules, view, b))

  seen_is_total(rules, view, a)
  total_of_join(a, b, word => share(rules, view.before + word, view.target))
}

pub proof fn total_of_surrounded(
  before: [Operator],
  pieces: [Piece],
  after: [Operator],
  f: fn([Operator]) -> Fraction,
) {
  decreases pieces.size
  claim total(surrounded(before, pieces, after), f)
    == total(pieces, word => f(before + word + after))

  if pieces.size > 0 {
    total_of_surrounded(before, pieces[..pieces.size - 1], after, f)
  }
}

pub proof fn surrounded_step(before: [Operator], pieces: [Piece], after: [Operator], at: Int) {
  require 0 <= at < pieces.size
  claim surrounded(before, pieces[..at + 1], after)
    == surrounded(before, pieces[..at], after)
      + single(pieces[at].coefficient, before + pieces[at].word + after)
}

pub proof fn seen_in_surrounded(
  rules: Rules,
  view: View,
  before: [Operator],
  pieces: [Piece],
  after: [Operator],
) {
  claim seen(rules, view, surrounded(before, pieces, after))
    == share_within(rules, view.before + before, pieces, after, view.target)

  seen_is_total(rules, view, surrounded(before, pieces, after))
  total_of_surrounded(before, pieces, after, word => share(rules, view.before + word, view.target))

  total_is_share(
    rules,
    view.before + before,
    pieces,
    after,
    view.target,
    word => share(rules, view.before + (before + word + after), view.target),
  )
}

pub proof fn seen_behind(rules: Rules, view: View, before: [Operator], pieces: [Piece]) {
  claim seen(rules, view, surrounded(before, pieces, []))
    == seen(rules, view.behind(before), pieces)

  seen_in_surrounded(rules, view, before, pieces, [])
}

pub proof fn seen_in_product(rules: Rules, view: View, left: [Piece], right: [Piece]) {
  claim seen(rules, view, multiplied_out(left, right))
    == total(left, word => seen(rules, view.behind(word), right))

  seen_is_total(rules, view, multiplied_out(left, right))
  total_of_substituted(
    left,
    word => surrounded(word, right, []),
    word => share(rules, view.before + word, view.target),
  )

  same_worths(
    left,
    word => seen(rules, view.behind(word), right),
    outer => total(
      surrounded(outer, right, []),
      word => share(rules, view.before + word, view.target),
    ),
  )
}

pub proof fn seen_in_combination(
  rules: Rules,
  view: View,
  sum: Sum<Monomial>,
  start: Sum<Monomial>,
  factor: Fraction,
  other: Sum<Monomial>,
) {
  require sum.is_combination(start, factor, other)
  claim seen(rules, view, pieces_of(sum))
    == seen(rules, view, pieces_of(start)).plus(factor.times(seen(rules, view, pieces_of(other))))

  seen_is_total(rules, view, pieces_of(sum))
  monomial.total_of_combination(
    sum,
    start,
    factor,
    other,
    word => share(rules, view.before + word, view.target),
  )
}

pub proof fn seen_with_term(
  rules: Rules,
  view: View,
  sum: Sum<Monomial>,
  start: Sum<Monomial>,
  coefficient: Fraction,
  term: Monomial,
) {
  require sum.is_one_term_more(start, coefficient, term)
  claim seen(rules, view, pieces_of(sum)) == seen(rules, view, pieces_of(start))
    .plus(coefficient.times(share(rules, view.before + term.word(), view.target)))

  seen_is_total(rules, view, pieces_of(sum))
  monomial.total_with_term(
    sum,
    start,
    coefficient,
    term,
    word => share(rules, view.before + word, view.target),
  )
}

// Putting the same product on the left of both keeps two sums equivalent.
pub proof fn equivalent_behind(rules: Rules, before: [Operator], a: [Piece], b: [Piece]) {
  require is_equivalent(rules, a, b)
  claim is_equivalent(rules, surrounded(before, a, []), surrounded(before, b, []))

  prove every view: View {
    seen(rules, view, surrounded(before, a, [])) == seen(rules, view, surrounded(before, b, []))
  } by {
    seen_behind(rules, view, before, a)
  }
}

pub proof fn surrounded_twice(outer: [Operator], inner: [Operator], pieces: [Piece]) {
  claim surrounded(outer, surrounded(inner, pieces, []), [])
    == surrounded(outer + inner, pieces, [])
}

pub proof fn surrounded_by_nothing(pieces: [Piece]) { claim surrounded([], pieces, []) == pieces }

// A reduced sum has nothing to rewrite, so a view with nothing before it sees its coefficients.
pub proof fn seen_in_standard(rules: Rules, sum: Sum<Monomial>, target: [Operator]) {
  require are_reduced(rules, sum)
  claim seen(rules, View { before: [], target }, pieces_of(sum))
    == collected(pieces_of(sum), target)

  spec written = pieces_of(sum)
  prove every at in 0..written.size {
    share(rules, [] + written[at].word + [], target)
      == if written[at].word == target { whole(1) } else { whole(0) }
  } by {
    square_free.reduced_is_standard(rules, sum.terms.entry_list()[at].key)
    reordering.already_standard(rules, written[at].word, target)
  }

  pieces.collected_is_total(written, target, word => share(rules, [] + word + [], target))
  total_is_share(rules, [], written, [], target, word => share(rules, [] + word + [], target))
}

proof fn no_share_above(rules: Rules, word: [Operator], target: [Operator]) {
  require rank(word) < rank(target)
  claim share(rules, word, target) == whole(0)

  reordering.reordering_simplifies(rules, word)
  pieces.collected_if_absent(reordering.reordered(rules, word), target)
}

// A standard form has no term that ranks higher than all that it stands for.
pub proof fn no_higher_rank(rules: Rules, sum: Sum<Monomial>, written: [Piece], limit: Int) {
  require are_reduced(rules, sum), stands_for(rules, sum, written), ranks_at_most(written, limit)
  claim ranks_at_most(pieces_of(sum), limit)

  prove every at in 0..sum.terms.size { rank(pieces_of(sum)[at].word) <= limit } by {
    spec entry = sum.terms.entry_list()[at]
    spec view = View { before: [], target: entry.key.word() }
    monomial.piece_of_term(sum, at)
    seen_in_standard(rules, sum, view.target)
    monomial.collected_is_amount(sum, entry.key)
    rational.value_is_zero(entry.value)
    prove every piece in written {
      share(rules, view.before + piece.word, view.target) == whole(0)
    } by {
      no_share_above(rules, piece.word, view.target)
    }

    seen_is_total(rules, view, written)
    pieces.worthless(written, word => share(rules, view.before + word, view.target))
  }
}

pub proof fn no_higher_degree(rules: Rules, sum: Sum<Monomial>, written: [Piece]) {
  require are_reduced(rules, sum), stands_for(rules, sum, written)
  claim degree(pieces_of(sum)) <= degree(written)

  spec highest = repeated(1 << 56, degree(written))
  prove every piece in written { rank(piece.word) <= rank(highest) } by {
    highest_of_its_length(piece.word, degree(written))
  }

  no_higher_rank(rules, sum, written, rank(highest))
  prove every piece in pieces_of(sum) { piece.word.size <= degree(written) } by {
    lower_is_no_longer(piece.word, highest)
  }
}

pub proof fn degree_behind(rules: Rules, sum: Sum<Monomial>, before: [Operator], pieces: [Piece]) {
  require are_reduced(rules, sum), stands_for(rules, sum, surrounded(before, pieces, []))
  claim degree(pieces_of(sum)) <= before.size + degree(pieces)

  no_higher_degree(rules, sum, surrounded(before, pieces, []))
}

// A standard form has the coefficients that reordering each written piece gives.
pub proof fn collected_in_standard(
  rules: Rules,
  sum: Sum<Monomial>,
  written: [Piece],
  target: [Operator],
) {
  require are_reduced(rules, sum), stands_for(rules, sum, written)
  claim collected(pieces_of(sum), target) == total(written, word => share(rules, word, target))

  seen_in_standard(rules, sum, target)
  total_is_share(rules, [], written, [], target, word => share(rules, word, target))
}

pub proof fn total_in_standard(
  rules: Rules,
  sum: Sum<Monomial>,
  written: [Piece],
  f: fn([Operator]) -> Fraction,
) {
  require are_reduced(rules, sum), stands_for(rules, sum, written)
  claim total(pieces_of(sum), f) == total(written, word => total(reordered(rules, word), f))

  spec all = substituted(written, word => reordered(rules, word))
  prove every target: Letters {
    collected(pieces_of(sum), target.word) == collected(all, target.word)
  } by {
    collected_in_standard(rules, sum, written, target.word)
    pieces.collected_in_substituted(written, word => reordered(rules, word), target.word)
    same_worths(
      written,
      word => share(rules, word, target.word),
      word => collected(reordered(rules, word), target.word),
    )
  }

  pieces.same_when_collected(pieces_of(sum), all, f)
  total_of_substituted(written, word => reordered(rules, word), f)
}

pub proof fn one_term(rules: Rules, sum: Sum<Monomial>, coefficient: Fraction, term: Monomial) {
  require every each: Monomial {
    sum.amount(each) == if each == term { coefficient } else { whole(0) }
  }

  claim stands_for(rules, sum, single(coefficient, term.word()))

  prove every view: View {
    seen(rules, view, pieces_of(sum)) == seen(rules, view, single(coefficient, term.word()))
  } by {
    seen_with_term(rules, view, sum, Sum<Monomial>.zero(), coefficient, term)
    seen_in_single(rules, view, coefficient, term.word())
  }
}

// What's on the right of a product can be replaced with anything equivalent.
pub proof fn equivalent_on_right(rules: Rules, left: [Piece], a: [Piece], b: [Piece]) {
  require is_equivalent(rules, a, b)
  claim is_equivalent(rules, multiplied_out(left, a), multiplied_out(left, b))

  prove every view: View {
    seen(rules, view, multiplied_out(left, a)) == seen(rules, view, multiplied_out(left, b))
  } by {
    seen_in_product(rules, view, left, a)
    same_worths(
      left,
      word => seen(rules, view.behind(word), a),
      word => seen(rules, view.behind(word), b),
    )
  }
}

pub proof fn any_difference(rules: Rules, first: [Piece], second: [Piece]) {
  spec written = first + pieces.scaled(whole(-1), second)
  claim every a: Sum<Monomial> {
    every b: Sum<Monomial> {
      every difference: Sum<Monomial> {
        if stands_for(rules, a, first)
            and stands_for(rules, b, second)
            and difference.is_combination(a, whole(-1), b) {
          stands_for(rules, difference, written)
        }
      }
    }
  } by {
    combination_stands_for(rules, difference, a, whole(-1), b, first, second)
  }
}

pub proof fn combination_stands_for(
  rules: Rules,
  sum: Sum<Monomial>,
  a: Sum<Monomial>,
  factor: Fraction,
  b: Sum<Monomial>,
  first: [Piece],
  second: [Piece],
) {
  spec multiple = pieces.scaled(factor, second)

  require sum.is_combination(a, factor, b),
    stands_for(rules, a, first),
    stands_for(rules, b, second)

  claim stands_for(rules, sum, first + multiple)

  prove every view: View {
    seen(rules, view, pieces_of(sum)) == seen(rules, view, first + multiple)
  } by {
    seen_in_combination(rules, view, sum, a, factor, b)
    seen_in_join(rules, view, first, multiple)
    seen_is_total(rules, view, second)
    pieces.total_of_scaled(factor, second, word => share(rules, view.before + word, view.target))
  }
}

pub proof fn total_of_product(left: [Piece], right: [Piece], f: fn([Operator]) -> Fraction) {
  claim total(multiplied_out(left, right), f) == total(left, x => total(right, y => f(x + y)))

  spec nothing: [Operator] = []
  total_of_substituted(left, word => surrounded(word, right, []), f)
  prove every piece in left {
    total(surrounded(piece.word, right, []), f) == total(right, y => f(piece.word + y))
  } by {
    total_of_surrounded(piece.word, right, nothing, f)
    same_worths(right, word => f(piece.word + word + nothing), y => f(piece.word + y))
  }
}

pub proof fn total_in_pair(
  rules: Rules,
  later: Operator,
  earlier: Operator,
  product: Sum<Monomial>,
  f: fn([Operator]) -> Fraction,
) {
  spec (first, second) = (single(whole(1), [later]), single(whole(1), [earlier]))

  require are_reduced(rules, product), stands_for(rules, product, multiplied_out(first, second))

  claim total(pieces_of(product), f) == total(reordered(rules, [later, earlier]), f)

  total_in_standard(rules, product, multiplied_out(first, second), f)
  prove multiplied_out(first, second) == single(whole(1), [later, earlier])
}

pub proof fn put_on_one_more(
  rules: Rules,
  sum: Sum<Monomial>,
  start: Sum<Monomial>,
  before: [Operator],
  pieces: [Piece],
  done: Int,
) {
  require 0 <= done < pieces.size

  spec next = single(pieces[done].coefficient, before + pieces[done].word)

  require has_gained(rules, sum, start, pieces[done].coefficient, before + pieces[done].word)
  require stands_for(rules, start, surrounded(before, pieces[..done], []))

  claim stands_for(rules, sum, surrounded(before, pieces[..done + 1], []))

  prove every view: View {
    seen(rules, view, pieces_of(sum))
      == seen(rules, view, surrounded(before, pieces[..done], []) + next)
  } by {
    seen_in_join(rules, view, surrounded(before, pieces[..done], []), next)
  }
}
