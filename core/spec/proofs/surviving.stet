// Why a product can be reordered first, from how each kind of rule is read once the number is in.

part of surviving

// Any part of a product can be reordered by the first rules, before the number goes in.
pub proof fn reordered_first(
  reading: Reading,
  rules: Rules,
  before: [Operator],
  middle: [Operator],
  after: [Operator],
) {
  require reading.fits(rules)
  decreases (rank(middle), 1)
  claim reading.of(before + middle + after)
    == reading.within(before, reordered(rules, middle), after)

  if is_standard(rules, middle) {
    within_one(reading, before, middle, after)
  } else {
    spec cut = last_cut(rules, middle)
    spec pair = Pair { later: cut.later, earlier: cut.earlier }
    spec (left, right) = (before + cut.before, cut.after + after)
    swapped_first(reading, rules, before, cut.before, pair, cut.after, after)
    if not reading.substitution.is_in(pair) {
      kept_rule_holds(reading, rules, left, pair, right)
    } else if rules.by_pair.has(pair) {
      // The number obeys the pair's standard form, which is that of what replaces the pair.
      own_rule_holds(reading, rules, left, pair, right)
      swapped_first(reading, rules, left, [], pair, [], right)
    } else {
      number_commutes(reading, rules, left, pair, right)
    }
  }
}

pub proof fn total_is_within(
  reading: Reading,
  before: [Operator],
  pieces: [Piece],
  after: [Operator],
  f: fn([Operator]) -> Fraction,
) {
  require every piece in pieces { f(piece.word) == reading.of(before + piece.word + after) }
  claim total(pieces, f) == reading.within(before, pieces, after)
}

proof fn within_one(reading: Reading, before: [Operator], word: [Operator], after: [Operator]) {
  claim reading.within(before, [Piece { coefficient: whole(1), word }], after)
    == reading.of(before + word + after)
}

// The numbers on either side come out as one factor.
proof fn read_in_parts(reading: Reading, before: [Operator], word: [Operator], after: [Operator]) {
  spec (substitution, removed) = (reading.substitution, reading.substitution.operator)
  spec rest = rest_of(before, removed) + rest_of(word, removed) + rest_of(after, removed)
  spec outer = substitution.factor(before + after)
  spec inner = substitution.factor(word)
  claim reading.of(before + word + after)
    == outer.times(inner.times(share(reading.smaller, rest, reading.target)))

  rest_of_join(before + word, after, removed)
  factor_of_join(substitution, before + after, word)
  prove substitution.factor(before + word + after) == substitution.factor(before + after + word)
  times_associates(outer, inner, share(reading.smaller, rest, reading.target))
}

pub proof fn within_turned(
  reading: Reading,
  before: [Operator],
  written: [Piece],
  turned: [Piece],
  after: [Operator],
) {
  spec (substitution, smaller, target) = (reading.substitution, reading.smaller, reading.target)
  spec (left, right) =
    (rest_of(before, substitution.operator), rest_of(after, substitution.operator))
  spec outer = substitution.factor(before + after)

  require substitution.turns(written, turned)

  claim reading.within(before, written, after)
    == outer.times(share_within(smaller, left, turned, right, target))

  spec removed = substitution.operator
  prove every piece in written {
    reading.of(before + piece.word + after) == outer.times(
      substitution.factor(piece.word)
        .times(share(smaller, left + rest_of(piece.word, removed) + right, target))
    )
  } by {
    read_in_parts(reading, before, piece.word, after)
  }

  pieces.worthless(written, _ => whole(0))
  pieces.combined_worths(
    written,
    word => reading.of(before + word + after),
    _ => whole(0),
    outer,
    word => substitution.factor(word)
      .times(share(smaller, left + rest_of(word, removed) + right, target)),
  )
  total_of_applied(
    substitution,
    written,
    word => share(smaller, left + word + right, target),
    word => substitution.factor(word)
      .times(share(smaller, left + rest_of(word, removed) + right, target)),
  )
  same_when_collected(
    turned,
    substitution.applied(written),
    word => share(smaller, left + word + right, target),
  )
}

// A rule for two other operators is one of the smaller algebra's, which can be applied anywhere.
proof fn kept_rule_holds(
  reading: Reading,
  rules: Rules,
  before: [Operator],
  pair: Pair,
  after: [Operator],
) {
  spec (substitution, word) = (reading.substitution, [pair.later, pair.earlier])
  spec pieces = replacement(rules, pair.later, pair.earlier)

  require reading.fits(rules),
    can_rewrite(rules, pair.later, pair.earlier),
    not substitution.is_in(pair)

  claim reading.of(before + word + after) == reading.within(before, pieces, after)

  spec (moved, removed) = (substitution.moved(pair), substitution.operator)
  spec swap = Swap {
    before: rest_of(before, removed),
    later: moved.later,
    earlier: moved.earlier,
    after: rest_of(after, removed),
  }

  spec kept = replacement(reading.smaller, moved.later, moved.earlier)
  prove substitution.turns_rule(rules, reading.smaller, pair)
  prove share(reading.smaller, swap.word(), reading.target)
    == share_within(reading.smaller, swap.before, kept, swap.after, reading.target)
  prove rest_of(word, removed) == [moved.later, moved.earlier]

  prove substitution.factor(word) == whole(1)
  read_in_parts(reading, before, word, after)
  within_turned(reading, before, pieces, kept, after)
}

proof fn own_rule_holds(
  reading: Reading,
  rules: Rules,
  before: [Operator],
  pair: Pair,
  after: [Operator],
) {
  spec word = [pair.later, pair.earlier]

  require reading.substitution.obeys(rules, pair.later, pair.earlier)

  claim reading.of(before + word + after) == reading.within(before, reordered(rules, word), after)

  spec written: [Piece] = [Piece { coefficient: whole(1), word }]
  spec turned = reading.substitution.applied(written)
  within_one(reading, before, word, after)
  within_turned(reading, before, written, turned, after)
  within_turned(reading, before, reordered(rules, word), turned, after)
}

proof fn number_commutes(
  reading: Reading,
  rules: Rules,
  before: [Operator],
  pair: Pair,
  after: [Operator],
) {
  require reading.substitution.is_in(pair), not rules.by_pair.has(pair)
  claim reading.of(before + [pair.later, pair.earlier] + after)
    == reading.within(before, replacement(rules, pair.later, pair.earlier), after)

  within_one(reading, before, [pair.earlier, pair.later], after)
  number_beside(reading.substitution, pair.later)
  number_beside(reading.substitution, pair.earlier)
  read_in_parts(reading, before, [pair.later, pair.earlier], after)
  read_in_parts(reading, before, [pair.earlier, pair.later], after)
}

// After the last swap in left*pair*right, all that's left is simpler, so it needn't be reordered.
proof fn swapped_first(
  reading: Reading,
  rules: Rules,
  before: [Operator],
  left: [Operator],
  pair: Pair,
  right: [Operator],
  after: [Operator],
) {
  spec middle = left + [pair.later, pair.earlier] + right
  spec pieces = replacement(rules, pair.later, pair.earlier)

  require reading.fits(rules), can_rewrite(rules, pair.later, pair.earlier)
  require is_standard(rules, [pair.earlier] + right)
  decreases (rank(left + [pair.later, pair.earlier] + right), 0)

  claim reading.within(before, reordered(rules, middle), after)
    == reading.within(before + left, pieces, right + after)

  reordering.swap_lowers_rank(rules, left, pair.later, pair.earlier, right)
  total_by_last_swap(
    rules,
    left,
    pair.later,
    pair.earlier,
    right,
    word => reading.of(before + word + after),
  )
  prove every piece in pieces {
    total(reordered(rules, left + piece.word + right), word => reading.of(before + word + after))
      == reading.of(before + left + piece.word + (right + after))
  } by {
    reordered_first(reading, rules, before, left + piece.word + right, after)
  }

  total_is_within(
    reading,
    before + left,
    pieces,
    right + after,
    swapped => total(
      reordered(rules, left + swapped + right),
      word => reading.of(before + word + after),
    ),
  )
}
