// Ties monomials, and sums of them, to what they are when they're written out.

part of monomial

pub proof fn written_join(a: [Power], b: [Power]) {
  decreases a.size
  claim written_out(a + b) == written_out(a) + written_out(b)

  if a.size > 0 { written_join(a[1..], b) }
}

pub proof fn written_one(power: Power) {
  claim written_out([power]) == repeated(power.operator, power.exponent)
}

proof fn written_around(
  before: [Power],
  operator: Operator,
  exponent: Size,
  after: [Power],
  all: [Power],
) {
  require all
    == if exponent > 0 { before + [Power { operator, exponent }] + after } else { before + after }
  claim written_out(all) == written_out(before) + repeated(operator, exponent) + written_out(after)
}

// Each operator that's written out comes from one of the powers.
pub proof fn written_from_powers(powers: [Power], holds: fn(Operator) -> Bool) {
  require every power in powers { holds(power.operator) }
  decreases powers.size
  claim every operator in written_out(powers) { holds(operator) }

  if powers.size > 0 { written_from_powers(powers[1..], holds) }
}

pub spec fn is_rising(powers: [Power]) -> Bool {
  every j in 0..powers.size {
    every i in 0..j { powers[i].operator < powers[j].operator }
  }
}

proof fn rising_powers_differ(a: [Power], b: [Power]) {
  require is_rising(a), is_rising(b), written_out(a) == written_out(b)
  decreases a.size
  claim a == b

  if a.size > 0 and b.size > 0 {
    spec (first_of_a, first_of_b) = (a[0].operator, b[0].operator)
    written_from_powers(a[1..], operator => operator > first_of_a)
    written_from_powers(b[1..], operator => operator > first_of_b)

    rising_powers_differ(a[1..], b[1..])
  }
}

pub proof fn words_differ(a: Monomial, b: Monomial) {
  claim (a.word() == b.word()) == (a == b)

  if a.word() == b.word() { rising_powers_differ(a.powers, b.powers) }
}

pub proof fn piece_of_term(sum: Sum<Monomial>, at: Int) {
  require 0 <= at < sum.terms.size

  spec entry = sum.terms.entry_list()[at]
  claim pieces_of(sum)[at] == Piece { coefficient: entry.value.value(), word: entry.key.word() }
}

// Returns the monomial of a sum that's written as this word.
pub spec fn monomial_in(sum: Sum<Monomial>, word: [Operator]) -> Monomial? {
  opaque

  claim if result is some(monomial) {
    monomial.word() == word and sum.terms.has(monomial)
  } else {
    every monomial, _ in sum.terms { monomial.word() != word }
  }

  at = sum.terms.entry_list().find_where(entry => entry.key.word() == word) else return none
  sum.terms.entry_list()[at].key
}

pub proof fn collected_without_monomial(sum: Sum<Monomial>, word: [Operator]) {
  require monomial_in(sum, word) is none
  claim collected(pieces_of(sum), word) == whole(0)

  pieces.collected_if_absent(pieces_of(sum), word)
}

pub proof fn collected_is_amount(sum: Sum<Monomial>, monomial: Monomial) {
  claim collected(pieces_of(sum), monomial.word()) == sum.amount(monomial)

  spec entries = sum.terms.entry_list()
  prove every at in 0..entries.size {
    (pieces_of(sum)[at].word == monomial.word()) == (entries[at].key == monomial)
  } by {
    words_differ(entries[at].key, monomial)
  }

  if entries.find_where(entry => entry.key == monomial) is some(at) {
    piece_of_term(sum, at)
    pieces.collected_if_once(pieces_of(sum), at)
  } else {
    pieces.collected_if_absent(pieces_of(sum), monomial.word())
  }
}

// Adding to a sum is the same as writing more pieces after it.
pub proof fn total_of_combination(
  sum: Sum<Monomial>,
  start: Sum<Monomial>,
  factor: Fraction,
  other: Sum<Monomial>,
  f: fn([Operator]) -> Fraction,
) {
  require sum.is_combination(start, factor, other)
  claim total(pieces_of(sum), f)
    == total(pieces_of(start), f).plus(factor.times(total(pieces_of(other), f)))

  prove every target: Letters {
    collected(pieces_of(sum), target.word) == collected(pieces_of(start), target.word)
      .plus(factor.times(collected(pieces_of(other), target.word)))
  } by {
    if (monomial_in(sum, target.word)
          else monomial_in(start, target.word)
          else monomial_in(other, target.word))
        is some(monomial) {
      collected_is_amount(sum, monomial)
      collected_is_amount(start, monomial)
      collected_is_amount(other, monomial)
    } else {
      collected_without_monomial(sum, target.word)
    }
  }

  pieces.combined_when_collected(pieces_of(sum), pieces_of(start), factor, pieces_of(other), f)
}

pub proof fn total_with_term(
  sum: Sum<Monomial>,
  start: Sum<Monomial>,
  coefficient: Fraction,
  monomial: Monomial,
  f: fn([Operator]) -> Fraction,
) {
  require sum.is_one_term_more(start, coefficient, monomial)
  claim total(pieces_of(sum), f)
    == total(pieces_of(start), f).plus(coefficient.times(f(monomial.word())))

  spec single = [Piece { coefficient: whole(1), word: monomial.word() }]
  prove every target: Letters {
    collected(pieces_of(sum), target.word) == collected(pieces_of(start), target.word)
      .plus(coefficient.times(collected(single, target.word)))
  } by {
    if monomial.word() == target.word {
      collected_is_amount(sum, monomial)
      collected_is_amount(start, monomial)
    } else {
      if (monomial_in(sum, target.word) else monomial_in(start, target.word)) is some(other) {
        collected_is_amount(sum, other)
        collected_is_amount(start, other)
      } else {
        collected_without_monomial(sum, target.word)
      }
    }
  }

  pieces.combined_when_collected(pieces_of(sum), pieces_of(start), coefficient, single, f)
}

// Two sums are `==` exactly when their written-out pieces collect alike.
pub proof fn equal_when_collected(a: Sum<Monomial>, b: Sum<Monomial>) {
  claim (a == b) == every target: Letters {
    collected(pieces_of(a), target.word) == collected(pieces_of(b), target.word)
  }

  equal_by_amounts(a, b)
  if a == b {
    prove every target: Letters {
      collected(pieces_of(a), target.word) == collected(pieces_of(b), target.word)
    } by {
      if (monomial_in(a, target.word) else monomial_in(b, target.word)) is some(monomial) {
        collected_is_amount(a, monomial)
        collected_is_amount(b, monomial)
      } else {
        collected_without_monomial(a, target.word)
      }
    }
  }

  if every target: Letters {
    collected(pieces_of(a), target.word) == collected(pieces_of(b), target.word)
  } {
    prove every monomial: Monomial { a.amount(monomial) == b.amount(monomial) }
  }
}

proof fn all_words_differ() {
  claim every a: Monomial {
    every b: Monomial { (a.word() == b.word()) == (a == b) }
  } by {
    words_differ(a, b)
  }
}

proof fn written_without(powers: [Power], removed: Operator) {
  decreases powers.size
  claim rest_of(written_out(powers), removed)
    == written_out(powers
      .filter(power => power.operator != removed)
      .map(power => Power { ..power, operator: place_after(removed, power.operator) }))

  if powers.first() is some(first) {
    written_without(powers[1..], removed)
    substitution.rest_of_join(
      repeated(first.operator, first.exponent),
      written_out(powers[1..]),
      removed,
    )
    substitution.rest_of_power(first.operator, first.exponent, removed)
  }
}

proof fn count_in_powers(powers: [Power], operator: Operator) {
  require is_rising(powers)
  decreases powers.size

  spec count = written_out(powers).count(letter => letter == operator)
  claim every power in powers { power.operator != operator or count == power.exponent }
  claim count == 0 or any power in powers { power.operator == operator }

  if powers.size > 0 { count_in_powers(powers[1..], operator) }
}

pub proof fn exponent_is_count(monomial: Monomial, operator: Operator) {
  claim monomial.exponent_of(operator) == monomial.word().count(letter => letter == operator)

  count_in_powers(monomial.powers, operator)
}

// What `Sum.with_number` claims of each monomial is so of every word.
pub proof fn turned_as_written(
  substitution: Substitution,
  before: Sum<Monomial>,
  after: Sum<Monomial>,
) {
  require after.is_substituted(before, substitution)
  claim substitution.turns(pieces_of(before), pieces_of(after))

  spec written = substitution.applied(pieces_of(before))
  prove before.written() == pieces_of(before)
  prove every target: Letters {
    collected(pieces_of(after), target.word) == collected(written, target.word)
  } by {
    if written.any(piece => piece.word == target.word)
        or monomial_in(after, target.word) is not none {
      prove every monomial: Monomial {
        collected(pieces_of(after), monomial.word()) == after.amount(monomial)
      } by {
        collected_is_amount(after, monomial)
      }
    } else {
      collected_without_monomial(after, target.word)
      pieces.collected_if_absent(written, target.word)
    }
  }
}
