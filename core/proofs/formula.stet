// Why each formula gives what the swaps would.

part of formula

// Whether this is what a pair's rule leaves behind, or none if the two commute.
spec fn is_noted(rules: Rules, later: Operator, earlier: Operator, noted: Leftover?) -> Bool {
  if noted is some(leftover) {
    leaves(
      rules,
      later,
      earlier,
      leftover.number.value(),
      leftover.of_earlier.value(),
      leftover.of_later.value(),
    )
  } else {
    commute(rules, later, earlier)
  }
}

// Putting a power in its place

// Puts operator^count after the earlier operators that a word begins with.
spec fn inserted(operator: Operator, count: Int, word: [Operator]) -> [Operator] {
  opaque

  claim result.size == max(count, 0) + word.size

  if word.first() is some(first) and first < operator {
    [first] + inserted(operator, count, word[1..])
  } else {
    repeated(operator, count) + word
  }
}

proof fn inserted_after(operator: Operator, count: Int, earlier: [Operator], rest: [Operator]) {
  require every each in earlier { each < operator }
  decreases earlier.size
  claim inserted(operator, count, earlier + rest) == earlier + inserted(operator, count, rest)

  if earlier.size > 0 { inserted_after(operator, count, earlier[1..], rest) }
}

proof fn nothing_inserted(operator: Operator, word: [Operator]) {
  decreases word.size
  claim inserted(operator, 0, word) == word

  if word.size > 0 { nothing_inserted(operator, word[1..]) }
}

proof fn raised_is_inserted(monomial: Monomial, operator: Operator, count: Int) {
  spec place = monomial.place(operator)
  spec (earlier, rest) =
    (written_out(monomial.powers[..place]), written_out(monomial.powers[place..]))
  claim inserted(operator, count, monomial.word()) == earlier + repeated(operator, count) + rest
  claim inserted(operator, count, rest) == repeated(operator, count) + rest

  written_join(monomial.powers[..place], monomial.powers[place..])
  inserted_after(operator, count, earlier, rest)
}

// One way to look at a sum: put operator^count in its place in each term, and then take a view.
spec data Look { view: View, count: Int }

spec fn Look.worth(self, rules: Rules, operator: Operator, word: [Operator]) -> Fraction {
  share(rules, @view.before + inserted(operator, @count, word), @view.target)
}

spec fn Look.at(self, rules: Rules, operator: Operator, pieces: [Piece]) -> Fraction {
  total(pieces, word => @worth(rules, operator, word))
}

// Whether `sum` is `start` plus the pieces, with operator^count in its place in each.
spec fn has_raised(
  rules: Rules,
  sum: Standard,
  start: Standard,
  operator: Operator,
  count: Int,
  pieces: [Piece],
) -> Bool {
  every view: View {
    seen(rules, view, pieces_of(sum))
      == seen(rules, view, pieces_of(start)).plus(Look { view, count }.at(rules, operator, pieces))
  }
}

proof fn raised_one_more(
  rules: Rules,
  sum: Standard,
  was: Standard,
  start: Standard,
  operator: Operator,
  count: Int,
  pieces: [Piece],
  done: Int,
  raised: Monomial,
) {
  require 0 <= done < pieces.size, has_raised(rules, was, start, operator, count, pieces[..done])
  require raised.word() == inserted(operator, count, pieces[done].word)
  require sum.is_one_term_more(was, pieces[done].coefficient, raised)

  claim has_raised(rules, sum, start, operator, count, pieces[..done + 1])

  prove every view: View {
    seen(rules, view, pieces_of(sum)) == seen(rules, view, pieces_of(start))
      .plus(Look { view, count }.at(rules, operator, pieces[..done + 1]))
  } by {
    spec look = Look { view, count }
    equivalence.seen_with_term(rules, view, sum, was, pieces[done].coefficient, raised)
    plus_associates(
      seen(rules, view, pieces_of(start)),
      look.at(rules, operator, pieces[..done]),
      pieces[done].coefficient.times(look.worth(rules, operator, pieces[done].word)),
    )
  }
}

// What swaps leave behind

spec fn is_no_longer(sum: Standard, limit: Int) -> Bool {
  every monomial, _ in sum.terms { monomial.word().size <= limit }
}

proof fn degree_if_no_longer(sum: Standard, limit: Int) {
  require is_no_longer(sum, limit), limit >= 0
  claim degree_of(sum) <= limit
}

// A monomial, written out with one operator fewer in one of its powers.
spec fn lowered_at(monomial: Monomial, at: Int) -> [Operator] {
  require 0 <= at < monomial.powers.size

  written_out(monomial.powers[..at])
    + repeated(monomial.powers[at].operator, monomial.powers[at].exponent - 1)
    + written_out(monomial.powers[at + 1..])
}

proof fn cut_at_power(monomial: Monomial, at: Int) {
  require 0 <= at < monomial.powers.size

  spec (powers, power) = (monomial.powers, monomial.powers[at])
  spec word = repeated(power.operator, power.exponent)
  claim monomial.place(power.operator) == at,
    monomial.powers_after(power.operator) == powers[at + 1..]
  claim written_out(powers[..at + 1]) == written_out(powers[..at]) + word
  claim written_out(powers[at..]) == word + written_out(powers[at + 1..])
  claim monomial.word() == written_out(powers[..at]) + word + written_out(powers[at + 1..])

  written_join(powers[..at], [power])
  written_join(powers[..at], powers[at..])
}

proof fn regrouped(a: Fraction, b: Fraction, c: Fraction) {
  claim every d: Fraction { a.times(b.times(c).times(d)) == b.times(a).times(c).times(d) } by {
    times_associates(a, b, c)
  }
}

// Whether `sum` is `start + coefficient*word`, with no swaps.
spec fn has_term_more(
  sum: Standard,
  start: Standard,
  coefficient: Fraction,
  word: [Operator],
) -> Bool {
  (coefficient == whole(0) and identical(sum, start)) or any term: Monomial {
    term.word() == word and sum.is_one_term_more(start, coefficient, term)
  }
}

proof fn look_at_term(
  rules: Rules,
  look: Look,
  operator: Operator,
  sum: Standard,
  start: Standard,
  coefficient: Fraction,
  word: [Operator],
) {
  require has_term_more(sum, start, coefficient, word)
  claim look.at(rules, operator, pieces_of(sum)) == look.at(rules, operator, pieces_of(start))
    .plus(coefficient.times(look.worth(rules, operator, word)))

  prove every term: Monomial {
    if term.word() == word and sum.is_one_term_more(start, coefficient, term) {
      look.at(rules, operator, pieces_of(sum)) == look.at(rules, operator, pieces_of(start))
        .plus(coefficient.times(look.worth(rules, operator, word)))
    }
  } by {
    monomial.total_with_term(
      sum,
      start,
      coefficient,
      term,
      each => look.worth(rules, operator, each),
    )
  }
}

// Whether `sum` is `start` plus `factor` times what's left behind by passing one power.
spec fn has_leftover(
  sum: Standard,
  start: Standard,
  factor: Fraction,
  monomial: Monomial,
  at: Int,
  leftover: Leftover,
) -> Bool {
  require 0 <= at < monomial.powers.size

  weight = factor.times(whole(monomial.powers[at].exponent))
  any between: Standard {
    has_term_more(between, start, weight.times(leftover.number.value()), lowered_at(monomial, at))
      and has_term_more(sum, between, weight.times(leftover.of_earlier.value()), monomial.word())
  }
}

// What a look sees of operator*monomial, once the operator has passed the first powers.
spec fn Look.on_the_way(
  self,
  rules: Rules,
  operator: Operator,
  monomial: Monomial,
  passed: Int,
) -> Fraction {
  require 0 <= passed <= monomial.powers.size

  (earlier, rest) = (written_out(monomial.powers[..passed]), written_out(monomial.powers[passed..]))
  share(rules, @view.before + earlier + [operator] + inserted(operator, @count, rest), @view.target)
}

// An operator's way to its place in a monomial. What it leaves behind is added to `start`, times
// `factor`.
spec data Way { operator: Operator, monomial: Monomial, factor: Fraction, start: Standard }

// What a look sees of a sum, along with the product whose operator has passed the first powers.
spec fn Way.with_sum(self, rules: Rules, look: Look, sum: Standard, passed: Int) -> Fraction {
  require 0 <= passed <= @monomial.powers.size

  look.at(rules, @operator, pieces_of(sum))
    .plus(@factor.times(look.on_the_way(rules, @operator, @monomial, passed)))
}

// Whether `sum` has gained what's left behind by passing the first powers.
spec fn has_passed(rules: Rules, way: Way, sum: Standard, passed: Int) -> Bool {
  opaque

  require 0 <= passed <= way.monomial.powers.size

  every look: Look {
    way.with_sum(rules, look, sum, passed) == way.with_sum(rules, look, way.start, 0)
  }
}

proof fn none_passed(rules: Rules, way: Way) { claim has_passed(rules, way, way.start, 0) }

proof fn power_passed(
  rules: Rules,
  look: Look,
  operator: Operator,
  monomial: Monomial,
  at: Int,
  number: Fraction,
  of_earlier: Fraction,
) {
  require 0 <= at < monomial.powers.size

  spec power = monomial.powers[at]

  require power.operator < operator,
    leaves(rules, operator, power.operator, number, of_earlier, whole(0))

  claim look.on_the_way(rules, operator, monomial, at)
    == look.on_the_way(rules, operator, monomial, at + 1).plus(
      whole(power.exponent).times(
        number.times(look.worth(rules, operator, lowered_at(monomial, at)))
          .plus(of_earlier.times(look.worth(rules, operator, monomial.word())))
      )
    )

  spec (earlier, rest) =
    (written_out(monomial.powers[..at]), written_out(monomial.powers[at + 1..]))
  spec (all, fewer) =
    (repeated(power.operator, power.exponent), repeated(power.operator, power.exponent - 1))
  spec gap = Gap {
    before: look.view.before + earlier,
    after: inserted(operator, look.count, rest),
    target: look.view.target,
  }

  cut_at_power(monomial, at)
  written_from_powers(monomial.powers[..at], other => other < operator)
  passing.pass_power(
    rules, gap, operator, power.operator, number, of_earlier, power.exponent, power.exponent,
  )
  prove look.on_the_way(rules, operator, monomial, at) == gap.worth(rules, [operator] + all) by {
    inserted_after(operator, look.count, all, rest)
  }

  prove look.worth(rules, operator, lowered_at(monomial, at)) == gap.worth(rules, fewer) by {
    inserted_after(operator, look.count, earlier + fewer, rest)
  }

  prove look.worth(rules, operator, monomial.word()) == gap.worth(rules, all) by {
    inserted_after(operator, look.count, earlier + all, rest)
  }
}

// s + k*(v + n*(a*x + b*y)) is s + (k*n*a)*x + (k*n*b)*y + k*v.
proof fn leftovers_add(
  s: Fraction,
  k: Fraction,
  v: Fraction,
  n: Fraction,
  a: Fraction,
  x: Fraction,
  b: Fraction,
  y: Fraction,
) {
  spec (first, second) = (k.times(n).times(a).times(x), k.times(n).times(b).times(y))
  spec each = a.times(x).plus(b.times(y))
  claim s.plus(k.times(v.plus(n.times(each)))) == s.plus(first).plus(second).plus(k.times(v))

  times_distributes(k, v, n.times(each))
  times_associates(k, n, each)
  times_distributes(k.times(n), a.times(x), b.times(y))
  plus_associates(s, first.plus(second), k.times(v))
}

proof fn one_more_passed(
  rules: Rules,
  way: Way,
  sum: Standard,
  was: Standard,
  at: Int,
  noted: Leftover?,
) {
  spec (operator, monomial, factor) = (way.operator, way.monomial, way.factor)

  require 0 <= at < monomial.powers.size

  spec power = monomial.powers[at]
  spec number = if noted is some(leftover) { leftover.number.value() } else { whole(0) }
  spec of_earlier = if noted is some(leftover) { leftover.of_earlier.value() } else { whole(0) }

  require power.operator < operator,
    leaves(rules, operator, power.operator, number, of_earlier, whole(0))
  require has_passed(rules, way, was, at)
  require if noted is some(leftover) {
    has_leftover(sum, was, factor, monomial, at, leftover)
  } else {
    identical(sum, was)
  }

  claim has_passed(rules, way, sum, at + 1)

  spec (weight, lowered) = (factor.times(whole(power.exponent)), lowered_at(monomial, at))
  prove every look: Look {
    way.with_sum(rules, look, sum, at + 1) == way.with_sum(rules, look, was, at)
  } by {
    spec (x, y) =
      (look.worth(rules, operator, lowered), look.worth(rules, operator, monomial.word()))
    spec so_far = look.at(rules, operator, pieces_of(was))
    prove every between: Standard {
      if has_term_more(between, was, weight.times(number), lowered)
          and has_term_more(sum, between, weight.times(of_earlier), monomial.word()) {
        look.at(rules, operator, pieces_of(sum))
          == so_far.plus(weight.times(number).times(x)).plus(weight.times(of_earlier).times(y))
      }
    } by {
      look_at_term(rules, look, operator, between, was, weight.times(number), lowered)
      look_at_term(rules, look, operator, sum, between, weight.times(of_earlier), monomial.word())
    }

    power_passed(rules, look, operator, monomial, at, number, of_earlier)
    leftovers_add(
      so_far,
      factor,
      look.on_the_way(rules, operator, monomial, at + 1),
      whole(power.exponent),
      number,
      x,
      of_earlier,
      y,
    )
  }
}

// The look that has one more of the operator in its place.
spec fn Look.further(self) -> Look { Look { view: @view, count: @count + 1 } }

// The look that has one more of the operator on the left.
spec fn Look.behind(self, operator: Operator) -> Look {
  Look { view: @view.behind([operator]), count: @count }
}

// Whether `sum` is `scale` times what's left behind as the operator goes to its place in each
// piece.
spec fn is_left_behind(
  rules: Rules,
  operator: Operator,
  sum: Standard,
  scale: Fraction,
  pieces: [Piece],
) -> Bool {
  opaque
  every look: Look {
    look.count < 0
      or look.at(rules, operator, pieces_of(sum))
          .plus(scale.times(look.further().at(rules, operator, pieces)))
        == scale.times(look.behind(operator).at(rules, operator, pieces))
  }
}

proof fn ends_of_the_way(rules: Rules, look: Look, operator: Operator, monomial: Monomial) {
  require look.count >= 0
  claim look.on_the_way(rules, operator, monomial, 0)
    == look.behind(operator).worth(rules, operator, monomial.word())
  claim look.on_the_way(rules, operator, monomial, monomial.place(operator))
    == look.further().worth(rules, operator, monomial.word())

  raised_is_inserted(monomial, operator, look.count)
  raised_is_inserted(monomial, operator, look.count + 1)
}

// Adds s + r*a = r*b, for the terms so far, to t + r*c*x = s + r*c*y, for one more.
proof fn equations_add(
  s: Fraction,
  t: Fraction,
  r: Fraction,
  a: Fraction,
  b: Fraction,
  c: Fraction,
  x: Fraction,
  y: Fraction,
) {
  require s.plus(r.times(a)) == r.times(b),
    t.plus(r.times(c).times(x)) == s.plus(r.times(c).times(y))
  claim t.plus(r.times(a.plus(c.times(x)))) == r.times(b.plus(c.times(y)))

  times_distributes(r, a, c.times(x))
  times_distributes(r, b, c.times(y))
  times_associates(r, c, x)
  plus_associates(t, r.times(a), r.times(c).times(x))
  fraction.plus_in_either_order(s, r.times(a), r.times(c).times(y))
}

proof fn all_passed(
  rules: Rules,
  way: Way,
  sum: Standard,
  scale: Fraction,
  pieces: [Piece],
  done: Int,
) {
  spec (operator, monomial, start) = (way.operator, way.monomial, way.start)

  require 0 <= done < pieces.size, pieces[done].word == monomial.word()

  spec (coefficient, place) = (pieces[done].coefficient, monomial.place(operator))

  require is_left_behind(rules, operator, start, scale, pieces[..done])
  require way.factor == scale.times(coefficient), has_passed(rules, way, sum, place)

  claim is_left_behind(rules, operator, sum, scale, pieces[..done + 1])

  prove every look: Look {
    if look.count >= 0 {
      look.at(rules, operator, pieces_of(sum))
          .plus(scale.times(look.further().at(rules, operator, pieces[..done + 1])))
        == scale.times(look.behind(operator).at(rules, operator, pieces[..done + 1]))
    }
  } by {
    ends_of_the_way(rules, look, operator, monomial)
    equations_add(
      look.at(rules, operator, pieces_of(start)),
      look.at(rules, operator, pieces_of(sum)),
      scale,
      look.further().at(rules, operator, pieces[..done]),
      look.behind(operator).at(rules, operator, pieces[..done]),
      coefficient,
      look.on_the_way(rules, operator, monomial, place),
      look.on_the_way(rules, operator, monomial, 0),
    )
  }
}

// Adding up the parts of a power

// What a view sees of a sum with some of an operator on its left, and some more in its place.
spec fn partly_moved(
  rules: Rules,
  view: View,
  operator: Operator,
  sum: Standard,
  waiting: Int,
  arrived: Int,
) -> Fraction {
  Look { view: view.behind(repeated(operator, waiting)), count: arrived }.at(
    rules,
    operator,
    pieces_of(sum),
  )
}

// What a view sees of all that `by_binomial` will add from this part on.
spec fn owed(rules: Rules, view: View, power: Power, done: Int, part: Standard) -> Fraction {
  opaque

  require 0 <= done <= power.exponent

  still_owed((i, j) => partly_moved(rules, view, power.operator, part, i, j), power.exponent, done)
}

spec fn is_on_course(
  rules: Rules,
  power: Power,
  sum: Standard,
  so_far: Standard,
  done: Int,
  part: Standard,
) -> Bool {
  require 0 <= done <= power.exponent

  every view: View {
    seen(rules, view, pieces_of(so_far)).plus(owed(rules, view, power, done, part))
      == seen(rules, view, power_of(power.operator, power.exponent, sum))
  }
}

proof fn look_is_view(rules: Rules, view: View, operator: Operator, pieces: [Piece]) {
  spec look = Look { view, count: 0 }
  claim look.at(rules, operator, pieces) == seen(rules, view, pieces)

  prove every piece in pieces {
    look.worth(rules, operator, piece.word)
      == share(rules, view.before + piece.word + [], view.target)
  } by {
    nothing_inserted(operator, piece.word)
  }

  reordering.total_is_share(
    rules,
    view.before,
    pieces,
    [],
    view.target,
    word => look.worth(rules, operator, word),
  )
}

proof fn all_owed(rules: Rules, power: Power, sum: Standard, nothing: Standard) {
  require nothing.terms.size == 0
  claim is_on_course(rules, power, sum, nothing, 0, sum)

  spec word = repeated(power.operator, power.exponent)
  prove every view: View {
    owed(rules, view, power, 0, sum)
      == seen(rules, view, power_of(power.operator, power.exponent, sum))
  } by {
    look_is_view(rules, view.behind(word), power.operator, pieces_of(sum))
    equivalence.seen_behind(rules, view, word, pieces_of(sum))
  }
}

proof fn part_paid(
  rules: Rules,
  view: View,
  power: Power,
  done: Int,
  part: Standard,
  next: Standard,
  start: Fraction,
) {
  spec (operator, left) = (power.operator, power.exponent - done)
  spec scale = ratio(left, done + 1)

  require 0 <= done < power.exponent
  require is_left_behind(rules, operator, next, scale, pieces_of(part))

  spec added = Look { view, count: left }.at(rules, operator, pieces_of(part))
  claim start.plus(added).plus(owed(rules, view, power, done + 1, next))
    == start.plus(owed(rules, view, power, done, part))

  spec inverse = ratio(done + 1, left)
  fraction.ratio_times_inverse(done + 1, left)
  prove every i in 0..power.exponent {
    every j in 0..power.exponent {
      partly_moved(rules, view, operator, part, i + 1, j)
        == partly_moved(rules, view, operator, part, i, j + 1)
          .plus(inverse.times(partly_moved(rules, view, operator, next, i, j)))
    }
  } by {
    spec look = Look { view: view.behind(repeated(operator, i)), count: j }
    spec (behind, further) = (
      look.behind(operator).at(rules, operator, pieces_of(part)),
      look.further().at(rules, operator, pieces_of(part)),
    )
    spec left_over = look.at(rules, operator, pieces_of(next))
    times_distributes(inverse, left_over, scale.times(further))
    times_associates(inverse, scale, further)
    times_associates(inverse, scale, behind)
  }

  binomial.one_term_paid(
    (i, j) => partly_moved(rules, view, power.operator, part, i, j),
    (i, j) => partly_moved(rules, view, power.operator, next, i, j),
    power.exponent,
    done,
  )
  plus_associates(start, added, owed(rules, view, power, done + 1, next))
}

// Whether `sum` has gained just what's owed for one part and not for the next.
spec fn is_paid(
  rules: Rules,
  power: Power,
  done: Int,
  part: Standard,
  next: Standard,
  sum: Standard,
  start: Standard,
) -> Bool {
  require 0 <= done < power.exponent

  every view: View {
    seen(rules, view, pieces_of(sum)).plus(owed(rules, view, power, done + 1, next))
      == seen(rules, view, pieces_of(start)).plus(owed(rules, view, power, done, part))
  }
}

proof fn part_added(
  rules: Rules,
  power: Power,
  done: Int,
  part: Standard,
  next: Standard,
  sum: Standard,
  start: Standard,
) {
  spec left = power.exponent - done

  require 0 <= done < power.exponent
  require has_raised(rules, sum, start, power.operator, left, pieces_of(part))
  require is_left_behind(rules, power.operator, next, ratio(left, done + 1), pieces_of(part))

  claim is_paid(rules, power, done, part, next, sum, start)

  prove every view: View {
    seen(rules, view, pieces_of(sum)).plus(owed(rules, view, power, done + 1, next))
      == seen(rules, view, pieces_of(start)).plus(owed(rules, view, power, done, part))
  } by {
    part_paid(rules, view, power, done, part, next, seen(rules, view, pieces_of(start)))
  }
}

proof fn nothing_owed(
  rules: Rules,
  power: Power,
  sum: Standard,
  all: Standard,
  start: Standard,
  done: Int,
  part: Standard,
) {
  require 0 <= done <= power.exponent, done == power.exponent or part.terms.size == 0
  require is_on_course(rules, power, sum, start, done, part),
    all.is_combination(start, whole(1), part)

  claim stands_for(rules, all, power_of(power.operator, power.exponent, sum))

  prove every view: View {
    seen(rules, view, pieces_of(all))
      == seen(rules, view, power_of(power.operator, power.exponent, sum))
  } by {
    prove owed(rules, view, power, done, part) == seen(rules, view, pieces_of(part)) by {
      if done == power.exponent {
        binomial.owed_at_the_ends(
          (i, j) => partly_moved(rules, view, power.operator, part, i, j),
          power.exponent,
        )
        prove view.behind(repeated(power.operator, 0)) == view
        look_is_view(rules, view, power.operator, pieces_of(part))
      } else {
        binomial.no_later_terms(
          (i, j) => partly_moved(rules, view, power.operator, part, i, j),
          power.exponent,
          done,
          power.exponent - done,
          0,
        )
      }
    }

    equivalence.seen_in_combination(rules, view, all, start, whole(1), part)
  }
}

// Shifting

proof fn shifted_further(
  rules: Rules,
  shifts: [Power],
  at: Int,
  variable: Operator,
  distance: Fraction,
  step: Fraction,
) {
  require 0 <= at < shifts.size

  spec shift = shifts[at]
  spec further = step.times(whole(shift.exponent))

  require shifts_by(rules, written_out(shifts[..at]), variable, distance),
    is_shift(rules, shift.operator, variable, step)

  claim shifts_by(rules, written_out(shifts[..at + 1]), variable, distance.plus(further))

  written_join(shifts[..at], [shift])
  passing.power_shifts(rules, shift.operator, shift.exponent, variable, step)
  passing.shifts_add(
    rules,
    written_out(shifts[..at]),
    written_out([shift]),
    variable,
    distance,
    further,
  )
}

// A word with each of the powers in its place.
spec fn all_inserted(powers: [Power], word: [Operator]) -> [Operator] {
  claim result.size == written_out(powers).size + word.size

  first = powers.first() else return word
  inserted(first.operator, first.exponent, all_inserted(powers[1..], word))
}

proof fn one_more_inserted(powers: [Power], at: Int, word: [Operator]) {
  require 0 <= at < powers.size
  claim all_inserted(powers[at..], word)
    == inserted(powers[at].operator, powers[at].exponent, all_inserted(powers[at + 1..], word))
  claim all_inserted(powers[at..], word).size <= written_out(powers).size + word.size
}

spec fn are_after(word: [Operator], variable: Operator) -> Bool {
  every operator in word { operator > variable }
}

// A shift's power goes to its place among the operators that come after its variable.
proof fn shift_inserted(
  rules: Rules,
  operator: Operator,
  count: Int,
  variable: Operator,
  word: [Operator],
) {
  require passes_all_but(rules, operator, variable), are_after(word, variable)
  claim are_alike(rules, repeated(operator, count) + word, inserted(operator, count, word))
  claim are_after(inserted(operator, count, word), variable)

  spec at = word.find_where(each => each >= operator) else word.size
  spec (earlier, rest, power) = (word[..at], word[at..], repeated(operator, count))
  spec nothing: [Operator] = []
  inserted_after(operator, count, earlier, rest)

  passing.words_commute(rules, power, earlier)
  gaps.alike_inside(rules, nothing, power + earlier, earlier + power, rest)
}

proof fn shifts_inserted(
  rules: Rules,
  shifts: [Power],
  variable: Operator,
  start: [Operator],
  rest: [Operator],
) {
  require every shift in shifts { passes_all_but(rules, shift.operator, variable) }
  require every operator in start { operator <= variable }, are_after(rest, variable)
  decreases shifts.size
  claim all_inserted(shifts, start + rest) == start + all_inserted(shifts, rest)
  claim are_alike(rules, written_out(shifts) + rest, all_inserted(shifts, rest))
  claim are_after(all_inserted(shifts, rest), variable)

  if shifts.first() is some(first) {
    spec (power, others) = (repeated(first.operator, first.exponent), written_out(shifts[1..]))
    spec merged = all_inserted(shifts[1..], rest)
    spec nothing: [Operator] = []
    shifts_inserted(rules, shifts[1..], variable, start, rest)
    inserted_after(first.operator, first.exponent, start, merged)
    shift_inserted(rules, first.operator, first.exponent, variable, merged)
    gaps.alike_inside(rules, power, others + rest, merged, nothing)
  }
}

// The operators of a monomial that come before a variable, and those that come after it.
spec fn before_variable(monomial: Monomial, variable: Operator) -> [Operator] {
  written_out(monomial.powers[..monomial.place(variable)])
}

spec fn after_variable(monomial: Monomial, variable: Operator) -> [Operator] {
  written_out(monomial.powers_after(variable))
}

proof fn cut_at_variable(monomial: Monomial, variable: Operator) {
  spec (earlier, later) = (before_variable(monomial, variable), after_variable(monomial, variable))
  claim monomial.word() == earlier + repeated(variable, monomial.exponent_of(variable)) + later
  claim every operator in earlier { operator < variable }, are_after(later, variable)

  spec (powers, place) = (monomial.powers, monomial.place(variable))
  written_from_powers(powers[..place], other => other < variable)
  written_from_powers(monomial.powers_after(variable), other => other > variable)
  if place < powers.size and powers[place].operator == variable {
    cut_at_power(monomial, place)
  } else {
    written_join(powers[..place], powers[place..])
  }
}

proof fn one_way_to_cut(
  monomial: Monomial,
  variable: Operator,
  earlier: [Operator],
  count: Int,
  later: [Operator],
) {
  spec word = monomial.word()

  require word == earlier + repeated(variable, count) + later
  require every operator in earlier { operator < variable }, are_after(later, variable)

  claim before_variable(monomial, variable) == earlier, after_variable(monomial, variable) == later

  spec (own_earlier, own_later) =
    (before_variable(monomial, variable), after_variable(monomial, variable))
  cut_at_variable(monomial, variable)
  prove every at in 0..word.size {
    (word[at] < variable) == (at < earlier.size)
      and (word[at] > variable) == (at >= word.size - later.size)
  }

  prove own_earlier.size == earlier.size
}

// The product coefficient*word*term, which is being added to `start`. The word shifts the variable
// by the distance, and `raised` is the word and the term merged.
spec data Shifted {
  word: List<Operator>,
  variable: Operator,
  distance: Fraction,
  coefficient: Fraction,
  term: Monomial,
  raised: Monomial,
  start: Standard,
}

// What a view sees of the term with the word in the middle of the variable's power.
spec fn Shifted.worth(self, rules: Rules, view: View, waiting: Int, arrived: Int) -> Fraction {
  @gap(view).worth(rules, repeated(@variable, arrived) + @word + repeated(@variable, waiting))
}

// The place of the variable's power in the term.
spec fn Shifted.gap(self, view: View) -> Gap {
  Gap {
    before: view.before + before_variable(@term, @variable),
    after: after_variable(@term, @variable),
    target: view.target,
  }
}

// Whether the word passes all of the term but the variable's power freely, and so gives `raised`.
spec fn Shifted.is_ready(self, rules: Rules) -> Bool {
  earlier = before_variable(@term, @variable)
  power = repeated(@variable, @term.exponent_of(@variable))
  before_variable(@raised, @variable) == earlier
    and @raised.word() == earlier + power + after_variable(@raised, @variable)
    and are_alike(rules, @word + earlier, earlier + @word)
    and are_alike(
      rules,
      @word + after_variable(@term, @variable),
      after_variable(@raised, @variable),
    )
}

proof fn raised_is_ready(rules: Rules, shifted: Shifted, shifts: [Power]) {
  spec (variable, term) = (shifted.variable, shifted.term)

  require shifted.word == written_out(shifts),
    shifted.raised.word() == all_inserted(shifts, term.word())
  require every shift in shifts { passes_all_but(rules, shift.operator, variable) }

  claim shifted.is_ready(rules)

  spec (earlier, later) = (before_variable(term, variable), after_variable(term, variable))
  spec count = term.exponent_of(variable)
  cut_at_variable(term, variable)
  shifts_inserted(rules, shifts, variable, earlier + repeated(variable, count), later)
  one_way_to_cut(shifted.raised, variable, earlier, count, all_inserted(shifts, later))
  written_from_powers(shifts, operator => passes_all_but(rules, operator, variable))
  passing.words_commute(rules, shifted.word, earlier)
}

spec fn Shifted.first_terms(self, rules: Rules, view: View, count: Int) -> Fraction {
  first_terms((i, j) => @worth(rules, view, i, j), @distance, @term.exponent_of(@variable), count)
}

// Whether `sum` has gained the first terms of the product.
spec fn has_expanded(rules: Rules, shifted: Shifted, sum: Standard, count: Int) -> Bool {
  opaque
  every view: View {
    seen(rules, view, pieces_of(sum)) == seen(rules, view, pieces_of(shifted.start))
      .plus(shifted.coefficient.times(shifted.first_terms(rules, view, count)))
  }
}

proof fn first_expanded(rules: Rules, shifted: Shifted, sum: Standard) {
  require shifted.is_ready(rules),
    sum.is_one_term_more(shifted.start, shifted.coefficient, shifted.raised)
  claim has_expanded(rules, shifted, sum, 1)

  expanded_one_more(rules, shifted, sum, shifted.start, 0, shifted.raised)
}

proof fn expanded_one_more(
  rules: Rules,
  shifted: Shifted,
  sum: Standard,
  was: Standard,
  lost: Int,
  lowered: Monomial,
) {
  spec (distance, coefficient, start) = (shifted.distance, shifted.coefficient, shifted.start)
  spec (variable, exponent) = (shifted.variable, shifted.term.exponent_of(shifted.variable))
  spec (earlier, later) =
    (before_variable(shifted.raised, variable), after_variable(shifted.raised, variable))
  spec (power, weight) =
    (repeated(variable, exponent - lost), coefficient_in(distance, exponent, lost))

  require lost >= 0, shifted.is_ready(rules), lowered.word() == earlier + power + later
  require has_expanded(rules, shifted, was, lost)
  require sum.is_one_term_more(was, coefficient.times(weight), lowered)

  claim has_expanded(rules, shifted, sum, lost + 1)

  prove every view: View {
    seen(rules, view, pieces_of(sum)) == seen(rules, view, pieces_of(start))
      .plus(coefficient.times(shifted.first_terms(rules, view, lost + 1)))
  } by {
    spec (so_far, worth) =
      (shifted.first_terms(rules, view, lost), shifted.worth(rules, view, 0, exponent - lost))
    prove worth == share(rules, view.before + lowered.word(), view.target) by {
      spec gap = Gap { before: view.before + earlier + power, after: [], target: view.target }
      spec own = after_variable(shifted.term, variable)
      gaps.alike_in_gap(rules, gap, shifted.word + own, later)
    }

    prove shifted.first_terms(rules, view, lost + 1) == so_far.plus(weight.times(worth))

    equivalence.seen_with_term(rules, view, sum, was, coefficient.times(weight), lowered)
    times_distributes(coefficient, so_far, weight.times(worth))
    times_associates(coefficient, weight, worth)
    plus_associates(
      seen(rules, view, pieces_of(start)),
      coefficient.times(so_far),
      coefficient.times(weight).times(worth),
    )
  }
}

proof fn one_variable_passed(rules: Rules, view: View, shifted: Shifted, i: Int, j: Int) {
  spec distance = shifted.distance

  require shifts_by(rules, shifted.word, shifted.variable, distance), i >= 0, j >= 0

  claim shifted.worth(rules, view, i + 1, j)
    == shifted.worth(rules, view, i, j + 1).plus(distance.times(shifted.worth(rules, view, i, j)))

  spec (word, variable, gap) = (shifted.word, shifted.variable, shifted.gap(view))
  spec (left, right) = (repeated(variable, j), repeated(variable, i))
  passing.shift_in_gap(rules, gap.inside(left, right), word, variable, distance)
}

proof fn all_expanded(rules: Rules, shifted: Shifted, sum: Standard, count: Int) {
  spec (distance, coefficient, start) = (shifted.distance, shifted.coefficient, shifted.start)
  spec (word, variable, term) = (shifted.word, shifted.variable, shifted.term)
  spec exponent = term.exponent_of(variable)

  require shifted.is_ready(rules), shifts_by(rules, word, variable, distance)
  require count == if distance == whole(0) { 1 } else { exponent + 1 }
  require has_expanded(rules, shifted, sum, count)

  claim has_gained(rules, sum, start, coefficient, word + term.word())

  spec (earlier, later) = (before_variable(term, variable), after_variable(term, variable))
  spec power = repeated(variable, exponent)
  cut_at_variable(term, variable)
  prove every view: View {
    seen(rules, view, pieces_of(sum)) == seen(rules, view, pieces_of(start))
      .plus(seen(rules, view, single(coefficient, word + term.word())))
  } by {
    prove shifted.worth(rules, view, exponent, 0) == shifted.first_terms(rules, view, count) by {
      prove every i in 0..exponent {
        every j in 0..exponent {
          shifted.worth(rules, view, i + 1, j) == shifted.worth(rules, view, i, j + 1)
            .plus(distance.times(shifted.worth(rules, view, i, j)))
        }
      } by {
        one_variable_passed(rules, view, shifted, i, j)
      }

      binomial.theorem((i, j) => shifted.worth(rules, view, i, j), distance, exponent, count)
    }

    prove shifted.worth(rules, view, exponent, 0)
        == share(rules, view.before + (word + term.word()), view.target) by {
      spec gap = Gap { before: view.before, after: power + later, target: view.target }
      gaps.alike_in_gap(rules, gap, word + earlier, earlier + word)
    }

    equivalence.seen_in_single(rules, view, coefficient, word + term.word())
  }
}

// Terms in any order, written out.
spec fn pieces_in(terms: [MapEntry<Monomial, Rational>]) -> [Piece] {
  terms.map(entry => Piece { coefficient: entry.value.value(), word: entry.key.word() })
}

proof fn any_order_of_terms(
  rules: Rules,
  word: [Operator],
  sum: Standard,
  terms: [MapEntry<Monomial, Rational>],
) {
  require is_permutation(terms, sum.terms.entry_list())
  claim is_equivalent(
    rules,
    surrounded(word, pieces_in(terms), []),
    surrounded(word, pieces_of(sum), []),
  )
  claim every piece in pieces_in(terms) { piece.word.size <= degree_of(sum) }

  prove pieces_of(sum) == pieces_in(sum.terms.entry_list())

  prove every view: View {
    seen(rules, view, pieces_in(terms)) == seen(rules, view, pieces_of(sum))
  } by {
    equivalence.seen_is_total(rules, view, pieces_in(terms))
    pieces.total_in_any_order(
      pieces_in(terms),
      pieces_of(sum),
      each => share(rules, view.before + each, view.target),
    )
  }

  equivalence.equivalent_behind(rules, word, pieces_in(terms), pieces_of(sum))
}
