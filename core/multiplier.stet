// Multiplies sums that are in standard form, and gives a sum in standard form.
//
// It cuts each term of the left side into stages, and puts those on the right side one after
// another. Terms that end in the same stages share that work. A stage goes on by its formula if it
// has one, and otherwise by the swapper's swaps.

import ./arithmetic { Arithmetic }
import ./formula { Formulas, all_fit, by_binomial, by_shifting, work_of_binomial }
import ./monomial {
  ExponentTooLarge, Power, Standard, operator_alone, piece_of_term, pieces_of, written_one,
  written_out,
}
import ./product { Operator }
import ./rational { Rational }
import ./rules { Rules }
import ./side { Side, quicker_side }
import ./stage { Stage, are_stages_of, first_stages_are_shorter, stages_of, word_of }
import ./swapper { Swapper }
import ./spec/equivalence {
  View, degree_of, is_equivalent, is_too_long, multiplied_out, power_of, seen, single, stands_for,
  surrounded,
}
import ./spec/fraction { whole }
import ./spec/gaps
import ./spec/pieces { Piece, degree }
import ./spec/reordering { share }
import ./spec/square_free { are_reduced, can_all_stand }

part proofs/multiplier

pub type Multiplier {
  pub readonly rules: read Rules,
  pub readonly formulas: read Formulas,
  swapper: Swapper,
}
  claim identical(@swapper.rules, @rules)
  claim every method {
    identical(@rules, old @rules) and identical(@formulas, old @formulas)
  }

pub fn Multiplier.new(rules: Rules, formulas: Formulas) -> Multiplier {
  Multiplier { rules, formulas, swapper: Swapper.new(rules) }
}

const no_formulas = Formulas()

// This one only ever applies the rules, so it can be used on rules that may still turn out to
// conflict.
pub fn Multiplier.without_formulas(rules: Rules) -> Multiplier {
  claim identical(result.rules, rules) and all_fit(rules, result.formulas)

  Multiplier.new(rules, no_formulas)
}

pub Multiplier is Arithmetic {
  fn times(edit self, left: Standard, right: Standard) -> Standard fails ExponentTooLarge {
    @multiply(left, right)
  }

  fn side_for(self, base: Standard, exponent: Size) -> Side { quicker_side(@rules, base, exponent) }
}

// The right-hand sum after some of a monomial's stages have been put on it, and the latest of
// those.
data Partial { stage: Stage, product: Standard }

pub fn Multiplier.multiply(edit self, left: Standard, right: Standard) -> Standard {
  // No proof follows the sums that `parse` and `pow` hand in, so this is checked.
  require @rules.are_reduced(left), @rules.are_reduced(right)
  spec does_fit = all_fit(old @rules, old @formulas)

  // The result is what multiplying out, and then rewriting one pair at a time, would give.
  claim if succeeds and does_fit {
    stands_for(@rules, result, multiplied_out(pieces_of(left), pieces_of(right)))
      and are_reduced(@rules, result)
  }

  // It's only refused if some term would have more operators than an exponent can count.
  claim if fails and does_fit { is_too_long(degree_of(left) + degree_of(right)) }
  claim terminates

  // A monomial's stages go on from its end. Sorting by the ends brings together the monomials that
  // can share that work: x*D^3 and x^2*D^3 both need D^3*right, which is one more D than D^2*right.
  var terms = left.terms.map(
    (monomial, coefficient) => (stages_of(@rules, @formulas, monomial), copy coefficient)
  )
  spec unsorted = terms
  terms.sort_with((a, b) => a.0 < b.0)
  proof if does_fit {
    sorting_changes_nothing(@rules, left, unsorted, terms, right)
    sorted_stages_can_stand(@rules, left, unsorted, terms)
  }

  var total = Standard.zero(), partials = List<Partial>()
  proof nothing_multiplied(@rules, total, pieces_in(terms), right)
  for at, (stages, coefficient) in terms {
    invariant identical(@rules, old @rules) and identical(@formulas, old @formulas)
    invariant if does_fit {
      are_right(@rules, partials, right)
        and are_reduced(@rules, total)
        and stands_for(@rules, total, multiplied_out(pieces_in(terms)[..at], pieces_of(right)))
    }

    for depth, stage in stages {
      invariant identical(@rules, old @rules) and identical(@formulas, old @formulas)
      invariant if does_fit {
        are_right(@rules, partials, right)
          and depth <= partials.size
          and every done in 0..depth { partials[done].stage == stages[done] }
      }

      proof if does_fit {
        partial_is_shorter(@rules, partials, terms, at, depth, right)
      }

      @extend_partials(edit partials, depth, stage, right)
    }

    spec start = total
    if stages.is_empty() {
      total.add_multiple(coefficient, right)
    } else {
      total.add_multiple(coefficient, partials[stages.size - 1].product)
    }

    proof if does_fit {
      term_multiplied(@rules, total, start, terms, at, partials, right)
    }
  }

  total
}

// What the product of two operators comes to. It has just one standard form, even if the rules
// conflict.
pub fn Multiplier.pair(edit self, left: Operator, right: Operator) -> Standard {
  spec written = multiplied_out(single(whole(1), [left]), single(whole(1), [right]))
  claim stands_for(@rules, result, written) and are_reduced(@rules, result)

  // One operator has no stages to share, and `multiply` would spend most of its time on those.
  sum = operator_alone(right)
  prove power_of(left, 1, sum) == written
  @swapper.power_times(left, 1, sum) catch _ { panic("no exponent here is above 2") }
}

// Multiplies sums that have only a few operators in each term, and so can't fail.
pub fn Multiplier.multiply_short(edit self, left: Standard, right: Standard) -> Standard {
  claim if all_fit(@rules, @formulas) {
    stands_for(@rules, result, multiplied_out(pieces_of(left), pieces_of(right)))
      and are_reduced(@rules, result)
  }

  @multiply(left, right) catch _ { panic("a few operators make no high exponent") }
}

// Makes `partials[depth]` the product of `stage` and the partial before it, reusing what's there if
// that saves work.
fn Multiplier.extend_partials(
  edit self,
  edit partials: List<Partial>,
  depth: Size,
  stage: Stage,
  right: Standard,
) {
  spec were_right = all_fit(old @rules, old @formulas)
    and can_all_stand(old @rules, stage)
    and depth <= (old partials).size
    and are_right(old @rules, old partials, right)
  claim if succeeds and were_right {
    are_right(@rules, partials, right)
      and depth < partials.size
      and partials[depth].stage == stage
      and every done in 0..depth { partials[done].stage == (old partials)[done].stage }
  }

  claim if fails and were_right {
    is_too_long(written_out(stage).size + degree_of(source_of(old partials, depth, right)))
  }

  if partials.get(depth) is some(last) and last.stage == stage { return }

  proof if were_right and depth < partials.size {
    degree_of_partial(@rules, partials[depth], source_of(partials, depth, right))
  }

  source = if depth > 0 { partials[depth - 1].product } else { right }
  product = if partials.get(depth) is some(lower)
      and @shortcut(lower, stage, source) is some(more) {
    further = @put_on([more], lower.product)
    proof if were_right { shortcut_taken(@rules, lower, more, stage, source, further) }
    further
  } else {
    @put_on(stage, source)
  }

  proof if were_right {
    partial_extended(@rules, partials, depth, Partial { stage, product }, right)
  }

  partials.truncate(depth)
  partials.push(Partial { stage, product })
}

// Returns the power that turns another partial of the same source into stage*source, if there is
// one and it's less work. The terms are sorted, so a partial for the same operator is lower.
fn Multiplier.shortcut(self, lower: Partial, stage: Stage, source: Standard) -> Power? {
  claim if result is some(more) {
    written_out(stage) == written_out([more]) + written_out(lower.stage)
      and more.operator == stage[0].operator
      and more.exponent <= stage[0].exponent
  }

  [had] = lower.stage else return none
  [wanted] = stage else return none
  if had.operator != wanted.operator { return none }

  more = Power { operator: wanted.operator, exponent: wanted.exponent - had.exponent }
  is_less_work = match @formulas.get(wanted.operator) {
    none => true
    some(:shift(_, _) | :vanishing) => false
    some(:binomial(leftovers)) => {
      from_lower = work_of_binomial(leftovers, more.exponent, lower.product)
      from_lower < work_of_binomial(leftovers, wanted.exponent, source)
    }
  }

  if is_less_work { more } else { none }
}

// Returns stage*sum.
fn Multiplier.put_on(edit self, stage: [Power], sum: Standard) -> Standard {
  claim if succeeds
      and all_fit(@rules, @formulas)
      and can_all_stand(@rules, stage)
      and are_reduced(@rules, sum) {
    stands_for(@rules, result, stage_on(stage, sum)) and are_reduced(@rules, result)
  }

  claim if fails { is_too_long(written_out(stage).size + degree_of(sum)) }

  first = stage[0]
  proof written_one(first)

  // A formula takes longer to set up than a power takes to slide.
  if stage.size == 1
      and (@formulas.get(first.operator) is none | some(:vanishing)
        or sum.terms.all((monomial, _) => @swapper.can_slide(first.operator, monomial))) {
    return @swapper.power_times(first.operator, first.exponent, sum)
  }

  match @formulas.get(first.operator) {
    some(:shift(variable, _)) => by_shifting(@rules, @formulas, variable, stage, sum)
    some(:binomial(leftovers)) if stage.size == 1 =>
      by_binomial(@rules, leftovers, first.operator, first.exponent, sum)
    else => panic("only shifts share a stage")
  }
}
