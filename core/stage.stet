// Cuts a monomial into stages, which the multiplier puts on the left of a sum one after another.

import ./formula { Formulas, all_fit, is_passed_freely, passes_all_but, shifted_by }
import ./monomial { Monomial, Power, written_join, written_out }
import ./product { Operator }
import ./rules { Rules }
import ./spec/gaps { are_alike }
import ./spec/passing
import ./spec/pieces
import ./spec/square_free { can_all_stand, is_reduced }

part proofs/stage

// One power, or all the powers that shift one variable. Those go on together because their
// distances may cancel: if T undoes S, S*T*x^n has one term, but T*x^n has n + 1.
pub type Stage = List<Power>

// The stages' product, written out. The one that goes on last is on the left.
pub spec fn word_of(stages: [Stage]) -> [Operator] {
  last = stages.last() else return []
  written_out(last) + word_of(stages[..stages.size - 1])
}

// Whether the stages have as many operators as the monomial, the same product, and no new square.
pub spec fn are_stages_of(rules: Rules, stages: [Stage], monomial: Monomial) -> Bool {
  word_of(stages).size == monomial.word().size
    and are_alike(rules, word_of(stages), monomial.word())
    and (not is_reduced(rules, monomial) or have_no_square(rules, stages))
}

pub spec fn have_no_square(rules: Rules, stages: [Stage]) -> Bool {
  every stage in stages { can_all_stand(rules, stage) }
}

// Returns the stages in the order in which they go on, which is from the monomial's end, except
// that vanishing operators go on before all the rest.
pub fn stages_of(rules: Rules, formulas: Formulas, monomial: Monomial) -> List<Stage> {
  spec does_fit = all_fit(rules, formulas)
  claim if does_fit { are_stages_of(rules, result, monomial) }

  var stages = List<Stage>(), vanishing = List<Stage>()
  spec var kept: [Power] = []
  for done, power in monomial.powers {
    invariant are_rising(stages)
      and (done == monomial.powers.size or are_before(stages, monomial.powers[done].operator))
    invariant if is_reduced(rules, monomial) {
      have_no_square(rules, stages) and have_no_square(rules, vanishing)
    }

    // `kept` is the powers so far that don't vanish. The others can be moved to their right.
    invariant if does_fit {
      have_product(rules, stages, kept)
        and are_set_aside(rules, kept, vanishing, monomial.powers[..done])
        and (done == monomial.powers.size
          or are_passed_by(rules, vanishing, monomial.powers[done].operator))
    }

    if formulas.get(power.operator) is some(:vanishing) {
      proof if does_fit {
        one_more_set_aside(rules, kept, vanishing, monomial.powers[..done], power)
      }

      vanishing.push([power])
      continue
    }

    // A shift commutes with all that's between it and an earlier shift of its variable.
    if shifted_by(formulas, power.operator) is some(variable)
        and stages.find_where(stage => shifted_by(formulas, stage[0].operator) == variable)
          is some(at) {
      spec was = stages
      stages[at].push(power)
      proof if does_fit { stage_joined(rules, stages, was, kept, power, variable, at) }
    } else {
      proof if does_fit { stage_added(rules, stages, kept, power) }
      stages.push([power])
    }

    proof if does_fit {
      one_more_kept(rules, kept, vanishing, monomial.powers[..done], power)
    }

    spec kept = kept + [power]
  }

  proof if does_fit { rejoined(rules, stages, kept, vanishing, monomial.powers) }
  stages.append(vanishing)
  proof word_of_reversed(stages)
  stages.reverse()
  stages
}
