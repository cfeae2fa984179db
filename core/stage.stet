// Cuts a monomial into stages, which the multiplier puts on the left of a sum one after another.

import ./formula { Formulas, shifted_by }
import ./monomial { Monomial, Power, written_out }
import ./product { Operator }

// One power, or all the powers that shift one variable. Those go on together because their
// distances may cancel: if T undoes S, S*T*x^n has one term, but T*x^n has n + 1.
pub type Stage = List<Power>

// Returns the stages in the order in which they go on, which is from the monomial's end.
pub fn stages_of(formulas: Formulas, monomial: Monomial) -> List<Stage> {
  var stages = List<Stage>()
  for power in monomial.powers {
    // A shift commutes with all that's between it and an earlier shift of its variable.
    if shifted_by(formulas, power.operator) is some(variable)
        and stages.find_where(stage => shifted_by(formulas, stage[0].operator) == variable)
          is some(at) {
      stages[at].push(power)
    } else {
      stages.push([power])
    }
  }

  stages.reverse()
  stages
}

// The stages' product, written out. The one that goes on last is on the left.
pub spec fn word_of(stages: [Stage]) -> [Operator] {
  last = stages.last() else return []
  written_out(last) + word_of(stages[..stages.size - 1])
}
