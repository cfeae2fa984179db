// How operators pass each other under derivative and shift rules, for claims. Each fact holds
// anywhere in a product, so it rests on the rules being consistent.

import ../product { Operator }
import ../rule { Leftover }
import ../rules { Pair, Rules }
import ./diamond { Swap, is_consistent }
import ./fraction { Fraction, plus_associates, sum_of_wholes, times_distributes, whole }
import ./gaps { Gap, alike_in_turn, alike_inside, are_alike, worth_inside }
import ./pieces { Letters, collected, repeated, total }
import ./reordering { replacement, total_is_share }

part proofs/passing

// Whether later*earlier = earlier*later + number + of_earlier*earlier + of_later*later.
pub spec fn leaves(
  rules: Rules,
  later: Operator,
  earlier: Operator,
  number: Fraction,
  of_earlier: Fraction,
  of_later: Fraction,
) -> Bool {
  opaque
  every gap: Gap {
    gap.worth(rules, [later, earlier])
      == gap.worth(rules, [earlier, later])
        .plus(number.times(gap.worth(rules, [])))
        .plus(of_earlier.times(gap.worth(rules, [earlier])))
        .plus(of_later.times(gap.worth(rules, [later])))
  }
}

pub spec fn commute(rules: Rules, later: Operator, earlier: Operator) -> Bool {
  leaves(rules, later, earlier, whole(0), whole(0), whole(0))
}

// Whether word*variable = (variable + distance)*word.
pub spec fn shifts_by(
  rules: Rules,
  word: [Operator],
  variable: Operator,
  distance: Fraction,
) -> Bool {
  opaque
  every gap: Gap {
    gap.worth(rules, word + [variable])
      == gap.worth(rules, [variable] + word).plus(distance.times(gap.worth(rules, word)))
  }
}
