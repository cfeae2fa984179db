// What a word comes to anywhere in a product, for claims.

import ../product { Operator }
import ../rules { Rules }
import ./fraction { Fraction }
import ./reordering { share }

part proofs/gaps

// A place in a product, and a coefficient of its standard form to read.
pub spec data Gap { before: List<Operator>, after: List<Operator>, target: List<Operator> }

// What's read when a word fills the gap.
pub spec fn Gap.worth(self, rules: Rules, word: [Operator]) -> Fraction {
  share(rules, @before + word + @after, @target)
}

// The gap that's left once some of it has been filled on each side.
pub spec fn Gap.inside(self, left: [Operator], right: [Operator]) -> Gap {
  Gap { before: @before + left, after: right + @after, target: @target }
}

// Whether either word can stand for the other.
pub spec fn are_alike(rules: Rules, a: [Operator], b: [Operator]) -> Bool {
  opaque
  every gap: Gap { gap.worth(rules, a) == gap.worth(rules, b) }
}
