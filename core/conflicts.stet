// Checks that it never matters which swap or square is rewritten first.
//
// Two rules only compete for an operator in a product c*b*a where both pairs can be rewritten. Each
// of those is out of order, or a square that has a rule. By Bergman's diamond lemma, if every rule
// makes terms simpler, and each such product comes out the same whichever pair is rewritten first,
// then every expression has one standard form.

import ./monomial { Standard, operator_alone, pieces_of }
import ./multiplier { Multiplier }
import ./notation
import ./product { Operator }
import ./rules { Pair, Rules }
import ./spec/diamond { all_resolve, diamond_lemma, is_consistent, overlap, resolves }
import ./spec/equivalence { View, multiplied_out, seen, single, stands_for }
import ./spec/fraction { whole }
import ./spec/pieces { Letters, Piece, collected, total }
import ./spec/rank { rank }
import ./spec/reordering {
  can_rewrite, is_standard, last_cut, last_swap, reordered, replacement, share, share_within,
  total_is_share,
}
import ./spec/sliding { factor_of, leaves_only_factor, swap_leaves_factor }
import ./spec/square_free { are_reduced }

part proofs/conflicts

// Three operators that reorder in two ways. `product` is as in "z*y*x" or "y*y*x", and the other
// two are what it becomes when its left pair, or its right pair, is rewritten first.
pub data Conflict { product: Text, left_first: Text, right_first: Text }

pub Conflict is Shown {
  fn text(self) -> Text {
    "the rules conflict: {@product} becomes {@left_first} if its left pair is swapped first, and {@right_first} if its right pair is"
  }
}

pub fn find(rules: Rules) -> Conflict? {
  claim (result is none) == is_consistent(rules)
  claim terminates

  proof diamond_lemma(rules)

  // Three operators whose swaps leave only factors collect the same three factors either way, so
  // this only tries those that have some other rule among them.
  var tried = Set<List<Operator>>()
  for pair, rule in rules.by_pair {
    invariant have_resolved(rules, tried)
    invariant every done, _ in rules.by_pair {
      _rest.has(done) or is_cleared(rules, done, rules.names.size)
    }

    prove rule.pieces() == replacement(rules, pair.later, pair.earlier) by {
      unfold replacement(rules, pair.later, pair.earlier)
    }

    if rule.factor() is not none { continue }

    for third in 0..rules.names.size {
      invariant have_resolved(rules, tried) and is_cleared(rules, pair, third)

      // An operator can only come twice if it has a square rule, which has its own turn.
      if pair.earlier < pair.later and (third == pair.later or third == pair.earlier) { continue }
      triple = [pair.earlier, pair.later, Operator(third)].sorted()
      proof sorted_triple(rules, pair, third, triple)
      if tried.has(triple) { continue }
      if conflict_among(rules, triple[2], triple[1], triple[0]) is some(conflict) {
        return conflict
      }

      tried.add(triple)
    }
  }

  proof the_rest_resolve(rules)
  none
}

fn conflict_among(rules: Rules, last: Operator, middle: Operator, first: Operator) -> Conflict? {
  claim (result is none) == resolves(rules, last, middle, first)

  var multiplier = Multiplier.without_formulas(rules)
  (left_pair, right_pair) = (multiplier.pair(last, middle), multiplier.pair(middle, first))
  left_first = multiplier.multiply_short(left_pair, operator_alone(first))
  right_first = multiplier.multiply_short(operator_alone(last), right_pair)
  proof left_pair_first(rules, last, middle, first, left_pair, left_first)
  proof right_pair_first(rules, last, middle, first, right_pair, right_first)
  proof monomial.equal_when_collected(left_first, right_first)
  if left_first == right_first { return none }
  Conflict {
    product: "{rules.names[last]}*{rules.names[middle]}*{rules.names[first]}",
    left_first: notation.spell(left_first, rules.names),
    right_first: notation.spell(right_first, rules.names),
  }
}
