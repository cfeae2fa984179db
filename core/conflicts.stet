// Checks that the order of swaps never matters.
//
// Two swaps only compete for an operator in a product c*b*a whose three operators are in reverse
// order. By Bergman's diamond lemma, if every swap makes terms simpler, and each such product comes
// out the same from either of its two first swaps, then every expression has one standard form.

import ./multiplier { Multiplier, Standard }
import ./product { Operator }
import ./rules { Rules }

// Three operators that reorder in two ways. `product` is as in "z*y*x", and the other two are what
// it becomes when its left pair, or its right pair, is swapped first.
pub data Conflict { product: Text, left_first: Text, right_first: Text }

pub Conflict is Shown {
  fn text(self) -> Text {
    "the rules conflict: {@product} becomes {@left_first} if its left pair is swapped first, and {@right_first} if its right pair is"
  }
}

pub fn find(rules: Rules) -> Conflict? {
  // Three operators whose swaps leave only factors collect the same three factors either way, so
  // this only tries those that have some other rule among them.
  var tried = Set<List<Operator>>()
  for pair, rule in rules.by_pair {
    if rule.factor() is not none { continue }

    for third in 0..rules.names.size {
      if third == pair.later or third == pair.earlier { continue }
      triple = [pair.earlier, pair.later, Operator(third)].sorted()
      if tried.has(triple) { continue }
      if conflict_among(rules, triple[2], triple[1], triple[0]) is some(conflict) {
        return conflict
      }

      tried.add(triple)
    }
  }

  none
}

fn conflict_among(rules: Rules, last: Operator, middle: Operator, first: Operator) -> Conflict? {
  (c, b, a) = (Standard.of(last), Standard.of(middle), Standard.of(first))
  var multiplier = Multiplier.new(rules)
  (left_first, right_first) = {
    (
      multiplier.multiply(multiplier.multiply(c, b), a),
      multiplier.multiply(c, multiplier.multiply(b, a)),
    )
  } catch _ {
    panic("no exponent here is above 3")
  }

  if left_first == right_first { return none }
  Conflict {
    product: "{rules.names[last]}*{rules.names[middle]}*{rules.names[first]}",
    left_first: rules.spell(left_first),
    right_first: rules.spell(right_first),
  }
}
