// One swapping rule, which can only exist if it makes terms simpler.

import ./product { Operator }
import ./rational { Rational }
import ./sum { Sum }
import ./word { Word }

// Says that later*earlier, which is out of order, equals the replacement.
pub type Rule {
  pub readonly later: Operator,
  pub readonly earlier: Operator,
  pub readonly replacement: Sum<Word>,
}
  claim @earlier < @later
  claim every word, _ in @replacement.terms { is_simpler(word.operators, @later, @earlier) }

// Whether a product is shorter than later*earlier, or as long and before it in dictionary order.
pub spec fn is_simpler(operators: [Operator], later: Operator, earlier: Operator) -> Bool {
  operators.size < 2
    or (operators.size == 2
      and (operators[0] < later or (operators[0] == later and operators[1] < earlier)))
}

// Returns none if some term of the replacement isn't simpler than the pair.
pub fn Rule.new(later: Operator, earlier: Operator, replacement: Sum<Word>) -> Rule? {
  require earlier < later
  claim (result is not none)
    == every word, _ in replacement.terms { is_simpler(word.operators, later, earlier) }
  claim if result is some(rule) {
    rule.later == later and rule.earlier == earlier and identical(rule.replacement, replacement)
  }

  for word, _ in replacement.terms {
    match word.operators {
      [] | [_] => {}
      [first, second] if (first, second) < (later, earlier) => {}
      else => return none
    }
  }

  Rule { later, earlier, replacement }
}

// Returns q if the rule is later*earlier = q*earlier*later, with nothing else left behind.
pub fn Rule.factor(self) -> Rational? {
  if @replacement.terms.size != 1 { return none }
  try @replacement.terms.get(Word { operators: [@earlier, @later] })
}

// A product's place in the list of all products of `count` operators, from the simplest up.
pub spec fn rank(operators: [Operator], count: Size) -> Int {
  claim result >= 0

  last = operators.last() else return 0
  rank(operators[..operators.size - 1], count) * count + last + 1
}

// Swapping can't go on forever. Wherever in a product a rule is used, each term that it leaves has
// a lower rank, and no rank is below 0.
pub proof fn swapping_lowers_rank(
  rule: Rule,
  word: Word,
  before: [Operator],
  after: [Operator],
  count: Size,
) {
  require rule.replacement.terms.has(word)
  require rule.later < count, every operator in word.operators { operator < count }
  claim rank(before + word.operators + after, count)
    < rank(before + [rule.later, rule.earlier] + after, count)

  spec start = rank(before, count)
  spec pair = before + [rule.later, rule.earlier]
  prove rank(pair, count) == (start * count + rule.later + 1) * count + rule.earlier + 1
  prove is_simpler(word.operators, rule.later, rule.earlier)
  if word.operators.size >= 1 { rank_of_one_more(before, word.operators[0], count) }
  if word.operators.size == 2 {
    rank_of_one_more(before + [word.operators[0]], word.operators[1], count)
    prove before + word.operators == before + [word.operators[0]] + [word.operators[1]]
  }

  // The order is settled by the end of the swap, and what follows can't change it.
  prove rank(before + word.operators, count) < rank(pair, count) by { cases word.operators.size }
  same_ending_keeps_order(before + word.operators, pair, after, count)
}

proof fn rank_of_one_more(operators: [Operator], last: Operator, count: Size) {
  claim rank(operators + [last], count) == rank(operators, count) * count + last + 1
}

proof fn same_ending_keeps_order(a: [Operator], b: [Operator], ending: [Operator], count: Size) {
  require count > 0, rank(a, count) < rank(b, count)
  claim rank(a + ending, count) < rank(b + ending, count)

  if ending.last() is some(last) {
    spec rest = ending[..ending.size - 1]
    same_ending_keeps_order(a, b, rest, count)
  }
}
