// The operators' names, and the rule for each pair or square that has one. Each rule makes terms
// simpler, but together they may still conflict.

import ./monomial { Monomial }
import ./product { Operator }
import ./rational { Rational }
import ./rule { Rule }
import ./sum { Sum }
import ./spec/fraction { whole }
import ./spec/pieces { Piece }
import ./spec/square_free { are_reduced, is_reduced }
import ./spec/substitution { Substitution, still_commute }

part proofs/rules

// A pair that commutes has no entry, whether or not the user wrote its rule. A square's rule is
// under the pair that has its operator twice.
pub type Rules {
  pub readonly names: List<Text>,
  pub readonly by_pair: Map<Pair, Rule>,
  has_any_square: Bool,
} where every _, rule in by_pair { rule.is_among(names.size) }
  // A rule is only simpler than its own pair, so it mustn't be used for another.
  claim every pair, rule in @by_pair { rule.later == pair.later and rule.earlier == pair.earlier }
  claim every _, rule in @by_pair { not rule.only_commutes() }
  claim @has_any_square == any pair, _ in @by_pair { pair.later == pair.earlier }

pub data Pair { later: Operator, earlier: Operator }

// Leaves out the rules that only say that a pair commutes.
pub fn Rules.of(take names: List<Text>, take by_pair: Map<Pair, Rule>) -> Rules {
  require every pair, rule in by_pair { rule.later == pair.later and rule.earlier == pair.earlier }
  claim result.names == old names, result.says_as(old by_pair)

  by_pair.retain((_, rule) => not rule.commutes())
  has_any_square = by_pair.any((pair, _) => pair.later == pair.earlier)
  Rules { names, by_pair, has_any_square }
}

// Whether these are the given rules, but for some that only say that a pair commutes.
pub spec fn Rules.says_as(self, given: Map<Pair, Rule>) -> Bool {
  every pair: Pair {
    identical(@by_pair.get(pair), given.get(pair))
      or (not @by_pair.has(pair)
        and given.get(pair) is some(rule)
        and pair.earlier < pair.later
        and rule.pieces() == [Piece { coefficient: whole(1), word: [pair.earlier, pair.later] }])
  }
}

// The other operators' rules, with a number in place of this one. Its own rules are left out,
// whether or not the number obeys them.
pub fn Rules.with_number(self, operator: Operator, number: Rational) -> Rules {
  spec substitution = Substitution { operator, number: number.value() }
  claim substitution.turns_rules(self, result)

  var by_pair = Map<Pair, Rule>()
  for pair, rule in @by_pair {
    invariant every each: Pair {
      substitution.is_in(each)
        or is_turned(
          substitution,
          if _rest.has(each) { none } else { @by_pair.get(each) },
          by_pair.get(substitution.moved(each)),
        )
    }

    if pair.later == operator or pair.earlier == operator { continue }

    kept = rule.with_number(operator, number)
    by_pair[Pair { later: kept.later, earlier: kept.earlier }] = kept
  }

  spec all_kept = by_pair
  smaller = Rules.of(@names[..operator] + @names[operator + 1..], by_pair)
  proof all_turned(substitution, self, all_kept, smaller)
  smaller
}

// Returns none if the pair commutes, or is a square that has no rule.
pub fn Rules.get(self, later: Operator, earlier: Operator) -> read Rule? {
  @by_pair.get(Pair { later, earlier })
}

pub fn Rules.has_square(self, operator: Operator) -> Bool {
  claim result == @by_pair.has(Pair { later: operator, earlier: operator })

  @has_any_square and @by_pair.has(Pair { later: operator, earlier: operator })
}

// Whether a monomial has no square that has a rule.
pub fn Rules.is_reduced(self, monomial: Monomial) -> Bool {
  claim result == is_reduced(self, monomial)

  monomial.powers.all(power => power.exponent == 1 or not @has_square(power.operator))
}

pub fn Rules.are_reduced(self, sum: Sum<Monomial>) -> Bool {
  claim result == are_reduced(self, sum)

  not @has_any_square or sum.terms.all((monomial, _) => @is_reduced(monomial))
}
