// Puts each rule's right side in standard form, so that how it was spelled is forgotten.

import ./monomial { Monomial, pieces_of }
import ./multiplier { Multiplier }
import ./rational
import ./rule { Rule }
import ./rules { Pair, Rules }
import ./sum { Sum }
import ./word { Word, in_words }
import ./spec/diamond { is_consistent }
import ./spec/equivalence { multiplied_out, single, stands_for }
import ./spec/fraction { whole }
import ./spec/pieces { Letters, collected }
import ./spec/reordering { can_rewrite, is_standard, reorder_alike, reordered, replacement }
import ./spec/right_sides { are_standard, can_replace, own_rule_can_replace }
import ./spec/square_free { are_reduced }

part proofs/standard_rules

// The same rules, with each right side in standard form. Those that say the same are then `==`.
pub fn restated(rules: Rules) -> Rules {
  claim result.names == rules.names and are_standard(result)
  claim if is_consistent(rules) { is_consistent(result) and reorder_alike(rules, result) }

  var multiplier = Multiplier.without_formulas(rules), by_pair = Map<Pair, Rule>()
  for pair, rule in rules.by_pair {
    invariant identical(multiplier.rules, rules)
    invariant every each: Pair {
      if _rest.has(each) or not rules.by_pair.has(each) {
        not by_pair.has(each)
      } else {
        by_pair.get(each) is some(kept) and is_restated(rules, each, kept)
      }
    }

    proof if is_consistent(rules) { own_rule_can_replace(rules, pair) }
    prove rule.pieces() == replacement(rules, pair.later, pair.earlier)
    by_pair[pair] = if rule.replacement.terms.all((word, _) => is_standard_word(rules, word)) {
      rule
    } else {
      standard_rule(edit multiplier, pair)
    }
  }

  spec all_kept = by_pair
  standard = Rules.of(rules.names, by_pair)
  proof all_restated(rules, all_kept, standard)
  standard
}

// The rule that replaces a pair with its standard form.
fn standard_rule(edit multiplier: Multiplier, pair: Pair) -> Rule {
  spec rules = old multiplier.rules
  require pair.earlier <= pair.later
  claim identical(multiplier.rules, rules) and is_restated(rules, pair, result)

  product = multiplier.pair(pair.later, pair.earlier)
  rule = Rule.new(pair.later, pair.earlier, in_words(product))
    else panic("rewriting only makes terms simpler")
  proof product_restates(rules, pair, product, rule)
  rule
}

// Whether a term of a rule is in order, and isn't a square that has a rule.
fn is_standard_word(rules: Rules, word: Word) -> Bool {
  claim if word.operators.size <= 2 { result == is_standard(rules, word.operators) }

  [first, second] = word.operators else return true
  first < second or (first == second and not rules.has_square(first))
}
