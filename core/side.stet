// Chooses the side on which a power takes each new factor. The answer is the same either way.
//
// With [S, x] = S, moving S past x^k gives k + 1 terms, but moving S^k past x gives two. So the
// factor goes where the high powers of x needn't be passed: on the right if x is listed first.

import ./monomial { Monomial }
import ./product { Operator }
import ./rule { Rule }
import ./rules { Rules }
import ./sum { Sum }

pub type Side = left | right

// It's the right only if that suits some pair of the base's operators, and no pair needs the left.
pub fn quicker_side(rules: Rules, base: Sum<Monomial>, exponent: Size) -> Side {
  if exponent <= 2 or could_be_too_high(base, exponent) { return :left }

  var operators = Set<Operator>()
  for monomial, _ in base.terms {
    for power in monomial.powers { operators.add(power.operator) }
  }

  var side = Side.left
  for later in operators {
    for earlier in operators {
      if earlier >= later { continue }
      rule = rules.get(later, earlier) else continue
      if is_in_extra_term(rule, earlier) { return :left }
      if is_in_extra_term(rule, later) { side = :right }
    }
  }

  side
}

// Terms can vanish on the way, so the side could decide whether an exponent outgrows its type.
fn could_be_too_high(base: Sum<Monomial>, exponent: Size) -> Bool {
  base.terms.any((monomial, _) => monomial.degree() > Size.largest() / exponent)
}

// Whether one of the pair is in a term besides the swapped pair. If so, it goes on to pass the rest
// of the other's power, and leaves more terms at each swap.
fn is_in_extra_term(rule: Rule, operator: Operator) -> Bool {
  rule.replacement.terms.any((word, _) => {
    word.operators.has(operator) and word.operators != [rule.earlier, rule.later]
  })
}
