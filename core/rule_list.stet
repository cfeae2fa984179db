// Reads the user's lists of operators and rules, and refuses the first entry that's at fault.

import ./equation
import ./monomial { Monomial, Standard }
import ./multiplier { Multiplier }
import ./notation
import ./rule { Rule }
import ./rule_error { RuleError }
import ./rules { Pair, Rules }

// What became of one text in the list of rules.
type Entry =
  | kept                // It's the first rule for its pair, or just the same as that one.
  | second(Rule)        // Its pair already has another rule, which may yet say the same.
  | refused(RuleError)  // It isn't a rule.

// Each right side stays as it's written, and the rules may still conflict.
pub fn read(names: [Str], texts: [Str]) -> Rules fails RuleError {
  operators = checked_names(names)

  // Whether a second rule agrees with the first can depend on any of the others. So all are solved
  // before any is judged.
  var first_rules = Map<Pair, Rule>()
  entries = texts.map(text => enter(edit first_rules, text, operators))
  rules = Rules.of(operators, first_rules)

  var multiplier = Multiplier.without_formulas(rules)
  for at, entry in entries {
    match entry {
      :kept => {}
      :second(rule) => if not holds(edit multiplier, rule) { fail :second_rule(texts[at]) }
      :refused(error) => fail error
    }
  }

  rules
}

fn checked_names(names: [Str]) -> List<Text> fails RuleError {
  var known = List<Text>()
  for name in names {
    if not notation.is_name(name) { fail :bad_name(name) }
    if known.any(earlier => earlier == name) { fail :repeated_name(name) }
    known.push(name)
  }

  known
}

// Solves an equation, and adds its rule to `first_rules` if its pair has none yet.
fn enter(edit first_rules: Map<Pair, Rule>, text: Str, names: [Text]) -> Entry {
  rule = equation.solve(text, names) catch error { return :refused(error) }
  pair = Pair { later: rule.later, earlier: rule.earlier }
  if first_rules.get(pair) is some(first) {
    return if rule == first { :kept } else { :second(rule) }
  }

  first_rules[pair] = rule
  :kept
}

// Whether the multiplier's rules give this one's two sides the same standard form.
fn holds(edit multiplier: Multiplier, rule: Rule) -> Bool {
  var right_side = Standard.zero()
  for word, coefficient in rule.replacement.terms {
    match word.operators {
      [] => right_side.add_term(coefficient, Monomial.one())
      [only] => right_side.add_term(coefficient, Monomial.of(only))
      [first, second] => right_side.add_multiple(coefficient, multiplier.pair(first, second))
      else => panic("no term that's simpler than a pair is longer")
    }
  }

  multiplier.pair(rule.later, rule.earlier) == right_side
}
