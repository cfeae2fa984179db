// Why a name or a rule is refused, short of a conflict.

import scan { ParseError }

// Each case holds the name or the rule that was refused, as the user wrote it.
pub type RuleError =
  | bad_name(Text)
  | repeated_name(Text)
  | unreadable(Text, ParseError)
  | not_a_swap(Text)
  | not_simpler(Text)
  | second_rule(Text)

pub RuleError is Shown {
  fn text(self) -> Text {
    match self {
      :bad_name(name) => "\"{name}\" isn't a name: use letters, digits and _, with no digit first"
      :repeated_name(name) => "the operator {name} is listed twice"
      :unreadable(rule, error) => "can't read the rule \"{rule}\": {error}"
      :not_a_swap(rule) => "the rule \"{rule}\" doesn't swap two operators, as \"b*a = a*b + 1\" and \"[b, a] = 1\" do, or give one operator's square, as \"a^2 = -1\" does"
      :not_simpler(rule) => "the rule \"{rule}\" doesn't make terms simpler: each term that replaces the pair has to be shorter, or as long and earlier in the operators' order"
      :second_rule(rule) => "the rule \"{rule}\" differs from an earlier one for the same pair"
    }
  }
}
