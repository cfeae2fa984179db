// The user's operators and rules, read from text. Each rule is checked by itself here, and
// conflicts.stet checks them against each other.

import scan { ParseError }
import ./monomial { Monomial }
import ./multiplier { Multiplier }
import ./notation
import ./product { Operator }
import ./rational { Rational }
import ./rule { Rule }
import ./sum { Sum }
import ./word { Word }
import ./spec/fraction { whole }
import ./spec/pieces { Piece }
import ./spec/square_free { are_reduced, is_reduced }
import ./spec/substitution { Substitution, still_commute }

part proofs/rules

// A pair that commutes has no entry, whether or not the user wrote its rule. A square's rule is
// under the pair that has its operator twice.
pub type Rules {
  pub readonly names: List<Text>,
  pub readonly by_pair: Map<Pair, Rule>,
  has_any_square: Bool,
} where every _, rule in by_pair { rule.is_among(names.size) }
  // A rule is only simpler than its own pair, so it mustn't be used for another.
  claim every pair, rule in @by_pair { rule.later == pair.later and rule.earlier == pair.earlier }
  claim every _, rule in @by_pair { not rule.only_commutes() }
  claim @has_any_square == any pair, _ in @by_pair { pair.later == pair.earlier }

pub data Pair { later: Operator, earlier: Operator }

// Each case holds the name or the rule that was refused, as the user wrote it.
pub type RuleError =
  | bad_name(Text)
  | repeated_name(Text)
  | unreadable(Text, ParseError)
  | not_a_swap(Text)
  | not_simpler(Text)
  | second_rule(Text)

pub RuleError is Shown {
  fn text(self) -> Text {
    match self {
      :bad_name(name) => "\"{name}\" isn't a name: use letters, digits and _, with no digit first"
      :repeated_name(name) => "the operator {name} is listed twice"
      :unreadable(rule, error) => "can't read the rule \"{rule}\": {error}"
      :not_a_swap(rule) => "the rule \"{rule}\" doesn't swap two operators, as \"b*a = a*b + 1\" and \"[b, a] = 1\" do, or give one operator's square, as \"a^2 = -1\" does"
      :not_simpler(rule) => "the rule \"{rule}\" doesn't make terms simpler: each term that replaces the pair has to be shorter, or as long and earlier in the operators' order"
      :second_rule(rule) => "the rule \"{rule}\" differs from an earlier one for the same pair"
    }
  }
}

// Each right side stays as it's written. A pair that has several rules keeps the first.
pub fn Rules.read(names: [Str], texts: [Str]) -> Rules fails RuleError {
  var known = List<Text>()
  for name in names {
    if not notation.is_name(name) { fail :bad_name(name) }
    if known.any(earlier => earlier == name) { fail :repeated_name(name) }
    known.push(name)
  }

  // Whether a second rule agrees with the first can depend on any of the others. So all are read
  // before the earliest that's at fault is refused.
  var by_pair = Map<Pair, Rule>(), repeats = List<Str>(), refusal: RuleError? = none
  for text in texts {
    rule = read_rule(text, known) catch e {
      if refusal is none { refusal = e }
      continue
    }

    pair = Pair { later: rule.later, earlier: rule.earlier }
    if not by_pair.has(pair) {
      by_pair[pair] = rule
    } else if by_pair[pair] != rule and refusal is none {
      repeats.push(text)
    }
  }

  rules = Rules.of(known, by_pair)
  rules.check_repeats(repeats)
  if refusal is some(error) { fail error }
  rules
}

// A second rule says the same as the first if its two sides have the same standard form. A product
// of two operators has just one, even if the rules conflict.
fn Rules.check_repeats(self, texts: [Str]) fails RuleError {
  var multiplier = Multiplier.without_formulas(self)
  for text in texts {
    (left, right) = notation.read_equation<Monomial>(
      text,
      @names,
      (a, b) => multiplier.multiply(a, b),
    ) catch _ {
      panic("it has been read as a rule")
    }

    if left != right { fail :second_rule(text) }
  }
}

// Leaves out the rules that only say that a pair commutes.
pub fn Rules.of(take names: List<Text>, take by_pair: Map<Pair, Rule>) -> Rules {
  require every pair, rule in by_pair { rule.later == pair.later and rule.earlier == pair.earlier }
  claim result.names == old names, result.says_as(old by_pair)

  by_pair.retain((_, rule) => not rule.commutes())
  has_any_square = by_pair.any((pair, _) => pair.later == pair.earlier)
  Rules { names, by_pair, has_any_square }
}

// Whether these are the given rules, but for some that only say that a pair commutes.
pub spec fn Rules.says_as(self, given: Map<Pair, Rule>) -> Bool {
  every pair: Pair {
    identical(@by_pair.get(pair), given.get(pair))
      or (not @by_pair.has(pair)
        and given.get(pair) is some(rule)
        and pair.earlier < pair.later
        and rule.pieces() == [Piece { coefficient: whole(1), word: [pair.earlier, pair.later] }])
  }
}

// The other operators' rules, with a number in place of this one. Its own rules are left out,
// whether or not the number obeys them.
pub fn Rules.with_number(self, operator: Operator, number: Rational) -> Rules {
  spec substitution = Substitution { operator, number: number.value() }
  claim substitution.turns_rules(self, result)

  var by_pair = Map<Pair, Rule>()
  for pair, rule in @by_pair {
    invariant every each: Pair {
      substitution.is_in(each)
        or is_turned(
          substitution,
          if _rest.has(each) { none } else { @by_pair.get(each) },
          by_pair.get(substitution.moved(each)),
        )
    }

    if pair.later == operator or pair.earlier == operator { continue }

    kept = rule.with_number(operator, number)
    by_pair[Pair { later: kept.later, earlier: kept.earlier }] = kept
  }

  spec all_kept = by_pair
  smaller = Rules.of(@names[..operator] + @names[operator + 1..], by_pair)
  proof all_turned(substitution, self, all_kept, smaller)
  smaller
}

// Returns none if the pair commutes, or is a square that has no rule.
pub fn Rules.get(self, later: Operator, earlier: Operator) -> read Rule? {
  @by_pair.get(Pair { later, earlier })
}

pub fn Rules.has_square(self, operator: Operator) -> Bool {
  claim result == @by_pair.has(Pair { later: operator, earlier: operator })

  @has_any_square and @by_pair.has(Pair { later: operator, earlier: operator })
}

// Whether a monomial has no square that has a rule.
pub fn Rules.is_reduced(self, monomial: Monomial) -> Bool {
  claim result == is_reduced(self, monomial)

  monomial.powers.all(power => power.exponent == 1 or not @has_square(power.operator))
}

pub fn Rules.are_reduced(self, sum: Sum<Monomial>) -> Bool {
  claim result == are_reduced(self, sum)

  not @has_any_square or sum.terms.all((monomial, _) => @is_reduced(monomial))
}

// Reads an equation, and solves it for its square, or the product of its pair that's out of order.
fn read_rule(text: Str, names: [Text]) -> Rule fails RuleError {
  (left, right) = notation.read_equation<Word>(text, names, multiply_words) catch e {
    match e {
      ParseError(error) => fail :unreadable(text, error)
      TooLong(_) => fail :not_simpler(text)
    }
  }

  Pair { later, earlier } = swapped_pair(left) else fail :not_a_swap(text)
  swapped = Word { operators: [later, earlier] }

  // A rule such as "y*x = 2*y*x" would replace the pair with itself forever.
  if left.terms.has(swapped) and right.terms.has(swapped) { fail :not_simpler(text) }

  var difference = right
  difference.subtract(left)
  weight = difference.coefficient(swapped).neg()
  inverse = Rational.from_int(1).div(weight) else fail :not_a_swap(text)
  difference.add_term(weight, swapped)
  Rule.new(later, earlier, difference.scaled(inverse)) else fail :not_simpler(text)
}

// Returns the pair that a rule's left side is about, if each term is those two in some order. They
// may be the same operator.
fn swapped_pair(left: Sum<Word>) -> Pair? {
  var found: Pair? = none
  for word, _ in left.terms {
    [a, b] = word.operators else return none
    pair = Pair { later: max(a, b), earlier: min(a, b) }
    if found is not none and found != pair { return none }
    found = pair
  }

  found
}

data TooLong {}

// Multiplies with no swapping. No product of three operators is simpler than a pair, so this stops
// at the first, before a power such as (x + y)^50 can fill the memory.
fn multiply_words(left: Sum<Word>, right: Sum<Word>) -> Sum<Word> fails TooLong {
  var total = Sum<Word>.zero()
  for first, a in left.terms {
    for second, b in right.terms {
      operators = first.operators + second.operators
      if operators.size > 2 { fail TooLong {} }
      total.add_term(a.mul(b), Word { operators })
    }
  }

  total
}
