// Checked rules, and the expressions that obey them.

import scan { ParseError }
import ./arithmetic { Arithmetic }
import ./conflicts { Conflict }
import ./formula { Formulas, all_fit, formulas_for }
import ./monomial {
  ExponentTooLarge, Monomial, Standard, in_display_order, operator_alone, pieces_of,
}
import ./multiplier { Multiplier }
import ./notation
import ./product { Operator }
import ./rational { Rational }
import ./rule { Rule }
import ./rule_error { RuleError }
import ./rule_list
import ./rules { Pair, Rules }
import ./standard_rules { restated }
import ./transcript { Transcript, is_transcript, transcript_of }
import ./spec/diamond { any_part_first, is_consistent }
import ./spec/equivalence {
  View, degree_of, is_too_long, multiplied_out, seen, seen_in_product, single, stands_for,
}
import ./spec/fraction { Fraction, whole }
import ./spec/pieces { Letters, Piece, collected, same_worths, scaled, total }
import ./spec/rank { rank }
import ./spec/reordering {
  is_standard, reorder_alike, reordered, replacement, share, total_is_share,
}
import ./spec/right_sides { are_standard }
import ./spec/square_free { are_reduced }
import ./spec/substitution {
  Substitution, collected_in_applied, number_beside, rest_of, total_of_applied,
}
import ./spec/surviving { Reading, reordered_first, total_is_within, within_turned }

part proofs/algebra, spec/laws, spec/proofs/laws

// Operators in a preferred order, with rules that have passed their checks. It's cheap to copy. Two
// are equal if they have the same names in the same order, and rules that say the same.
pub type Algebra {
  rules: Frozen<Rules>,
  formulas: Frozen<Formulas>,
  transcript: Frozen<Transcript>,
}
  // Every product has one standard form, whichever swap or square is rewritten first.
  claim is_consistent(@rules)
  // How a rule was spelled is forgotten.
  claim are_standard(@rules)
  claim all_fit(@rules, @formulas)
  claim is_transcript(@transcript, @rules)

// Copies of one algebra share a transcript, which settles it at once. The formulas follow from the
// rules, so comparing them would only take time.
Algebra is Equal {
  fn equals(self, other: Algebra) -> Bool {
    claim result == (@rules == other.rules) by {
      if @transcript == other.transcript { transcript.same_rules(@transcript, @rules, other.rules) }
    }

    @transcript == other.transcript or @rules == other.rules
  }
}

// A polynomial in an algebra's operators. It's always in standard form, so `==` says whether the
// rules make two expressions equal.
pub type Expression { pub readonly algebra: Algebra, internal readonly sum: Standard }
  // No term has the square of an operator that has a square rule.
  claim are_reduced(@algebra.rules, @sum)

Expression is Equal

// Its text is one that `Algebra.parse` reads back.
pub Expression is Shown {
  fn text(self) -> Text { notation.spell(@sum, @algebra.operators()) }
}

// One term of an expression. It has an exponent for each operator, in the algebra's order.
pub data Term { coefficient: Rational, exponents: List<Size> }

pub data UnknownOperator { name: Text }

pub UnknownOperator is Shown {
  fn text(self) -> Text { "there's no operator named {@name}" }
}

pub data DifferentAlgebras {}

pub DifferentAlgebras is Shown {
  fn text(self) -> Text { "these belong to algebras with different operators or rules" }
}

// A number can't be put in place of the named operator. `rule` is an equation that would be false.
pub data BrokenRule { name: Text, number: Rational, rule: Text }

pub BrokenRule is Shown {
  fn text(self) -> Text {
    "can't put {@number} in place of {@name}, since \"{@rule}\" would no longer hold"
  }
}

// Takes the operators' names in their standard order, and a rule for each pair that doesn't
// commute, such as "D*x = x*D + 1" or "[D, x] = 1". An operator's square may have a rule too, such
// as "i^2 = -1".
pub fn Algebra.new(operators: [Str], rules: [Str]) -> Algebra fails RuleError | Conflict {
  // Rules that can be read are accepted unless they conflict, and keep their meaning.
  claim every rule_list.read(_, _) returned read {
    if is_consistent(read) {
      succeeds and result.operators() == read.names and reorder_alike(read, result.rules)
    } else {
      fails Conflict
    }
  }

  written = rule_list.read(operators, rules)
  if conflicts.find(written) is some(conflict) { fail conflict }
  Algebra.of(restated(written))
}

// Works out the formulas and the transcript, which follow from the rules.
fn Algebra.of(take rules: Rules) -> Algebra {
  proved require is_consistent(rules), are_standard(rules)

  Algebra {
    formulas: Frozen.of(formulas_for(rules)),
    transcript: Frozen.of(transcript_of(rules)),
    rules: Frozen.of(rules),
  }
}

// The operators' names, in their standard order.
pub fn Algebra.operators(self) -> [Text] { @rules.names }

// Reads and expands a text such as "(x + D)^2 - [D, x^3]/2".
pub fn Algebra.parse(self, text: Str) -> Expression fails ParseError | ExponentTooLarge {
  @expression(notation.read(text, @rules.names, Multiplier.new(@rules, @formulas)))
}

pub fn Algebra.operator(self, name: Str) -> Expression fails UnknownOperator {
  claim fails == not @operators().any(known => known == name)
  claim if succeeds {
    any place, known in @operators() {
      known == name and result.is_term(self, whole(1), Monomial.of(place))
    }
  }

  Expression { algebra: self, sum: Standard.of(@place_of(name)) }
}

pub fn Algebra.constant(self, number: Rational) -> Expression {
  claim result.is_term(self, number.value(), Monomial.one())

  Expression { algebra: self, sum: Standard.constant(number) }
}

internal fn Algebra.place_of(self, name: Str) -> Operator {
  @rules.names.find_where(known => known == name) else fail UnknownOperator { name }
}

internal fn Algebra.square_rule(self, operator: Operator) -> read Rule? {
  @rules.get(operator, operator)
}

// For a sum that isn't proved to be reduced, which this checks.
internal fn Algebra.expression(self, take sum: Standard) -> Expression {
  require @rules.are_reduced(sum)

  Expression { algebra: self, sum }
}

internal fn Algebra.check_owns(self, expression: Expression) {
  if expression.algebra != self { fail DifferentAlgebras {} }
}

// The algebra of the other operators, with a number in place of this one in their rules.
fn Algebra.with_number(self, operator: Operator, number: Rational) -> Algebra fails BrokenRule {
  spec substitution = Substitution { operator, number: number.value() }
  require operator < @rules.names.size
  claim succeeds == substitution.obeys_all(@rules)
  claim if succeeds { substitution.turns_rules(@rules, result.rules) }

  for other in 0..@rules.names.size {
    invariant every pair, _ in @rules.by_pair {
      if (pair.later == operator and pair.earlier < other)
          or (pair.earlier == operator and pair.later < other) {
        substitution.obeys(@rules, pair.later, pair.earlier)
      }
    }

    @check_obeys(operator, number, other)
  }

  // Each step that resolved three of the other operators can still be made, or now changes nothing.
  rules = @rules.with_number(operator, number)
  proof right_sides.standard_with_number(substitution, @rules, rules)
  if conflicts.find(rules) is not none { panic("a number that breaks no rule makes no conflict") }
  Algebra.of(rules)
}

// The smaller algebra has no rule for `operator` and `other`, so what this one makes of their
// product has to come to number*other by itself. If the two are the same, that's number^2.
fn Algebra.check_obeys(self, operator: Operator, number: Rational, other: Operator)
    fails BrokenRule {
  spec substitution = Substitution { operator, number: number.value() }
  spec pair = Pair { later: max(operator, other), earlier: min(operator, other) }
  claim fails
    == (@rules.by_pair.has(pair) and not substitution.obeys(@rules, pair.later, pair.earlier))

  (later, earlier) = (max(operator, other), min(operator, other))
  if @rules.get(later, earlier) is none { return }

  var multiplier = Multiplier.new(@rules, @formulas)
  product = multiplier.pair(later, earlier)
  actual = product.with_number(operator, number)
  partner = operator_alone(other).with_number(operator, number)
  expected = partner.scaled(number)
  proof monomial.turned_as_written(substitution, product, actual)
  proof obeyed_if_equal(substitution, @rules, other, product, actual, partner, expected)
  if actual != expected {
    names = @rules.names
    rule = "{names[later]}*{names[earlier]} = {notation.spell(product, names)}"
    fail BrokenRule { name: names[operator], number, rule }
  }
}

// The terms, written out.
spec fn Expression.pieces(self) -> [Piece] { pieces_of(@sum) }

// Whether this is one term of that algebra, or 0 if the coefficient is.
spec fn Expression.is_term(self, algebra: Algebra, coefficient: Fraction, term: Monomial) -> Bool {
  identical(@algebra, algebra) and every each: Monomial {
    @sum.amount(each) == if each == term { coefficient } else { whole(0) }
  }
}

// Whether this is the standard form of a written sum, in that algebra.
spec fn Expression.is_standard_form(self, algebra: Algebra, written: [Piece]) -> Bool {
  identical(@algebra, algebra) and stands_for(algebra.rules, @sum, written)
}

// Whether a product of these two could have an exponent above 2^56.
spec fn are_too_long(a: Expression, b: Expression) -> Bool {
  is_too_long(degree_of(a.sum) + degree_of(b.sum))
}

// Whether this is `factor*other`.
spec fn Expression.is_multiple(self, factor: Fraction, other: Expression) -> Bool {
  identical(@algebra, other.algebra) and every monomial: Monomial {
    @sum.amount(monomial) == factor.times(other.sum.amount(monomial))
  }
}

// What a call of `substitute` asks for. An unknown name's place is past the end of the list.
spec fn Algebra.substitution(self, name: Str, number: Rational) -> Substitution {
  operator = @rules.names.find_where(known => known == name) else @rules.names.size
  Substitution { operator, number: number.value() }
}

// Whether this is `start` with the number written in, in its terms and in its rules.
spec fn Expression.is_substituted(self, start: Expression, substitution: Substitution) -> Bool {
  substitution.turns_rules(start.algebra.rules, @algebra.rules)
    and substitution.turns(start.pieces(), @pieces())
}

// The longer side becomes the result, so a running total isn't copied unless the caller keeps it.
pub fn Expression.add(take self, take other: Expression) -> Expression fails DifferentAlgebras {
  claim fails == (old other.algebra != old @algebra)
  claim if succeeds {
    identical(result.algebra, old @algebra)
      and result.sum.is_combination(old @sum, whole(1), old other.sum)
  }

  @algebra.check_owns(other)
  var longer = @sum, shorter = other.sum
  if longer.terms.size < shorter.terms.size { swap(edit longer, edit shorter) }
  spec start = longer
  longer.add(shorter)

  // This step spares the prover a long search.
  prove every term: Monomial {
    longer.amount(term) == shorter.amount(term).plus(whole(1).times(start.amount(term)))
  } by {
    fraction.plus_commutes(start.amount(term), shorter.amount(term))
  }

  Expression { algebra: @algebra, sum: longer }
}

pub fn Expression.sub(take self, other: Expression) -> Expression fails DifferentAlgebras {
  claim fails == (other.algebra != old @algebra)
  claim if succeeds {
    identical(result.algebra, old @algebra)
      and result.sum.is_combination(old @sum, whole(-1), other.sum)
  }

  @add(other.neg())
}

pub fn Expression.neg(self) -> Expression {
  claim result.is_multiple(whole(-1), self)

  @scale(Rational.from_int(-1))
}

pub fn Expression.scale(self, factor: Rational) -> Expression {
  claim result.is_multiple(factor.value(), self)

  Expression { algebra: @algebra, sum: @sum.scaled(factor) }
}

// Returns self*other, in that order.
pub fn Expression.mul(self, other: Expression) -> Expression
    fails DifferentAlgebras | ExponentTooLarge {
  claim if succeeds {
    result.is_standard_form(@algebra, multiplied_out(@pieces(), other.pieces()))
  }

  claim (fails DifferentAlgebras) == (other.algebra != @algebra)
  claim if fails ExponentTooLarge(_) { are_too_long(self, other) }
  claim terminates

  @algebra.check_owns(other)
  var multiplier = Multiplier.new(@algebra.rules, @algebra.formulas)
  Expression { algebra: @algebra, sum: multiplier.multiply(@sum, other.sum) }
}

// Anything to the power 0 is 1.
pub fn Expression.pow(self, exponent: Size) -> Expression fails ExponentTooLarge {
  claim terminates

  var multiplier = Multiplier.new(@algebra.rules, @algebra.formulas)
  @algebra.expression(multiplier.power(@sum, exponent))
}

// Returns self*other - other*self.
pub fn Expression.commutator(self, other: Expression) -> Expression
    fails DifferentAlgebras | ExponentTooLarge {
  spec forward = multiplied_out(@pieces(), other.pieces())
  spec backward = multiplied_out(other.pieces(), @pieces())
  claim if succeeds {
    result.is_standard_form(@algebra, forward + scaled(whole(-1), backward))
  }

  claim (fails DifferentAlgebras) == (other.algebra != @algebra)
  claim if fails ExponentTooLarge(_) { are_too_long(self, other) }
  claim terminates

  @algebra.check_owns(other)
  proof equivalence.any_difference(@algebra.rules, forward, backward)
  var multiplier = Multiplier.new(@algebra.rules, @algebra.formulas)
  Expression { algebra: @algebra, sum: multiplier.commutator(@sum, other.sum) }
}

// Puts a number in place of an operator, here and in the rules. The result belongs to the algebra
// of the other operators. A number that would break one of the operator's own rules is refused, as
// any is for x if [D, x] = 1.
pub fn Expression.substitute(self, name: Str, number: Rational) -> Expression
    fails UnknownOperator | BrokenRule {
  spec substitution = @algebra.substitution(name, number)
  claim (fails UnknownOperator(_)) == not @algebra.operators().any(known => known == name)
  claim succeeds
    == (substitution.operator < @algebra.operators().size
      and substitution.obeys_all(@algebra.rules))
  claim if succeeds { result.is_substituted(self, substitution) }

  operator = @algebra.place_of(name)
  (algebra, terms) = (@algebra.with_number(operator, number), @sum.with_number(operator, number))
  proof monomial.turned_as_written(substitution, @sum, terms)
  proof square_free.reduced_with_number(substitution, @algebra.rules, @sum, algebra.rules, terms)
  Expression { algebra, sum: terms }
}

pub fn Expression.is_zero(self) -> Bool {
  claim result == every monomial: Monomial { @sum.amount(monomial) == whole(0) }

  @sum.is_zero()
}

// Returns none if any term has an operator.
pub fn Expression.to_constant(self) -> Rational? { @sum.to_constant() }

// The terms, in the order in which they're printed. No coefficient is 0.
pub fn Expression.terms(self) -> List<Term> {
  count = @algebra.operators().size
  in_display_order(@sum).map(((coefficient, monomial)) => {
    Term {
      coefficient,
      exponents: List.filled_by(count, operator => monomial.exponent_of(operator)),
    }
  })
}
