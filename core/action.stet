// Applies differentiation and shift operators to ordinary polynomials.
//
// A polynomial is an expression that has only variables in it. Those commute, so it needs no type
// of its own.

import big { Integer }
import ./algebra { Algebra, DifferentAlgebras, Expression, UnknownOperator }
import ./monomial { ExponentTooLarge, Monomial, Power, Standard }
import ./product { Operator }
import ./rational { Rational }

// What an operator does to a polynomial p.
pub type Role =
  | variable               // It multiplies p, and p may contain it.
  | derivative(Text)       // It differentiates p by the named variable.
  | shift(Text, Rational)  // It puts x + step in place of the named variable x.

// A role whose variable has been looked up.
type Effect = multiply | differentiate(Operator) | shift(Operator, Rational)

// A role for each of an algebra's operators, which together obey its rules.
pub type Action { pub readonly algebra: Algebra, effects: List<Effect> }
  claim @effects.size == @algebra.operators().size

pub type RoleError =
  | missing_role(Text)
  | second_role(Text)
  | needs_rule(Text)  // It holds the rule that the roles obey, where the algebra has another.
  | has_square_rule(Text)  // This operator has one, and isn't a variable.
  | in_square_rule(Text, Text)  // The first isn't a variable, and the second's square rule has it.

pub RoleError is Shown {
  fn text(self) -> Text {
    match self {
      :missing_role(name) => "the operator {name} has no role"
      :second_role(name) => "the operator {name} has two roles"
      :needs_rule(rule) => "these roles need the rule \"{rule}\", which the algebra doesn't have"
      :has_square_rule(name) =>
        "the operator {name} has a square rule, so it can only be a variable"
      :in_square_rule(name, squared) =>
        "the operator {name} is in the rule for {squared}^2, so it can only be a variable"
    }
  }
}

// An operator was used where only a variable can be: in a polynomial, or as what a role acts on.
pub data NotAVariable { name: Text }

pub NotAVariable is Shown {
  fn text(self) -> Text { "{@name} isn't a variable" }
}

// Takes each operator's name and role, in any order.
pub fn Action.new(algebra: Algebra, roles: [(Str, Role)]) -> Action
    fails RoleError | UnknownOperator | NotAVariable {
  names = algebra.operators()
  var given = Map<Operator, Effect>()
  for (name, role) in roles {
    effect: Effect = match role {
      :variable => :multiply
      :derivative(variable) => :differentiate(algebra.place_of(variable))
      :shift(variable, step) => :shift(algebra.place_of(variable), step)
    }

    if given.put(algebra.place_of(name), effect) is not none { fail RoleError.second_role(name) }
  }

  var effects = List<Effect>()
  for operator, name in names {
    effects.push(given.get(operator) else fail RoleError.missing_role(name))
  }

  action = Action { algebra, effects }
  for effect in action.effects {
    if effect is :differentiate(variable) | :shift(variable, _) { action.check_variable(variable) }
  }

  action.check_squares()
  action.check_rules()
  action
}

fn Action.check_variable(self, operator: Operator) {
  if @effects[operator] is not :multiply {
    fail NotAVariable { name: @algebra.operators()[operator] }
  }
}

// A variable obeys its square rule, since that's applied to polynomials too, but it has to leave a
// polynomial. Nothing makes a derivative or a shift obey one.
fn Action.check_squares(self) {
  names = @algebra.operators()
  for squared, effect in @effects {
    rule = @algebra.square_rule(squared) else continue
    if effect is not :multiply { fail RoleError.has_square_rule(names[squared]) }

    // It names the one that's listed first, since the order of the terms means nothing.
    operators = rule.replacement.terms.keys().flat_map(word => word.operators)
    if operators.filter(operator => @effects[operator] is not :multiply).min() is some(other) {
      fail RoleError.in_square_rule(names[other], names[squared])
    }
  }
}

// Expressions are reordered by the rules before they're applied. If the roles obeyed other rules,
// D*x wouldn't act as x and then D do.
fn Action.check_rules(self) {
  names = @algebra.operators()
  for later in 0..names.size {
    for earlier in 0..later {
      var needed = @left_behind(later, earlier)
      needed.subtract(@left_behind(earlier, later))

      (a, b) = (@algebra.expression(Standard.of(later)), @algebra.expression(Standard.of(earlier)))
      actual = a.commutator(b) catch _ { panic("both are single operators of this algebra") }
      if actual.sum != needed {
        fail RoleError.needs_rule(
          "[{names[later]}, {names[earlier]}] = {@algebra.expression(needed)}"
        )
      }
    }
  }
}

// Returns [operator, other] if `operator` acts on the variable `other`, and otherwise 0.
fn Action.left_behind(self, operator: Operator, other: Operator) -> Standard {
  match @effects[operator] {
    :differentiate(variable) if variable == other => Standard.constant(Rational.from_int(1))
    :shift(variable, step) if variable == other => Standard.term(step, Monomial.of(operator))
    else => Standard.zero()
  }
}

// Returns the polynomial that `operator` turns `polynomial` into. In a product, the operator on the
// right acts first.
pub fn Action.apply(self, operator: Expression, polynomial: Expression) -> Expression
    fails DifferentAlgebras | NotAVariable | ExponentTooLarge {
  @algebra.check_owns(operator)
  @algebra.check_owns(polynomial)
  for monomial, _ in polynomial.sum.terms {
    for power in monomial.powers { @check_variable(power.operator) }
  }

  var total = Standard.zero()
  for monomial, coefficient in operator.sum.terms {
    var image = polynomial.sum.scaled(coefficient)
    for power in reverse monomial.powers { image = @apply_power(power, image) }
    total.add(image)
  }

  @algebra.expression(total)
}

fn Action.apply_power(self, power: Power, take polynomial: Standard) -> Standard {
  // This is a variable, with an exponent of 1. Raising it in each term could leave its square.
  if @algebra.square_rule(power.operator) is not none {
    variable = @algebra.expression(Standard.of(power.operator))
    return variable.mul(@algebra.expression(polynomial)).sum
  }

  var image = Standard.zero()
  for monomial, coefficient in polynomial.terms {
    match @effects[power.operator] {
      :multiply => image.add_term(coefficient, monomial.raised(power.operator, power.exponent))
      :differentiate(variable) =>
        add_derivative(edit image, coefficient, monomial, variable, power.exponent)
      :shift(variable, step) => {
        distance = step.mul(Rational.from_int(power.exponent))
        add_shifted(edit image, coefficient, monomial, variable, distance)
      }
    }
  }

  image
}

// The kth derivative of x^n is n*(n - 1)*…*(n - k + 1) * x^(n - k).
fn add_derivative(
  edit image: Standard,
  coefficient: Rational,
  monomial: Monomial,
  variable: Operator,
  order: Size,
) {
  exponent = monomial.exponent_of(variable)
  if order > exponent { return }

  var falling = Integer.from_int(1)
  for done in 0..order { falling = falling.mul_int(exponent - done) }
  image.add_term(
    coefficient.mul(Rational.from_integer(falling)),
    monomial.with_exponent(variable, exponent - order),
  )
}

// Expands (x + distance)^n by the binomial theorem, getting each coefficient from the one before.
fn add_shifted(
  edit image: Standard,
  coefficient: Rational,
  monomial: Monomial,
  variable: Operator,
  distance: Rational,
) {
  exponent = monomial.exponent_of(variable)
  var next = copy coefficient
  for done in 0..=exponent {
    // With a distance of 0 only the first term is left, however high the exponent is.
    if next.is_zero() { break }

    image.add_term(next, monomial.with_exponent(variable, exponent - done))
    ratio = Rational.fraction(exponent - done, done + 1) else panic("done + 1 isn't 0")
    next = next.mul(ratio.mul(distance))
  }
}
