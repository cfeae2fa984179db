import noncommutative {
  Action, Algebra, DifferentAlgebras, ExponentTooLarge, NotAVariable, Rational, Role,
  UnknownOperator,
}
import ./helpers/well_known { weyl }

// D and S differentiate and shift x, E differentiates y, and T shifts it by -1/2.
fn calculus(order: [Str] = ["x", "y", "D", "E", "S", "T"]) -> Action {
  algebra = Algebra.new(order, ["[D, x] = 1", "S*x = (x + 1)*S", "[E, y] = 1", "[T, y] = -T/2"])
  Action.new(algebra, [
    ("x", :variable),
    ("y", :variable),
    ("D", :derivative("x")),
    ("E", :derivative("y")),
    ("S", :shift("x", Rational.from_int(1))),
    ("T", :shift("y", Rational.fraction(-1, 2) else panic("2 isn't 0"))),
  ])
}

fn applied(action: Action, operator: Str, polynomial: Str) -> Text {
  "{action.apply(action.algebra.parse(operator), action.algebra.parse(polynomial))}"
}

fn in_calculus(operator: Str, polynomial: Str) -> Text { applied(calculus(), operator, polynomial) }

test in_calculus {
  "D", "x^3*y + y"      => "3*x^2*y"
  "D^2*E", "x^3*y^2"    => "12*x*y"
  "D^4", "x^3"          => "0"
  "x*D", "x^5"          => "5*x^5"
  "D*x", "x^5"          => "6*x^5"
  "(2*x - D)^4", "1"    => "16*x^4 - 48*x^2 + 12"
  "S", "x^3"            => "x^3 + 3*x^2 + 3*x + 1"
  "S^10", "x*y"         => "x*y + 10*y"
  "T", "y^2 + x"        => "y^2 + x - y + 1/4"
  "(S - 1)^5", "x^5"    => "120"
  "0", "x"              => "0"
  "S + 1", "0"          => "0"
  "D^2", "x^1000000000" => "999999999000000000*x^999999998"
}

type Letter = x | y | d | e | s | t
type Letters = List<Letter> where it.size <= 5
type Exponent = Int where 0 <= it <= 4
type Polynomial = List<(i8, Exponent, Exponent)> where it.size <= 3

fn name_of(letter: Letter) -> Text {
  if letter is :x | :y { letter.name } else { letter.name.upper_ascii() }
}

test "a product acts as its factors do in turn, whatever the standard order" (
  letters: Letters,
  terms: Polynomial,
  is_mixed: Bool,
) {
  action = if is_mixed { calculus(["T", "D", "y", "S", "x", "E"]) } else { calculus() }
  algebra = action.algebra
  var polynomial = algebra.parse("0")
  for (coefficient, i, j) in terms {
    polynomial = polynomial.add(algebra.parse("{coefficient}*x^{i}*y^{j}"))
  }

  var product = algebra.parse("1"), image = copy polynomial
  for letter in letters {
    factor = algebra.parse("{name_of(letter)} + 2")
    product = factor.mul(product)
    image = action.apply(factor, image)
  }

  expect action.apply(product, polynomial) == image
}

test "a shift is a substitution" (i: Exponent, j: Exponent, across: Exponent, down: Exponent) {
  substituted = in_calculus("1", "(x + {across})^{i} * (y - {down}/2)^{j}")
  expect in_calculus("S^{across} * T^{down}", "x^{i} * y^{j}") == substituted
}

test "a shift by 0 changes nothing" {
  algebra = Algebra.new(["x", "S"], [])
  action = Action.new(algebra, [("x", :variable), ("S", :shift("x", Rational.from_int(0)))])
  high = algebra.parse("x^1000000000000")
  expect action.apply(algebra.operator("S"), high) == high
}

test "roles that don't obey the rules are refused" {
  algebra =
    Algebra.new(["x", "D"], each<List<Str>>([], ["[x, D] = 1"], ["D*x = 2*x*D + 1"], ["D*x = 1"]))
  expect Action.new(algebra, [("x", :variable), ("D", :derivative("x"))]) fails :needs_rule(
    "[D, x] = 1"
  )

  shifts = Algebra.new(["S", "x"], ["[S, x] = S"])
  expect Action.new(shifts, [
    ("x", :variable),
    ("S", :shift("x", Rational.from_int(2))),
  ]) fails :needs_rule("[x, S] = -2*S")
  expect Action.new(shifts, [("x", :variable), ("S", :variable)]) fails :needs_rule("[x, S] = 0")
}

test "each operator has one role, which acts on a variable" {
  expect Action.new(weyl(), [("x", :variable)]) fails :missing_role("D")
  expect Action.new(weyl(), [("x", :variable), ("x", :variable)]) fails :second_role("x")
  expect Action.new(weyl(), [("t", :variable)]) fails UnknownOperator { name: "t" }
  expect Action.new(weyl(), [("D", :derivative("t"))]) fails UnknownOperator { name: "t" }
  expect Action.new(weyl(), [
    ("x", :variable),
    ("D", :shift("D", Rational.from_int(0))),
  ]) fails NotAVariable { name: "D" }
  expect Action.new(weyl(), [("x", :variable), ("D", :derivative("D"))]) fails NotAVariable {
    name: "D",
  }
}

test "only the algebra's own polynomials can be acted on" {
  expect in_calculus("0", "x + x*D") fails NotAVariable { name: "D" }
  expect in_calculus("x", "x^72057594037927936") fails ExponentTooLarge {}

  action = calculus()
  (own, stranger) = (action.algebra.operator("x"), Algebra.new(["x"], []).operator("x"))
  expect action.apply(own, stranger) fails DifferentAlgebras {}
  expect action.apply(stranger, own) fails DifferentAlgebras {}
}

test "a variable can have a square rule" {
  algebra = Algebra.new(["i", "x", "D"], ["i^2 = -1", "[D, x] = 1"])
  complex = Action.new(algebra, [("i", :variable), ("x", :variable), ("D", :derivative("x"))])
  expect applied(complex, "-i*D", "i*x^3 + x") == "3*x^2 - i"
  expect applied(complex, "(-i*D)^2", "x^3") == "-6*x"

  with_root = Algebra.new(["x", "D", "y"], ["[D, x] = 1", "y^2 = 2"])
  real = Action.new(with_root, [("x", :variable), ("y", :variable), ("D", :derivative("x"))])
  expect applied(real, "y*D", "x^2*y") == "4*x"
  expect applied(real, "y*D", "x^1000000000*y") == "2000000000*x^999999999"
}

test "a variable's square can leave another that has a rule" {
  algebra = Algebra.new(["x", "y", "z"], ["z^2 = y + x^2", "y^2 = 3"])
  action = Action.new(algebra, [("x", :variable), ("y", :variable), ("z", :variable)])
  expect applied(action, "z", "y*z") == "x^2*y + 3"
}

test "a square rule can only have variables, on either side" {
  roles: List<(Str, Role)> = [("S", :shift("x", Rational.from_int(0))), ("x", :variable)]
  expect Action.new(Algebra.new(["x", "S"], ["S^2 = 1"]), roles) fails :has_square_rule("S")
  expect Action.new(Algebra.new(["x", "S"], ["x^2 = S"]), roles) fails :in_square_rule("S", "x")

  nilpotent = Algebra.new(["x", "S"], ["[S, x] = S", "S^2 = 0"])
  expect Action.new(nilpotent, [
    ("x", :variable),
    ("S", :shift("x", Rational.from_int(1))),
  ]) fails :has_square_rule("S")
}
