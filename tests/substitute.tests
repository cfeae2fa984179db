// Worked examples of putting a number in place of an operator.

import noncommutative { Action, Algebra, BrokenRule, DifferentAlgebras, Rational, UnknownOperator }
import ./helpers/well_known { weyl }

fn number(top: Int, bottom: Int = 1) -> Rational {
  Rational.fraction(top, bottom) else panic("the bottom isn't 0")
}

fn with_h() -> Algebra { Algebra.new(["h", "x", "D"], ["[D, x] = h"]) }

test "h can be a half, or 0 for the classical limit" {
  square = with_h().parse("(x + D)^2")
  expect "{square.substitute("h", number(1, 2))}" == "x^2 + 2*x*D + D^2 + 1/2"

  classical = square.substitute("h", number(0))
  expect "{classical}" == "x^2 + 2*x*D + D^2"
  expect classical.algebra == Algebra.new(["x", "D"], [])
  expect "{square}" == "x^2 + 2*x*D + D^2 + h"
}

test "what a number leaves multiplies, and mixes with a hand-made algebra's expressions" {
  d = with_h().parse("D").substitute("h", number(1))
  product = d.mul(with_h().parse("x^2").substitute("h", number(1)))
  expect "{product}" == "x^2*D + 2*x"
  expect product == weyl().parse("D*x^2")
  expect "{product.sub(weyl().parse("2*x"))}" == "x^2*D"
}

test "what a number leaves can act on polynomials" {
  second = with_h().parse("h*D^2").substitute("h", number(1))
  action = Action.new(each(second.algebra, weyl()), [("x", :variable), ("D", :derivative("x"))])
  expect "{action.apply(second, weyl().parse("x^3"))}" == "6*x"
}

test "a number for one symbol leaves another's square rule as it is" {
  algebra = Algebra.new(["i", "h", "x", "p"], ["i^2 = -1", "[x, p] = i*h"])
  expect "{algebra.parse("[x^2, p^2]").substitute("h", number(1, 2))}" == "2*i*x*p + 1/2"
}

test "terms that become alike are collected, wherever the operator is listed" {
  algebra = Algebra.new(["x", "m", "D"], ["[D, x] = 1"])
  left = algebra.parse("(m^2 - 4)*x*D + m*x - x + 3").substitute("m", number(2))
  expect "{left}" == "x + 3"
  expect left.algebra.operators() == ["x", "D"]
  expect "{algebra.parse("m*x + 2*x").substitute("m", number(-2))}" == "0"
}

test "a number goes into another operator's square rule" {
  cube = Algebra.new(["m", "g"], ["g^2 = m"]).parse("(1 + g)^3").substitute("m", number(-1))
  expect "{cube}" == "2*g - 2"
  expect "{cube.pow(2)}" == "-8*g"
}

test "replacing the last operator leaves a constant" {
  square = Algebra.new(["a", "b"], []).parse("(a + b)^2")
  constant = square.substitute("a", number(1, 3)).substitute("b", number(2))
  expect "{constant}" == "49/9"
  expect constant.to_constant() == number(49, 9)
  expect constant.algebra == Algebra.new([], [])
}

fn high_power(text: Str, value: Int) -> Text {
  "{Algebra.new(["a", "b"], []).parse(text).substitute("a", number(value))}"
}

test high_power {
  "a^1000000000001*b", -1        => "-b"
  "a^72057594037927936*b", -1    => "b"
  "a^72057594037927935*b + b", 1 => "2*b"
  "a^72057594037927935*b + b", 0 => "b"
  "a*b^72057594037927936", 2     => "2*b^72057594037927936"
  "a^100", -2                    => "1267650600228229401496703205376"
}

test "the smaller algebra's products are quick if its rules now have formulas" {
  d = with_h().parse("D").substitute("h", number(1))
  expect "{d.mul(d.algebra.parse("x^1000000000"))}" == "x^1000000000*D + 1000000000*x^999999999"
}

test "a number goes into a rule that's written in terms of another, and its products are quick" {
  algebra = Algebra.new(["h", "x", "D", "y", "E"], ["[D, x] = h", "[E, y] = 2*[D, x]"])
  smaller = algebra.operator("x").substitute("h", number(1, 2)).algebra
  expect smaller == Algebra.new(["x", "D", "y", "E"], ["[D, x] = 1/2", "[E, y] = 1"])
  expect "{smaller.parse("E*y^1000000000")}" == "y^1000000000*E + 1000000000*y^999999999"
}

test "an unknown name fails, and different numbers make different algebras" {
  x = with_h().operator("x")
  expect x.substitute("q", number(1)) fails UnknownOperator(e)
    and "{e}" == "there's no operator named q"
  expect x.substitute("h", number(1)).add(x.substitute("h", number(2))) fails DifferentAlgebras {}
}

// What becomes of a*b*c with a number for b.
fn with_number_for_b(rules: [Str], value: Int) -> Text {
  product = Algebra.new(["a", "b", "c"], rules).parse("a*b*c")
  left = product.substitute("b", number(value)) catch e { return "{e}" }
  "{left}"
}

test "a number that would break one of its operator's rules is refused" {
  (rules, value, broken) = each<(List<Str>, Int, Str)>(
    (["[b, a] = 1"], 0, "b*a = a*b + 1"),
    (["[c, b] = a"], 2, "c*b = b*c + a"),
    (["c*b = 2*b*c"], 1, "c*b = 2*b*c"),
    (["b^2 = -1"], 1, "b*b = -1"),
    (["b^2 = a"], 2, "b*b = a"),
    (["b^2 = 1 - a^2"], 0, "b*b = -a^2 + 1"),
    (["[c, a] = b", "[b, c] = 2*c", "[b, a] = -2*a"], 0, "b*a = a*b - 2*a"),
  )
  expect with_number_for_b(rules, value)
    == "can't put {value} in place of b, since \"{broken}\" would no longer hold"
}

test "a number that breaks a rule is refused, even if the expression doesn't have its operator" {
  expect weyl().parse(each("D", "0")).substitute("x", number(3)) fails BrokenRule { name: "x", .. }
}

test "a number that obeys its operator's rules is accepted" {
  expect with_number_for_b(["[b, a] = 0"], 2) == "2*a*c"
  expect with_number_for_b(["b^2 = 1"], -1) == "-a*c"
  expect with_number_for_b(["c*b = 2*b*c", "b*a = -a*b"], 0) == "0"
  expect with_number_for_b(["[c, b] = b - 3"], 3) == "3*a*c"

  // This leaves 4 = a^2, which only holds by the other rule.
  expect with_number_for_b(["b^2 = a^2", "a^2 = 4"], 2) == "2*a*c"
}

test "equal algebras leave equal algebras, however their rules were written" {
  first = Algebra.new(["h", "x", "D", "g"], ["[D, x] = h + 1", "g^2 = h^2 - h"]).operator("D")
  second = Algebra.new(["h", "x", "D", "g"], ["2*g*g = 2*h*h - 2*h", "x*D = D*x - 1 - h"])
  value = number(each(-1, 0, 2))
  expect first.substitute("h", value) == second.operator("D").substitute("h", value)
}

test "the README's example, and its numbers that are allowed" {
  square = with_h().parse("(x + D)^2").substitute("h", number(1))
  expect "{square}" == "x^2 + 2*x*D + D^2 + 1"
  expect square.algebra == weyl()

  g = Algebra.new(["m", "g"], ["g^2 = m"]).operator("g")
  expect g.substitute("g", number(2)) fails BrokenRule { name: "g", rule: "g*g = m", .. }
  expect "{g.substitute("m", number(4)).substitute("g", number(2))}" == "2"
}
