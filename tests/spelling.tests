// Rules that say the same make the same algebra, however they're spelled or ordered.

import noncommutative { Action, Algebra, Conflict, DifferentAlgebras }

fn quantum(rules: [Str]) -> Algebra { Algebra.new(["i", "h", "x", "p"], ["i^2 = -1"] + rules) }

test "a rule's right side may have its operators in either order" {
  (first, second) = (quantum(["[x, p] = i*h"]), quantum(["[x, p] = h*i"]))
  expect first == second
  expect quantum(["[x, p] = i*h", "[x, p] = h*i"]) == first
  expect first.parse("[x, p]") == second.parse("[x, p]")
  expect "{first.parse("[x, p]").add(second.parse("[x, p]"))}" == "2*i*h"
}

test "a rule's right side may have a square that has a rule" {
  expect quantum(["[x, p] = i*i"]) == quantum(["[x, p] = -1"])
}

test "rules that say different things can't both be given, and make unequal algebras" {
  expect quantum(["[x, p] = i*h", "[x, p] = -h*i"]) fails :second_rule("[x, p] = -h*i")

  (first, second) = (quantum(["[x, p] = i*h"]), quantum(["[x, p] = -h*i"]))
  expect first != second
  expect first.operator("x").add(second.operator("x")) fails DifferentAlgebras {}
}

test "whether a rule is simpler is judged as it's written" {
  expect Algebra.new(["x", "D", "h"], ["[D, x] = h*x"]) fails :not_simpler("[D, x] = h*x")
  expect Algebra.new(["x", "D", "h"], ["[D, x] = x*h", "[D, x] = h*x"]) fails :not_simpler(_)
}

test "the first rule that's at fault is the one that's refused" {
  expect quantum(["[x, p] = 1", "[x, p] = 2", "x = p"]) fails :second_rule("[x, p] = 2")
  expect quantum(["[x, p] = 1", "x = p", "[x, p] = 2"]) fails :not_a_swap("x = p")
  expect quantum(["[x, p] = 1", "[x, p] = h^2", "x = p", "h^2 = 1"]) fails :not_a_swap("x = p")
}

test "a second rule is judged by a rule that comes after it" {
  algebra = Algebra.new(["i", "x", "p"], ["[x, p] = i*i", "[x, p] = -1", "i^2 = -1"])
  expect "{algebra.parse("p*x")}" == "x*p + 1"
  expect Algebra.new(["i", "x", "p"], ["[x, p] = i*i", "[x, p] = -1"]) fails :second_rule(
    "[x, p] = -1"
  )
}

test "a second rule that differs is refused ahead of a conflict, and one that agrees isn't" {
  conflicting: List<Str> = ["[y, x] = 1", "z*x = 2*x*z"]
  expect Algebra.new(["x", "y", "z"], conflicting + ["[y, x] = 2"]) fails :second_rule("[y, x] = 2")
  expect Algebra.new(["x", "y", "z"], conflicting + ["[x, y] = -1"]) fails Conflict {
    product: "z*y*x",
    ..,
  }
}

test "a rule's product of three operators is refused, unless it's 0 before it gets that long" {
  expect Algebra.new(["x", "y", "z"], ["[y, x] = 0*x*y*z"]) == Algebra.new(["x", "y", "z"], [])
  expect Algebra.new(["x", "y", "z"], ["[y, x] = x*y*z*0"]) fails :not_simpler("[y, x] = x*y*z*0")
}

test "a rule's right side may be a power of a sum" {
  algebra = Algebra.new(["x", "y"], ["[y, x] = (x + 1)^2"])
  expect "{algebra.parse("[y, x^2]")}" == "2*x^3 + 4*x^2 + 2*x"
}

test "an action judges a square rule's right side in standard form" {
  algebra = Algebra.new(["x", "D", "g"], ["[D, x] = 1", "g^2 = [D, x]"])
  expect algebra == Algebra.new(["x", "D", "g"], ["[D, x] = 1", "g^2 = 1"])

  action = Action.new(algebra, [("x", :variable), ("g", :variable), ("D", :derivative("x"))])
  expect "{action.apply(algebra.parse("g*D"), algebra.parse("g*x^2"))}" == "2*x"
}

test "a refused action names the same operator, however the square rule is spelled" {
  algebra = Algebra.new(["D", "E", "g"], [each("g^2 = D + E", "g^2 = E + D", "g^2 = E*D")])
  expect Action.new(algebra, [
    ("g", :variable),
    ("D", :derivative("g")),
    ("E", :derivative("g")),
  ]) fails :in_square_rule("D", "g")
}
