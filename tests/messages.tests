// What a user is told when something is refused.

import noncommutative { Action, Algebra, Role }

fn verdict(operators: [Str], rules: [Str]) -> Text {
  _ = Algebra.new(operators, rules) catch e { return "{e}" }
  "accepted"
}

test "the README's rules get the verdicts that it gives them" {
  expect verdict(["n", "S"], ["S*n = (n + 1)*S"]) == "accepted"
  expect verdict(["x", "y"], ["y*x = 2/3*x*y"]) == "accepted"
  expect verdict(["a", "b"], ["a*b + b*a = 0"]) == "accepted"
  expect verdict(["a†", "∂"], ["[∂, a†] = 0.1"]) == "accepted"
  expect verdict(["x", "y"], ["[y, x] = x^2"]) == "accepted"
  expect verdict(["x", "y"], ["[y, x] = y^2"]).contains("doesn't make terms simpler")
  expect verdict(["y", "x"], ["[y, x] = y^2"]) == "accepted"
  expect verdict(["i", "h", "x", "y", "z"], ["[x, y] = i*h*z"]).contains("make terms simpler")
}

test "a refusal quotes the name or the rule" {
  expect verdict(["J+"], []).starts_with(`"J+" isn't a name`)
  expect verdict(["x", "x"], []) == "the operator x is listed twice"
  expect verdict(["x", "y"], ["x^2 + y^2 = 1"])
    == `the rule "x^2 + y^2 = 1" doesn't swap two operators, as "b*a = a*b + 1" and "[b, a] = 1" do, or give one operator's square, as "a^2 = -1" does`
  expect verdict(["x"], ["x^3 = 1"])
    == `the rule "x^3 = 1" doesn't make terms simpler: each term that replaces the pair has to be shorter, or as long and earlier in the operators' order`
  expect verdict(["x"], ["[D, x] = 1"]).starts_with(`can't read the rule "[D, x] = 1": `)
  expect verdict(["x"], ["[D, x] = 1"]).contains("there's no operator named D")
  expect verdict(["x", "D"], ["[D, x] = 1", "[D, x] = 2"])
    .starts_with(`the rule "[D, x] = 2" differs`)
}

fn role_verdict(roles: [(Str, Role)], rules: [Str] = []) -> Text {
  algebra = Algebra.new(["x", "D"], rules)
  _ = Action.new(algebra, roles) catch e { return "{e}" }
  "accepted"
}

test "a refused role says what's wrong with it" {
  expect role_verdict([("x", :variable)]) == "the operator D has no role"
  expect role_verdict([("x", :variable), ("x", :variable)]) == "the operator x has two roles"
  expect role_verdict([("t", :variable)]) == "there's no operator named t"
  expect role_verdict([("x", :derivative("D")), ("D", :derivative("x"))]) == "D isn't a variable"
  expect role_verdict([("x", :variable), ("D", :derivative("x"))])
    == `these roles need the rule "[D, x] = 1", which the algebra doesn't have`
}

test "a role that a square rule forbids names the operator" {
  roles: List<(Str, Role)> = [("x", :variable), ("D", :derivative("x"))]
  expect role_verdict(roles, ["D^2 = 0"])
    == "the operator D has a square rule, so it can only be a variable"
  expect role_verdict(roles, ["x^2 = D"])
    == "the operator D is in the rule for x^2, so it can only be a variable"
}

test "a refused product says why" {
  x = Algebra.new(["x"], []).parse("x^72057594037927936")
  expect x.mul(x) fails large and "{large}" == "an exponent can't be more than 2^56"
  expect x.mul(Algebra.new(["y"], []).parse("y")) fails mixed
    and "{mixed}" == "these belong to algebras with different operators or rules"
}
