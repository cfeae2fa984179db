// Worked examples in algebras that have rules for squares.

import noncommutative { Algebra, DifferentAlgebras }
import ./helpers/well_known { fermions }

fn in_fermion(text: Str) -> Text {
  "{Algebra.new(["c†", "c"], ["c*c† + c†*c = 1", "c^2 = 0", "c†*c† = 0"]).parse(text)}"
}

test in_fermion {
  "(c†*c)^2"        => "c†*c"
  "(c + c†)^2"      => "1"
  "c*c†*c"          => "c"
  "[c†*c, c†]"      => "c†"
  "c^1000000000000" => "0"
  "c^0"             => "1"
}

fn in_quantum(text: Str) -> Text {
  "{Algebra.new(["i", "x", "p"], ["i^2 = -1", "[x, p] = i"]).parse(text)}"
}

test in_quantum {
  "[x, [x, p^2]]"       => "-2"
  "(x + i*p)*(x - i*p)" => "x^2 + p^2 + 1"
  "(1 + i)^8"           => "16"
  "i^1000000000003"     => "-i"
}

test "two anticommuting roots of -1 make the quaternions" {
  algebra = Algebra.new(["a", "b"], ["a^2 = -1", "b^2 = -1", "b*a = -a*b"])
  expect "{algebra.parse("(a*b)^2")}" == "-1"
  expect "{algebra.parse("(1 + 2*a + 3*b + 4*a*b)*(1 - 2*a - 3*b - 4*a*b)")}" == "30"
}

test "a square can leave its own operator, or another square" {
  expect "{Algebra.new(["T"], ["T^2 = 2*T + 3"]).parse("T^3")}" == "7*T + 6"
  expect "{Algebra.new(["x", "y"], ["2*y^2 = 2 - 2*x^2"]).parse("y^3")}" == "-x^2*y + y"
  expect "{Algebra.new(["x", "y"], ["y^2 = x^2", "x^2 = 5"]).parse("y^3")}" == "5*y"
  expect "{Algebra.new(["x", "y", "z"], ["y^2 = x*z", "z^2 = 2"]).parse("y^2*z")}" == "2*x"
}

test "algebras are equal if their square rules say the same, and don't mix otherwise" {
  circle = Algebra.new(["x", "y"], ["2*y^2 = 2 - 2*x^2"])
  expect Algebra.new(["x", "y"], ["2*y^2 = 2 - 2*x^2", "y*y = 1 - x^2"]) == circle
  expect Algebra.new(["x", "y"], ["2*y^2 = 2 - 2*x^2", "y^2 = 1"]) fails :second_rule("y^2 = 1")

  other = Algebra.new(["x", "y"], each<List<Str>>([], ["y^2 = 1"], ["y^2 = 0"]))
  expect other != circle
  expect circle.operator("x").mul(other.operator("x")) fails DifferentAlgebras {}
}

test "the highest powers are quick if the square is 0, 1, -1 or the operator" {
  (square, odd, even) = each(("0", "0", "0"), ("1", "g", "1"), ("-1", "-g", "1"), ("g", "g", "g"))
  algebra = Algebra.new(["x", "g", "y"], ["g^2 = {square}", "y*x = 2*x*y + 1"])
  expect "{algebra.parse("g^72057594037927935")}" == odd
  expect "{algebra.operator("g").pow(1 << 56)}" == even
}

test "hopping keeps the number of fermions" {
  algebra = fermions(12)
  hops = List.filled_by(11, at => "a{at}*c{at + 1} + a{at + 1}*c{at}")
  counts = List.filled_by(12, at => "a{at}*c{at}")
  cube = algebra.parse(hops.join(" + ")).pow(3)
  expect cube.terms().size == 1738
  expect "{cube.commutator(algebra.parse(counts.join(" + ")))}" == "0"
}

test "the README's Clifford algebra, and its advice on fermions and on i" {
  clifford = Algebra.new(["e1", "e2"], ["e1^2 = 1", "e2^2 = 1", "e2*e1 = -e1*e2"])
  expect "{clifford.parse("(3*e1 + 4*e2)^2")}" == "25"

  squares: List<Str> = ["a^2 = 0", "b^2 = 0"]
  expect "{Algebra.new(["a", "b"], squares).parse("(a + b)^2")}" == "2*a*b"
  expect "{Algebra.new(["a", "b"], squares + ["a*b + b*a = 0"]).parse("(a + b)^2")}" == "0"

  rules: List<Str> = ["i^2 = -1", "[x, p] = i*x"]
  expect "{Algebra.new(["i", "x", "p"], rules).parse("[x, p]")}" == "i*x"
  expect Algebra.new(["x", "p", "i"], rules) fails :not_simpler(_)
}
