// Worked examples, through the package as a user sees it.

import noncommutative {
  Algebra, Conflict, DifferentAlgebras, ExponentTooLarge, ParseError, Rational, Term,
  UnknownOperator,
}
import ./helpers/well_known { weyl }

test "expressions are built by calls as they are by text" {
  (x, d) = (weyl().operator("x"), weyl().operator("D"))
  half = Rational.fraction(1, 2) else panic("2 isn't 0")
  built = d.mul(x).pow(2).scale(half).sub(x.neg()).add(weyl().constant(half))
  expect built == weyl().parse("(D*x)^2/2 + x + 1/2")
  expect "{built}" == "1/2*x^2*D^2 + 3/2*x*D + x + 1"
}

test "a commutator is the first order minus the second" {
  (cube, d) = (weyl().parse("x^3"), weyl().operator("D"))
  expect "{d.commutator(cube)}" == "3*x^2"
  expect "{cube.commutator(d)}" == "-3*x^2"
  expect d.commutator(d).is_zero()
  expect not d.commutator(weyl().operator("x")).is_zero()
}

test "the user's order decides the standard form" {
  expect "{Algebra.new(["D", "x"], ["D*x = x*D + 1"]).parse("x^2*D")}" == "D*x^2 - 2*x"
}

test "the Casimir element of sl2 commutes with everything" {
  sl2 = Algebra.new(["f", "h", "e"], ["[e, f] = h", "[h, e] = 2*e", "[h, f] = -2*f"])
  casimir = sl2.parse("e*f + f*e + h^2/2")
  expect "{casimir}" == "2*f*e + 1/2*h^2 + h"
  expect casimir.pow(3).commutator(sl2.parse("e^2 + f*h + f^3")).is_zero()
}

test "coefficients outgrow an Int" {
  // The constant term of D^n*x^n is n!.
  last = weyl().parse("D^25*x^25").terms().last() else panic("it isn't 0")
  expect "{last.coefficient}" == "15511210043330985984000000"
}

test "terms and constants can be read out" {
  expect weyl().operators() == ["x", "D"]
  expect weyl().parse("D^2*x").terms() == [
    Term { coefficient: Rational.from_int(1), exponents: [1, 2] },
    Term { coefficient: Rational.from_int(2), exponents: [0, 1] },
  ]
  expect weyl().parse("[D^2, x^2] - 4*x*D").to_constant() == Rational.from_int(2)
  expect weyl().parse("x + 1").to_constant() is none
  expect weyl().parse("0").terms().is_empty()
}

test "an algebra with no operators is the fractions" {
  expect "{Algebra.new([], []).parse("(1/2 + 1/3)^2")}" == "25/36"
}

test "two names that look alike are different operators if their bytes differ" {
  (composed, decomposed) = ("\u{e9}", "e\u{301}")
  algebra = Algebra.new([composed, decomposed], [])
  expect algebra.operator(composed) != algebra.operator(decomposed)
  expect algebra.parse(composed) != algebra.parse(decomposed)
}

test "bad rules make no algebra" {
  expect Algebra.new(["x", "y"], ["y*x = x*y + y^2"]) fails :not_simpler("y*x = x*y + y^2")
  expect Algebra.new(["x", "y", "z"], ["[y, x] = z", "[z, x] = x"]) fails Conflict {
    product: "z*y*x",
    ..,
  }
}

test "expressions mix only if their algebras say the same" {
  x = weyl().operator("x")
  respelled = Algebra.new(["x", "D"], [each("[x, D] = -1", "D*x = x*D + 1")])
  expect x.add(respelled.operator("x")) == weyl().parse("2*x")

  stranger = Algebra.new(["x", "D"], ["[D, x] = 2"]).operator("x")
  expect x != stranger
  expect x.add(stranger) fails DifferentAlgebras {}
  expect x.sub(stranger) fails DifferentAlgebras {}
  expect x.mul(stranger) fails DifferentAlgebras {}
  expect x.commutator(stranger) fails DifferentAlgebras {}
}

test "bad input is a failure" {
  expect weyl().operator("y") fails UnknownOperator { name: "y" }
  expect weyl().parse("x*y") fails ParseError { column: 3, .. }
  expect weyl().parse("x^2").pow(1 << 56) fails ExponentTooLarge {}
}
