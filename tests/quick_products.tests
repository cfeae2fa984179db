// Worked products of terms with high exponents, such as D^3000*x^3000, under derivative and shift
// rules. One that made its swaps one at a time would run out of time or memory here.

import noncommutative { Algebra, ExponentTooLarge, Rational }
import ./helpers/well_known { weyl }

fn shifts() -> Algebra { Algebra.new(["x", "S"], ["[S, x] = S"]) }

test "a derivative passes a high power, and a high derivative passes its variable" {
  expect "{weyl().parse("D*x^20000000")}" == "x^20000000*D + 20000000*x^19999999"
  expect "{weyl().parse("D^100000000*x")}" == "x*D^100000000 + 100000000*D^99999999"
}

test "a commutator with a high power" {
  expect "{weyl().parse("D^2").commutator(weyl().parse("x^1000000000"))}"
    == "2000000000*x^999999999*D + 999999999000000000*x^999999998"
}

test "a high derivative passes a power as high" {
  product = weyl().parse("D^3000*x^3000")
  expect "{product}".starts_with(
    "x^3000*D^3000 + 9000000*x^2999*D^2999 + 40473004500000*x^2998*D^2998 + "
  )

  var factorial = Rational.from_int(1)
  for factor in 1..=3000 { factorial = factorial.mul(Rational.from_int(factor)) }
  terms = product.terms()
  expect terms.size == 3001
  expect terms[3000].coefficient == factorial and terms[3000].exponents == [0, 0]
}

test "a high shift passes a low power" {
  expect "{shifts().parse("S^1000000*x^3")}"
    == "x^3*S^1000000 + 3000000*x^2*S^1000000 + 3000000000000*x*S^1000000 + 1000000000000000000*S^1000000"
}

test "a shift passes a high power" {
  expect shifts().parse("S^300*x^300") == shifts().parse("(x + 300)^300*S^300")

  product = shifts().parse("S*x^5000")
  text = "{product}"
  expect product.terms().size == 5001
  expect text.starts_with("x^5000*S + 5000*x^4999*S + 12497500*x^4998*S + ")
  expect text.ends_with(" + 5000*x*S + S")
}

test "a variable that's listed last passes a derivative" {
  expect "{Algebra.new(["D", "x"], ["[D, x] = 1/2"]).parse("x^1000000000*D")}"
    == "D*x^1000000000 - 500000000*x^999999999"
}

test "a variable that's listed last passes a shift" {
  expect "{Algebra.new(["S", "x"], ["[S, x] = -1/2*S"]).parse("x^2*S^1000000000")}"
    == "S^1000000000*x^2 + 1000000000*S^1000000000*x + 250000000000000000*S^1000000000"
}

test "a derivative of one variable and a shift of another" {
  algebra = Algebra.new(["x", "n", "D", "S"], ["[D, x] = 1", "[S, n] = S"])
  expect "{algebra.parse("(D*S^1000000000)*(x^1000000000*n)")}"
    == "x^1000000000*n*D*S^1000000000 + 1000000000*x^1000000000*D*S^1000000000 + 1000000000*x^999999999*n*S^1000000000 + 1000000000000000000*x^999999999*S^1000000000"
}

test "a derivative and a shift of one variable" {
  algebra = Algebra.new(["x", "D", "S"], ["[D, x] = 1", "[S, x] = S"])
  expect "{algebra.parse("(D*S^1000000000)*x^2")}"
    == "x^2*D*S^1000000000 + 2000000000*x*D*S^1000000000 + 2*x*S^1000000000 + 1000000000000000000*D*S^1000000000 + 2000000000*S^1000000000"
}

test "an exponent can reach 2^56, and no more" {
  expect "{weyl().parse("D^72057594037927935*(x*D)")}"
    == "x*D^72057594037927936 + 72057594037927935*D^72057594037927935"
  expect weyl().parse("D^72057594037927936*(x*D)") fails ExponentTooLarge {}
  expect weyl().parse("(x*D)*x^72057594037927936") fails ExponentTooLarge {}
  expect "{shifts().parse("S^72057594037927935*(x*S)")}"
    == "x*S^72057594037927936 + 72057594037927935*S^72057594037927936"
  expect shifts().parse("S^72057594037927936*(x*S)") fails ExponentTooLarge {}
}

test "shifts that cancel pass a high power as one term" {
  rules: List<Str> = ["[S, x] = 2*S", "[T, x] = -T"]
  expect "{Algebra.new(["x", "S", "T"], rules).parse("x^1000000000*S*T^2").pow(3)}"
    == "x^3000000000*S^3*T^6"
  expect "{Algebra.new(["S", "T", "x"], rules).parse("S*T^2*x^1000000000").pow(3)}"
    == "S^3*T^6*x^3000000000"
}

test "each power in a sum passes at once, however far apart they are" {
  (d, s) = (weyl().parse("D^3000 + D^6000"), shifts().parse("S + S^2"))
  expect d.mul(weyl().parse("x^3000")) == weyl().parse("D^3000*x^3000 + D^6000*x^3000")
  expect s.mul(shifts().parse("x^5000")) == shifts().parse("S*x^5000 + S^2*x^5000")
}

test "products stay quick with a commuting root of -1, wherever it's listed" {
  rules: List<Str> = ["i^2 = -1", "[D, x] = 1", "[S, x] = S"]
  algebra = Algebra.new(
    each(["i", "x", "D", "S"], ["x", "i", "D", "S"], ["x", "D", "i", "S"], ["x", "D", "S", "i"]),
    rules,
  )
  expect "{algebra.parse("(i*D)*(i*x^1000000000)")}" == "-x^1000000000*D - 1000000000*x^999999999"
  expect algebra.parse("(i*D^3000)*(i*x^3000)") == algebra.parse("-D^3000*x^3000")
  expect algebra.parse("(i*S)*(i*x^5000)") == algebra.parse("-S*x^5000")
}

test "no work is done on a pair of terms that a commuting square of 0 wipes out" {
  algebra = Algebra.new(each(["e", "x", "D", "S"], ["x", "e", "D", "S"], ["x", "D", "S", "e"]), [
    "e^2 = 0", "[D, x] = 1", "[S, x] = S",
  ])
  expect "{algebra.parse("(e*D^1000000000)*(e*x^1000000000)")}" == "0"
  expect algebra.parse("(e*S)*(e*x^1000000000 + x)") == algebra.parse("e*x*S + e*S")
}

test "products stay quick when one rule is written in terms of another" {
  rules = each(["[D, x] = 1", "[E, y] = [D, x]"], ["[E, y] = [D, x]", "[D, x] = 1"])
  algebra = Algebra.new(["x", "D", "y", "E"], rules)
  expect "{algebra.parse("D*x^20000000")}" == "x^20000000*D + 20000000*x^19999999"
  expect "{algebra.parse("E*y^20000000")}" == "y^20000000*E + 20000000*y^19999999"
  expect algebra == Algebra.new(["x", "D", "y", "E"], ["[D, x] = 1", "[E, y] = 1"])
}

test "products stay quick with a rule that comes to commuting" {
  algebra = Algebra.new(["x", "y", "D"], ["[D, x] = 1", "[D, y] = [y, x]"])
  expect "{algebra.parse("D*x^20000000")}" == "x^20000000*D + 20000000*x^19999999"
  expect algebra == Algebra.new(["x", "y", "D"], ["[D, x] = 1"])
}
