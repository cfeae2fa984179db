// Powers of an expression that has a variable and its shift, such as (x*S)^1000. One whose shift
// had to pass each high power of the variable would run out of time here.

import noncommutative { Algebra, ExponentTooLarge }
import random
import ./helpers/made_up { random_number }

test "a power of x*S is quick, whichever is listed first" {
  (names, count, beginning) = each(
    (["x", "S"], 1000, "x^1000*S^1000 + 499500*x^999*S^1000 + "),
    (["S", "x"], 1001, "S^1000*x^1000 - 500500*S^1000*x^999 + "),
  )
  algebra = Algebra.new(names, ["[S, x] = S"])
  power = algebra.parse("(x*S)^1000")
  expect power.terms().size == count and "{power}".starts_with(beginning)
  expect algebra.parse("x*S").pow(1000) == power
}

test "a power of x + S is quick, whichever is listed first" {
  algebra = Algebra.new(each(["x", "S"], ["S", "x"]), ["[S, x] = S"])
  expect algebra.parse("(x + S)^200").terms().size == 20_101
}

// The seed is fixed, since running out of time on a generated input is only a note.
test "a power is quick by a call and in text, whatever the order and the other rules" {
  // Only the first of these algebras has formulas.
  (step, other_rule, text) = each(
    ("3", "[b, a] = b", "(x + 3)*S*b*t"),
    ("-1", "b*a = -a*b", "S*x"),
    ("h", "a^2 = 0", "2*x*S"),
  )
  is_shift_first = each(false, true)
  var rng = random.new(text.size), names: List<Str> = ["x", "a", "b", "t"]
  rng.shuffle(edit names)
  at = names.find("x") else panic("it's there")
  names.insert(if is_shift_first { rng.below(at + 1) } else { at + 1 + rng.below(4 - at) }, "S")
  algebra = Algebra.new(["h"] + names, ["[S, x] = {step}*S", other_rule])

  base = algebra.parse(text)
  power = base.pow(400)
  next = if is_shift_first { base.mul(power) } else { power.mul(base) }
  expect algebra.parse("({text})^401") == next
}

test "a power of a sum is the same from either side" (seed: Int) {
  var rng = random.new(seed), names: List<Str> = ["x", "y", "D", "S", "T"]
  rng.shuffle(edit names)
  rules =
    ["[D, x] = 1", "[S, x] = {random_number(edit rng)}*S", "[T, {each("x", "y")}] = -T"].list()
  algebra = Algebra.new(names, rules)
  terms = List.filled_by(1 + rng.below(3), _ => "{names[rng.below(5)]}*{names[rng.below(5)]}")
  base = algebra.parse(terms.join(" + "))

  var product = algebra.parse("1")
  for exponent in 0..=6 {
    expect base.pow(exponent) == product
    product = base.mul(product)
  }
}

test "a power of h + e in sl2, where e shifts h, is the same in text and by a call" {
  sl2 = Algebra.new(["f", "h", "e"], ["[e, f] = h", "[h, e] = 2*e", "[h, f] = -2*f"])
  cube = sl2.parse("(h + e)^3")
  expect "{cube}" == "h^3 + 3*h^2*e + 3*h*e^2 + e^3 - 6*h*e - 6*e^2 + 4*e"
  expect sl2.parse("h + e").pow(3) == cube

  power = sl2.parse("(h + e)^100")
  expect power.terms().size == 5_051
  expect sl2.parse("h + e").pow(100) == power
}

test "a power is right when one shift is listed after its variable, and another before" {
  algebra = Algebra.new(["x", "S", "T", "y"], ["[S, x] = S", "[T, y] = T"])
  cube = algebra.parse("(x*S*T*y)^3")
  expect cube.terms().size == 9
  expect cube == algebra.parse("x*(x + 1)*(x + 2)*S^3*T^3*y*(y - 1)*(y - 2)")
  expect algebra.parse("x*S*T*y").pow(3) == cube
}

test "a power's exponent can reach 2^56, and no more" {
  algebra = Algebra.new(["x", "S", "t"], ["[S, x] = S"])
  base = algebra.parse("x*S*t^18014398509481984")
  expect base.pow(4) == algebra.parse("(x*S)^4*t^72057594037927936")
  expect base.pow(5) fails ExponentTooLarge {}
}
