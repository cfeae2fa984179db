// Raises sums that have a variable and its shift to high powers. One whose shift had to pass each
// high power of the variable would run out of time here.

import noncommutative { Algebra, ExponentTooLarge }
import random
import ./made_up { random_number }

// Other rules that the algebra may have. The first leaves the formulas, and the others don't.
const others: List<List<Text>> = [["[b, a] = b"], ["b*a = -a*b"], ["a*b + b*a = 1", "a^2 = 0"]]

// The seed is fixed, since running out of time on a generated input is only a note.
test "a power is as quick as its factors on the quicker side, whatever the order and the rules" {
  (is_shift_first, step) = (each(false, true), each("3", "-1", "h"))
  var rng = random.new(1)
  for other in others {
    var names: List<Str> = ["x", "a", "b", "t"]
    rng.shuffle(edit names)
    at = names.find("x") else panic("it's there")
    names.insert(if is_shift_first { rng.below(at + 1) } else { at + 1 + rng.below(4 - at) }, "S")
    rules = other + ["[S, x] = {step}*S"]
    algebra = Algebra.new(["h"] + names, rules)

    text = ["x*S", "S*x*t", "x*S*b + S*b"][rng.below(3)]
    (base, exponent) = (algebra.parse(text), 300 + rng.below(4))
    var product = algebra.parse("1")
    for _ in 0..exponent {
      product = if is_shift_first { base.mul(product) } else { product.mul(base) }
    }

    expect base.pow(exponent) == product
    expect algebra.parse("({text})^{exponent}") == product
  }
}

test "a power of a sum is the same from either side" (seed: Int) {
  var rng = random.new(seed), names: List<Str> = ["x", "y", "D", "S", "T"]
  rng.shuffle(edit names)
  rules =
    ["[D, x] = 1", "[S, x] = {random_number(edit rng)}*S", "[T, {each("x", "y")}] = -T"].list()
  algebra = Algebra.new(names, rules)
  terms = List.filled_by(1 + rng.below(3), _ => "{names[rng.below(5)]}*{names[rng.below(5)]}")
  base = algebra.parse(terms.join(" + "))

  var product = algebra.parse("1")
  for exponent in 0..=6 {
    expect base.pow(exponent) == product
    product = base.mul(product)
  }
}

test "a power's exponent can reach 2^56, and no more" {
  algebra = Algebra.new(["x", "S", "t"], ["[S, x] = S"])
  base = algebra.parse("x*S*t^18014398509481984")
  expect base.pow(4) == algebra.parse("(x*S)^4*t^72057594037927936")
  expect base.pow(5) fails ExponentTooLarge {}
}
