const names: List<Text> = ["x", "y", "D"]

fn monomial(exponents: [Size]) -> Monomial {
  var built = Monomial.one()
  for operator, exponent in exponents { built = built.with_exponent(operator, exponent) }
  built
}

test "operators take their places, whatever order they come in" {
  expect Monomial.of(2).raised(0, 2).raised(1, 1).raised(2, 4).spelled(names) == "x^2*y*D^5"
}

type Place = Size where it < 3

test "a monomial agrees with a list of exponents" (changes: List<(Place, Place)>) {
  var built = Monomial.one(), model = List<Size>.filled(3, 0)
  for (operator, exponent) in changes {
    built = built.with_exponent(operator, exponent)
    model[operator] = exponent
    for each_operator, expected in model { expect built.exponent_of(each_operator) == expected }
  }

  expect built == monomial(model)
}

test "taking an operator out moves the later ones up" (exponents: [Size; 3], removed: Place) {
  others = exponents[..removed] + exponents[removed + 1..]
  expect monomial(exponents).without(removed) == (monomial(others), exponents[removed])
}

test "an exponent never wraps around" {
  largest = monomial([1 << 56, 1 << 56])
  expect largest.degree() == 1 << 57
  expect largest.raised(0, 1) fails ExponentTooLarge {}
}

test "monomials are shown by degree, and then in dictionary order" {
  mixed = [monomial([0, 1]), monomial([0, 2]), monomial([]), monomial([1, 1]), monomial([2])]
  shown = mixed.sorted_by(one => one.display_key()).map(one => one.spelled(names))
  expect shown == ["x^2", "x*y", "y^2", "y", ""]
}
