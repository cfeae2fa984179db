fn ratio(top: Int, bottom: Int) -> Rational { Rational.fraction(top, bottom) else panic("not 0") }

test "a fraction is kept in lowest terms, with its sign on top" {
  expect "{ratio(6, -4)}" == "-3/2"
  expect "{ratio(-6, -3)}" == "2"
  expect ratio(0, -7) == Rational.from_int(0)
}

test "arithmetic is exact" {
  expect ratio(1, 6).add(ratio(1, 3)) == ratio(1, 2)
  expect ratio(1, 6).sub(ratio(1, 6)).is_zero()
  expect ratio(2, 3).mul(ratio(3, 2)).is_one()
  expect ratio(1, 2).div(ratio(-3, 4)) == ratio(-2, 3)
  expect ratio(-2, 3).pow(3) == ratio(-8, 27)
  expect ratio(0, 1).pow(0).is_one()
}

test "nothing is divided by zero" {
  expect Rational.fraction(1, 0) is none
  expect ratio(0, 1).div(ratio(0, 1)) is none
}

test "numbers outgrow an Int" {
  expect "{ratio(Int.min_value(), -1)}" == "9223372036854775808"
  expect "{ratio(1, 10).pow(30).add(ratio(1, 1))}" == "1{"0".repeat(29)}1/1{"0".repeat(30)}"
}

type Divisor = Int where it != 0

test "equal values are ==, however they were reached" (a: Int, b: Divisor, c: Divisor, d: Divisor) {
  (first, second) = (ratio(a, b), ratio(c, d))
  expect first.add(second).sub(second) == first
  expect first.mul(second).div(second) == first
  expect first.mul(first).mul(first) == first.pow(3)
}
