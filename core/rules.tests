import ./rule_list

test "rules with a number put in are those that were written with it" {
  (number, swap) = each((3, "[y, x] = 3*x + 2"), (1, "[y, x] = x"), (0, "[y, x] = -1"))
  rules = rule_list.read(["x", "h", "y"], ["[y, x] = x*h + h - 1", "y^2 = h*y + h^2"])
  expect rules.with_number(1, Rational.from_int(number))
    == rule_list.read(["x", "y"], [swap, "y^2 = {number}*y + {number}^2"])
}

test "a number leaves no rule for its own operator, or for a pair that now commutes" {
  rules = rule_list.read(["x", "y", "z"], ["x^2 = 1", "[z, y] = x - 1", "y*x = x*y + x - 1"])
  expect rules.with_number(0, Rational.from_int(1)) == rule_list.read(["y", "z"], [])
}
