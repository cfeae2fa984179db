import ./rule_list

// Each operator's kind of formula, or "-" if it has none.
fn kinds(names: [Str], texts: [Str]) -> Text {
  formulas = formulas_for(rule_list.read(names, texts))
  all = List.filled_by(names.size, operator => match formulas.get(operator) {
    none => "-"
    some(:vanishing) => "vanishing"
    some(:binomial(_)) => "binomial"
    some(:shift(variable, step)) => "shift({names[variable]}, {step})"
  })

  all.join(" ")
}

test "a derivative or a variable has a formula for passing what's listed before it" {
  expect kinds(["x", "D"], ["[D, x] = 2/3"]) == "- binomial"
  expect kinds(["D", "S", "x", "t"], ["[D, x] = 1", "[S, x] = 2*S"]) == "- - binomial -"
}

test "a shift has a formula if it passes just one variable" {
  expect kinds(["t", "x", "S", "D"], ["[S, x] = -1/2*S", "[D, x] = 1"])
    == "- - shift(x, -1/2) binomial"
  expect kinds(["x", "y", "S"], ["[S, x] = S", "[S, y] = S"]) == "- - -"
  expect kinds(["x", "S"], ["[S, x] = S + x"]) == "- -"
}

test "one rule of another kind leaves an algebra with no formulas" {
  other = each("z*y = 2*y*z", "z*y = 1", "z*y = 0", "[z, y] = x", "[z, y] = y^2", "[z, y] = z + 1")
  expect kinds(["x", "D", "y", "z"], ["[D, x] = 1", other]) == "- - - -"
}

test "a square rule leaves the formulas, unless its operator would need one" {
  expect kinds(["x", "i", "D", "j"], ["[D, x] = 1", "i^2 = -1", "j^2 = 1"]) == "- - binomial -"
  expect kinds(["x", "D", "S"], ["[D, x] = 1", "[S, x] = S", "S^2 = 0"]) == "- - -"
}

test "an operator is vanishing if its square is 0 and it commutes with all the others" {
  expect kinds(["e", "x", "D"], ["e^2 = 0", "[D, x] = 1"]) == "vanishing - binomial"
  expect kinds(["S", "x"], ["S^2 = 0", "[S, x] = S"]) == "- binomial"
}
