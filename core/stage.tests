import ./formula { formulas_for }
import ./rule_list

// The stages of the product of all the operators.
fn staged(names: [Str], texts: [Str]) -> List<Text> {
  var monomial = Monomial.one()
  for operator in 0..names.size { monomial = monomial.raised(operator, 1) }
  rules = rule_list.read(names, texts)
  stages = stages_of(rules, formulas_for(rules), monomial)
  stages.map(stage => stage.map(power => names[power.operator]).join("*"))
}

test "each variable's shifts share a stage, whatever is between them" {
  rules: List<Str> = ["[S, x] = S", "[T, x] = -T", "[D, x] = 1", "[U, y] = U", "[V, y] = 2*V"]
  expect staged(["x", "S", "y", "U", "D", "T", "V"], rules) == ["D", "U*V", "y", "S*T", "x"]
}

test "a shift that's listed before its variable never has to pass it from the left" {
  expect staged(["S", "x", "T"], ["[S, x] = S", "[T, x] = -T"]) == ["T", "x", "S"]
}

test "vanishing operators go on first" {
  rules: List<Str> = ["e^2 = 0", "f^2 = 0", "i^2 = -1", "[D, x] = 1"]
  expect staged(["e", "i", "x", "f", "D"], rules) == ["f", "e", "D", "x", "i"]
}
