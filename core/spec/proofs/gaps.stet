// Words that can stand for each other still can inside a longer product.

part of gaps

pub proof fn worth_inside(
  rules: Rules,
  gap: Gap,
  left: [Operator],
  word: [Operator],
  right: [Operator],
) {
  claim gap.inside(left, right).worth(rules, word) == gap.worth(rules, left + word + right)
}

pub proof fn alike_in_gap(rules: Rules, gap: Gap, a: [Operator], b: [Operator]) {
  require are_alike(rules, a, b)
  claim gap.worth(rules, a) == gap.worth(rules, b)
}

pub proof fn alike_if_equal(rules: Rules, a: [Operator], b: [Operator]) {
  require a == b
  claim are_alike(rules, a, b)
}

pub proof fn alike_in_turn(rules: Rules, a: [Operator], b: [Operator], c: [Operator]) {
  require are_alike(rules, a, b), are_alike(rules, b, c)
  claim are_alike(rules, a, c)
}

pub proof fn alike_inside(
  rules: Rules,
  left: [Operator],
  a: [Operator],
  b: [Operator],
  right: [Operator],
) {
  require are_alike(rules, a, b)
  claim are_alike(rules, left + a + right, left + b + right)

  prove every gap: Gap {
    gap.worth(rules, left + a + right) == gap.worth(rules, left + b + right)
  } by {
    alike_in_gap(rules, gap.inside(left, right), a, b)
  }
}
