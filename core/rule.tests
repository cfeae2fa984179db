// Tries a rule for the operators 2 and 1, with one term in its replacement.
fn is_allowed(operators: [Operator]) -> Bool {
  Rule.new(2, 1, Sum.term(Rational.from_int(1), Word { operators })) is not none
}

test is_allowed {
  []        => true
  [3]       => true
  [1, 2]    => true
  [1, 3]    => true
  [2, 0]    => true
  [2, 1]    => false
  [2, 2]    => false
  [3, 0]    => false
  [0, 0, 0] => false
}

test "a rule has a factor only if the swap leaves nothing else behind" {
  three = Rational.from_int(3)
  var replacement = Sum.term(three, Word { operators: [0, 1] })
  expect Rule.new(1, 0, replacement)?.factor() == three
  expect Rule.new(2, 0, replacement)?.factor() is none
  replacement.add_term(three, Word { operators: [] })
  expect Rule.new(1, 0, replacement)?.factor() is none
}
