import ./word_text { text_of }

fn read_xyz(texts: [Str]) -> Rules { Rules.read(["x", "y", "z"], texts) }

// What y*x is replaced with.
fn replacement_of(text: Str) -> Text {
  rules = read_xyz([text])
  rule = rules.get(1, 0) else return "commutes"
  text_of(rule.replacement, rules.names)
}

test replacement_of {
  "y*x = x*y + 1"     => "1 + x*y"
  "[y, x] = 1"        => "1 + x*y"
  "[x, y] = z"        => "x*y - z"
  "x*y = 2*y*x + x^2" => "-1/2*x*x + 1/2*x*y"
  "x*y + y*x = 0"     => "-x*y"
  "y*x = x*(y + z)"   => "x*y + x*z"
  "y*x = 0"           => "0"
  "[x, y] = 0"        => "commutes"
}

test "a rule that doesn't make terms simpler is refused" {
  text = each(
    "y*x = y*x",
    "y*x = 2*y*x + 1",
    "[y, x] = y*x",
    "[y, x] = y^2",
    "y*x = z*x",
    "[y, x] = x^3",
    "y*x = (x + y)^1000000",
    "x^2 = 1 - y^2",
    "y^2 = 2*y^2",
    "y^2 = y^2",
    "y^2 = y*z",
    "y^2 = z*x",
    "x^3 = 1",
  )
  expect read_xyz([text]) fails :not_simpler(_)
}

test "a rule that isn't about one pair or one square is refused" {
  text = each(
    "x = y",
    "0 = 0",
    "x*y = 1",
    "y*x + z*x = 1",
    "y*x - 1 = x*y",
    "x^2 + y^2 = 1",
    "y^2 + y*x = 1",
    "x^2 + 1 = 0",
    "x^2 - x = 0",
    "0*x^2 = 1",
    "[x, x] = 1",
    "1 = x^2",
  )
  expect read_xyz([text]) fails :not_a_swap(_)
}

test "a pair can have only one rule, though it may be repeated" {
  expect read_xyz(["[y, x] = 1", "x*y = y*x - 1"]) == read_xyz(["[y, x] = 1"])
  expect read_xyz(["[y, x] = 1", "[x, y] = 1"]) fails :second_rule("[x, y] = 1")
  expect read_xyz(["[y, x] = 0", "[y, x] = 1"]) fails :second_rule("[y, x] = 1")
}

test "so can a square, however it's written" {
  text = each("y*y = 1", "y*y + y*y = 2", "-y^2/3 = -1/3", "(y + 1)*(y - 1) + 1 = 1")
  expect read_xyz([text, "y^2 = 1"]) == read_xyz([text])
  expect read_xyz([text, "y^2 = -1"]) fails :second_rule("y^2 = -1")
}

test "rules with a number put in are those that were written with it" {
  (number, swap) = each((3, "[y, x] = 3*x + 2"), (1, "[y, x] = x"), (0, "[y, x] = -1"))
  rules = Rules.read(["x", "h", "y"], ["[y, x] = x*h + h - 1", "y^2 = h*y + h^2"])
  expect rules.with_number(1, Rational.from_int(number))
    == Rules.read(["x", "y"], [swap, "y^2 = {number}*y + {number}^2"])
}

test "a number leaves no rule for its own operator, or for a pair that now commutes" {
  rules = read_xyz(["x^2 = 1", "[z, y] = x - 1", "y*x = x*y + x - 1"])
  expect rules.with_number(0, Rational.from_int(1)) == Rules.read(["y", "z"], [])
}

test "names have to be readable, and different" {
  expect Rules.read(["x", "a b"], []) fails :bad_name("a b")
  expect Rules.read(["x", "y", "x"], []) fails :repeated_name("x")
}

test "an unreadable rule says where it went wrong" {
  expect read_xyz(["y*x = x*y + w"]) fails :unreadable(_, ParseError { column: 13, .. })
}
