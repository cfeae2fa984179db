import ./rule_list
import ./word_text { text_of }

const xyz: List<Text> = ["x", "y", "z"]

// What y*x is replaced with.
fn replacement_of(text: Str) -> Text {
  rule = rule_list.read(xyz, [text]).get(1, 0) else return "commutes"
  text_of(rule.replacement, xyz)
}

test replacement_of {
  "y*x = x*y + 1"     => "1 + x*y"
  "[y, x] = 1"        => "1 + x*y"
  "[x, y] = z"        => "x*y - z"
  "x*y = 2*y*x + x^2" => "-1/2*x*x + 1/2*x*y"
  "x*y + y*x = 0"     => "-x*y"
  "y*x = x*(y + z)"   => "x*y + x*z"
  "y*x = 0"           => "0"
  "[x, y] = 0"        => "commutes"
}

test "a rule that doesn't make terms simpler is refused" {
  text = each(
    "y*x = y*x",
    "y*x = 2*y*x + 1",
    "[y, x] = y*x",
    "[y, x] = y^2",
    "y*x = z*x",
    "[y, x] = x^3",
    "y*x = (x + y)^1000000",
    "x^2 = 1 - y^2",
    "y^2 = 2*y^2",
    "y^2 = y^2",
    "y^2 = y*z",
    "y^2 = z*x",
    "x^3 = 1",
  )
  expect solve(text, xyz) fails :not_simpler(_)
}

test "a rule that isn't about one pair or one square is refused" {
  text = each(
    "x = y",
    "0 = 0",
    "x*y = 1",
    "y*x + z*x = 1",
    "y*x - 1 = x*y",
    "x^2 + y^2 = 1",
    "y^2 + y*x = 1",
    "x^2 + 1 = 0",
    "x^2 - x = 0",
    "0*x^2 = 1",
    "[x, x] = 1",
    "1 = x^2",
  )
  expect solve(text, xyz) fails :not_a_swap(_)
}

test "an unreadable rule says where it went wrong" {
  expect solve("y*x = x*y + w", xyz) fails :unreadable(_, ParseError { column: 13, .. })
}
