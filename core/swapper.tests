import ./multiplier { Multiplier }
import ./notation
import ./rule_list

// Expands by swaps alone.
fn expanded(names: [Str], texts: [Str], expression: Str) -> Text {
  rules = rule_list.read(names, texts)
  sum = notation.read(expression, rules.names, Multiplier.without_formulas(rules))
  notation.spell(sum, rules.names)
}

fn in_weyl(expression: Str) -> Text { expanded(["x", "D"], ["D*x = x*D + 1"], expression) }

test in_weyl {
  "D*x"                 => "x*D + 1"
  "D^3*x^3"             => "x^3*D^3 + 9*x^2*D^2 + 18*x*D + 6"
  "(x*D)^4"             => "x^4*D^4 + 6*x^3*D^3 + 7*x^2*D^2 + x*D"
  "(x + D)^3"           => "x^3 + 3*x^2*D + 3*x*D^2 + D^3 + 3*x + 3*D"
  "(1 + D + x*D^2)*x/2" => "1/2*x^2*D^2 + 3/2*x*D + 1/2*x + 1/2"
  "0*D + x*0"           => "0"
}

test "a swap can leave a factor" {
  expect expanded(["x", "y"], ["y*x = 2*x*y"], "(x + y)^3") == "x^3 + 7*x^2*y + 7*x*y^2 + y^3"
  expect expanded(["x", "y"], ["y*x = -x*y"], "(x + y)^2") == "x^2 + y^2"
}

test "a swap can leave terms that are out of order themselves, or drop the pair" {
  expect expanded(["x", "y", "z"], ["z*y = y*x"], "z*y^2") == "x*y^2"
  expect expanded(["x", "y"], ["y*x = 1"], "y^5*x^3 + x*y") == "x*y + y^2"
  expect expanded(["x", "y"], ["y*x = 0"], "(x + y)^2") == "x^2 + x*y + y^2"
}

test "operators that slide take no time, however high their powers" {
  product =
    expanded(["x", "y", "z"], ["y*x = -x*y"], "z^999999999999*y^999999999999*x^999999999999")
  expect product == "-x^999999999999*y^999999999999*z^999999999999"
}

test "a high power is passed at once on the way to a swap that leaves more" {
  expect expanded(["t", "x", "D"], ["[D, x] = 1"], "D*(t^999999999999*x)")
    == "t^999999999999*x*D + t^999999999999"
}

test "a power that was passed is still swapped with what a later swap leaves" {
  // Once d has passed b^3, its swap with c leaves an a, which belongs before b.
  rules: List<Str> = ["b*a = -b", "c*b = 0", "d*b = -b*d", "d*c = c*d - a*c"]
  expect expanded(["a", "b", "c", "d"], rules, "d*(b^3*c)") == "-b^3*c*d - b^3*c"
}

test "a long chain of swaps doesn't overflow the stack" {
  expect in_weyl("D*x^50000") == "x^50000*D + 50000*x^49999"
}

test "an exponent that's too large is a failure" {
  expect in_weyl("x^72057594037927936*x") fails monomial.ExponentTooLarge {}
}
