// A tour of the package: some calculus, angular momentum, and two sets of rules that are refused.

import noncommutative { Action, Algebra, Rational }

fn show_expansions(algebra: Algebra, texts: [Str]) {
  for text in texts { Console.print("  {text} = {algebra.parse(text)}") }
}

fn show_calculus() {
  Console.print("D differentiates by x, and S puts x + 1 in place of x:")
  algebra = Algebra.new(["x", "D", "S"], ["D*x = x*D + 1", "S*x = (x + 1)*S"])
  show_expansions(algebra, ["D^2*x^2", "(x*D)^3", "[S, x^2]"])

  action = Action.new(algebra, [
    ("x", :variable),
    ("D", :derivative("x")),
    ("S", :shift("x", Rational.from_int(1))),
  ])

  Console.print("Applying 2*x - D again and again makes the Hermite polynomials:")
  raise = algebra.parse("2*x - D")
  for n in 1..=4 {
    Console.print("  H{n} = {action.apply(raise.pow(n), algebra.parse("1"))}")
  }

  Console.print("A difference undoes a sum, here of the squares below x:")
  squares = algebra.parse("x*(x - 1)*(2*x - 1)/6")
  Console.print("  S - 1 turns {squares} into {action.apply(algebra.parse("S - 1"), squares)}")
}

fn show_rotations() {
  Console.print("Rotations about three axes don't commute, but the sum of their squares does:")
  algebra = Algebra.new(["X", "Y", "Z"], ["[X, Y] = Z", "[Y, Z] = X", "[Z, X] = Y"])
  show_expansions(algebra, ["Z*Y*X", "[X^2 + Y^2 + Z^2, X]"])
}

fn show_refusal(rules: [Str]) {
  _ = Algebra.new(["x", "y", "z"], rules) catch e {
    Console.print("  {e}")
    return
  }
}

fn main() {
  show_calculus()
  show_rotations()

  Console.print("Bad rules are refused:")
  show_refusal(["y*x = x*y + y^2"])
  show_refusal(["[y, x] = 1", "z*x = 2*x*z"])
}
