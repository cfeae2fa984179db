// Times some large expansions, rule checks and actions.

import noncommutative { Action, Algebra, Expression, Rational }

fn time<E>(label: Str, work: fn() -> Expression fails E) {
  start = Clock.monotonic()
  answer = work()
  elapsed = Clock.monotonic() - start
  Console.print(
    "{label.pad_end(44)} {elapsed.ms()} ms, {answer.terms().size.with_noun("term", "terms")}"
  )
}

fn time_expansions(name: Str, algebra: Algebra, texts: [Str]) {
  for text in texts { time("{name}: {text}", () => algebra.parse(text)) }
}

// The matrix units of gl(n), for which [Eij, Ekl] is Eil if j is k, less Ekj if l is i.
fn matrix_units(n: Int) -> Algebra {
  var units = List<(Int, Int)>(), rules = List<Text>()
  for i in 0..n {
    for j in 0..n {
      for (k, l) in units {
        rules.push("[E{i}_{j}, E{k}_{l}] = {Int(j == k)}*E{i}_{l} - {Int(l == i)}*E{k}_{j}")
      }

      units.push((i, j))
    }
  }

  names = units.map(((i, j)) => "E{i}_{j}")
  Algebra.new(names, rules)
}

// Lists the a's and then the c's, where ci*ai + ai*ci = 1 and all other pairs anticommute.
fn fermions(n: Int) -> Algebra {
  names = List.filled_by(2 * n, at => if at < n { "a{at}" } else { "c{at - n}" })
  var rules = List<Text>()
  for later, b in names {
    for earlier, a in names[..later + 1] {
      rules.push("{b}*{a} + {a}*{b} = {Int(later == earlier + n)}")
    }
  }

  Algebra.new(names, rules)
}

fn all_hops(algebra: Algebra, n: Int) -> Expression {
  var total = algebra.parse("0")
  for i in 0..n {
    for j in 0..n {
      total = total.add(algebra.operator("c{i}").mul(algebra.operator("a{j}")))
    }
  }

  total
}

fn main() {
  calculus = Algebra.new(["x", "D", "S"], ["[D, x] = 1", "[S, x] = S"])
  time_expansions("calculus", calculus, [
    "(x + D)^200", "(D*x)^655", "D^3000*x^3000", "D*x^20000000", "D^100000000*x", "S*x^5000",
    "S^1000000*x^3", "S^300*x^300", "(x + S)^200", "(x*S)^1000", "(x/2 + D/3 + S)^40", "9^775940",
  ])

  sl2 = Algebra.new(["f", "h", "e"], ["[e, f] = h", "[h, e] = 2*e", "[h, f] = -2*f"])
  time_expansions("sl2", sl2, ["(e + f + h)^40", "e^50*f^50", "(e + f)^15*(e + h)^15"])
  time_expansions("quantum plane", Algebra.new(["x", "y"], ["y*x = 2/3*x*y"]), ["(x + y)^100"])

  complex = Algebra.new(["i", "x", "D"], ["i^2 = -1", "[D, x] = 1"])
  time_expansions("complex", complex, ["(x + i*D)^200", "(i*D^3000)*(i*x^3000)"])

  time("gl(10): checking 4,950 rules", () => matrix_units(10).parse("[E0_1, E1_0]"))

  many = fermions(200)
  time("200 fermions: adding up each ci*aj", () => all_hops(many, 200))

  action = Action.new(calculus, [
    ("x", :variable),
    ("D", :derivative("x")),
    ("S", :shift("x", Rational.from_int(1))),
  ])
  time(
    "applying (S - D)^10 to (x + 1)^300",
    () => action.apply(calculus.parse("(S - D)^10"), calculus.parse("(x + 1)^300")),
  )
}
