// Long sums that are built a term at a time. One that copied its total at each step would run out
// of time here.

import noncommutative { Algebra, DifferentAlgebras, Expression }
import random
import ./helpers/well_known { fermions }

test "a Hamiltonian is added up a term at a time" {
  algebra = fermions(20)
  var pairs = List<(Int, Int)>()
  for high in 0..20 {
    for low in 0..high { pairs.push((high, low)) }
  }

  texts = pairs.flat_map(((p, q)) => pairs.map(((r, s)) => "c{p}*c{q}*a{r}*a{s}"))
  var total = algebra.parse("0")
  for text in texts { total = total.add(algebra.parse(text)) }

  expect texts.size == 36_100 and total.terms().size == 36_481
  expect total == algebra.parse(texts.join(" + "))
}

type Way = added | added_in_front | subtracted

fn with_term(take total: Expression, way: Way, term: Expression) -> Expression {
  match way {
    :added => total.add(term)
    :added_in_front => term.add(total)
    :subtracted => total.sub(term)
  }
}

// The seed is fixed, since running out of time on a generated input is only a note.
test "adding a term costs no more as the total grows, and changes nothing that's kept" {
  algebra = Algebra.new(["x", "y"], [])
  var rng = random.new(1), total = algebra.parse("0"), written = "0"
  var kept = List<(Expression, Text)>()
  for step in 0..120_000 {
    text = "{rng.below(5) - 2}*x^{rng.below(1_000)}*y^{rng.below(200)}"
    (term, way) = (algebra.parse(text), Way.all[rng.below(3)])
    if step % 40_000 == 100 { kept.append([(total, written), (term, text)]) }
    total = with_term(total, way, term)
    written.add(if way is :subtracted { " - {text}" } else { " + {text}" })
  }

  expect total == algebra.parse(written)
  for (expression, text) in kept { expect expression == algebra.parse(text) }
}

test "both sides of a sum are as they were, and so is a total if a term is refused" {
  algebra = Algebra.new(["x", "y"], [])
  (short, long) = (algebra.parse("x"), algebra.parse("y - x"))
  expect "{short.add(long)}, {long.add(short)}, {long.add(long)}" == "y, y, -2*x + 2*y"
  expect "{short.sub(long)}, {long.sub(short)}, {long.sub(long)}" == "2*x - y, -2*x + y, 0"
  expect "{short}, {long}" == "x, -x + y"

  var total = long
  (way, stranger) = (each(Way.all), Algebra.new(["x"], []).parse("x"))
  total = with_term(total, way, stranger) catch DifferentAlgebras(_) { total.neg() }
  expect "{total}" == "x - y"
}
