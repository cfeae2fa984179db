// Long sums that are built a term at a time. One that copied its total at each step would run out
// of time here.

import ./made_up { fermions }

test "a Hamiltonian is added up a term at a time" {
  algebra = fermions(20)
  var pairs = List<(Int, Int)>()
  for high in 0..20 {
    for low in 0..high { pairs.push((high, low)) }
  }

  texts = pairs.flat_map(((p, q)) => pairs.map(((r, s)) => "c{p}*c{q}*a{r}*a{s}"))
  var total = algebra.parse("0")
  for text in texts { total = total.add(algebra.parse(text)) }

  expect texts.size == 36_100 and total.terms().size == 36_481
  expect total == algebra.parse(texts.join(" + "))
}
