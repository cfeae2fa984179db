// Small expressions in an algebra that has many rules. A call that went through all the rules would
// run out of time here.

import ./made_up { fermions }

test "operators are multiplied in pairs, among 200 fermions" {
  set_time_limit(120s)
  algebra = fermions(200)
  var total = algebra.parse("0")
  for i in 0..200 {
    for j in 0..200 {
      total = total.add(algebra.operator("c{i}").mul(algebra.operator("a{j}")))
    }
  }

  expect "{algebra.operator("c0").mul(algebra.operator("a1"))}" == "-a1*c0"
  expect "{algebra.operator("c0").mul(algebra.operator("a0"))}" == "-a0*c0 + 1"
  expect total.terms().size == 40_001 and "{total}".ends_with(" + 200")
}
