// Small expressions in an algebra that has many rules. A call that went through all the rules would
// run out of time here.

import noncommutative { Algebra, DifferentAlgebras }
import random
import ./helpers/well_known { fermions }

test "operators are multiplied in pairs, among 200 fermions" {
  set_time_limit(120s)
  algebra = fermions(200)
  var total = algebra.parse("0")
  for i in 0..200 {
    for j in 0..200 {
      total = total.add(algebra.operator("c{i}").mul(algebra.operator("a{j}")))
    }
  }

  expect "{algebra.operator("c0").mul(algebra.operator("a1"))}" == "-a1*c0"
  expect "{algebra.operator("c0").mul(algebra.operator("a0"))}" == "-a0*c0 + 1"
  expect total.terms().size == 40_001 and "{total}".ends_with(" + 200")
}

// Each of the 19,900 pairs has a factor of its own, so the rules have no pattern to go by.
fn quantum_space(last_rule: Str = "q199*q198 = 2*q198*q199") -> Algebra {
  names = List.filled_by(200, at => "q{at}")
  var rules = List<Text>()
  for later, b in names {
    for earlier, a in names[..min(later, 198)] {
      rules.push("{b}*{a} = {later + 200}/{earlier + 1}*{a}*{b}")
    }
  }

  rules.push(last_rule)
  Algebra.new(names, rules)
}

// The seed is fixed, since running out of time on a generated input is only a note.
test "no call on small expressions costs more for the number of rules" {
  algebra = quantum_space()
  var rng = random.new(1)
  for _ in 0..15_000 {
    (x, y) = ("q{rng.below(200)}", "q{rng.below(200)}")
    (a, b) = (algebra.operator(x), algebra.parse(y))
    expect a.algebra == b.algebra and (a == b) == (x == y)
    expect a.add(b) == algebra.parse("{x} + {y}") and a.sub(b) == algebra.parse("{x} - {y}")
    expect a.mul(b).pow(3) == algebra.parse("({x}*{y})^3")
    expect a.commutator(b) == algebra.parse("[{x}, {y}]")
  }
}

test "large algebras that were made separately mix, unless one rule differs" {
  (first, second) = (quantum_space(), quantum_space("q198*q199 = q199*q198/2"))
  expect first.operator("q1").mul(second.operator("q0")) == second.parse("201*q0*q1")

  stranger = quantum_space("q199*q198 = -2*q198*q199").operator("q0")
  expect first.operator("q0") != stranger
  expect first.operator("q0").mul(stranger) fails DifferentAlgebras {}
}

test "algebras that differ in any one detail are unequal" {
  long = "18446744073709551616"
  var algebras = List<Algebra>()
  for names in [["a", "b", "c"], ["a", "b", "cd"], ["a", "bc", "d"], ["b", "a", "c"]] {
    algebras.push(Algebra.new(names, []))
  }

  for left in ["b*a", "c*a", "c^2"] {
    for right in ["0", "1", "-1", "2", "1/2", long, "1/{long}", "1 + {long}", "a", "a + 1", "a^2"] {
      algebras.push(Algebra.new(["a", "b", "c"], ["{left} = {right}"]) catch _ { continue })
    }
  }

  expect algebras.size >= 15
  for i, a in algebras {
    for j, b in algebras { expect (a == b) == (i == j) }
  }
}
