// A bystander is an operator that commutes or anticommutes with every other. Its even powers
// commute with everything, so however high they are, they mustn't change a product's other terms,
// or make it slow. A product that swapped past one of them a step at a time would run out of time
// here.

import random { Rng }
import ./helpers/made_up { algebra_of, expansion_of, letters, random_rules, random_sum, spelled }
import ./helpers/model { Swaps, Written }
import ./helpers/ratio { Ratio }

const high = 1_000_000_000_000

// Rules for four operators that don't conflict. The bystander's square has none.
fn swaps_with_bystander(edit rng: Rng, bystander: Int, has_squares: Bool) -> Swaps {
  loop {
    var swaps = random_rules(edit rng, 4, has_squares)
    swaps.retain((pair, _) => pair != (bystander, bystander))
    for other in 0..4 {
      if other == bystander { continue }
      (earlier, later) = (min(other, bystander), max(other, bystander))
      sign = Ratio(if rng.below(3) == 0 { -1 } else { 1 })
      swaps[(later, earlier)] = [Written { coefficient: sign, operators: [earlier, later] }]
    }

    if not model.has_conflict(swaps, 4) { return swaps }
  }
}

// The seed is fixed, since running out of time on a generated input is only a note.
test "a bystander's power costs no time, wherever it is in the order and in the product" {
  (bystander, has_squares) = (each(0..4), each(false, true))
  power = "{letters[bystander]}^{high}"
  var rng = random.new(bystander)
  for _ in 0..50 {
    swaps = swaps_with_bystander(edit rng, bystander, has_squares)
    algebra = algebra_of(swaps, 4)
    left = random_sum(edit rng, 4)
    right = random_sum(edit rng, 4)
    expected = model.reorder(swaps, model.times(left, right), n => rng.below(n))

    (a, b) = (spelled(left), spelled(right))
    for text in [
      "({power}*({a}))*({b})",
      "(({a})*{power})*({b})",
      "({a})*({power}*({b}))",
      "({a})*(({b})*{power})",
    ] {
      expect expansion_of(algebra.parse(text), taken_out: (bystander, high)) == expected
    }
  }
}
