// A slow model, written from the spec, which calls nothing of the package's. It keeps each product
// as a plain list of operators, and swaps one pair at a time, wherever its caller says.

import ./ratio { Ratio }

pub data Written { coefficient: Ratio, operators: List<Int> }

// What replaces the pair (later, earlier), or the square (operator, operator). A pair that isn't
// here commutes, and a square that isn't here stays.
pub type Swaps = Map<(Int, Int), List<Written>>

pub type Expansion = Map<List<Int>, Ratio>

// Shorter, or as long and earlier in dictionary order.
pub fn is_simpler(word: List<Int>, than: List<Int>) -> Bool {
  word.size < than.size or (word.size == than.size and word < than)
}

// Rewrites until every product is in order, and has no square that has a rule. `choose` is given
// the number of pairs that can be rewritten in one product, and picks one.
pub fn reorder(swaps: Swaps, terms: [Written], choose: fn(Int) -> Int) -> Expansion {
  var pending = Expansion(), finished = Expansion()
  for term in terms { collect(edit pending, term.operators, term.coefficient) }

  // Taking the least simple product first lets like terms meet before they're swapped.
  while pending.keys().max_by(word => (word.size, copy word)) is some(word) {
    coefficient = pending.swap_remove(word) else panic("it's a key")
    var places = List<Int>()
    for at in 1..word.size {
      (left, right) = (word[at - 1], word[at])
      if left > right or (left == right and swaps.has((left, left))) { places.push(at - 1) }
    }

    if places.is_empty() {
      collect(edit finished, word, coefficient)
      continue
    }

    at = places[choose(places.size)]
    commuted: List<Written> = [
      Written { coefficient: Ratio(1), operators: [word[at + 1], word[at]] },
    ]
    for term in swaps.get((word[at], word[at + 1])) else commuted {
      swapped = word[..at] + term.operators + word[at + 2..]
      collect(edit pending, swapped, coefficient.mul(term.coefficient))
    }
  }

  finished
}

pub fn collect(edit sum: Expansion, word: List<Int>, coefficient: Ratio) {
  total = coefficient.add(sum.get(word) else Ratio(0))
  if total.is_zero() { sum.swap_remove(word) } else { sum[word] = total }
}

// Whether any product of three operators depends on which pair is rewritten first.
pub fn has_conflict(swaps: Swaps, count: Int) -> Bool {
  for a in 0..count {
    for b in 0..count {
      for c in 0..count {
        product = [Written { coefficient: Ratio(1), operators: [a, b, c] }]
        if reorder(swaps, product, _ => 0) != reorder(swaps, product, n => n - 1) { return true }
      }
    }
  }

  false
}

// Multiplies out, with no swaps.
pub fn times(left: [Written], right: [Written]) -> List<Written> {
  left.flat_map(a => right.map(b => Written {
    coefficient: a.coefficient.mul(b.coefficient),
    operators: a.operators + b.operators,
  }))
}

pub fn scaled(factor: Ratio, terms: [Written]) -> List<Written> {
  times([Written { coefficient: factor, operators: [] }], terms)
}

// Writes a number wherever an operator stands. The others keep their places in the list.
pub fn with_number(terms: [Written], operator: Int, number: Ratio) -> List<Written> {
  terms.map(term => {
    var coefficient = copy term.coefficient, operators = List<Int>()
    for letter in term.operators {
      if letter == operator {
        coefficient = coefficient.mul(number)
      } else {
        operators.push(letter)
      }
    }

    Written { coefficient, operators }
  })
}

// The other operators' rules, with the number written in. Returns none if those conflict, or if
// they don't make the two sides of each of the first rules equal.
pub fn swaps_with_number(swaps: Swaps, count: Int, operator: Int, number: Ratio) -> Swaps? {
  var kept = Swaps()
  for pair, terms in swaps {
    if pair.0 != operator and pair.1 != operator {
      kept[pair] = with_number(terms, operator, number)
    }
  }

  if has_conflict(kept, count) { return none }
  for (later, earlier), terms in swaps {
    pair = [Written { coefficient: Ratio(1), operators: [later, earlier] }]
    left = reorder(kept, with_number(pair, operator, number), _ => 0)
    if left != reorder(kept, with_number(terms, operator, number), _ => 0) { return none }
  }

  kept
}
