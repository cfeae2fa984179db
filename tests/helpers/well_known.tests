// Algebras that several test files use.

import noncommutative { Algebra }

pub fn weyl() -> Algebra { Algebra.new(["x", "D"], ["[D, x] = 1"]) }

// Lists a0 and so on, and then c0 and so on. Each square is 0, and every pair anticommutes, but for
// ci*ai + ai*ci = 1.
pub fn fermions(count: Int) -> Algebra {
  names = List.filled_by(2 * count, at => if at < count { "a{at}" } else { "c{at - count}" })
  var rules = List<Text>()
  for later, b in names {
    rules.push("{b}^2 = 0")
    for earlier, a in names[..later] {
      rules.push("{b}*{a} + {a}*{b} = {Int(later == earlier + count)}")
    }
  }

  Algebra.new(names, rules)
}
