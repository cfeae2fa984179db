// The binomial theorem, a term at a time, for claims.
//
// It's about a product in which an operator has to be moved from one place to another.
// `worth(i, j)` is some coefficient of that product, with i copies still to move and j that have
// arrived. Moving one leaves a multiple of another such product behind.

import ./fraction {
  Fraction, plus_associates, product_of_ratios, ratio, same_ratio, times_associates, times_commutes,
  times_distributes, whole,
}
import ./pieces { combinations_add }

part proofs/binomial

pub spec fn choose(n: Int, k: Int) -> Int {
  opaque

  decreases max(n, 0)
  claim result >= 0
  claim if n >= 0 { (result > 0) == (0 <= k <= n) }
  claim if k == 0 or k == n >= 0 { result == 1 }

  if k == 0 { return 1 }
  if k < 0 or n <= 0 { return 0 }
  choose(n - 1, k - 1) + choose(n - 1, k)
}

// What the theorem's terms come to from the kth on, in a power of k + more. `worth` is of what k
// moves have left behind.
pub spec fn later_terms(
  worth: fn(Int, Int) -> Fraction,
  k: Int,
  more: Int,
  arrived: Int,
) -> Fraction {
  decreases max(k, 0) + max(more + 1, 0)

  if more < 0 { return whole(0) }
  if k <= 0 { return worth(more, arrived) }
  later_terms(worth, k - 1, more, arrived).plus(later_terms(worth, k, more - 1, arrived + 1))
}

// Whether moving one of n copies leaves `factor` times `next` behind.
pub spec fn leaves_behind(
  worth: fn(Int, Int) -> Fraction,
  factor: Fraction,
  next: fn(Int, Int) -> Fraction,
  n: Int,
) -> Bool {
  every i in 0..n {
    every j in 0..n {
      worth(i + 1, j) == worth(i, j + 1).plus(factor.times(next(i, j)))
    }
  }
}

// The terms from the kth on, in a power of n, where `worth` already has the factor "n choose k".
pub spec fn still_owed(worth: fn(Int, Int) -> Fraction, n: Int, k: Int) -> Fraction {
  require 0 <= k <= n

  ratio(1, choose(n, k)).times(later_terms(worth, k, n - k, 0))
}

// The coefficient of x^(n - k) in (x + distance)^n.
pub spec fn coefficient_in(distance: Fraction, n: Int, k: Int) -> Fraction {
  opaque
  distance.power(k).times(whole(choose(n, k)))
}

// The first terms of (x + distance)^n, where x^j is worth `worth(0, j)`.
pub spec fn first_terms(
  worth: fn(Int, Int) -> Fraction,
  distance: Fraction,
  n: Int,
  count: Int,
) -> Fraction {
  if count <= 0 { return whole(0) }
  first_terms(worth, distance, n, count - 1)
    .plus(coefficient_in(distance, n, count - 1).times(worth(0, n - count + 1)))
}
