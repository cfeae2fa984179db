// The theorem's proof, and how each coefficient follows from the one before.

part of binomial

proof fn next_choice(n: Int, k: Int) {
  require n >= 0, k >= 0
  decreases n
  claim choose(n, k + 1) * (k + 1) == choose(n, k) * (n - k)

  if n > 0 {
    next_choice(n - 1, k)
    if k > 0 { next_choice(n - 1, k - 1) }
  }
}

proof fn one_term_more(
  worth: fn(Int, Int) -> Fraction,
  factor: Fraction,
  next: fn(Int, Int) -> Fraction,
  n: Int,
  k: Int,
  more: Int,
  arrived: Int,
) {
  require leaves_behind(worth, factor, next, n), k >= 0, more >= 0, 0 <= arrived <= n - more
  decreases k + more
  claim later_terms(worth, k, more, arrived)
    == whole(choose(k + more, k))
      .times(worth(0, arrived + more))
      .plus(factor.times(later_terms(next, k + 1, more - 1, arrived)))

  spec last = worth(0, arrived + more)
  if k > 0 { one_term_more(worth, factor, next, n, k - 1, more, arrived) }
  if more > 0 {
    one_term_more(worth, factor, next, n, k, more - 1, arrived + 1)
    spec (a, b) =
      (later_terms(next, k, more - 1, arrived), later_terms(next, k + 1, more - 2, arrived + 1))
    if k == 0 {
      plus_associates(last, factor.times(b), factor.times(a))
      times_distributes(factor, a, b)
    } else {
      spec (fewer, as_many) = (choose(k + more - 1, k - 1), choose(k + more - 1, k))
      fraction.sum_of_wholes(fewer, as_many)
      times_distributes(last, whole(fewer), whole(as_many))
      combinations_add(whole(fewer).times(last), a, whole(as_many).times(last), b, factor)
    }
  }
}

pub proof fn no_later_terms(
  worth: fn(Int, Int) -> Fraction,
  n: Int,
  k: Int,
  more: Int,
  arrived: Int,
) {
  require every i in 0..=n {
    every j in 0..=n { worth(i, j) == whole(0) }
  }

  require 0 <= arrived <= n - more
  decreases max(k, 0) + max(more + 1, 0)
  claim later_terms(worth, k, more, arrived) == whole(0)

  if more >= 0 and k > 0 {
    no_later_terms(worth, n, k - 1, more, arrived)
    no_later_terms(worth, n, k, more - 1, arrived + 1)
  }
}

pub proof fn owed_at_the_ends(worth: fn(Int, Int) -> Fraction, n: Int) {
  require n >= 0
  claim still_owed(worth, n, 0) == worth(n, 0), still_owed(worth, n, n) == worth(0, 0)
}

pub proof fn one_term_paid(
  worth: fn(Int, Int) -> Fraction,
  next: fn(Int, Int) -> Fraction,
  n: Int,
  k: Int,
) {
  require 0 <= k < n, leaves_behind(worth, ratio(k + 1, n - k), next, n)
  claim still_owed(worth, n, k) == worth(0, n - k).plus(still_owed(next, n, k + 1))

  spec (ways, factor) = (choose(n, k), ratio(k + 1, n - k))
  spec (weight, rest) = (ratio(1, ways), later_terms(next, k + 1, n - k - 1, 0))
  one_term_more(worth, factor, next, n, k, n - k, 0)
  prove weight.times(whole(ways)) == whole(1) by { fraction.ratio_times_inverse(1, ways) }
  prove weight.times(factor) == ratio(1, choose(n, k + 1)) by {
    next_choice(n, k)
    product_of_ratios(1, ways, k + 1, n - k)
    same_ratio(1 * (k + 1), ways * (n - k), 1, choose(n, k + 1))
  }

  times_distributes(weight, whole(ways).times(worth(0, n - k)), factor.times(rest))
  times_associates(weight, whole(ways), worth(0, n - k))
}

pub proof fn first_coefficient(distance: Fraction, n: Int) {
  claim coefficient_in(distance, n, 0) == whole(1)
}

pub proof fn next_coefficient(distance: Fraction, n: Int, k: Int) {
  require 0 <= k < n
  claim coefficient_in(distance, n, k + 1)
    == coefficient_in(distance, n, k).times(ratio(n - k, k + 1).times(distance))

  spec (ways, step, power) = (choose(n, k), ratio(n - k, k + 1), distance.power(k))
  prove whole(ways).times(step) == whole(choose(n, k + 1)) by {
    next_choice(n, k)
    product_of_ratios(ways, 1, n - k, k + 1)
    same_ratio(ways * (n - k), 1 * (k + 1), choose(n, k + 1), 1)
  }

  times_associates(power.times(whole(ways)), step, distance)
  times_associates(power, whole(ways), step)
  times_associates(distance, power, whole(choose(n, k + 1)))
}

// The usual theorem, for a move that leaves a multiple of the same product behind.
pub proof fn theorem(worth: fn(Int, Int) -> Fraction, distance: Fraction, n: Int, count: Int) {
  require leaves_behind(worth, distance, worth, n), 0 <= count <= n + 1, n >= 0
  decreases count
  claim worth(n, 0) == first_terms(worth, distance, n, count)
    .plus(distance.power(count).times(later_terms(worth, count, n - count, 0)))

  if count > 0 {
    spec k = count - 1
    spec (power, ways, last) = (distance.power(k), whole(choose(n, k)), worth(0, n - k))
    spec rest = later_terms(worth, count, n - count, 0)
    theorem(worth, distance, n, k)
    one_term_more(worth, distance, worth, n, k, n - k, 0)
    unfold coefficient_in(distance, n, k)
    times_distributes(power, ways.times(last), distance.times(rest))
    times_associates(power, ways, last)
    times_commutes(power, distance)
    plus_associates(
      first_terms(worth, distance, n, k),
      power.times(ways).times(last),
      distance.power(count).times(rest),
    )
  }
}
