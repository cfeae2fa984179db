// The proof doesn't rule out an overflow in `leap`, which the extreme limbs here would find.
test "the gcd is the library's" (a: List<u64>, b: List<u64>, common: List<u64>) {
  (x, y) =
    (Nat.from_limbs(a).mul(Nat.from_limbs(common)), Nat.from_limbs(b).mul(Nat.from_limbs(common)))
  expect of(x, y) == x.gcd(y)
  expect of(Nat.from_limbs(a), Nat.from_limbs(b)) == Nat.from_limbs(a).gcd(Nat.from_limbs(b))
}

test "neighbors in Fibonacci's sequence, which take the most steps, have no common factor" {
  var a = Nat.from_u64(1), b = Nat.from_u64(1)
  for _ in 0..500 {
    (a, b) = (a.add(b), a)
    expect of(a, b) == Nat.from_u64(1)
  }
}

// A leap that's never taken would give the right answers, ten times as slowly.
test "a leap takes many bits off two large numbers" {
  (a, b) = (Nat.from_u64(5).pow(400), Nat.from_u64(3).pow(each(582..586)))
  (_, next) = leap(a, b) else panic("the top bits settle a quotient")
  expect next.bit_length() <= b.bit_length() - 20
}
