// Greatest common divisors, which keep fractions in lowest terms. The one in `big` isn't proved.

import big { Integer, Nat }

part proofs/gcd

// Euclid's definition, for numbers of either sign.
pub spec fn gcd(a: Int, b: Int) -> Int {
  opaque

  decreases max(b, -b)
  claim result >= 0

  if b == 0 { max(a, -a) } else { gcd(b, a % b) }
}

// Returns the gcd, and each number divided by it.
pub fn cancel(take a: Integer, take b: Integer) -> (Integer, Integer, Integer) {
  require b.sign() > 0
  spec common = gcd((old a).value(), (old b).value())
  claim result.0.value() == common and common > 0
  claim a.value() == common * result.1.value() and b.value() == common * result.2.value()
  claim gcd(result.1.value(), result.2.value()) == 1 and result.2.value() > 0

  spec parts = bezout(a.value(), b.value())
  proof signs_are_ignored(a.value(), b.value())
  proof cancelling_leaves_coprime(a.value(), b.value(), parts.in_a, parts.in_b)
  divisor = of(a.magnitude, b.magnitude).to_integer()
  if divisor.to_int() == 1 { return (divisor, a, b) }

  prove a.value() % common == 0 and b.value() % common == 0
  first = exact_quotient(a, divisor)
  second = exact_quotient(b, divisor)
  prove first.value() == parts.in_a and second.value() == parts.in_b
  (divisor, first, second)
}

fn exact_quotient(number: Integer, divisor: Integer) -> Integer {
  claim if divisor.value() > 0 and number.value() % divisor.value() == 0 {
    result.value() * divisor.value() == number.value()
  }

  division = number.div_rem_truncated(divisor) else panic("the divisor isn't 0")
  division.quotient
}

fn of(first: Nat, second: Nat) -> Nat {
  claim result.value() == gcd(first.value(), second.value())
  claim terminates

  if small_gcd(first, second) is some(common) { return common }

  // The first step is often the only one that's on a large number, so it's made without a copy.
  start = first.div_rem(second) else return first
  var a = copy second, b = start.remainder
  while not b.is_zero() {
    invariant gcd(a.value(), b.value()) == gcd(first.value(), second.value())
    decreases b.value()

    if small_gcd(a, b) is some(common) { return common }
    if leap(a, b) is some((next_a, next_b)) and next_b.compare(b) < 0 {
      (a, b) = (next_a, next_b)
    } else {
      division = a.div_rem(b) else panic("b isn't 0")
      (a, b) = (b, division.remainder)
    }
  }

  a
}

// Returns none unless both numbers fit in an Int.
fn small_gcd(a: Nat, b: Nat) -> Nat? {
  claim if result is some(common) { common.value() == gcd(a.value(), b.value()) }

  (small_a, small_b) = (try Int.of(try a.to_u64()), try Int.of(try b.to_u64()))
  proof agrees_with_int_gcd(small_a, small_b)
  Nat.from_u64(u64(small_a.gcd(small_b)))
}

// Lehmer's method makes many of Euclid's steps at once, by guessing their quotients from the
// numbers' top bits. No quotient can change the gcd, so a bad guess would only cost time. Returns
// none if the top bits don't settle even one.
fn leap(a: Nat, b: Nat) -> (Nat, Nat)? {
  claim if result is some((x, y)) { gcd(x.value(), y.value()) == gcd(a.value(), b.value()) }
  claim terminates

  dropped = max(max(a.bit_length(), b.bit_length()) - 61, 0)
  var top_x = try Int.of(try a.shr(dropped).to_u64())
  var top_y = try Int.of(try b.shr(dropped).to_u64())
  var x = Mix { of_a: 1, of_b: 0 }, y = Mix { of_a: 0, of_b: 1 }
  while top_y > max(y.of_a.abs(), y.of_b.abs()) {
    invariant gcd(x.value(a, b), y.value(a, b)) == gcd(a.value(), b.value())
    decreases top_y

    // The dropped bits leave the quotient somewhere between these two.
    quotient = (top_x + x.of_a) / (top_y + y.of_a)
    if quotient != (top_x + x.of_b) / (top_y + y.of_b) { break }

    proof any_quotient_keeps_gcd(x.value(a, b), y.value(a, b), quotient)
    (x, y) = (y, Mix { of_a: x.of_a - quotient * y.of_a, of_b: x.of_b - quotient * y.of_b })
    (top_x, top_y) = (top_y, top_x % top_y)
  }

  if x.of_b == 0 { return none }
  proof signs_are_ignored(x.value(a, b), y.value(a, b))
  (whole_a, whole_b) = (a.to_integer(), b.to_integer())
  (x.applied(whole_a, whole_b).magnitude, y.applied(whole_a, whole_b).magnitude)
}

// The number of_a*a + of_b*b.
data Mix { of_a: Int, of_b: Int }

spec fn Mix.value(self, a: Nat, b: Nat) -> Int { @of_a * a.value() + @of_b * b.value() }

fn Mix.applied(self, a: Integer, b: Integer) -> Integer { a.mul_int(@of_a).add(b.mul_int(@of_b)) }
