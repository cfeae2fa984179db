// The laws of arithmetic, on generated expressions with fractions, in well-known algebras.

import noncommutative { Algebra, Expression, Rational }

type Family =
  | weyl
  | shifts
  | sl2
  | rotations
  | quantum_space
  | quantum_weyl
  | jordan
  | one_sided
  | fermion
  | clifford
  | complex_weyl
  | sphere

fn algebra_of(family: Family) -> Algebra {
  rules: List<Str> = match family {
    :weyl => ["[c, a] = 1"]
    :shifts => ["[b, a] = 1", "c*a = (a + 1/2)*c"]
    :sl2 => ["[c, a] = b", "[b, c] = 2*c", "[b, a] = -2*a"]
    :rotations => ["[a, b] = c", "[b, c] = a", "[c, a] = b"]
    :quantum_space => ["b*a = 2*a*b", "c*a = -a*c", "c*b = b*c/3"]
    :quantum_weyl => ["b*a = 2/3*a*b + c"]
    :jordan => ["[b, a] = a^2", "[c, b] = a*c"]
    :one_sided => ["b*a = 1"]
    :fermion => ["c*a + a*c = b", "a^2 = 0", "c^2 = 0"]
    :clifford => ["a^2 = 1", "b^2 = -1", "c^2 = 2", "b*a = -a*b", "c*a = 1 - a*c", "c*b = -b*c"]
    :complex_weyl => ["[c, a] = 1", "b^2 = -1"]
    :sphere => ["c^2 = 1 - a^2 - b^2", "b^2 = a*c + b"]
  }

  Algebra.new(["a", "b", "c"], rules)
}

type Letter = a | b | c
type Letters = List<Letter> where it.size <= 3
type Denominator = Int where 1 <= it <= 6
data Piece { numerator: i8, denominator: Denominator, letters: Letters }
type Pieces = List<Piece> where it.size <= 3

fn built(family: Family, pieces: Pieces) -> Expression {
  algebra = algebra_of(family)
  var total = algebra.parse("0")
  for piece in pieces {
    var term = algebra.parse("{piece.numerator}/{piece.denominator}")
    for letter in piece.letters { term = term.mul(algebra.operator(letter.name)) }
    total = total.add(term)
  }

  total
}

test "multiplication is associative" (
  family: Family,
  first: Pieces,
  second: Pieces,
  third: Pieces,
) {
  (p, q, r) = (built(family, first), built(family, second), built(family, third))
  expect p.mul(q).mul(r) == p.mul(q.mul(r))
}

test "multiplication distributes on both sides" (
  family: Family,
  first: Pieces,
  second: Pieces,
  third: Pieces,
) {
  (p, q, r) = (built(family, first), built(family, second), built(family, third))
  expect p.mul(q.add(r)) == p.mul(q).add(p.mul(r))
  expect q.sub(r).mul(p) == q.mul(p).sub(r.mul(p))
}

test "a commutator is the difference of the two products" (
  family: Family,
  first: Pieces,
  second: Pieces,
) {
  (p, q) = (built(family, first), built(family, second))
  expect p.commutator(q) == p.mul(q).sub(q.mul(p))
  expect p.commutator(q) == p.algebra.parse("[{p}, {q}]")
}

test "a power is a repeated product" (family: Family, pieces: Pieces) {
  base = built(family, pieces)
  var product = base.algebra.constant(Rational.from_int(1))
  for exponent in 0..=4 {
    expect base.pow(exponent) == product
    if exponent < 4 { product = product.mul(base) }
  }
}

test "what's printed reads back the same" (family: Family, pieces: Pieces) {
  expression = built(family, pieces)
  expect expression.algebra.parse("{expression}") == expression
}

test "every family passes its checks, and is associative at a higher degree" {
  algebra = algebra_of(each(Family.all))
  (p, q, r) =
    (algebra.parse("c^3 + b/2"), algebra.parse("b^3 - c*a"), algebra.parse("a^3 + b*a + 1"))
  expect p.mul(q).mul(r) == p.mul(q.mul(r))
}
