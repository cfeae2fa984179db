// The laws that the spec promises, stated of the calls that users make. Each supposes that its
// calls succeed, and the claims on those calls say when they do.

part of algebra

pub proof fn multiplication_is_associative(a: Expression, b: Expression, c: Expression) {
  claim if a.mul(b) returns ab
      and ab.mul(c) returns ab_c
      and b.mul(c) returns bc
      and a.mul(bc) returns a_bc {
    ab_c == a_bc
  }

  if a.mul(b) returns ab
      and ab.mul(c) returns ab_c
      and b.mul(c) returns bc
      and a.mul(bc) returns a_bc {
    same_in_equal_rules(
      b.algebra.rules,
      a.algebra.rules,
      bc.sum,
      multiplied_out(b.pieces(), c.pieces()),
    )
    sums_associate(a.algebra.rules, a.sum, b.sum, c.sum, ab.sum, ab_c.sum, bc.sum, a_bc.sum)
  }
}

pub proof fn multiplication_distributes_from_the_left(a: Expression, b: Expression, c: Expression) {
  claim if b.add(c) returns both
      and a.mul(both) returns product
      and a.mul(b) returns ab
      and a.mul(c) returns ac
      and ab.add(ac) returns expanded {
    product == expanded
  }

  if b.add(c) returns both
      and a.mul(both) returns product
      and a.mul(b) returns ab
      and a.mul(c) returns ac
      and ab.add(ac) returns expanded {
    sum_on_right(a.algebra.rules, a.pieces(), both.sum, b.sum, c.sum)
    same_sum(
      a.algebra.rules,
      product.sum,
      expanded.sum,
      ab.sum,
      ac.sum,
      multiplied_out(a.pieces(), b.pieces()),
      multiplied_out(a.pieces(), c.pieces()),
    )
  }
}

pub proof fn multiplication_distributes_from_the_right(
  a: Expression,
  b: Expression,
  c: Expression,
) {
  claim if a.add(b) returns both
      and both.mul(c) returns product
      and a.mul(c) returns ac
      and b.mul(c) returns bc
      and ac.add(bc) returns expanded {
    product == expanded
  }

  if a.add(b) returns both
      and both.mul(c) returns product
      and a.mul(c) returns ac
      and b.mul(c) returns bc
      and ac.add(bc) returns expanded {
    same_in_equal_rules(
      b.algebra.rules,
      a.algebra.rules,
      bc.sum,
      multiplied_out(b.pieces(), c.pieces()),
    )
    sum_on_left(a.algebra.rules, both.sum, a.sum, b.sum, c.pieces())
    same_sum(
      a.algebra.rules,
      product.sum,
      expanded.sum,
      ac.sum,
      bc.sum,
      multiplied_out(a.pieces(), c.pieces()),
      multiplied_out(b.pieces(), c.pieces()),
    )
  }
}

pub proof fn a_number_goes_into_each_term(
  a: Expression,
  b: Expression,
  name: Str,
  number: Rational,
) {
  claim if a.add(b) returns both
      and both.substitute(name, number) returns new_both
      and a.substitute(name, number) returns new_a
      and b.substitute(name, number) returns new_b
      and new_a.add(new_b) returns added {
    new_both == added
  }

  if a.add(b) returns both
      and both.substitute(name, number) returns new_both
      and a.substitute(name, number) returns new_a
      and b.substitute(name, number) returns new_b
      and new_a.add(new_b) returns added {
    spec substitution = a.algebra.substitution(name, number)
    prove b.algebra.substitution(name, number) == substitution
    sums_survive(
      substitution, a.sum, b.sum, both.sum, new_a.sum, new_b.sum, new_both.sum, added.sum,
    )
  }
}

pub proof fn a_number_goes_into_each_factor(
  a: Expression,
  b: Expression,
  name: Str,
  number: Rational,
) {
  claim if a.mul(b) returns ab
      and ab.substitute(name, number) returns new_ab
      and a.substitute(name, number) returns new_a
      and b.substitute(name, number) returns new_b
      and new_a.mul(new_b) returns product {
    new_ab == product
  }

  if a.mul(b) returns ab
      and ab.substitute(name, number) returns new_ab
      and a.substitute(name, number) returns new_a
      and b.substitute(name, number) returns new_b
      and new_a.mul(new_b) returns product {
    spec substitution = a.algebra.substitution(name, number)
    spec (rules, smaller) = (a.algebra.rules, new_a.algebra.rules)
    prove b.algebra.substitution(name, number) == substitution
    prove identical(new_ab.algebra, new_a.algebra)
    prove every target: Letters {
      collected(new_ab.pieces(), target.word) == collected(product.pieces(), target.word)
    } by {
      spec reading = Reading { substitution, smaller, target: target.word }
      product_then_number(
        reading,
        rules,
        multiplied_out(a.pieces(), b.pieces()),
        ab.sum,
        new_ab.sum,
      )
      number_then_product(
        reading,
        a.pieces(),
        b.pieces(),
        new_a.pieces(),
        new_b.pieces(),
        product.sum,
      )
    }

    monomial.equal_when_collected(new_ab.sum, product.sum)
  }
}

// Two algebras are `==` exactly when they have the same operators, and give every product the same
// standard form.
pub proof fn algebras_are_equal_by_meaning(a: Algebra, b: Algebra) {
  claim (a == b) == (a.operators() == b.operators() and reorder_alike(a.rules, b.rules))

  if a == b {
    prove every product: Letters {
      every target: Letters {
        share(a.rules, product.word, target.word) == share(b.rules, product.word, target.word)
      }
    } by {
      share_in_equal_rules(a.rules, b.rules, product.word, target.word)
    }
  } else if a.operators() == b.operators() and reorder_alike(a.rules, b.rules) {
    right_sides.equal_if_alike(a.rules, b.rules)
  }
}

pub proof fn strangers_are_never_equal(a: Expression, b: Expression) {
  claim if a.algebra != b.algebra { a != b }
}

// No term of an expression has a pair that's out of order, or a square that has a rule.
pub proof fn nothing_is_left_to_rewrite(expression: Expression) {
  claim every monomial, _ in expression.sum.terms {
    is_standard(expression.algebra.rules, monomial.word())
  } by {
    square_free.reduced_is_standard(expression.algebra.rules, monomial)
  }
}

// `==` is true of two expressions exactly when the sums that they stand for reorder to the same
// coefficients.
pub proof fn equal_exactly_by_the_rules(
  algebra: Algebra,
  a: Expression,
  first: [Piece],
  b: Expression,
  second: [Piece],
) {
  spec rules = algebra.rules

  require a.is_standard_form(algebra, first), b.is_standard_form(algebra, second)

  claim (a == b) == every target: Letters {
    total(first, word => share(rules, word, target.word))
      == total(second, word => share(rules, word, target.word))
  }

  monomial.equal_when_collected(a.sum, b.sum)
  prove every target: Letters {
    collected(a.pieces(), target.word) == total(first, word => share(rules, word, target.word))
      and collected(b.pieces(), target.word)
        == total(second, word => share(rules, word, target.word))
  } by {
    equivalence.collected_in_standard(rules, a.sum, first, target.word)
  }
}
