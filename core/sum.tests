import ./word { Word }

type Fruit = apple | pear | plum

fn sum_of(terms: [(i8, Fruit)]) -> Sum<Fruit> {
  var sum = Sum<Fruit>.zero()
  for (count, fruit) in terms { sum.add_term(Rational.from_int(count), fruit) }
  sum
}

fn count_of(terms: [(i8, Fruit)], fruit: Fruit) -> Int {
  terms.sum(((count, kind)) => if kind == fruit { Int(count) } else { 0 })
}

test "terms that cancel leave nothing behind" {
  expect sum_of([(2, :apple), (1, :pear), (-2, :apple), (0, :plum)]) == sum_of([(1, :pear)])
  expect sum_of([(2, :apple)]).scaled(Rational.from_int(0)).is_zero()
}

test "like terms are collected" (first: List<(i8, Fruit)>, second: List<(i8, Fruit)>, factor: i8) {
  var sum = sum_of(first)
  sum.add_multiple(Rational.from_int(factor), sum_of(second))
  sum.subtract(sum_of(second))
  for fruit in Fruit.all {
    expected = count_of(first, fruit) + (Int(factor) - 1) * count_of(second, fruit)
    expect sum.coefficient(fruit) == Rational.from_int(expected)
  }
}

fn sum_of_words(terms: [(Int, List<Operator>)]) -> Sum<Word> {
  var sum = Sum<Word>.zero()
  for (count, operators) in terms { sum.add_term(Rational.from_int(count), Word { operators }) }
  sum
}

test "a number in place of an operator makes terms alike, and keeps the others' order" {
  sum = sum_of_words([(1, [2, 1, 0]), (5, [2, 0]), (2, [1, 1]), (-18, []), (1, [0, 1, 2])])
  expect sum.with_number(1, Rational.from_int(3)) == sum_of_words([(8, [1, 0]), (3, [0, 1])])
  expect sum.with_number(1, Rational.from_int(0)) == sum_of_words([(5, [1, 0]), (-18, [])])
}
