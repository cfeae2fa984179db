# noncommutative
This is a Stet package for algebra in which the order of a product matters. Multiplying by `x` and then differentiating isn't the same as doing it the other way around. If `D` stands for differentiating, then `D*x` is `x*D + 1`. Shifts, rotations and the operators of quantum mechanics behave in the same way.

You list your operators in the order that you want them written, and give a *rule* for each pair that doesn't commute, which says what swapping it leaves behind. Together those make an *algebra*. The package checks your rules, and then multiplies out any expression into one *standard form*, with its operators in your order and exact fractions as its coefficients. It can also apply derivatives and shifts to ordinary polynomials.

## Getting started
Add the package to a project with `stet add DIR local/noncommutative`, where DIR is this folder. This program prints what its comments show.

```stet
import local/noncommutative { Action, Algebra }

fn main() {
  // Make an algebra from its operators and its rules, and expand an expression.
  weyl = Algebra.new(["x", "D"], ["D*x = x*D + 1"])
  Console.print("{weyl.parse("(x + D)^2")}")  // x^2 + 2*x*D + D^2 + 1

  // Build expressions by calls. A commutator is the difference between two orders of a product.
  (x, d) = (weyl.operator("x"), weyl.operator("D"))
  Console.print("{d.commutator(x.pow(3))}")  // 3*x^2

  // Say what each operator does, and apply D*x to a polynomial.
  calculus = Action.new(weyl, [("x", :variable), ("D", :derivative("x"))])
  Console.print("{calculus.apply(d.mul(x), weyl.parse("x^2/2 + 1"))}")  // 3/2*x^2 + 1
}
```

demo/main.stet is a longer tour, with shifts, rotations and refused rules.

## Rules
A rule is an equation that says how to swap two operators. Its left side has just the two products of that pair, or one of them, and `[a, b]` is short for `a*b - b*a`. A rule can also give [one operator's square](#squares). **A pair with no rule commutes.**

| Algebra | Operators | Rules |
|-|-|-|
| Differentiation | `x`, `D` | `D*x = x*D + 1`, or `[D, x] = 1` |
| Shifts | `n`, `S` | `S*n = (n + 1)*S` |
| A quantum plane | `x`, `y` | `y*x = 2/3*x*y` |
| Anticommuting | `a`, `b` | `a*b + b*a = 0` |
| sl2 | `f`, `h`, `e` | `[e, f] = h`, `[h, e] = 2*e`, `[h, f] = -2*f` |

The rules have to lead to one standard form, so they're refused in either of these cases:
- **One doesn't make terms simpler.** Each term that replaces the out-of-order pair, or the square, has to have fewer than two operators, or two that come earlier in dictionary order. With `x` before `y`, `[y, x] = x^2` is accepted. `[y, x] = y^2` isn't, unless you list `y` first.
- **Some three operators reorder in two ways.** The `Conflict` names them, and shows both results. With square rules the three needn't differ: if `[D, x] = 1` and `x^2 = 0`, then `D*x*x` becomes `2*x` or `0`. By Bergman's diamond lemma, if no three conflict, then it never matters which swap or square is rewritten first.

**List a commuting symbol such as `h` first.** Terms are judged as they're written, so in the order `x`, `D`, `h`, the rule `[D, x] = h*x` is refused and `[D, x] = x*h` is accepted. With `h` first, both are accepted.

**Once rules are accepted, their spelling and order don't matter.** Two rules say the same if they replace their pair, or square, with the same standard form. With `i^2 = -1`, `[x, p] = i*i` is the same rule as `[x, p] = -1`, and you may give both. A rule that comes to plain commuting is the same as no rule.

## Expressions
An expression is written with `+`, `-`, `*`, `^`, parentheses, `/` by a number, and `[a, b]`. The `*` is never left out. A decimal such as `0.1` is exact. Names can have any letters, as `∂` and `a†` do.

| Call | What it does |
|-|-|
| `Algebra.new(operators, rules)` | Checks the rules. Fails with a `RuleError` or a `Conflict` |
| `algebra.parse(text)` | Reads and expands an expression. Fails with a `ParseError` that says where |
| `algebra.operator(name)`, `algebra.constant(number)` | Make the simplest expressions |
| `a.add(b)`, `a.sub(b)`, `a.neg()`, `a.scale(number)` | Add, subtract and multiply by a number |
| `a.mul(b)`, `a.pow(n)`, `a.commutator(b)` | Return `a*b`, `a^n` and `a*b - b*a` |
| `a.substitute(name, number)` | [Puts a number in place of an operator](#putting-in-a-number). Fails with an `UnknownOperator` or a `BrokenRule` |
| `a == b`, `a.is_zero()`, `a.to_constant()` | Compare by value |
| `"{a}"`, `a.terms()` | Give text that `parse` reads back, or each term's coefficient and exponents |
| `Rational.from_int(n)`, `.from_integer(big)`, `.fraction(n, d)` | Make a number. `fraction` returns none if `d` is 0 |
| `Action.new(algebra, roles)` | Says what each operator does to a polynomial |
| `action.apply(operator, polynomial)` | Applies an expression to a polynomial |

Every expression belongs to the algebra that made it. Two algebras are equal if they list the same operators in the same order, and their rules [say the same](#rules). Combining expressions of unequal algebras fails with `DifferentAlgebras`, and they're never `==`.

## Squares
A square rule goes anywhere in the list of rules. Its left side comes to a nonzero number times one operator's square, as in `g^2 = 1` or `g*g + g*g = 2`, and its right side is any sum of simpler terms. That operator then has no exponent above 1 in any result. The others keep their powers.

| Algebra | Operators | Rules | For example |
|-|-|-|-|
| A fermion | `c†`, `c` | `c*c† + c†*c = 1`, `c^2 = 0`, `c†^2 = 0` | `(c†*c)^2` is `c†*c` |
| Complex coefficients | `i`, `x`, `p` | `i^2 = -1`, `[x, p] = i` | `[x, [x, p^2]]` is `-2` |
| A Clifford algebra | `e1`, `e2` | `e1^2 = 1`, `e2^2 = 1`, `e2*e1 = -e1*e2` | `(3*e1 + 4*e2)^2` is `25` |
| A circle | `x`, `y` | `y^2 = 1 - x^2` | `y^3` is `-x^2*y + y` |

**Different fermions need their own rules to anticommute,** since a pair with no rule still commutes. For fermions `a` and `b`, that's four more rules: `a*b + b*a = 0`, and the same for `a†` and `b`, for `a` and `b†`, and for `a†` and `b†`.

**List `i` first,** as you would `h`. Then `[x, p] = i*x` is accepted however you write its right side, and `i` is printed next to each coefficient.

## Acting on polynomials
Each operator gets one role: `:variable`, `:derivative("x")`, or `:shift("x", step)`, which puts `x + step` in place of `x`. A polynomial is an expression of the same algebra that has only variables in it. `Action.new` refuses roles that don't obey the algebra's rules, and says which rule they need.

An operator that has a square rule can only be a variable, and so can each operator in the standard form of that rule's right side. With `i` as a variable, `-i*D` turns `i*x^3 + x` into `3*x^2 - i`.

## Putting in a number
`substitute` gives what you'd have got by writing a number in place of an operator from the start, in the rules as well as in the expression.

```stet
import local/noncommutative { Algebra, Rational }

fn main() {
  square = Algebra.new(["h", "x", "D"], ["[D, x] = h"]).parse("(x + D)^2")
  Console.print("{square}")  // x^2 + 2*x*D + D^2 + h
  Console.print("{square.substitute("h", Rational.from_int(1))}")  // x^2 + 2*x*D + D^2 + 1
  Console.print("{square.substitute("h", Rational.from_int(0))}")  // x^2 + 2*x*D + D^2
}
```

The result belongs to a smaller algebra, which is its `.algebra`. That has the other operators in the same order, and their rules with the number put in. With 1 for `h`, it equals `Algebra.new(["x", "D"], ["[D, x] = 1"])`, so the two mix, and an action on one works on both. Replacing the only operator leaves a constant.

**The number has to obey the operator's own rules,** or the call fails with a `BrokenRule`, whatever the expression is. With `g^2 = 1`, `g` can be 1 or -1. With `y*x = 2*x*y`, `x` can only be 0. With `[D, x] = 1`, no number can replace `x`. Such a rule is never solved for another operator, so with `g^2 = m` you can replace `m`, but not `g` until `m` has a number.

## Long sums
To build a long sum, add its terms to a running total. The time grows with their number, and an expression that you keep never changes.

```stet
import local/noncommutative { Algebra }

fn main() {
  weyl = Algebra.new(["x", "D"], ["[D, x] = 1"])
  var total = weyl.parse("0")
  for n in 1..=100_000 { total = total.add(weyl.parse("x^{n}*D")) }
  Console.print("{total.terms().size}")  // 100000
}
```

**Keep the total in a `var` of the function that has the loop.** `add` and `sub` reuse it if nothing can read its old value again. Otherwise it's copied at each step, as it may be if it's a field, an item of a list or a variable from outside a closure, or if you carry on with it after catching `DifferentAlgebras`. There, add up the new terms in a `var` first, and then add that once.

## Limits
**Nothing limits time or memory,** so don't pass on text from strangers unchecked. A number too large to hold is attempted and not refused, as 2 for `a` in `a^1000000000001` is.

### What's refused
- An exponent can't be above 2^56, though coefficients have no limit.
- Brackets can't be nested more than 100 deep.
- No term of a rule can have three operators. So `[x, y] = i*h*z` is refused, even though `i` and `h` commute with everything.

### Products
**Products are quick under derivative and shift rules,** in `parse`, `mul`, `pow` and `commutator` alike. That covers every algebra with no square rule that an action can be made for, in any order, and with any number in place of the 1 in `[D, x] = 1`. The algebra may also have commuting operators whose squares are numbers, such as `i`, but not in place of that 1.
- Moving `D^a` past `x^b`, or the other way around, takes as many steps as the smaller of a and b.
- Moving `S^a` past `x^b`, or the other way around, takes b steps. A term's shifts of one variable pass it together, so shifts that cancel take one step.

**In other algebras, a product can take far more memory than its answer,** even if only one rule is of another kind. There, a power is passed all at once if that leaves only a factor, unless the power then needs a swap that leaves something else. All other swaps are made one at a time, and remembered until the call ends.

| Rules | Product | Terms in the answer | Time | Memory |
|-|-|-|-|-|
| `[D, x] = 1` | `D*x^20000000` | 2 | under 1 ms | under 50 MB |
| `[D, x] = 1` | `D^3000*x^3000` | 3,001 | 30 ms | under 50 MB |
| `[S, x] = S` | `S^1000000*x^3` | 4 | under 1 ms | under 50 MB |
| `[S, x] = S` | `S^300*x^300` | 301 | under 1 ms | under 50 MB |
| `[S, x] = S` | `S*x^5000` | 5,001 | 10 ms | under 50 MB |
| `[D, x] = h` | `D*x^1000000` | 2 | 1 s | 0.5 GB |
| sl2 | `e*f^1000000` | 3 | 3 s | 1.3 GB |
| sl2 | `e^100*f^100` | 5,150 | 6 s | 2.5 GB |

### Powers
- **A power of a sum takes a multiplication for each unit of the exponent,** in any algebra. `(x + D)^200` and sl2's `(e + f + h)^40` each take under a second in bench/main.stet.
- **A power of one operator is quick if its square is 0, 1, -1 or itself,** however high. Other square rules come with no promise.
- **A power with a variable and its shift is quick, whichever is listed first.** With `[S, x] = S`, `(x*S)^1000` and `(x + S)^200` each take about a second or less, in text or by `pow`. The table has the exceptions.

| This can still be slow | For example |
|-|-|
| One shift is listed before its variable, and another after. List all shifts after their variables, or all before. | With `[T, y] = T` too, `(x*S*T*y)^100` takes 2 s in the order `x`, `S`, `T`, `y`. That's several times what it takes with both shifts last, and the gap grows with the exponent. |
| The algebra has more than derivative and shift rules. | If some other pair anticommutes, and `t` commutes with everything, `(x*S*t)^200` takes 5 s in the order `S`, `x`, `t`, and under 0.1 s with `x` first. |
| The power's degree could pass 2^56. | Such a power always takes its factors on the left, which is the slow side if `x` is listed first. |
| The product is written out, so it's multiplied from the left as it stands. Write it as a power. | With `S` listed first, `x*S*x*S*…` with 1,000 pairs takes minutes. |

### Fractions
**Long fractions are slow.** With `y*x = 2/3*x*y`, `(x + y)^400` takes over a minute. A shift by 0.01 on `(x + 0.3)^1000` takes about 35 s.

### Applying an operator
- **Applying an expanded operator can be far slower than applying its factors in turn.** `(x + D)^400` on `(x + 1)^400` takes about 45 s. In the order `x`, `y`, `Dy`, `S`, applying `Dy*S` to `x^1000000` passes 4 GB, though the answer is 0.
- **A term's shifts are applied one after another,** even if they cancel.
- **No swaps are made for a derivative or a shift,** so applying `S` to `x^5000` takes under a tenth of a second.

### Replacing an operator
- **`substitute` checks the smaller algebra's rules on each call,** as `Algebra.new` would. Then it takes one step for each term.
- **A high power costs no time if the number is 0, 1 or -1.** Any other number's power is worked out in full.

### Large algebras
- **Small expressions stay quick if they all came from one `Algebra.new`.** With 200 fermions, 40,000 products of two operators take 50 ms.
- **Each call goes through all the rules if the two algebras were made separately,** as they are by two calls of `substitute`. In a JavaScript build, each call does so anyway.

## What's proved, and what's tested

### Proved
The compiler proves these for any rules and expressions, with square rules or without.
- **One standard form.** In an algebra that was accepted, a product comes out the same whichever swap or square is rewritten first. Two expressions of that algebra are `==` exactly when its rules reorder them to the same terms.
- **Equal algebras.** Two algebras are `==` exactly when they list the same operators and give every product the same standard form. An algebra gives each product the standard form that its rules give as they were written. Expressions of unequal algebras are never `==`, and `add`, `sub`, `mul` and `commutator` refuse them.
- **Conflicts.** Rules that pass the other checks are refused with a `Conflict` exactly when some product depends on which swap or square is rewritten first. That includes a proof of the diamond lemma.
- **Simpler terms.** Every rule that's accepted replaces its pair or square with simpler terms only.
- **No square is left.** No result of `mul`, `commutator`, `add`, `sub`, `neg`, `scale`, `substitute`, `operator` or `constant` has the square of an operator that has a square rule.
- **Products.** `mul` and `commutator` return what multiplying out, and then rewriting one pair or square at a time, would give. That includes the products that are made by formulas. They fail only if the algebras differ, or if the two degrees add up to more than 2^56.
- **The laws.** Multiplication is associative, and distributes over addition on both sides, wherever the calls succeed.
- **Putting in a number.** `substitute` gives exactly the expression's terms with the number written in, and collected. The smaller algebra has the other operators in order, and their rules with the number written in. Putting a number into a sum or a product equals putting it into each part, and then adding or multiplying, wherever the calls succeed.
- **Refusing a number.** `substitute` fails exactly when the name is unknown, or the number makes one of the operator's own rules false. A rule is judged with its right side in standard form.
- **Ending.** `mul`, `pow`, `commutator` and the search for conflicts always end.
- **Sums.** `add`, `sub`, `neg` and `scale` are exact, term by term. `operator` and `constant` make just that term, and `is_zero` says whether every coefficient is 0. Every term has its operators in your order, each at most once, and a coefficient that isn't 0.
- **Fractions.** Adding, subtracting, multiplying, dividing and taking powers give the exact value, in lowest terms, so `==` compares values.

core/spec/reordering.stet defines a standard form, core/spec/diamond.stet says what it is for rules to be consistent, core/spec/substitution.stet what it is to write a number in, and core/spec/laws.stet states the laws.

### Where the proofs stop
- The proofs don't cover reading text or printing it. So they hold for the rules as the package read them, and it's only tested that those are the rules that you wrote. The answers of `parse`, `pow` and `action.apply` are only tested too.
- They're about a pair's first rule, if it has several. It's only tested that the others are accepted just when they say the same.
- They rely on the claims of `big` and std.
- They don't limit time or memory, and don't rule out a panic. No test has found one.
- That no rule mentions an operator beyond your list is checked each time that rules are read.
- That `parse`, `pow` and `action.apply` leave no square that has a rule is checked on every call.
- That a rule's right side is still simpler once it's in standard form is checked each time that an algebra is made.
- That the rules which `substitute` leaves are still simpler, and don't conflict, is checked on every call.

### Only tested
These are tested, mostly against slow models on made-up rules, with fractions and up to four operators.
- A rule is read correctly, in five ways of writing a swap and three of writing a square. It's refused as not simpler only when it should be.
- `pow` and `parse` make the right multiplications. Each one that they make is proved.
- A power with a variable and its shift is quick in either order, and so are a long running total and small expressions in a large algebra.
- Under derivative and shift rules, with up to six operators, an exponent that adds no terms doesn't slow a product down, however the rules are spelled. That includes commuting operators whose squares are numbers.
- The highest powers of an operator whose square is 0, 1, -1 or itself are quick.
- A high power of an operator that commutes or anticommutes with all the others doesn't slow a product down.
- The algebra that `substitute` leaves is `==` to one made by hand. The same number in two equal algebras leaves equal algebras. A `BrokenRule` names the right operator and rule. The highest powers of 0, 1 and -1 are quick.
- Text is read and printed correctly, including the results that a `Conflict` shows, and `terms` and `to_constant` give an expression's own terms.
- `Action.new` accepts just the roles that fit the rules. A product acts on a polynomial as its factors do in turn, and derivatives and shifts give the right polynomials.
