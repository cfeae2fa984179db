# noncommutative
A Stet package for polynomials in operators that don't commute. You list the operators in the order that you want them written, and say what swapping each pair leaves behind. The package checks your rules, and then keeps every expression in one standard form, with exact fractions as its coefficients.

Add it to a project with `stet add DIR local/noncommutative`, where DIR is this folder.

```stet
import local/noncommutative { Action, Algebra }

fn main() {
  weyl = Algebra.new(["x", "D"], ["D*x = x*D + 1"])
  Console.print("{weyl.parse("(x + D)^2")}")  // x^2 + 2*x*D + D^2 + 1

  (x, d) = (weyl.operator("x"), weyl.operator("D"))
  Console.print("{d.commutator(x.pow(3))}")  // 3*x^2

  calculus = Action.new(weyl, [("x", :variable), ("D", :derivative("x"))])
  Console.print("{calculus.apply(d.mul(x), weyl.parse("x^2/2 + 1"))}")  // 3/2*x^2 + 1
}
```

demo/main.stet is a longer tour, with shifts, rotations and refused rules.

## Expressions
An expression is written with `+`, `-`, `*`, `^`, parentheses, `/` by a number, and `[a, b]` for `a*b - b*a`. The `*` is never left out. A decimal such as `0.1` is exact. Names can have any letters, as `∂` and `a†` do.

| Call | What it does |
|-|-|
| `Algebra.new(operators, rules)` | Checks the rules. Fails with a `RuleError` or a `Conflict` |
| `algebra.parse(text)` | Reads and expands an expression. Fails with a `ParseError` that says where |
| `algebra.operator(name)`, `algebra.constant(number)` | Make the simplest expressions |
| `a.add(b)`, `a.sub(b)`, `a.neg()`, `a.scale(number)` | Add, subtract and multiply by a number |
| `a.mul(b)`, `a.pow(n)`, `a.commutator(b)` | Return `a*b`, `a^n` and `a*b - b*a` |
| `a == b`, `a.is_zero()`, `a.to_constant()` | Compare by value |
| `"{a}"`, `a.terms()` | Give text that `parse` reads back, or each term's coefficient and exponents |
| `Rational.from_int(n)`, `.from_integer(big)`, `.fraction(n, d)` | Make a number. `fraction` returns none if `d` is 0 |
| `Action.new(algebra, roles)` | Says what each operator does to a polynomial |
| `action.apply(operator, polynomial)` | Applies an expression to a polynomial |

Combining expressions whose algebras have different operators or rules fails with `DifferentAlgebras`.

## Rules
A rule is an equation whose left side has just the two products of one pair, or one of them. **A pair with no rule commutes.**

| Algebra | Operators | Rules |
|-|-|-|
| Differentiation | `x`, `D` | `D*x = x*D + 1`, or `[D, x] = 1` |
| Shifts | `n`, `S` | `S*n = (n + 1)*S` |
| A quantum plane | `x`, `y` | `y*x = 2/3*x*y` |
| Anticommuting | `a`, `b` | `a*b + b*a = 0` |
| sl2 | `f`, `h`, `e` | `[e, f] = h`, `[h, e] = 2*e`, `[h, f] = -2*f` |

The rules are refused in two cases:
- **One doesn't make terms simpler.** Each term that replaces the out-of-order pair has to have fewer than two operators, or two that come earlier in dictionary order. With `x` before `y`, `[y, x] = x^2` is accepted. `[y, x] = y^2` isn't, unless you list `y` first.
- **Some three operators reorder in two ways.** The `Conflict` names them, and shows both results. By Bergman's diamond lemma, if no three do, then the order of swaps never matters.

## Acting on polynomials
Each operator gets one role: `:variable`, `:derivative("x")`, or `:shift("x", step)`, which puts `x + step` in place of `x`. A polynomial is an expression of the same algebra that has only variables in it. `Action.new` refuses roles that don't obey the algebra's rules, and says which rule they need.

## Limits
Coefficients have no limit. An exponent above 2^56 is a failure, and so are brackets nested more than 100 deep.

Nothing limits time or memory, so don't pass on text from strangers unchecked. Swaps that leave only a factor are made all at once, but the others are made one at a time, and remembered until the call ends. So `D*x^1000000` takes hundreds of megabytes, though its answer is short. In bench/main.stet, that, `(x + D)^200`, `D^1000*x^1000` and sl2's `(e + f + h)^40` each take about a second or less.

## What's proved, and what's tested
Proved:
- Adding, subtracting, multiplying, dividing and taking powers of fractions give the exact value. That a common factor really divides is checked each time that one is cancelled.
- Every term of an expression has its operators in your order, each at most once, and a coefficient that isn't 0.
- Adding two expressions adds their coefficients exactly, term by term.
- Every accepted rule replaces its pair with simpler terms only. Wherever in a product such a rule is used, each term that it leaves has a lower rank, which is a whole number that's never negative. So swapping can't go on forever. That the multiplication code makes just those swaps is only tested.

Only tested:
- The answer is the same whichever swap is made first, and rules are refused as conflicting exactly when they do. Both are compared with a slow model, on random rules for up to four operators. The diamond lemma itself is taken on trust.
- Multiplication is associative and distributes, and powers and commutators agree with it, on generated expressions in eight algebras.
- A product acts on a polynomial as its factors do in turn, and derivatives and shifts give the right polynomials.
- Text is read and printed correctly, and fractions are in lowest terms, which `==` relies on.
