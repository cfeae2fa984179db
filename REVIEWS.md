# Reviews
Of the bugs below, only the second review's third is still open: applying a product can take far longer than applying its factors in turn.

## 2027-01-09, at 49b384f
Two bugs: one of speed, and one in comparing algebras. No wrong coefficient, and no panic.

### What was tried
All of it went through a separate program that imports the package.
- 60,000 drawn rule sets with up to six operators, against a separate Python model. That was about 350,000 comparisons, with no difference. They covered conflicts, squares, ways of writing a rule, parsing, printing and reading back, products, powers, commutators and actions. They also covered `substitute`, repeated until it's refused or no operator is left, and `==` with the hand-made algebra.
- About 100 odd texts and rules, exponents at 2^56, brackets 100 and 101 deep, and a decimal of 140,000 digits.
- The tables in README.md's Limits, which are about right. The same product written in two ways, to compare times. 100 fermions.

### Bugs
**1. A power of `x*S` takes minutes, where the same product written out takes seconds.**
- Input: `Algebra.new(["x", "S"], ["[S, x] = S"]).parse("(x*S)^1500")`. That's the rising factorial `x*(x + 1)*…*(x + 1499)` times `S^1500`.
- Right: its 1,500 terms in seconds. `x*S*x*S*…` with 1,500 pairs gives an `==` answer in 2 s. README.md says that products are quick under shift rules, in `parse` and `pow` alike. Each pair of terms may well keep to rule 8 in NOTES.md, but this is an ordinary use of a shift.
- Seen: 364 s. `pow` is as slow as `parse`. With the operators listed as `S`, `x`, the power is quick and it's the written-out product that takes minutes.

| Operators | Product | As a power | Written out |
|-|-|-|-|
| `x`, `S` | `(x*S)^500` | 7 s | 0.1 s |
| `x`, `S` | `(x*S)^1000` | 76 s | 0.4 s |
| `x`, `S` | `(x*S)^1500` | 364 s | 2 s |
| `x`, `S` | `(x + S)^200` | 13 s | 1.3 s |
| `S`, `x` | `(x*S)^1000` | 0.6 s | 289 s |

**2. Writing `h*i` for `i*h` in a rule makes a different algebra, though the two commute.**
- Input: operators `i`, `h`, `x`, `p` with `i^2 = -1`. Make one algebra with `[x, p] = i*h`, another with `[x, p] = h*i`, and a third with both rules. Parse `[x, p]` in the first two.
- Right: the first two are equal, their expressions are `==` and can be added, and the third is accepted. NOTES.md says that a rule may be given twice if it says the same both times, and that expressions are equal exactly when the rules make them so. `Algebra`'s comment says that two are equal if their rules say the same. What NOTES.md judges "as written" is only whether a term is simpler.
- Seen: both expressions print as `i*h`, but `==` is false, with no warning. `add` fails with `DifferentAlgebras`. The third algebra is refused, since the rule "differs from an earlier one for the same pair". README.md's own `[D, x] = h*x` and `[D, x] = x*h`, with `h` first, do the same.

### Known gaps, for the owner to decide
README.md or NOTES.md names each of these, but a user could be hurt by it.
- **A product with a short answer can fill the memory of the importing program.** Each of these was stopped at 4 GB, within 25 s: `D*x^20000000` with `[D, x] = h`, sl2's `e^150*f^150`, and `D^3000*x^3000` with `[D, x] = 1` in an algebra that also has a fermion. Without the fermion, which it doesn't use, the last takes 30 ms.
- **A power of a sum takes a step for each unit of the exponent, even when it no longer changes.** For a fermion, `(c†*c)^1000000000000` is instant. `(c*c†)^10000000` takes 7 s to give `1 - c†*c`, so the same 10^12 would take days. So would `w^1000000000000` with `w^2 = -w - 1`, which is just `w`.
- **Long fractions are slow.** With `y*x = 2/3*x*y`, `(x + y)^200` takes 3 s, and `(x + y)^400` takes 110 s for its 401 terms.
- **A number too large to hold is attempted, and not refused.** 2 for `a` in `a^1000000000001*b` was stopped after a minute, at 1.2 GB.
- **`action.apply` doesn't cancel shifts.** With opposite steps, `S*T` takes 21 s to leave `x^5000` as it is.
- **Angular momentum can't be written with symbols for both `i` and `h`.** `[x, y] = i*h*z` is refused as not simpler, since it has three operators.
- **An operator's own rule is never solved for another,** which is the open question in NOTES.md. 0 for `y` in `y^2 = 1 - x^2` is refused, and so is 2 for `g` in `g^2 = m`. Both messages are clear.

## 2027-01-09, second review, at 345d358
Four more bugs, all of time or memory. No wrong coefficient, and no panic. The code is the same as at the first review, so its two bugs are still open.

### What was tried
This looked where the first review didn't. It went through separate programs that import the package, built by `stet release`.
- Algebras of up to 2,000 operators or 80,200 rules, and large expressions built by many small calls.
- An operator applied whole, against its factors applied in turn, for answers and times.
- 3,000 drawn algebras of derivatives, shifts and a square rule, with a symbol for each step. Every symbol was replaced by `substitute`, and then an action was compared with a separate Python model. There was no difference.
- 437 rules that `Action.new` said it needed were given back to `Algebra.new`. Each set led to an action.
- A JavaScript build, which gave the same answers for exponents above 2^53, long fractions and brackets 100 deep. Eight tasks sharing one algebra. About 40 more odd texts and rules.

### Bugs
**1. Writing one rule in terms of another makes a two-term product fill the memory.**
- Input: `Algebra.new(["x", "D", "y", "E"], ["[D, x] = 1", "[E, y] = [D, x]"])`, and then `parse("D*x^20000000")`. It's an unusual way to write the rule, but it's accepted, and `[E, y]` prints as `1`.
- Right: `x^20000000*D + 20000000*x^19999999`, at once. The algebra has no square rule, and `Action.new` accepts it with `D` and `E` as derivatives. So rule 8 in NOTES.md covers it, as does README.md's "Products are quick".
- Seen: it was stopped at 4 GB, after 13 s. So were `D^1000000000000*x` and `D^3000*x^3000`, within 25 s. With `[E, y] = 1`, each takes under 30 ms.

**2. In a large algebra, even the smallest `mul`, `add` or `==` is slow.**
- Input: 200 fermions, listed as `a0` to `a199` and then `c0` to `c199`. Each square is 0, `ci*ai + ai*ci = 1`, and all other pairs anticommute. Make each of the 40,000 hopping terms by `algebra.operator("c{i}").mul(algebra.operator("a{j}"))`.
- Right: under a second. `algebra.parse("c{i}*a{j}")` makes the same 40,000 in 49 ms, and all of them belong to the one algebra.
- Seen: 97 s. It's 5 s with 100 fermions, and 0.3 s with 50. With 200, one `==` of such terms takes 2 ms. `Action.new` is slow in large algebras too: 76 s for 1,000 variables and their derivatives, and 6 s for 400.

**3. Applying a product can take minutes, where applying its factors in turn takes seconds.**
- Input: `x`, `D` with `[D, x] = 1`, and the usual action. Apply `(x*D)^2000` to `(x + 1)^2000`, which multiplies the coefficient of `x^k` by `k^2000`.
- Right: its 2,000 terms in seconds. Applying `x*D` 2,000 times gives an `==` answer in 6 s. README.md's Limits warns only of shifts that cancel.
- Seen: 156 s, not counting the time to expand the two arguments. The table has other cases, where `[S, x] = S` and `[Dy, y] = 1`. The last is instant if `S` is listed before `Dy`.

| Operators | Operator | Polynomial | Whole | In turn |
|-|-|-|-|-|
| `x`, `D` | `(x + D)^400` | `(x + 1)^400` | 42 s | 0.25 s |
| `S`, `x` | `x^5000*S` | `1` | 26 s | under 1 ms |
| `x`, `y`, `Dy`, `S` | `Dy*S` | `x^1000000` | stopped at 4 GB, though the answer is 0 | not tried |

**4. Adding up an expression's terms one by one takes time that grows with the square of their number.**
- Input: with `[D, x] = 1`, make an expression for each of the 40,401 `terms()` of `(x + D)^400`, and add them up by `total = total.add(part)`. A user who wants to keep only some terms would write that loop, since no call makes an expression from a list of terms.
- Right: about a second. Making the parts takes 0.4 s, and printing the whole sum and parsing it again takes 0.5 s. README.md's Limits doesn't mention `add`.
- Seen: 69 s, with the right answer. The 10,201 terms of `(x + D)^200` take 3 s.

### Known gaps, for the owner to decide
These add to the first review's list.
- **`substitute` checks all the rules again on each call,** as README.md says. With 100 fermions and a symbol `t`, putting 1 for `t` into `t*a0` takes 0.3 s. At that rate, the entries of a 100 by 100 matrix would take nearly an hour.
- **Ordinary decimals soon become the long fractions that are slow.** Applying a shift by 0.01 to `(x + 0.3)^1000` takes 35 s. Putting 0.1234567 for `h` into `(1 + h)^3000` takes 8 s, where parsing `1.1234567^3000` takes 8 ms.
