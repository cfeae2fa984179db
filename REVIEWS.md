# Reviews

## 2027-01-09, at 49b384f
Two bugs: one of speed, and one in comparing algebras. No wrong coefficient, and no panic.

### What was tried
All of it went through a separate program that imports the package.
- 60,000 drawn rule sets with up to six operators, against a separate Python model. That was about 350,000 comparisons, with no difference. They covered conflicts, squares, ways of writing a rule, parsing, printing and reading back, products, powers, commutators and actions. They also covered `substitute`, repeated until it's refused or no operator is left, and `==` with the hand-made algebra.
- About 100 odd texts and rules, exponents at 2^56, brackets 100 and 101 deep, and a decimal of 140,000 digits.
- The tables in README.md's Limits, which are about right. The same product written in two ways, to compare times. 100 fermions.

### Bugs
**1. A power of `x*S` takes minutes, where the same product written out takes seconds.**
- Input: `Algebra.new(["x", "S"], ["[S, x] = S"]).parse("(x*S)^1500")`. That's the rising factorial `x*(x + 1)*…*(x + 1499)` times `S^1500`.
- Right: its 1,500 terms in seconds. `x*S*x*S*…` with 1,500 pairs gives an `==` answer in 2 s. README.md says that products are quick under shift rules, in `parse` and `pow` alike. Each pair of terms may well keep to rule 8 in NOTES.md, but this is an ordinary use of a shift.
- Seen: 364 s. `pow` is as slow as `parse`. With the operators listed as `S`, `x`, the power is quick and it's the written-out product that takes minutes.

| Operators | Product | As a power | Written out |
|-|-|-|-|
| `x`, `S` | `(x*S)^500` | 7 s | 0.1 s |
| `x`, `S` | `(x*S)^1000` | 76 s | 0.4 s |
| `x`, `S` | `(x*S)^1500` | 364 s | 2 s |
| `x`, `S` | `(x + S)^200` | 13 s | 1.3 s |
| `S`, `x` | `(x*S)^1000` | 0.6 s | 289 s |

**2. Writing `h*i` for `i*h` in a rule makes a different algebra, though the two commute.**
- Input: operators `i`, `h`, `x`, `p` with `i^2 = -1`. Make one algebra with `[x, p] = i*h`, another with `[x, p] = h*i`, and a third with both rules. Parse `[x, p]` in the first two.
- Right: the first two are equal, their expressions are `==` and can be added, and the third is accepted. NOTES.md says that a rule may be given twice if it says the same both times, and that expressions are equal exactly when the rules make them so. `Algebra`'s comment says that two are equal if their rules say the same. What NOTES.md judges "as written" is only whether a term is simpler.
- Seen: both expressions print as `i*h`, but `==` is false, with no warning. `add` fails with `DifferentAlgebras`. The third algebra is refused, since the rule "differs from an earlier one for the same pair". README.md's own `[D, x] = h*x` and `[D, x] = x*h`, with `h` first, do the same.

### Known gaps, for the owner to decide
README.md or NOTES.md names each of these, but a user could be hurt by it.
- **A product with a short answer can fill the memory of the importing program.** Each of these was stopped at 4 GB, within 25 s: `D*x^20000000` with `[D, x] = h`, sl2's `e^150*f^150`, and `D^3000*x^3000` with `[D, x] = 1` in an algebra that also has a fermion. Without the fermion, which it doesn't use, the last takes 30 ms.
- **A power of a sum takes a step for each unit of the exponent, even when it no longer changes.** For a fermion, `(c†*c)^1000000000000` is instant. `(c*c†)^10000000` takes 7 s to give `1 - c†*c`, so the same 10^12 would take days. So would `w^1000000000000` with `w^2 = -w - 1`, which is just `w`.
- **Long fractions are slow.** With `y*x = 2/3*x*y`, `(x + y)^200` takes 3 s, and `(x + y)^400` takes 110 s for its 401 terms.
- **A number too large to hold is attempted, and not refused.** 2 for `a` in `a^1000000000001*b` was stopped after a minute, at 1.2 GB.
- **`action.apply` doesn't cancel shifts.** With opposite steps, `S*T` takes 21 s to leave `x^5000` as it is.
- **Angular momentum can't be written with symbols for both `i` and `h`.** `[x, y] = i*h*z` is refused as not simpler, since it has three operators.
- **An operator's own rule is never solved for another,** which is the open question in NOTES.md. 0 for `y` in `y^2 = 1 - x^2` is refused, and so is 2 for `g` in `g^2 = m`. Both messages are clear.
