# Notes

## Open questions about the spec
None.

## What must always hold
1. Every result is in its one standard form, which is what rewriting one pair or square at a time would give, in any order, however high the powers. So no result has a square that has a rule, and two expressions of an algebra are equal exactly when the rules make them so.
2. Rules that don't make terms simpler are refused, so reordering always ends. So are rules by which some three operators reorder in two conflicting ways, and the three needn't differ: `b*b*a`, `b*a*a` and `a*a*a` count wherever both pairs can be rewritten. Rules that are simpler and don't conflict are accepted.
3. Multiplication is associative, and distributes over addition.
4. No coefficient is ever rounded, and no exponent wraps around.
5. Applying a product to a polynomial gives the same as applying its factors in turn, from the right.
6. Putting a number into a sum or a product gives the same as putting it into each part, and then adding or multiplying. So a number that would break a rule is refused, whatever the expression is. The result is in the standard form of a smaller algebra, which equals one made by hand from the other operators, in the same order, and the rules with the number put in.
7. How accepted rules are spelled or ordered changes neither which algebra they make, nor any answer in it, nor which products are quick. Two rules say the same when they replace their pair, or square, with the same standard form, and one that comes to commuting is the same as no rule.
8. Expressions of different algebras are never combined, and never equal. Equal algebras mix, even if they were made separately.
9. An expression that's kept never changes.
10. A high exponent adds no needless work in these cases, though longer coefficients may take longer:
    - **A product under derivative and shift rules,** in the algebras that README.md's Limits describes. For each pair of terms, moving `D^a` past `x^b` may take work that grows with the smaller of a and b, and moving `S^a` past `x^b` work that grows with b, either way around. No other exponent adds steps, and a pair of terms that a commuting square of 0 wipes out isn't expanded.
    - **A power with a variable and its shift.** The shift doesn't have to pass ever higher powers of the variable, whichever is listed first. README.md's Limits gives the exceptions.
    - **A power of one operator** whose square is 0, 1, -1 or itself, or in whose place 0, 1 or -1 is put.
11. A small step stays cheap in a large job:
    - Adding or subtracting a short expression costs no more as a running total grows, unless the caller can still read the old total.
    - Multiplying, adding or comparing small expressions that came from one algebra costs no more for the number of its rules, except in a JavaScript build.

## Other rules that a user would notice
- A name has ASCII letters, digits and `_`, or any printable characters beyond ASCII, and doesn't begin with a digit. Names are compared byte for byte.
- Anything to the power 0 is 1, even 0. `-x^2` is `-(x^2)`, `1/2*x` is half of `x`, and `x^2^3` is refused.
- Terms are printed with the highest degree first, and then in dictionary order.
- A symbol such as `hbar` is an operator and not a coefficient. So nothing can be divided by it, and `y*x = q*x*y` needs a number for `q`.
- A rule may drop the pair altogether, as `y*x = 1` and `y*x = 0` do.
- A product of three operators anywhere in a rule makes it not simpler, even if it would cancel later. `x^3 = 1` and `[y, x] = x*y*z*0` are refused, but `0*x*y*z` is just 0. Nor is a rule simpler if it has its out-of-order pair, or its square, on both sides.
- A second rule for a pair, or for a square, has to be simpler as it's written too. It's refused if it differs from the first, even if the rules also conflict. That's judged by all the rules that can be read, including those after it.
- If several rules are at fault, the first is the one that's refused.
- The rules that an action needs are `[D, x] = 1` for a derivative and `[S, x] = step*S` for a shift, with every other pair commuting.
- If an action is refused for a square rule's right side, the refusal names the squared operator, and the first in the user's list that's at fault.
- A refusal to put in a number names the operator.
