# Notes

## Open questions about the spec
None.

## What must always hold
1. An expression has one standard form, whichever swap or square is rewritten first. So two expressions are equal exactly when the rules make them so.
2. Rules that don't make terms simpler are refused, so reordering always ends.
3. Rules by which some three operators reorder in two conflicting ways are refused, and rules that are simpler and don't conflict are accepted. The three needn't differ: `b*b*a`, `b*a*a` and `a*a*a` count wherever both pairs can be rewritten.
4. Multiplication is associative, and distributes over addition.
5. No coefficient is ever rounded, and no exponent wraps around.
6. Applying a product to a polynomial gives the same as applying its factors in turn, from the right.
7. A product is just what rewriting one pair or square at a time would give, however high its powers. All that's proved of products covers the quick ones too.
8. Under derivative and shift rules, an exponent that doesn't add terms to a product doesn't add steps to the work. That's in every algebra with no square rule that an action can be made for, also with another number in place of the 1 in `[D, x] = 1`, and also with commuting operators whose squares are numbers. A pair of terms that such a square of 0 wipes out isn't expanded. For each other pair of terms, moving `D^a` past `x^b`, or the other way around, may take work that grows with the smaller of a and b. Moving `S^a` past `x^b`, or the other way around, may take work that grows with b. Longer coefficients may take longer.
9. No result has the square of an operator that has a square rule.
10. A power of one operator whose square is 0, 1, -1 or itself is quick, however high.
11. Putting a number into a sum or a product gives the same as putting it into each part, and then adding or multiplying. So a number that would break a rule is refused, whatever the expression is.
12. What a number leaves is exact, and in the standard form of a smaller algebra. That's equal to one made by hand from the other operators, in the same order, and the rules with the number put in.
13. A high power costs no time when 0, 1 or -1 is put in place of its operator.
14. How accepted rules are spelled or ordered changes neither which algebra they make, nor any answer in it, nor which products are quick. Two rules say the same when they replace their pair, or square, with the same standard form, and one that comes to commuting is the same as no rule.
15. Expressions of different algebras are never combined, and never equal.
16. Adding or subtracting a short expression costs no more as a running total grows, unless the caller can still read the old total. An expression that's kept never changes.
17. Multiplying, adding or comparing small expressions that came from one algebra costs no more for the number of its rules. A JavaScript build is the exception. Equal algebras that were made separately still mix, though that may take longer.
18. In a power, a shift doesn't have to pass ever higher powers of its variable, whichever is listed first. README.md's Limits gives the exceptions.

## Other rules that a user would notice
- There's no limit on work, and none for the caller to set.
- A term is simpler if it has fewer operators, or as many and is earlier in dictionary order by the user's list. Terms are judged as they're written. So with `x` before `D`, `D*x = x*D + x^2` is accepted and `D*x = x*D + x^3` is refused.
- A pair with no rule commutes.
- Coefficients are fractions of any size. A symbol such as `hbar` can be listed as an operator that commutes with the rest, but nothing can be divided by it, and `y*x = q*x*y` needs a number for `q`.
- A rule may be given twice if it says the same both times, and is simpler as it's written each time. Two different rules for one pair, or for one square, are refused, even if the rules also conflict.
- If several rules are at fault, the first is the one that's refused. A second rule for a pair is judged by all the rules that can be read, including those after it.
- A rule that has a product of three operators is refused as not simpler, even if that product would cancel later: `x*y*z*0` is refused, but `0*x*y*z` is just 0. `x^3 = 1` is refused in that way too, with that message. A rule that has its out-of-order pair, or its square, on both sides is refused too.
- A square rule's left side comes to a nonzero number times one operator's square, as in `g*g + g*g = 2`. `x^2 + y^2 = 1` is refused.
- A rule may drop the pair altogether, as `y*x = 1` and `y*x = 0` do.
- Anything to the power 0 is 1, even 0. `-x^2` is `-(x^2)`, `1/2*x` is half of `x`, and `x^2^3` is refused.
- A name has ASCII letters, digits and `_`, or any printable characters beyond ASCII, and doesn't begin with a digit. Names are compared byte for byte.
- Terms are printed with the highest degree first, and then in dictionary order.
- An action needs a role for every operator, and the algebra's rules have to be the usual ones for those roles: `[D, x] = 1`, `[S, x] = step*S`, and every other pair commuting.
- In an action, an operator that has a square rule has to be a variable, and so does each operator on that rule's right side, in standard form. A refusal for the right side names the squared operator, and the first in the user's list that's at fault.
- The rules of the very operator that a number replaces are dropped if they still hold, and otherwise the number is refused. They're never solved for another operator, so 0 for `y` in `y^2 = 1 - x^2` is refused.
- Putting a number in place of an unknown name fails as `operator` does. Any other refusal names the operator.
