# Notes

## Open questions about the spec
- **How should an operation "say so"?** It returns an `Outcome`, which has the value and names the operand that was lost. It doesn't fail, since a growing total outruns its small terms in normal use.
- **What if the lost operand isn't small?** High in the stack, `x * x` is `x`. That's reported in the same way: an operand is negligible whenever it should have changed the result's size and didn't.

## Rules that must always hold
1. A value has one form, so two values are equal exactly when they're the same number.
2. The larger of two numbers always compares as larger, whatever their layers and signs.
3. Sums and products of whole numbers are exact for as long as they fit a float's digits.
4. If an operand was too small to affect the result, I'm told which one. If it did affect the result, I'm not.
5. I never get an infinity, a NaN or a crash. An operation that has no answer fails, and says why.
6. The terms that I'm told fit a limit never add up to more than that limit.
7. What's printed is the value, rounded, with no more digits than are known.
