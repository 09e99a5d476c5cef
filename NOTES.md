# Notes

## Open questions about the spec
- **How should an operation "say so"?** It returns an `Outcome`, which has the value and names the operand that was lost. It doesn't fail, since a growing total outruns its small terms in normal use.
- **What if the lost operand isn't small?** High in the stack, `x * x` is `x`. That's reported in the same way: an operand is negligible whenever it should have changed the result's size and didn't.
- **What does it mean to lose a base, or the number in a logarithm?** They enter through their log10, so 10 and 0.1 are the ones that change nothing. Any other is negligible if the result has the size that 10 in its place would give. `pow` only reports that of a result beyond floats, so 10.000000000000002^0.001 names nothing, though it equals 10^0.001.
- **Should terms fit a limit by their rounded sum, or their true one?** It's the rounded one, so that paying `sum` never overdraws. From 2^53 on, the true one can be over by a rounding: 3002399751580331 threes are said to fit 2^53, and are 1 more.
- **Should a logarithm be whole when a whole power rounds to its number?** It's made whole only if that moves it by under a part in 10^14. Always doing so would give 2 for the log of 1.0001^2 to base 1.0001, but would drop real fractions with a base still nearer 1.

## Rules that must always hold
1. A value has one form, so two values are equal exactly when they're the same number.
2. The larger of two numbers always compares as larger, whatever their layers and signs.
3. Sums and products of whole numbers are exact for as long as they fit a float's digits.
4. If an operand was too small to affect the result, I'm told which one. If it did affect the result, I'm not.
5. I never get an infinity, a NaN or a crash. An operation that has no answer fails, and says why.
6. The terms that I'm told fit a limit never add up to more than that limit.
7. What's printed is the value, rounded, with no more digits than are known.

## Other rules
- 0^0 is 1.
- A negative number's power fails if the exponent is a fraction, or is 2^53 or more in size, since a rounded exponent could give the wrong sign. So does the sum of that many alternating terms, unless it has converged.
- A fraction's factorial is gamma(x + 1). A negative number has none.
- If both operands are negligible, as in `x + x` high in the stack, the right one is named.
- A negligible factor's sign still counts.
- `to_int` gives none from 2^53 on, where the last digits may have been rounded. `to_float` gives none for a value that would overflow, or would become 0.
- A subnormal float is held as a reciprocal, to about 13 digits.
- A sum that's over the largest float by less than a part in 10^16 stays that float, where the floats' own sum may be infinite.
- `terms_within` refuses a negative first term, ratio or limit. It goes by the rounded sums that `sum` gives, and reports no negligible operand of its own. A limit that equals the first term fits just one term, unless the rest are 0.
- Values from 0.00001 up to 2^53 print without an exponent, and keep their whole part however few digits are asked for. A printed half rounds away from zero.
- `parse` allows no whitespace around the number and no separators in it. It refuses a value that was rounded up past the very largest when it was printed.
