# Notes

## Open questions about the spec
- Should a logarithm's base be taken as it's written, as a series' ratio is? The ticket's case for 1.15^734 is the power of the float, so the base is taken as it's stored. So 1.771561, which is 1.1^6 on paper but is over two steps from the float's power, has a log of 5.999999999999995 to base 1.1.

## Rules that must always hold
1. A value has one form, so two values are equal exactly when they're the same number.
2. The larger of two numbers always compares as larger, whatever their layers and signs.
3. Sums and products of whole numbers are exact for as long as they fit a float's digits.
4. If an operand was too small to affect the result, I'm told which one. If it did affect the result, I'm not. The rules below say what counts as lost, and `terms_within` gives no report.
5. I never get an infinity, a NaN or a crash. An operation that has no answer fails, and says why.
6. The terms that I'm told fit a limit never have a `sum` over that limit. That's the rounded sum that the package gives, so paying it never overdraws. From 2^53 on, their true sum can be over by a rounding: 3002399751580331 threes fit 2^53, and are 1 more.
7. What's printed is the value, rounded, with no more digits than are known. Those go by the value's size, and not by how it was reached.
8. Every count from `choose`, `arrange` or `split` is a whole number, and it's exactly right whenever the true count is under 2^53. A true count of 2^53 or more never comes out under 2^53.
9. The same question has the very same count, however it's put. The order of the groups doesn't matter. For n under 2^53, choosing k, choosing n - k, and splitting into groups of k and n - k are all equal.
10. Only zero prints as zero.
11. If my prices are whole and total under 2^53, exactly that much money buys them all, and 1 less doesn't. Prices are whole by the ratio as I wrote it, which is its shortest digits.
12. A printed half rounds away from zero, beyond floats as within them, if it's written within the known digits.
13. A whole power has a whole logarithm, beyond floats as within them, if the true logarithm is within a part in 10^14 of it, and the exponent is at most 10^14 in size.
14. How I spell a number doesn't change its value, if its exponent has at most 15 digits.

## Other rules
- An operation that loses an operand doesn't fail, since a growing total outruns its small terms in normal use. It names the operand beside the value.
- A lost operand needn't be small. High in the stack, `x * x` is `x`, and that's reported in the same way: an operand is negligible whenever it should have changed the result's size and didn't.
- A base, or the number in a logarithm, enters through its log10, so 10 and 0.1 are the ones that change nothing. Any other is negligible if the result has the size that 10 in its place would give. `pow` only reports that of a result beyond floats, so 10.000000000000002^0.001 names nothing, though it equals 10^0.001.
- If two whole powers round to the same number, its logarithm is the nearer exponent.
- The logarithm of what `pow` gives is also made whole if only its rounded value is within a part in 10^14, so that of 1.0001^12 is 12. Always doing so would drop real fractions with a base very near 1.
- 0^0 is 1.
- A negative number's power fails if the exponent is a fraction, or is 2^53 or more in size, since a rounded exponent could give the wrong sign. So does the sum of that many alternating terms, unless it has converged.
- A fraction's factorial is gamma(x + 1). A negative number has none.
- If both operands are negligible, as in `x + x` high in the stack, the right one is named.
- A negligible factor's sign still counts.
- `to_int` gives none from 2^53 on, where the last digits may have been rounded. `to_float` gives none for a value that would overflow, or would become 0.
- A subnormal float is held as a reciprocal, to about 13 digits.
- A sum that's over the largest float by less than a part in 10^16 stays that float, where the floats' own sum may be infinite.
- `terms_within` refuses a negative first term, ratio or limit. It goes by the rounded sums that `sum` gives, and reports no negligible operand of its own. A limit that equals the first term fits just one term, unless the rest are 0.
- Values from 0.00001 up to 2^53 print without an exponent, unless `format_fixed` would round them to zero, and keep their whole part however few digits are asked for.
- Rounding goes by the shortest digits that identify a float, so 2.675 is a half, though its float is a little less. The notation goes by the value before it's rounded, so with two decimals 0.000009999 is `1.00e-5`.
- `parse` allows no whitespace around the number and no separators in it. It refuses a value that was rounded up past the very largest when it was printed.
- When a count names a lost operand, "ten times k", "10^k" and "the sum of the rest" are the rounded values that `mul`, `exp10` and `add` give. The rest are added smallest first.
- For n under 2^53, arranging k of n equals splitting into a group of n - k and k groups of 1. Arranging n - 1 of n equals n's factorial.
