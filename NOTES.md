# Notes

## Rules that must always hold
1. A value has one form, so two values are equal exactly when they're the same number. How I spell a number doesn't change its value, if its exponent has at most 15 digits.
2. The larger of two numbers always compares as larger, whatever their layers and signs.
3. Sums and products of whole numbers are exact for as long as they fit a float's digits.
4. If an operand was too small to affect the result, I'm told which one. If it did affect the result, I'm not. README.md says what counts as lost, and `terms_within` gives no report.
5. I never get an infinity, a NaN or a crash. An operation that has no answer fails, and says why.
6. The terms that I'm told fit a limit never have a `sum` over that limit, so paying that sum never overdraws. If my prices are whole and total under 2^53, exactly that much money buys them all, and 1 less doesn't. Prices are whole by the ratio as I wrote it, which is its shortest digits.
7. What's printed is the value, rounded, with no more digits than are known for its size. Only zero prints as zero. A half rounds away from zero, beyond floats as within them, if it's written within the known digits.
8. Every count from `choose`, `arrange` or `split` is a whole number, and it's exactly right whenever the true count is under 2^53. A true count of 2^53 or more never comes out under 2^53.
9. The same question has the very same count, however it's put. The order of the groups doesn't matter. For n under 2^53, these are equal:
   - choosing k, choosing n - k, and splitting into groups of k and n - k
   - arranging k, and splitting into a group of n - k and k groups of 1
   - arranging n - 1, and n's factorial
10. A whole power has a whole logarithm, beyond floats as within them, if the true logarithm is within a part in 10^14 of it, and the exponent is at most 10^14 in size.

## Other rules
- `to_int` gives none from 2^53 on, where the last digits may have been rounded. `to_float` gives none for a value that would overflow, or would become 0.
- A subnormal float keeps about 13 digits.
- A sum that's over the largest float by less than a part in 10^16 stays that float, where the floats' own sum may be infinite.
- A negligible factor's sign still counts.
- 0^0 is 1.
- A negative number's power fails if the exponent is a fraction, or is 2^53 or more in size, since a rounded exponent could give the wrong sign. So does the sum of that many alternating terms, unless it has converged.
- A fraction's factorial is gamma(x + 1). A negative number has none.
- If two whole powers round to the same number, its logarithm is the nearer exponent.
- The logarithm of what `pow` gives is also made whole if only its rounded value is within a part in 10^14, so that of 1.0001^12 is 12. Always doing so would drop real fractions with a base very near 1.
- A limit that equals a series' first term fits just one term, unless the rest are 0.
- When a count names a lost operand, "the sum of the rest" is added smallest first.
- Values from 0.00001 up to 2^53 print without an exponent, unless `format_fixed` would round them to zero, and keep their whole part however few digits are asked for. That goes by the value before it's rounded, so with two decimals 0.000009999 is `1.00e-5`.
- Rounding for print goes by the shortest digits that identify a float, so 2.675 is a half, though its float is a little less.
- `parse` allows no whitespace around the number and no separators in it. It refuses a value that was rounded up past the very largest when it was printed.
