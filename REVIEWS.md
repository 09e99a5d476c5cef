# Reviews
The four bugs below have since been mended, and so have the sums of whole terms. The owner settled the other questions as the package behaved, and README.md gives those limits.

## 2027-01-09, of eef05a2
Two bugs were found, and neither is mended. Both were seen from a separate program that adds the package.

### Bugs
**1. Beyond floats, a printed half often rounds toward zero.** README.md says of `format` and `format_fixed` that "Both round a half away from zero", and so do NOTES.md and the last ticket. Floats do: 2.5e300 prints as `3e300`.

| Input, through `parse` | Call | Right answer | It gave |
|-|-|-|-|
| `2.5e400` | `format_fixed(0)` or `format(1)` | `3e400` | `2e400` |
| `1.5e1000` | `format_fixed(0)` or `format(1)` | `2e1000` | `1e1000` |
| `1.125e400` | `format_fixed(2)` | `1.13e400` | `1.12e400` |
| `9.995e400` | `format_fixed(2)` | `1.00e401` | `9.99e400` |
| `2.5e-400` | `format(1)` | `3e-400` | `2e-400` |
| `10^2.5e400` | `format_fixed(0)` | `10^3e400` | `10^2e400` |

These are halves in every digit that the package knows: `format(17)` gives `2.5e400`, and `format_fixed(11)` gives `2.50000000000e400`. Of the 900 halves from 1.005e400 to 9.995e400, 455 round down with two decimals. Arithmetic gets there too, as 2.5 times 1e400 prints as `2e400`.

**2. Beyond floats, the logarithm of a whole power often isn't whole.** README.md says "If a whole power of the base rounds to x, and the true logarithm is within a part in 10^14 of that whole number, `x.log(base)` is the whole number", and sets no limit on x. Only the comment on `log` keeps that to floats.

| Input | Right answer | It gave |
|-|-|-|
| `Magnitude(2).pow(Magnitude(1701)).value.log(Magnitude(2))` | 1701 | 1700.9999999999998 |
| the same with 5 and 443 | 443 | 442.99999999999994 |
| the same with 3 and 675 | 675 | 675.0000000000001 |
| the same with 1.15 and 5165 | 5165 | 5164.999999999999 |

`to_int` gives none for these, `Series.sum` and `choose` refuse them as fractions, and a caller who rounds down can be one short. Parsing all the digits of 2^1701 or 5^443 gives the same answers. Of the powers of 2 from 2^1025 to 2^10000, 969 of 8,976 are affected. None of 106,963 powers that fit a float was.

### For the owner to decide
- **Should a result that comes back down from a higher layer print digits that it has lost?** README.md says that it doesn't regain them, but also that no more digits are printed than are known. With x as 10^1e15, `x * 3 / x` prints as `3.16228`, and neither step names an operand. 6e400 / 2e400 is 3.0000000000001976, which prints as `3`, but isn't whole.
- **Which "series of whole terms" are exact?** A first term of 100 and a ratio of 1.1 look like 100, 110 and 121, but the float isn't quite 1.1. So they sum to 331.00000000000006, and a buyer with 331 is told that only 2 fit. Also, a sum under 2^53 can be 1 out if its last term is over 2^53. From 2^51, with a ratio of -1.125, 18 terms give -7769425693383362 for -7769425693383361, and `to_int` accepts that.
- **Should a count of digits or layers that's out of range fail, and not stop the program?** `format_fixed(16)`, `format(0)` and `tower(-1, 2.0)` panic at the caller's line when the number is only known at run time, as with a player's setting. The parameters' types ask for that, and README.md now says so.

### What was tried, with nothing else found
- The arithmetic, powers, logarithms, counts, series and fitting, on all pairs or triples of up to 121 values at the edges of layers: about 900,000 calls. None panicked or failed needlessly. Changing one argument moved the answer the wrong way a few hundred times, and those that were looked at were rounding in the top float.
- 340,000 sums of series around the counts where the formula changes. None fell as a term was added, and wherever a sum was strictly between those of its neighbors, `terms_within` found its count again.
- 690,000 series of whole terms and 102,000 counts, against Python's integers. Splits into 100,000 groups, equal or not, took under 0.1 s.
- test/accuracy.py on two new seeds, with 15,000 cases for each operation, and test/counting.py on one.
- Parsing text that only looks like a number, and 5 million zeros, nines or tens. Printing 100,000 values of up to nine layers in all three ways, and reading them back.
- The other gaps that NOTES.md names behave as it says: fewer decimals than were asked for, the threes that fit 2^53, and the largest value rounded up.

## 2027-01-09, of d7ab071
A second review of the same code, from a separate program that adds the package. It found two more bugs, each of one step in the top float's last digit. Neither is mended, and nor are the two above.

### Bugs
**1. Beyond floats, two spellings of one number can be read as unequal values.** Rule 1 of NOTES.md says that "two values are equal exactly when they're the same number". A game that writes a price as `300e400` and a purse as `3e402` can't buy it, though both print as `3.00000000000e402`.

| Input, through `parse` | Right answer | It gave |
|-|-|-|
| `300e400` and `3e402` | equal values | 10^402.4771212547197 and 10^402.47712125471963 |
| `300e400` less `3e402` | 0 | 3.9266e389, with no operand named |
| `terms_within(3e402)`, with a first term of `300e400` and a ratio of 1.15 | 1 term | 0 terms |
| the same with `1.5e1002` and `150e1000` | 1 term | 0 terms |

This isn't the rounding of arithmetic, since each value was only read. Within floats the spelling makes no difference: `300e300` less `3e302` is 0. Of the 900 numbers from `100e400` to `999e400`, 9 differ from their spelling with `e402`, and as many do with `e-400`.

**2. The logarithm of a whole power isn't always whole within floats either.** README.md says "If a whole power of the base rounds to x, and the true logarithm is within a part in 10^14 of that whole number, `x.log(base)` is the whole number". The review above only found this broken beyond floats. Here x is a float, and is the correctly rounded power.

| Input | Right answer | It gave |
|-|-|-|
| Multiply six 457s with `mul`, or parse `9109555799784049`, and take the log to base 457 | 6 | 5.999999999999999 |
| the same with six 459s, or `9351388785251241` | 6 | 6.000000000000001 |
| Parse all the digits of 42^51, and take the log to base 42 | 51 | 50.99999999999999 |
| `3.5662749213375197e44`, the float nearest to the 734th power of the float 1.15, to base 1.15 | 734 | 734.0000000000001 |

A caller who rounds down can be one short. It's rare: 69 of the 125,447 powers that fit a float, with whole bases from 2 to 1,000, and none under 2^53. `pow` gives the neighboring float for the powers in the table.

### For the owner to decide
- **Should `format_fixed` pad a large fraction with a zero that isn't its digit?** 600000000000000 + 0.25 is exact in a float, but with two decimals it prints as `600000000000000.20`. Likewise 300000000000000.375 gives `300000000000000.40`, and the half 80000000000000.125 gives `80000000000000.12`. That follows NOTES.md, where rounding goes by the shortest digits. But rule 7 allows only known digits, and the open question there refuses `1.30` for 1.26 on that ground. With two decimals, a shop would see it from about 7e13 to 1e15.

### What was tried, with nothing else found
- `terms_within` against the true count, worked to 80 digits, on 40,000 series with ratios from just under 1 to beyond floats. Each count was right to within its operands' rounding.
- 500 games of 200 days that buy all that they can, pay and earn, until the purse has two layers. None overdrew or failed.
- 480,000 answers that are floats, aimed at where the errors should be largest: sums with a ratio near 1 or -1, sums whose powers overflow, logarithms to small bases, and factorials of fractions. All were within README.md's bounds.
- 212,000 whole powers under 2^53, and their logarithms, were exact. Up to 399, n!, arranging n of n and splitting into n groups of 1 are equal, and up to 170 they're the nearest float.
- Exponents that would wrap a 32-bit or 64-bit integer, and up to 1.4 million zeros that the exponent cancels. Those were right, except that with 100,000 such zeros 2.5e400 is read as 2.49999999998e400, which no user is likely to meet. The 19,999 smallest subnormal floats come back from `to_float` unchanged.
- 1,791 values of mixed signs and layers are the same in a `const` as at run time, sort in order, and read back from `exact_text`. A web page that imports the package gave the same answers to four calls, in the simulated browser, since there was no real one.
