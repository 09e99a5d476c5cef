#!/bin/sh
# Adds the package to a new program, as a user would. That has to report no unproved guard and
# only the one panic, in assumed.stet, and README.md's example has to print what its comments say.
set -eu
package=$PWD
program=$(mktemp -d)
trap 'rm -rf "$program"' EXIT
cd "$program"

stet new . tool empty
stet add "$package" you/magnitude > added.txt 2>&1 || { cat added.txt; exit 1; }
cat added.txt
grep -q 'has 1 call of `panic`\.' added.txt

rm -f src/*.tests
sed -n '/^```stet/,/^```$/p' "$package/README.md" | grep -v '^```' > src/main.stet
stet run src/main.stet > printed.txt
diff - printed.txt <<END
4.02387e2567
10^1.03317e2571
11.5 or 11.50
the 1 was too small to count
16445 cost 9.99754e999
2598960 hands
720 podiums
5.36447e28 deals
END
