#!/bin/sh
# Runs the built program's sweep at its real size.
set -eu

# Prints the mean balancing time, in whole seconds, from a file's row for this many slots.
upright() { awk -v slots="$2" '$1 == slots { print int($7) }' "$1"; }

# That's 17 riders and 34 million steps. It takes under 3 seconds on one core.
timeout 60 "$PROGRAM" sweep > first
cat first

# A roomy table balances, a crowded one still copes, and a tiny one falls at once.
[ "$(upright first 65,536)" -ge 55 ]
[ "$(upright first 4,096)" -ge 45 ]
[ "$(upright first 512)" -le 20 ]
[ "$(upright first 16)" -le 2 ]

"$PROGRAM" sweep > second
cmp first second

# The largest table, and the largest seed.
"$PROGRAM" sweep --slots 1048576 --seed 18446744073709551615 > largest
[ "$(upright largest 1,048,576)" -ge 55 ]
