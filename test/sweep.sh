#!/bin/sh
# Runs the built program's sweep at its real size.
set -eu

# Prints the mean balancing time, in whole seconds, from a file's row for this many slots.
upright() { awk -v slots="$2" '$1 == slots { print int($7) }' "$1"; }

# That's 17 riders and 34 million steps. It takes under 3 seconds on one core.
timeout 60 "$PROGRAM" sweep > first

# This is the table in README.md.
diff - first <<'END'
2,000,000 training steps, seed 1

 slots     memory  pairs/slot  colliding  finished  upright
65,536  256.0 KiB         0.3        23%       95%   58.2 s  ███████████████████▌
32,768  128.0 KiB         0.6        43%       99%   59.9 s  ████████████████████
16,384   64.0 KiB         1.3        70%       97%   59.3 s  ███████████████████▉
 8,192   32.0 KiB         2.4        90%       97%   59.5 s  ███████████████████▉
 4,096   16.0 KiB         5.3        99%       75%   54.1 s  ██████████████████▏
 2,048    8.0 KiB        10.2       100%       33%   38.1 s  ████████████▊
 1,024    4.0 KiB        20.0       100%        2%   18.9 s  ██████▍
   512    2.0 KiB        36.3       100%        0%    7.4 s  ██▌
   256    1.0 KiB        69.9       100%        0%    4.1 s  █▍
   128      512 B       134.8       100%        0%    2.5 s  ▉
    64      256 B       270.7       100%        0%    2.5 s  ▉
    32      128 B       538.0       100%        0%    1.7 s  ▋
    16       64 B      1084.7       100%        0%    1.6 s  ▋
     8       32 B      2257.3       100%        0%    1.6 s  ▋
     4       16 B      4445.5       100%        0%    1.9 s  ▊
     2        8 B      6530.5       100%        0%    1.7 s  ▋
     1        4 B      2801.0       100%        0%    1.3 s  ▌

A pair is a tile and an action that the rider tried. It collides if it shares
its slot. Upright is the mean of 100 test rides, which finish at 60 s.
END

# A roomy table balances, a crowded one still copes, and a tiny one falls at once.
[ "$(upright first 65,536)" -ge 55 ]
[ "$(upright first 4,096)" -ge 45 ]
[ "$(upright first 512)" -le 20 ]
[ "$(upright first 16)" -le 2 ]

"$PROGRAM" sweep > second
cmp first second

# The largest table, and the largest seed.
"$PROGRAM" sweep --slots 1048576 --seed 18446744073709551615 > largest
[ "$(upright largest 1,048,576)" -ge 55 ]

# The options from README.md's example.
"$PROGRAM" sweep --slots 3000 --steps 500000 --seed 7 > example
diff - example <<'END'
500,000 training steps, seed 7

slots    memory  pairs/slot  colliding  finished  upright
3,000  11.7 KiB         6.3        99%       24%   34.8 s  ███████████▋
1,500   5.9 KiB        12.1       100%       13%   27.7 s  █████████▎
  750   2.9 KiB        21.6       100%        0%    7.5 s  ██▌
  375   1.5 KiB        40.9       100%        0%    6.3 s  ██▏
  187     748 B        67.1       100%        0%    3.6 s  █▎
   93     372 B       143.2       100%        0%    3.8 s  █▍
   46     184 B       315.9       100%        0%    2.1 s  ▊
   23      92 B       622.0       100%        0%    2.1 s  ▊
   11      44 B      1336.6       100%        0%    1.6 s  ▋
    5      20 B      3040.8       100%        0%    2.5 s  ▉
    2       8 B      5014.0       100%        0%    2.1 s  ▊
    1       4 B      2305.0       100%        0%    1.3 s  ▌

A pair is a tile and an action that the rider tried. It collides if it shares
its slot. Upright is the mean of 100 test rides, which finish at 60 s.
END
