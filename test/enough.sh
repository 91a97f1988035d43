#!/bin/sh
# Runs the built program's search at its real size, and on real threads.
set -eu

"$PROGRAM" enough > usual
diff - usual <<'END'
2,000,000 training steps, seed 1, 5 riders, goal 90%

 slots     memory  colliding   worst  upright    best  kept
98,304  384.0 KiB         0%  59.3 s   59.7 s  60.0 s  100%  collision-free
65,536  256.0 KiB        24%  58.2 s   59.2 s  59.7 s   99%  meets
32,768  128.0 KiB        44%  58.8 s   59.4 s  59.9 s   99%  meets
16,384   64.0 KiB        70%  57.9 s   59.2 s  59.9 s   99%  meets
 8,192   32.0 KiB        91%  57.9 s   58.9 s  59.9 s   98%  meets
 4,096   16.0 KiB        99%  54.1 s   55.6 s  56.4 s   92%  meets
 3,840   15.0 KiB        99%  51.8 s   54.4 s  56.1 s   91%  meets
 3,584   14.0 KiB        99%  53.6 s   55.8 s  57.4 s   93%  meets
 3,328   13.0 KiB        99%  55.6 s   56.5 s  57.3 s   94%  meets
 3,072   12.0 KiB        99%  48.0 s   52.4 s  54.4 s   87%  misses
 2,048    8.0 KiB        99%  35.8 s   39.6 s  50.5 s   66%  misses

Enough: 3,328 slots (13.0 KiB)
A size that isn't shown may miss the goal, even if it's larger.
END

# This size is larger than the one that's enough, and it misses.
"$PROGRAM" enough --slots 3500 > rounded_up
diff - rounded_up <<'END'
2,000,000 training steps, seed 1, 5 riders, goal 90%

 slots     memory  colliding   worst  upright    best  kept
98,304  384.0 KiB         0%  59.3 s   59.7 s  60.0 s  100%  collision-free
 3,500   13.7 KiB        99%  48.6 s   51.0 s  52.1 s   85%  misses

Not enough: 3,500 slots (13.7 KiB)
END

"$PROGRAM" enough --steps 500000 > shorter
diff - shorter <<'END'
500,000 training steps, seed 1, 5 riders, goal 90%

 slots     memory  colliding   worst  upright    best  kept
98,304  384.0 KiB         0%  56.4 s   57.5 s  58.9 s  100%  collision-free
65,536  256.0 KiB        21%  53.2 s   55.3 s  57.1 s   96%  meets
32,768  128.0 KiB        39%  53.5 s   54.7 s  56.9 s   95%  meets
16,384   64.0 KiB        65%  50.2 s   53.0 s  55.6 s   92%  meets
15,360   60.0 KiB        67%  49.5 s   53.4 s  56.2 s   92%  meets
14,336   56.0 KiB        67%  47.4 s   50.6 s  53.6 s   87%  misses
 8,192   32.0 KiB        87%  48.3 s   51.6 s  56.2 s   89%  misses

Enough: 15,360 slots (60.0 KiB)
A size that isn't shown may miss the goal, even if it's larger.
END

# Only a size that does as well as the collision-free table meets the highest goal.
"$PROGRAM" enough --steps 1000000 --seed 2 --riders 1 --goal 100 > highest_goal
diff - highest_goal <<'END'
1,000,000 training steps, seed 2, 1 rider, goal 100%

 slots     memory  colliding   worst  upright    best  kept
98,304  384.0 KiB         0%  58.5 s   58.5 s  58.5 s  100%  collision-free
65,536  256.0 KiB        20%  59.3 s   59.3 s  59.3 s  101%  meets
32,768  128.0 KiB        44%  59.0 s   59.0 s  59.0 s  100%  meets
30,720  120.0 KiB        45%  56.9 s   56.9 s  56.9 s   97%  misses
16,384   64.0 KiB        68%  56.4 s   56.4 s  56.4 s   96%  misses

Enough: 32,768 slots (128.0 KiB)
A size that isn't shown may miss the goal, even if it's larger.
END

# The most riders, and the lowest goal.
"$PROGRAM" enough --slots 2 --steps 5000 --riders 100 --goal 1 > most_riders
diff - most_riders <<'END'
5,000 training steps, seed 1, 100 riders, goal 1%

 slots     memory  colliding  worst  upright    best  kept
98,304  384.0 KiB         0%  4.1 s    6.9 s  16.3 s  100%  collision-free
     2        8 B       100%  1.7 s    1.9 s   2.1 s   27%  meets
     1        4 B       100%  1.2 s    1.3 s   1.5 s   19%  meets

Enough: 1 slot (4 B)
A size that isn't shown may miss the goal, even if it's larger.
Even the collision-free riders average under 30 s, so try more --steps.
END

# The number of cores changes which sizes are trained ahead, and nothing that's printed.
figures() { STET_CORES=$1 "$PROGRAM" enough --steps 20000 --goal 30 --riders "$2" --csv; }
figures 1 3 > three
for cores in 2 4 16; do
  figures "$cores" 3 | cmp - three
done

# Prints a file's lines for seed 1, in the first two tables.
first_rider() { grep -E '^(free,98304|hashed,65536),1,' "$1"; }
first_rider three > expected
for riders in 1 20; do
  figures 4 "$riders" > other
  first_rider other | cmp - expected
done

# At each size that both tried, a rider has the sweep's figures.
for seed in 1 2 3; do
  "$PROGRAM" sweep --steps 20000 --seed "$seed" | tr -d ,% > swept
  awk -v seed="$seed" '
    FILENAME == "swept" { colliding[$1] = $5; finished[$1] = $6; upright[$1] = $7; next }
    $1 == "hashed" && $3 == seed && $2 in upright {
      compared++
      if (colliding[$2] != int(100 * $5 / $4) || finished[$2] != $6) wrong++
      if (upright[$2] != sprintf("%.1f", $7 / 2000)) wrong++
    }
    END { exit wrong > 0 || compared < 3 }
  ' swept FS=, three
done

# The most riders, in the collision-free table and all 21 halvings of the largest.
"$PROGRAM" enough --slots 1048576 --steps 1000 --riders 100 --goal 1 --csv > largest
[ "$(wc -l < largest)" -eq 2201 ]
