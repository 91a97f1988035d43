#!/bin/sh
# Tuning mustn't change any answer. A single wrong weight sends training another way, so these long
# runs show a slip that only happens once in millions of steps. The tables in answers.txt were
# printed by the program as it was before it was tuned.
set -eu

{
  "$PROGRAM" sweep --slots 1048576 --steps 2000000
  "$PROGRAM" sweep --slots 99999 --steps 300001 --seed 18446744073709551615
} | grep -v '^$' | diff - "$(dirname "$0")/answers.txt"
