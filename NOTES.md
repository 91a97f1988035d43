# Notes

## Open questions
None.

## Rules that always hold
1. The same state and action always select the same slots, all inside the table, whatever its size.
2. However a table is laid out, it acts as a plain array with a weight in each slot. An action's value
   is the sum of the weights in its slots, and pairs share a weight exactly when they share a slot,
   which in the collision-free table is never.
3. In any table, an update changes only the weights of the tiles of this ride's last eight steps, and
   agrees with the slow, obvious calculation, even when several tiles share a slot. Nothing else
   changes a rider's weights.
4. Two tables that differ in any weight never compare as equal.
5. The same seed and settings reproduce the same ride. So a size, a number of steps and a seed give
   the same results in the dial, `sweep` and `enough`, whatever the number of riders or cores.
6. Training manages millions of steps in seconds, and allocates nothing for a step.
7. The size called enough meets the goal, and so does every larger size shown.
8. `enough` asks for more steps exactly when its collision-free riders average under 30 s, except
   with `--csv`.
9. Right and Left change the training steps, and never the chosen size or the seed. The steps are
   always `--steps` doubled zero or more times, and never more than `--steps` accepts.
10. At 80x24 or larger, the top line shows the steps and the seed whole, at its right. The program's
    name is at its left if it fits whole with a space after it. In any narrower or shorter terminal,
    and only there, the line starts with "Enlarge to 80x24 for the full view", cut at its right with
    no ellipsis if need be. The steps and the seed are then at the right if they fit whole after a space.
11. Resizing never changes a rider's results, the chosen size, or whether the replay is paused.
12. At 80x24 or larger, the rider's head and wheel are wholly in the picture, and its words never
    cover them, unless it has ridden off the stage.

## Other rules

**Options and exit codes**
- A size needn't be a power of two. The dial and the sweep start at `--slots`, and halve it,
  rounding down, until they reach 1.
- Options may come before or after the command. Giving `--riders`, `--goal` or `--csv` to the dial or
  `sweep` is a bad option, even with its default value.
- The exit code is 2 for a bad option, 1 if the dial has no terminal, and 130 after Ctrl-C.

**Results**
- Riders with the same seed face the same 100 test rides, whatever their size and steps.
- Percentages are rounded down, so 100% means all.

**The dial**
- While it trains, it draws and reads the keys after each million steps.
- An arrow that changes the rider ends the pause. Pressing `p` while a rider trains pauses its replay
  at the start.
- The replay is the test ride of median length, at real speed, and it loops. The last of a fall is
  drawn for show, and isn't counted as time upright. A rider that rides off the stage drops out of sight.
- Where a rider's head or wheel would leave the picture at a side, the wheel is drawn rolled back until
  they fit.
- In the bar of slots, each kind is within a column of its share, and a rarer kind never gets more
  room than a commoner one. So a kind that's rare enough gets none.

**`enough`**
- It uses all cores, and its memory doesn't grow by a table for every rider. If a table has fewer
  riders than there are cores, the next sizes are trained ahead. Those that the search doesn't reach
  are never shown or counted.
- It prints nothing until its search is over, and exits with 0 for either verdict.
