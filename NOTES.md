# Notes

## Open questions
None.

## Rules that always hold
1. The same state and action always select the same slots.
2. Every slot that's selected is inside the table, whatever its size.
3. An update changes only the weights of recently active tiles: those of this ride's last eight
   steps. Nothing else changes a rider's weights.
4. An update agrees with the slow, obvious calculation, even when several tiles share a slot.
5. The same seed and settings reproduce the same ride.
6. Training manages millions of steps in seconds, and allocates nothing for a step.
7. An action's value is the sum of the weights in its slots, and pairs share a weight exactly when
   they share a slot.
8. The table may have any layout, so long as every weight is what a plain array would hold.
9. The dial asks for more room exactly when the terminal is narrower than 80 columns or shorter than
   24 rows.
10. Resizing never changes a rider's results, the chosen size, or whether the replay is paused.
11. Two tables that differ in any weight never compare as equal.
12. In the collision-free table no two pairs ever share a weight, and every rule about slots and
    updates holds there too.
13. The size called enough meets the goal, and so does every larger size shown.
14. Each hashed rider of `enough` gets exactly the results that `sweep` gives for its size, steps and
    seed, whatever the number of riders or cores.
15. The dial's training steps are always `--steps` doubled zero or more times, and never more than
    `--steps` accepts.
16. Right and Left never change the chosen size or the seed.
17. `enough` asks for more steps exactly when its collision-free riders average under 30 s, except
    with `--csv`.
18. At 80x24 or larger, the rider's head and wheel are wholly in the picture, unless it has ridden off
    the stage.
19. At 80x24 or larger, the top line shows the training steps and the seed whole.

## Other rules
- The table starts at 65,536 slots (256 KiB), and `--slots` is refused above 1,048,576 (4 MiB).
- The program's own memory needn't shrink with the dial. README.md has to say that the memory shown
  is the table's, and not the working form's.
- A size needn't be a power of two. The dial and the sweep start at `--slots`, and halve it,
  rounding down, until they reach 1.
- Each size and number of steps trains a new rider from nothing, with the same seed, and faces the
  same 100 test rides. So after Right or Left, the result is what `--steps` gives for that number.
- Going back to a size and number of steps that have finished training shows the earlier result at
  once, by any of the four arrows. Leaving a rider before it finishes discards that training.
- The list of sizes shows only the results for the number of steps in the top line.
- An arrow that changes the rider ends the pause. Pressing `p` after that, while the rider trains,
  still pauses its replay at the start.
- While the dial trains, it draws and reads the keys after each million steps.
- The replay is the test ride of median length, at real speed, and it loops. The last of a fall is
  drawn for show, and isn't counted as time upright. A rider that rides off the stage drops out of sight.
- Where a rider's head or wheel would leave the picture at a side, the wheel is drawn rolled back until
  they fit. At 80x24 or larger, the rider's words never cover either of them.
- At 80x24 or larger, the steps and seed are at the right of the top line. The program's name is at
  its left if it fits whole with a space after it, and is otherwise left out.
- In a small terminal, "Enlarge to 80x24 for the full view" replaces the program's name, in training,
  replay and pause alike. The steps and seed stay at the right if they fit whole after a space, and
  are otherwise left out. Below 34 columns the hint is cut at its right, with no ellipsis. `sweep`
  never shows it.
- Percentages are rounded down, so 100% means all.
- In the bar of slots, each kind is within a column of its share, and a rarer kind never gets more
  room than a commoner one. So a kind that's rare enough gets none.
- `enough` uses all cores, and its memory doesn't grow by a table for every rider. If a table has
  fewer riders than there are cores, the next sizes are trained ahead. Those that the search doesn't
  reach are never shown or counted.
- `--riders`, `--goal` and `--csv` may come before or after `enough`, like the other options. Giving
  one to the dial or `sweep` is a bad option, even with its default value.
- `enough` prints nothing until its search is over, and exits with 0 for either verdict.
- The exit code is 2 for a bad option, 1 if the dial has no terminal, and 130 after Ctrl-C.
