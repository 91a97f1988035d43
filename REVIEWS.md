# Reviews

## 2027-01-07, of 989679f
No bug was found.

### For the owner to decide
README.md or NOTES.md already allows each of these.
1. **Should `enough` say that a larger size may still miss?** With no options it prints "Enough:
   3,328 slots". But `enough --slots N`, with the same riders and goal, says "Not enough" for 3,350,
   3,500, 3,650 and 4,000 slots, which keep 89%, 85%, 88% and 89%. README.md warns of sizes that
   weren't tried, and the output doesn't, so a student may take the verdict for a threshold.
2. **Should `p` do anything during training?** Start with `--steps 20000000`, and press `p` at once.
   Nothing on the screen shows it, and the replay later appears paused at 0.1 s. NOTES.md has this as
   a rule, though the ticket for Right and Left says that a new rider's replay plays unpaused.

### What was tried
- **The dial, in a terminal:** 160 random bursts of keys from four sets of options, with the results
  compared with `sweep`. Also both ends of each arrow, 0 and 2^56 steps, and the replay's speed. With
  a key held down, training and the replay went on, and `q` was answered within 0.2 s.
- **Resizing and stopping:** some 1,300 sizes from 0 by 0 to 1,000 by 300, and 360 quick double
  resizes during training, replay and pause. Ctrl-C, SIGTERM, SIGHUP and a closed terminal during
  training.
- **`enough`:** 150 random settings, with the table on one to three cores and the CSV on four,
  compared with a separate search and with `sweep`. Also 100 riders, goals of 1 and 100, 0 steps, and
  seeds that wrap to 0.
- **`sweep`:** every size up to 40, where learning may diverge, and 2^28 steps at 14 sizes from 8,192
  slots down. Nothing panicked or slowed down badly.
- **Options:** values just outside their limits, options for the wrong command, no terminal and a full
  output device.

At 80 columns, a 20-digit seed loses its end to an ellipsis from 10^12 steps on. That's most of a day's
training, so it isn't counted.

## 2027-01-07, a second review, of de6a619
No bug was found. The two questions above are still open.

### For the owner to decide
README.md or NOTES.md already allows each of these.
1. **Should a slip of one key lose a long training?** Start with `--steps 400000000`, wait 10 s, and
   press Down and then Up. The panel went from 132,000,000 steps back to 1,000,000, with no warning.
   NOTES.md has this as a rule, but Right now puts trainings of minutes within a few presses.
2. **Should `enough` warn when the collision-free riders have barely learned?** `enough --steps 100`
   prints "Enough: 2,048 slots", `--steps 1000` prints "Enough: 57,344 slots", and `--steps 10000`
   says that 65,536 are "Not enough". The collision-free riders last only 1.8, 3.2 and 12.0 s there.
   The table shows those times, but the verdict reads the same as one about good riders.

### What was tried
- **Long training against the textbook learner:** 136 riders of up to 8,000,000 steps, in tables from 1
  to 1,048,575 slots and the collision-free one. The built program's CSV matched src/plain.tests,
  run as a program of its own, in every figure.
- **The same ride elsewhere:** `sweep` and `enough` printed the same under valgrind's emulated
  processor, and after being stopped and continued.
- **Seeds and the hash:** 100 seeds at 13 tables. No default rider lasted under 57 s, neighbouring seeds
  weren't correlated, and collisions were within four points of what chance gives. Over 20 sets of
  seeds, `enough` said 3,072 to 4,608 slots.
- **The replay:** all 55,247 frames of 180 median rides, with all three endings, were checked by a
  script for a missing rider, graph or remark.
- **The terminal:** Ctrl-Z, `bg`, `fg` and a resize while suspended. Also pasted text, stray bytes,
  arrows in their other encoding or split in two, a slow or stalled terminal, other values of TERM,
  and closed or piped input and output. Ctrl-C, SIGTERM and SIGHUP end `sweep` and `enough` at once.
- **Speed and memory:** the dial trained 10 to 15 million steps a second at each of 38 sizes, and took
  7 MB after some 380 riders. README.md's times and memory for `sweep` and `enough` held.
- **Options:** numbers with signs, commas or leading zeros, repeated options and two commands.

Two things were seen and aren't counted. A rider that topples near the stage's edge can land with its
head outside the picture. And after a paste's opening mark with no closing one, which a working
terminal doesn't send, the dial ignores even `q` and Ctrl-C.

## Since those reviews
The owner has answered all four questions. `enough` now warns that a size that isn't shown may miss the
goal, and asks for more steps if its collision-free riders average under 30 s. The other two stay as
NOTES.md has them: `p` during training pauses the coming replay, and leaving a rider before it
finishes discards its training. The cut seed and the head outside the picture have been fixed.
