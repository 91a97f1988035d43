# Reviews

## 2027-01-07, of 989679f
No bug was found.

### For the owner to decide
README.md or NOTES.md already allows each of these.
1. **Should `enough` say that a larger size may still miss?** With no options it prints "Enough:
   3,328 slots". But `enough --slots N`, with the same riders and goal, says "Not enough" for 3,350,
   3,500, 3,650 and 4,000 slots, which keep 89%, 85%, 88% and 89%. README.md warns of sizes that
   weren't tried, and the output doesn't, so a student may take the verdict for a threshold.
2. **Should `p` do anything during training?** Start with `--steps 20000000`, and press `p` at once.
   Nothing on the screen shows it, and the replay later appears paused at 0.1 s. NOTES.md has this as
   a rule, though the ticket for Right and Left says that a new rider's replay plays unpaused.

### What was tried
- **The dial, in a terminal:** 160 random bursts of keys from four sets of options, with the results
  compared with `sweep`. Also both ends of each arrow, 0 and 2^56 steps, and the replay's speed. With
  a key held down, training and the replay went on, and `q` was answered within 0.2 s.
- **Resizing and stopping:** some 1,300 sizes from 0 by 0 to 1,000 by 300, and 360 quick double
  resizes during training, replay and pause. Ctrl-C, SIGTERM, SIGHUP and a closed terminal during
  training.
- **`enough`:** 150 random settings, with the table on one to three cores and the CSV on four,
  compared with a separate search and with `sweep`. Also 100 riders, goals of 1 and 100, 0 steps, and
  seeds that wrap to 0.
- **`sweep`:** every size up to 40, where learning may diverge, and 2^28 steps at 14 sizes from 8,192
  slots down. Nothing panicked or slowed down badly.
- **Options:** values just outside their limits, options for the wrong command, no terminal and a full
  output device.

At 80 columns, a 20-digit seed loses its end to an ellipsis from 10^12 steps on. That's most of a day's
training, so it isn't counted.
