# The Drunken Unicyclist
How little memory can a learner get away with? This command teaches a simulated unicyclist to
balance, with all that it knows hashed into one table of weights. Then you turn a dial to shrink the
table, and watch what the collisions do to its riding.

    stet build
    tmp/main                                   # the dial, best at 80 by 24 or more
    tmp/main sweep                             # every size at once, as plain text
    tmp/main --slots 3000 --steps 500000 --seed 7

Down halves the table and trains a new rider, and Up goes back. `p` pauses the replay, `r` restarts
it, and `q` quits. The rider is drawn in Braille dots, so the terminal's font needs those. If the
terminal has fewer than 80 columns or 24 rows, the top line asks you to enlarge it.

Here are some rows of `sweep`. Nearly every tile can share its slot before the rider minds much:

     slots     memory  pairs/slot  colliding  finished  upright
    65,536  256.0 KiB         0.3        23%       95%   58.2 s  ███████████████████▌
     8,192   32.0 KiB         2.4        90%       97%   59.5 s  ███████████████████▉
     4,096   16.0 KiB         5.3        99%       75%   54.1 s  ██████████████████▏
     1,024    4.0 KiB        20.0       100%        2%   18.9 s  ██████▍
       256    1.0 KiB        69.9       100%        0%    4.1 s  █▍

*Memory* is the table's weights at four bytes a slot, which is all that a trained rider needs. For
speed, the program keeps each rider in a working form of up to about 1 MB, whatever its size.

A *pair* is a tile and an action that the rider tried in training, and it's *colliding* if it shares
its slot. *Upright* is the mean length of 100 test rides, which finish at 60 s. An untrained rider
lasts 1.3 s.

## How it works
| File in src/ | What it does |
|-|-|
| unicycle.stet, luck.stet | Twenty times a second, the rider pedals forward, pedals backward or coasts. It sways and hiccups at random, and falls by leaning too far or by leaving the stage. |
| tiles.stet | Eight offset grids cover lean, rate of lean, speed and position. Each active tile is hashed with the action to a slot. |
| directory.stet | Remembers each pair's slot, and stores only the slots that the rider has reached. |
| weights.stet, trail.stet | The table, and the update. It goes to the tiles of the last eight steps, and fades by a quarter for each step back. A step's shares are added up and written once, and reading a weight allows for those that are waiting. |
| policy.stet, outlook.stet, training.stet | Sarsa(λ), whose only feedback is a penalty for a fall. It takes 11 to 16 million steps a second on one 2 GHz core. |
| weight_terms.stet, journey.stet, proofs/ | Only for proofs: the slow calculation, a plain ride, and the lemmas |
| ride.stet, crowding.stet, experiment.stet | Measuring a rider |
| schedule.stet | Sharing a sweep's riders among the cores |
| dial.stet, view.stet, replay.stet, sketch.stet, report.stet | Showing it |

On four of those cores, `sweep --slots 1048576 --steps 10000000` takes about 5 s and 7.5 MB. Turning
the dial down through its 17 sizes takes about 3 s and 4 MB.

## What's proved
These hold for every size of table, every seed and any length of training, in each call that returns.
`stet prove --list-claims` prints the claims.

**Slots** (tiles.stet, directory.stet)
- Each tile and action make a pair of their own. The hash sends every pair to a slot inside the
  table, and no other slot is looked up or stored.
- Pairs share a weight exactly when they're hashed to the same slot. A pair keeps its place in
  memory until the table is restarted for a new rider.
- Once a state's measurements have been rounded to eighths of a tile, its tiles are those of a plain
  calculation for each grid.

**Weights** (weights.stet, in the terms of weight_terms.stet)
- An update changes only the weights in the slots of this ride's last eight steps.
- Each weight ends up exactly as the slow calculation says: its old value plus a faded share for
  every one of those tiles that's in its slot, stopping at the limits of a 32-bit number.
- However crowded a slot is, its weight never moves the opposite way from the update.
- Starting a ride, planning a step and taking it leave every weight as it was. In a new or restarted
  table, every weight is 0.
- An action's value is the sum of the weights in its eight slots, in training and in test rides.
- Two tables that differ in size or in any weight never compare as equal.

**The rider** (training.stet, journey.stet, ride.stet)
- A new or restarted rider has every weight at 0 and no steps done. Training never restarts its table.
- Training takes as many steps as it's asked to, up to `--steps`, and each has exactly one update.
- That update goes to the steps just taken: the tiles of the states that the physics led through,
  with the actions taken there. No step of an earlier ride earns anything.
- Its error is Sarsa's, on the current weights: the penalty for a fall, or else the discounted value
  of the action chosen next, less the value of the action just taken. The update never goes the
  opposite way from that error.
- Each step of a test ride picks an action that has the highest value, and the rider moves by it.

The proofs stop at the hash, the physics and the rounding of measurements. The claims call the same
code for those as the program does, so they wouldn't notice a slip there. They say nothing of the
random draws, of how large an update an error leads to, or of speed.

## What the compiler checks
- Training allocates nothing once the rider has been set up.
- Choosing slots, training and test rides read no clock, no outside randomness and nothing else but
  their arguments. So the same state and action select the same slots, and the same seed and
  settings give the same ride, if the training is divided up in the same way.

## What's only tested
- That it makes no difference how training is divided up. So the dial, which trains in slices, and
  the sweep, which uses all cores, get the same results, and a rider that reuses another's memory
  ends up as a new one would.
- The rounding of measurements, the random draws, the choice between exploring and the best action,
  the learning rate, the scores and the crowding. Every weight, score and count is compared with the
  plain version in src/plain.tests, and test/answers.sh compares long sweeps with what the program
  printed before it was tuned.
- That the hash spreads tiles evenly, that the rider learns, and that training is fast.
- That the dial and the sweep restart the rider for each size.
- That the dial asks for more room just when the terminal is too small, and that resizing leaves the
  results, the chosen size and the pause alone.
- The physics, the drawing, the keys and the options.

## What's checked at run time
It isn't proved that the program never panics. It checks as it runs that an update's size fits in 32
bits and that the directory has room for another slot, and both are tested at their limits. Some
indexes and sums are checked too, which `stet check -v` lists.
