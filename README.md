# The Drunken Unicyclist
How little memory can a learner get away with? This command teaches a simulated unicyclist to
balance, with all that it knows hashed into one table of weights. Then you turn a dial to shrink the
table, and watch what the collisions do to its riding.

    stet build
    tmp/main                                   # the dial, best at 80 by 24 or more
    tmp/main sweep                             # every size at once, as plain text
    tmp/main --slots 3000 --steps 500000 --seed 7

Down halves the table and trains a new rider, and Up goes back. `p` pauses the replay, `r` restarts
it, and `q` quits. The rider is drawn in Braille dots, so the terminal's font needs those.

Here are some rows of `sweep`. Nearly every tile can share its slot before the rider minds much:

     slots     memory  pairs/slot  colliding  finished  upright
    65,536  256.0 KiB         0.3        23%       95%   58.2 s  ███████████████████▌
     8,192   32.0 KiB         2.4        90%       97%   59.5 s  ███████████████████▉
     4,096   16.0 KiB         5.3        99%       75%   54.1 s  ██████████████████▏
     1,024    4.0 KiB        20.0       100%        2%   18.9 s  ██████▍
       256    1.0 KiB        69.9       100%        0%    4.1 s  █▍

A *pair* is a tile and an action that the rider tried in training, and it's *colliding* if it shares
its slot. *Upright* is the mean length of 100 test rides, which finish at 60 s. An untrained rider
lasts 1.3 s.

## How it works
| File in src/ | What it does |
|-|-|
| unicycle.stet | Twenty times a second, the rider pedals forward, pedals backward or coasts. It sways and hiccups at random, and falls by leaning too far or by leaving the stage. |
| tiles.stet | Eight offset grids cover lean, rate of lean, speed and position. Each active tile is hashed with the action to a slot. |
| weights.stet, trail.stet | The table, and the update. It goes to the tiles of the last eight steps, and fades by a quarter for each step back. |
| policy.stet, training.stet | Sarsa(λ), whose only feedback is a penalty for a fall. It takes about 7 million steps a second on one core. |
| ride.stet, crowding.stet, experiment.stet | Measuring a rider |
| dial.stet, view.stet, replay.stet, sketch.stet, report.stet | Showing it |

## What's proved
- Every slot that's read or updated is inside the table, at any size.
- An update changes only the slots in the trail of recent steps. Each ends up exactly as the slow
  calculation says: its old weight plus a share for every tile in it, stopping at the limits of a
  32-bit number. Adding a step to the trail keeps the latest eight, in order.
- Training allocates nothing once the rider has been set up.

The compiler also checks that choosing slots, training and test rides read no clock, no outside
randomness and nothing else but their arguments. So the same state and action select the same slots,
and the same seed and settings give the same ride.

## What's only tested
- That the right tiles are active, and that the trainer gives each update the right trail and the
  right error. These are compared with plain versions, weight for weight.
- That the hash spreads tiles evenly, and that the rider learns, and learns quickly.
- That the dial, which trains in slices, and the sweep, which uses all cores, get the same results.
- The physics, the scores, the counts of crowding, the drawing and the keys.

That an update's size fits in 32 bits is checked at run time.
