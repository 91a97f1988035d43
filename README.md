# The Drunken Unicyclist
This is a terminal demonstration for students who wonder how little memory a learner can get away with.
It teaches a simulated unicyclist to balance by trial and error, with all that the rider knows kept in
one table of numbers. Then it shrinks the table, trains a new rider, and shows how much worse it rides.

## How the rider remembers
Twenty times a second, the rider takes one of three *actions*: it pedals forward, pedals backward or
coasts. Its *state* is four measurements, which are its lean, its rate of lean, its speed and its
position on the stage.

Eight grids cover those measurements, each slightly offset from the others. A box of a grid is a *tile*,
so a state always lies in eight tiles. A tile and an action together make a *pair*, and there are 98,304
possible pairs.

The table is a row of *slots*, and each slot holds one number, called a *weight*. A hash sends every pair
to a slot. The rider values an action by adding up the weights in its eight pairs' slots, and it learns
by making an *update* to recently used weights after each step.

When several pairs are sent to the same slot, that is a *collision*. They have to share a weight, so
what the rider learns about one spills over to the others. The program simply tolerates this, and the
smaller the table is, the more it happens.

## Watch the rider
Build the program and start it in a terminal:

    stet build
    tmp/main

This opens the *dial*. It trains a rider, and then shows how long it stays upright, how crowded its slots
are, and a replay of one ride. The rider is drawn in Braille dots, so the terminal's font needs those. If
the terminal has fewer than 80 columns or 24 rows, the top line asks you to enlarge it.

| Key | What it does |
|-|-|
| Down, Up | Down halves the table and trains a new rider, and Up goes back. |
| Right, Left | Right doubles the training steps, as far as `--steps` accepts, and Left takes back one doubling. |
| `p`, `r` | `p` pauses or resumes the replay, and `r` restarts it. |
| `q` | This quits. |

Right shows whether more practice makes up for a small table. Four times the training takes 2,048 slots
from 38.1 s upright to 52.4 s, but doesn't help 1,024. The number of steps stays when you change the size,
and the list of sizes shows only the results for that number.

Each size and number of steps trains a new rider from nothing, because the learning rate falls over the
whole of its training. Going back to a rider that has finished shows its result at once. But leaving a
rider before it finishes, by any arrow, discards its training, so it starts again if you come back.

The dial and the two commands below all take these options, as in `tmp/main --slots 3000 --steps 500000 --seed 7`:
- `--slots N` is the size of the first table, from 1 to 1,048,576, and is 65,536 by default.
- `--steps N` is how many steps each rider trains for, and is 2,000,000 by default.
- `--seed N` fixes the random numbers, and is 1 by default.

## See every size at once
`tmp/main sweep` trains a rider at each of the dial's sizes. It needs no terminal, and prints this:

    2,000,000 training steps, seed 1

     slots     memory  pairs/slot  colliding  finished  upright
    65,536  256.0 KiB         0.3        23%       95%   58.2 s  ███████████████████▌
    32,768  128.0 KiB         0.6        43%       99%   59.9 s  ████████████████████
    16,384   64.0 KiB         1.3        70%       97%   59.3 s  ███████████████████▉
     8,192   32.0 KiB         2.4        90%       97%   59.5 s  ███████████████████▉
     4,096   16.0 KiB         5.3        99%       75%   54.1 s  ██████████████████▏
     2,048    8.0 KiB        10.2       100%       33%   38.1 s  ████████████▊
     1,024    4.0 KiB        20.0       100%        2%   18.9 s  ██████▍
       512    2.0 KiB        36.3       100%        0%    7.4 s  ██▌
       256    1.0 KiB        69.9       100%        0%    4.1 s  █▍
       128      512 B       134.8       100%        0%    2.5 s  ▉
        64      256 B       270.7       100%        0%    2.5 s  ▉
        32      128 B       538.0       100%        0%    1.7 s  ▋
        16       64 B      1084.7       100%        0%    1.6 s  ▋
         8       32 B      2257.3       100%        0%    1.6 s  ▋
         4       16 B      4445.5       100%        0%    1.9 s  ▊
         2        8 B      6530.5       100%        0%    1.7 s  ▋
         1        4 B      2801.0       100%        0%    1.3 s  ▌

    A pair is a tile and an action that the rider tried. It collides if it shares
    its slot. Upright is the mean of 100 test rides, which finish at 60 s.

Nearly every pair can collide before the rider minds much. For comparison, an untrained rider lasts 1.3 s.

*Pairs/slot* and *colliding* count only the pairs that the rider tried in training. *Finished* is the
share of its test rides that lasted the full minute, and the bar shows the time *upright*. *Memory* is the
table's weights at four bytes a slot, which is all that a trained rider needs. For speed, the program
itself keeps each rider in a working form of up to about 1 MB, whatever the table's size.

## Find how little is enough
One rider is a noisy measure, and even a large hashed table has collisions. So `enough` trains several
riders in each table, and compares them with riders in a *collision-free* table, which has a slot for
each of the 98,304 possible pairs. It needs no terminal either. `tmp/main enough` prints this:

    2,000,000 training steps, seed 1, 5 riders, goal 90%

     slots     memory  colliding   worst  upright    best  kept
    98,304  384.0 KiB         0%  59.3 s   59.7 s  60.0 s  100%  collision-free
    65,536  256.0 KiB        24%  58.2 s   59.2 s  59.7 s   99%  meets
    32,768  128.0 KiB        44%  58.8 s   59.4 s  59.9 s   99%  meets
    16,384   64.0 KiB        70%  57.9 s   59.2 s  59.9 s   99%  meets
     8,192   32.0 KiB        91%  57.9 s   58.9 s  59.9 s   98%  meets
     4,096   16.0 KiB        99%  54.1 s   55.6 s  56.4 s   92%  meets
     3,840   15.0 KiB        99%  51.8 s   54.4 s  56.1 s   91%  meets
     3,584   14.0 KiB        99%  53.6 s   55.8 s  57.4 s   93%  meets
     3,328   13.0 KiB        99%  55.6 s   56.5 s  57.3 s   94%  meets
     3,072   12.0 KiB        99%  48.0 s   52.4 s  54.4 s   87%  misses
     2,048    8.0 KiB        99%  35.8 s   39.6 s  50.5 s   66%  misses

    Enough: 3,328 slots (13.0 KiB)
    A size that isn't shown may miss the goal, even if it's larger.

| Column | What it shows |
|-|-|
| slots, memory | The table's size, as in `sweep` |
| colliding | The riders' colliding pairs, out of all the pairs that they tried, or "-" if they tried none |
| worst, best | The lowest and the highest of the single riders' mean times upright |
| upright | The mean over all the riders |
| kept | The riders' total steps upright, as a percentage of the collision-free riders', rounded down. It can exceed 100. |

A size *meets* the goal if it kept at least that much. The search halves `--slots` until a size
misses or 1 has met. Then it goes down from the last size that met toward the one that missed, by
eighths of the gap, and stops at the first miss. The answer is the smallest size that met. If `--slots`
itself misses, the verdict is "Not enough". Results don't fall steadily with size, so a size that
wasn't tried may do better or worse than its neighbours. That's why a warning follows every "Enough":
rounding 3,328 up to 3,500 or 4,000 keeps only 85% or 89%.

Neither verdict means much if no rider has learned to ride. So if the collision-free riders' mean time
upright is under 30 s, before it's rounded, the output ends with this line:

    Even the collision-free riders average under 30 s, so try more --steps.

`enough` has three options of its own:
- `--riders N` is the riders per table, from 1 to 100, and 5 by default. Their seeds count up from
  `--seed`, with 0 after the largest, and each faces its own seed's 100 test rides.
- `--goal P` is a whole percentage from 1 to 100, and 90 by default.
- `--csv` prints just a header and a line for each rider, for plotting. The *table* is `free` or
  `hashed`, and the last two figures are totals over the rider's test rides, at 20 steps a second.

      table,slots,seed,pairs,colliding_pairs,finished_rides,steps_upright

## How it works
| File in src/ | What it does |
|-|-|
| main.stet | It reads the options and runs the command. |
| unicycle.stet, luck.stet | They are the physics. The rider sways and hiccups at random, and falls by leaning too far or by leaving the stage. |
| tiles.stet | It finds a state's tiles, and hashes each pair to a slot, except in the collision-free table. |
| directory.stet | It remembers each pair's slot, so that only the slots that the rider has reached are stored. |
| weights.stet, trail.stet | They hold the table and make the update. An update goes to the tiles of the last eight steps, and fades by a quarter for each step back. A step's shares are added up and written once, and reading a weight allows for those that are waiting. |
| policy.stet, outlook.stet, training.stet | They train the rider by Sarsa(λ), a temporal-difference method. Its only feedback is a penalty for a fall. It takes 11 to 16 million steps a second on one 2 GHz core. |
| weight_terms.stet, journey.stet, proofs/ | They hold the slow calculation, a plain ride and the lemmas, which only proofs use. |
| ride.stet, crowding.stet, outcome.stet | They measure a trained rider. |
| halving.stet, experiment.stet | They list the sizes, and sweep through them. |
| trial.stet, search.stet | They measure a table with several riders, and find the size that's enough. |
| schedule.stet | It shares riders among the cores. |
| dial.stet, view.stet, replay.stet, sketch.stet | They hold the dial's state, and draw its screen. |
| report.stet | It puts results into words and tables. |

A module's tests are in the .tests file of the same name, and plain.tests, solo.tests, made_up.tests and
braille.tests hold what several of them share. The scripts in test/ run the built program.
`stet test --scripts` runs all the tests, and `stet prove` checks the proofs.

On four of those cores, `sweep --slots 1048576 --steps 10000000` takes about 5 s and 7.5 MB. Turning
the dial down through its 17 sizes takes about 3 s and 4 MB. `enough` takes about 3 s and 20 MB,
and with 100 riders about a minute and the same memory.

## What's proved
These hold for every size of hashed table and for the collision-free one, for every seed and any
length of training, unless the program panics or hangs. `stet prove --list-claims` prints the claims.

**Slots** (tiles.stet, directory.stet)
- Each tile and action make a pair of their own. Every pair is sent to a slot inside the
  table, and no other slot is looked up or stored.
- Pairs share a weight exactly when they're sent to the same slot. A pair keeps its place in
  memory until the table is restarted for a new rider.
- In the collision-free table, no two pairs share a slot or a weight.
- Once a state's measurements have been rounded to eighths of a tile, its tiles are those of a plain
  calculation for each grid.

**Weights** (weights.stet, in the terms of weight_terms.stet)
- An update changes only the weights in the slots of this ride's last eight steps.
- Each weight ends up exactly as the slow calculation says: its old value plus a faded share for
  every one of those tiles that's in its slot, stopping at the limits of a 32-bit number.
- However crowded a slot is, its weight never moves the opposite way from the update.
- Starting a ride, planning a step and taking it leave every weight as it was. In a new or restarted
  table, every weight is 0.
- An action's value is the sum of the weights in its eight slots, in training and in test rides.
- Two tables that differ in size or in any weight never compare as equal.

**The rider** (training.stet, journey.stet, ride.stet)
- A new or restarted rider has every weight at 0 and no steps done. Training never restarts its table.
- Training takes as many steps as it's asked to, up to the rider's total. Each has exactly one update.
- That update goes to the steps just taken: the tiles of the states that the physics led through,
  with the actions taken there. No step of an earlier ride earns anything.
- Its error is Sarsa's, on the current weights: the penalty for a fall, or else the discounted value
  of the action chosen next, less the value of the action just taken. The update never goes the
  opposite way from that error.
- Each step of a test ride picks an action that has the highest value, and the rider moves by it.

**The search** (search.stet), given the steps upright that were recorded for each rider
- *Kept* is the exact percentage rounded down, and a size meets the goal just when that reaches it.
- The size called enough was tried. It meets the goal, and so does every larger size in the results.
- No smaller size in the results meets the goal. If no size is called enough, none of them met it.

This says nothing of sizes that weren't tried. By default 3,328 slots are enough, yet 3,500 would miss.

**The dial's training steps** (dial.stet)
- They're always the number that the dial started with, doubled zero or more times, and at most 2^56.
- Doubling gives exactly twice the steps. At 0, or if that would be over 2^56, it changes nothing.
- Taking a doubling back gives exactly half. At the starting number, it changes nothing.
- Neither changes the chosen size or the seed.

That Right is the key that doubles, and Left the one that takes it back, is only tested.

The proofs stop at the hash, the physics and the rounding of measurements. The claims call the same
code for those as the program does, so they wouldn't notice a slip there. They say nothing of the
random draws, of speed, or of how large an update is. So a rider that never learned would meet them.

## What the compiler checks
- Training allocates nothing once the rider has been set up.
- Choosing slots, training and test rides read no clock, no outside randomness and nothing else but
  their arguments. So the same state and action select the same slots, and the same seed and
  settings give the same ride, if the rider starts in fresh memory and its training is divided up in
  the same way. The dial, `sweep` and `enough` reuse memory and divide training in their own ways, and
  it's only tested that this changes no ride.

## What's only tested
Tests try examples and generated inputs, so they could miss a case that a proof would cover.

**The rider**
- Every weight, score and count of collisions is compared with the plain version in src/plain.tests.
  That covers the rounding of measurements, the random draws, the choice between exploring and the best
  action, and the learning rate. test/answers.sh also compares long sweeps with what the program printed
  before it was tuned.
- The physics behaves as it should, the hash spreads pairs evenly, the rider learns, and training is fast.

**The same results everywhere**
- It makes no difference how training is divided up, or whether a rider reuses another's memory.
- So the dial, `sweep` and `enough` get the same results for a hashed rider, in any order of sizes, and
  with any number of riders or cores.

**The commands**
- Bad options are refused, `--steps` stops at 2^56, and results are put into the right rows and CSV.
- `enough` gives each table the right riders and seeds, and compares it with the collision-free table.
- It tries the same sizes as a plain search in src/search.tests, and training ahead changes nothing.
- It prints the right verdict, warns only after "Enough", and asks for more steps just when its
  collision-free riders average under 30 s.

**The dial**
- Each key does what's described above. The steps start at `--steps`, and stay when the size changes.
- Each size and number of steps gets a new rider, which finishes its training before it's scored. The
  dial shows the right rider's result, at once if that rider has finished before.
- It asks for more room just when the terminal is too small, and resizing leaves the results, the chosen
  size and the pause alone.
- The drawing is only tested too. At 80 by 24 or more, the top line shows the steps and the seed whole,
  and the rider's head and wheel show whole unless it has ridden off the stage.

## What's checked at run time
It isn't proved that the program never panics. It checks as it runs that an update's size fits in 32
bits and that the directory has room for another slot, and both are tested at their limits. Some
indexes and sums are checked too, which `stet check -v` lists.
