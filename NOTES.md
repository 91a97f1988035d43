# Notes

## Open questions
- The spec wants a table "small enough for the processor's cache", and caches differ. The table
  starts at 65,536 slots (256 KiB), and `--slots` is refused above 1,048,576 (4 MiB).

## Rules that always hold
1. The same state and action always select the same slots.
2. Every slot that's selected is inside the table, whatever its size.
3. An update changes only the weights of recently active tiles.
4. An update agrees with the slow, obvious calculation, even when several tiles share a slot.
5. The same seed and settings reproduce the same ride.
6. Training manages millions of steps in seconds, and allocates nothing for a step.
