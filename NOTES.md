# Notes

## Open questions
- **Does "whole or not at all" cover a packet's copies?** We take it that it does: if one destination's queue has no room, the packet is dropped for all of them. Many real switches drop only that copy, so they lose less multicast than this one.
- **Which packets does a lossless port protect?** We take it to be those that arrive on it, since only their sender can be paused. A packet from a lossy port can be dropped on its way to a lossless one, and counts as the lossy port's drop.

## Rules that must always hold
1. A packet is admitted whole or not at all, according to the limit at that moment.
2. A lossless port never drops while its sender obeys pauses within the stated delay.
3. Free and occupied cells always add up to the pool, and no cell is in two places.
4. A packet for several ports is stored once, and stays until its last copy has left.
5. No sender stays paused for good: every packet ends up either delivered or counted as dropped.
6. The same switch, traffic and settings always give the same report.
