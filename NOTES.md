# Notes

## Open questions
- **Does "whole or not at all" cover a packet's copies?** We take it that it does: if one destination's queue has no room, the packet is dropped for all of them. Many real switches drop only that copy, so they lose less multicast than this one.
- **Which packets does a lossless port protect?** We take it to be those that arrive on it, since only their sender can be paused. A packet from a lossy port can be dropped on its way to a lossless one, and counts as the lossy port's drop.
- **Should a trace whose last line has no ending be refused?** We accept it, since files that are written by hand often lack one. But a trace that was cut off, as when a pipe's writer dies, then gives a report with no warning.
- **Should `compare --pool 1M --pool 2M` try both?** An option that's repeated keeps only its last value, so this tries just 2M. Lists are written with commas.

## Rules that must always hold
1. A packet is admitted whole or not at all, according to the limit at that moment.
2. A lossless port never drops while its sender obeys pauses within the stated delay.
3. Free and occupied cells always add up to the pool, and no cell is in two places.
4. A packet for several ports is stored once, and stays until its last copy has left.
5. No sender stays paused for good: every packet ends up either delivered or counted as dropped.
6. The same switch, traffic and settings always give the same report.

## Other rules
- The switch stores and forwards. A packet is judged when its last bit arrives, and its cells are freed when its last copy's last bit leaves.
- At one instant, departures come before arrivals, and lower port numbers come first. So when servers answer in exact step, the higher ports lose more.
- A port has one output queue, first in and first out. Lossless packets aren't held to its limit, but count in its length. A packet counts in full in each queue that has a copy. Nothing pauses the switch's own output.
- A sender sends its packets in order of their times, with ties in the file's order, and no faster than its link. It never resends a dropped packet or slows down because of one.
- A packet may be bound for the port that it arrived on. Naming a destination twice is a mistake.
- A frame under 64 bytes is padded to 64, and the padding isn't waste. On the cable, each frame takes 20 bytes more, and its time is rounded up to a picosecond.
- A packet from a paused port still uses shared cells if it's under the limit. Freed cells refill the port's reserve first.
- A paused port is reconsidered whenever one of its own packets has left. It resumes if its reserve is whole, and either the largest frame would fit under its limit or it holds nothing. A resume takes as long to act as a pause.
- "Paused for" runs from the switch's pause request to its resume.
- A trace's file mustn't change during a run, since it may be read more than once. One that shrinks while it's replayed is an error.
- `replay` leaves out ports that had no traffic.
- Settings whose reserves exceed the pool aren't run. `compare` names them, and succeeds if any other ran.
- K, M and G are powers of 1,024 in sizes, and of 1,000 in speeds. Bytes of the pool that don't make a whole cell go unused.
- The ranges keep the arithmetic exact: port numbers and frames up to 65,535, speeds from 1M to 10000G, delays up to 1s, cells from 32 bytes to 64K, and pools up to 4G. Alpha's numerator and denominator go up to a million. A trace may start at any time and span 30 days, and a replay may last 100.
- In `incast`, each round is one request of 128 bytes from a random port to its servers, and an answer from each of half to one and a half times `--answer`. The answers are in the trace whether or not the request gets through.
