# Notes

## Open questions
None.

## Rules that must always hold
1. A packet is admitted whole or not at all, according to the limit at that moment.
2. A protected packet is never dropped while its sender obeys pauses within the stated delay, whatever else shares its link. A packet is *protected* if the port that it arrives on is lossless and lists its priority.
3. Free and occupied cells always add up to the pool, and no cell is in two places.
4. A packet for several ports is stored once, and stays until its last copy has left.
5. No sender stays paused for good: every packet ends up either delivered or counted as dropped.
6. The same switch, traffic and settings always give the same report.
7. A pause never holds back an unprotected packet: a sender's link is never idle while one is ready.
8. A report gives the reserves that its replay really used.
9. Stating a port's printed reserve, with the same settings, gives the same report.
10. Every row of `compare` is what that setting gives alone.
11. A decimal alpha and its fraction give the same report.

## Other rules
- The switch stores and forwards. A packet is judged when its last bit arrives, and its cells are freed when its last copy's last bit leaves.
- At one instant, departures come before arrivals, and lower port numbers come first. So when servers answer in exact step, the higher ports lose more.
- If one destination's queue has no room, a packet is dropped for all of its ports.
- A port protects only what arrives on it. An unprotected packet can be dropped on its way to a lossless port, and counts as a drop of the port that it arrived on.
- An unprotected packet follows the lossy rules, even on a lossless port. It never uses the reserve, causes a pause, or counts as held by its port, and its leaving neither refills the reserve nor resumes the port.
- A port's listed priorities share one reserve, whose size doesn't depend on the list, and pause and resume together.
- A port has one output queue, first in and first out, for all priorities. Protected packets aren't held to its limit, but count in its length. A packet counts in full in each queue that has a copy. Nothing pauses the switch's own output.
- A pause stops only protected packets. A link carries one frame at a time, and a frame that has begun is finished. Whenever the link is free, its sender begins the earliest packet that's ready and not stopped, with ties in the file's order. A pause or a resume that takes effect at that very instant counts.
- A sender never resends a dropped packet or slows down because of one.
- A packet may be bound for the port that it arrived on. Naming a destination twice is a mistake.
- A frame under 64 bytes is padded to 64, and the padding isn't waste. On the cable, each frame takes 20 bytes more, and its time is rounded up to a picosecond.
- A protected packet from a paused port still uses shared cells if it's under the limit. Freed cells refill the port's reserve first.
- A paused port is reconsidered whenever one of its own protected packets has left. It resumes if its reserve is whole, and either the largest frame would fit under its limit or it holds no protected packet. A resume takes as long to act as a pause.
- "Paused for" runs from the switch's pause request to its resume.
- A trace with no packets is a mistake even if it has comments, or no setting fits. `incast --packets 0` succeeds.
- A trace's last line needs no ending, so one that was cut off inside its last number gives a report with no warning.
- A trace's file mustn't change during a run, since it may be read more than once. If the opened file's size or modification time differs once the replays end, that's reported in place of any report, refusal or other mistake in the trace.
- `replay` leaves out ports that had no traffic, and priorities that had no packets. It has a table of priorities only if some packet's isn't 0. There, a packet for several ports counts once, its latency is that of its slowest copy, and the latency is 0 if no packet was delivered.
- On any trace, comparing settings together takes about as long as separate commands would, at worst.
- An option that's repeated keeps its last value, so `compare --pool 1M --pool 2M` tries just 2M. Lists are written with commas.
- A stated reserve is from 1 byte to 4G, like a pool, so `reserve=0` is a mistake. Each port on its line gets that much, rounded up to whole cells of each setting, and never raised to the size that's worked out.
- A sender whose reaction is longer than its delay loses whatever doesn't fit in its reserve, however small that is. A dropped packet causes no pause, even if it's larger than the whole reserve.
- Settings whose reserves exceed the pool aren't run. Nor is one reported in which a stated reserve would drop a protected packet whose sender obeys in time: the refusal names the first port to do so, and the reserve that's worked out for it. `compare` names both kinds, the second with its alphas, and succeeds if any other ran.
- The `reserve`, `peak reserve` and `reserved` columns use the largest of G, M and K that the size reaches and that needs at most two decimal places, with no trailing zeros. Otherwise they give bytes, with no commas.
- K, M and G are powers of 1,024 in sizes, and of 1,000 in speeds. Bytes of the pool that don't make a whole cell go unused.
- A decimal is read exactly, however many places it has. A size has to come to whole bytes, a speed to whole megabits and a delay to whole picoseconds.
- The ranges keep the arithmetic exact: port numbers and frames up to 65,535, speeds from 1M to 10000G, delays up to 1s, cells from 32 bytes to 64K, and pools up to 4G. Alpha's numerator and denominator are from 1 to a million, in lowest terms. A trace may start at any time and span 30 days, and a replay may last 100.
- `incast`'s `--period` and `--spread` are whole nanoseconds up to 1s, written as for a delay. Whole microseconds may also be spelled in other usual ways, such as `0`, `1ms500us` or `PT0.5S`.
- In `incast`, each round is one request of 128 bytes from a random port to its servers, and an answer from each of half to one and a half times `--answer`. The answers are in the trace whether or not the request gets through. `--priority` marks the requests too, and is written out even if it's 0.
