# Notes

## Rules that must always hold
1. A packet is admitted whole or not at all, according to the limit at that moment.
2. A protected packet is never dropped while its sender obeys pauses within the stated delay, whatever else shares its link. A packet is *protected* if the port that it arrives on is lossless and lists its priority.
3. Free and occupied cells always add up to the pool, and no cell is in two places.
4. A packet for several ports is stored once, and stays until its last copy has left.
5. No sender stays paused for good: every packet ends up either delivered or counted as dropped.
6. A pause never holds back an unprotected packet: a sender's link is never idle while one is ready.
7. The same switch, traffic and setting always give the same results, whether the setting runs alone or among others in `compare`, and whether its alphas are written as decimals or as fractions.
8. A report gives exactly the reserves that its replay used, so stating a port's printed reserve, with the same setting, gives the same report.

## Other rules
These are the ones that neither SPEC.md nor README.md gives.

### Admitting and forwarding
- The switch stores and forwards. A packet is judged when its last bit arrives, and its cells are freed when its last copy's last bit leaves.
- At one instant, departures come before arrivals, and lower port numbers come first. So when servers answer in exact step, the higher ports lose more.
- If one destination's queue has no room, a packet is dropped for all of its ports.
- An output queue is first in, first out, and nothing pauses it. A packet counts in full in each queue that has a copy. Protected packets aren't held to a queue's limit, but count in its length.
- A frame under 64 bytes is padded to 64, and the padding isn't waste. On the cable, each frame takes 20 bytes more, and its time is rounded up to a picosecond.
- Bytes of the pool that don't make a whole cell go unused.

### Senders and pauses
- A link carries one frame at a time, and a frame that has begun is finished. Whenever the link is free, its sender begins the earliest packet that's ready and not stopped, with ties in the file's order. A pause or a resume that takes effect at that very instant counts.
- A sender never resends a dropped packet or slows down because of one.
- A port's listed priorities share one reserve, whose size doesn't depend on the list, and pause and resume together.
- An unprotected packet doesn't count as held by its port.
- A protected packet from a paused port still uses shared cells if it's under the limit.
- A resume takes as long to act as a pause.
- A sender whose reaction is longer than its delay loses whatever doesn't fit in its reserve, however small that is. A dropped packet causes no pause, even if it's larger than the whole reserve.

### Reports
- "Paused for" runs from the switch's pause request to its resume.
- `replay` leaves out ports that had no traffic, and priorities that had no packets. In the table of priorities, a packet for several ports counts once, its latency is that of its slowest copy, and the latency is 0 if no packet was delivered.
- If several stated reserves would overflow, the refusal names the first port to drop a packet. `compare` gives such a setting's alphas as well as its pool and cell.
- The `reserve`, `peak reserve` and `reserved` columns use the largest of G, M and K that the size reaches and that needs at most two decimal places, with no trailing zeros. Otherwise they give bytes, with no commas.

### Files and options
- A packet may be bound for the port that it arrived on. Naming a destination twice is a mistake.
- A trace's last line needs no ending, so one that was cut off inside its last number gives a report with no warning.
- An option that's repeated keeps its last value, so `compare --pool 1M --pool 2M` tries just 2M.
- If several things are wrong, a change to the trace during the run is reported first, then any other mistake in it, and only then a refused setting.
- K, M and G are powers of 1,024 in sizes, and of 1,000 in speeds.
- A decimal is read exactly, however many places it has. A size has to come to whole bytes, a speed to whole megabits and a delay to whole picoseconds.
- The ranges keep the arithmetic exact: port numbers and frames up to 65,535, speeds from 1M to 10000G, delays up to 1s, cells from 32 bytes to 64K, and pools from 1 byte to 4G. A trace may start at any time and span 30 days, and a replay may last 100.

### `incast`
- Each round is one request of 128 bytes from a random port to its servers, and an answer from each of half to one and a half times `--answer`. The answers are in the trace whether or not the request gets through.
- `--packets` may be 0. `--priority` marks the requests too, and is written out even if it's 0.
- `--period` and `--spread` are whole nanoseconds up to 1s, written as for a delay. Whole microseconds may also be spelled in other usual ways, such as `0`, `1ms500us` or `PT0.5S`.
