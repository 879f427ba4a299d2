# buffertune

A network switch can lose packets when many servers answer one client at the same moment, because the answers don't all fit in its memory. buffertune helps you find settings that prevent this. It replays traffic through a simulated switch under each setting that you want to try, and reports the drops, the pauses and the wasted space.

## The switch that it simulates
All ports share one packet memory, called the **pool**. The pool is divided into small **cells** of equal size. A packet takes whole cells, and takes them only once, however many ports it's bound for. The unfilled part of its last cell is **waste**.

Packets wait in one output queue for each port. To stop a busy queue from taking the whole pool, the switch limits it to a multiple of the cells that are still free. That multiple is called **alpha**. With an alpha of 1, one queue can take half of the space, and with 8 it can take eight ninths. A packet that would pass the limit is dropped.

A **lossless** port asks its sender to **pause** instead, and any other port is *lossy*. Some data still arrives after that request, so each lossless port sets aside a **reserve** of cells for it. The program works out a reserve that's enough for any mix of frame sizes, from the port's speed and delay. The rest of the pool is shared.

| Option | Default | What it sets |
|-|-|-|
| `--pool` | 4M | This is the size of the pool, in bytes. |
| `--cell` | 256 | This is the size of a cell, in bytes. |
| `--alpha` | 1 | A packet gets in if it fits in the free shared cells, and each of its queues, with the packet, would be at most alpha times those free cells. |
| `--pause-alpha` | 1/8 | For the packets that a lossless port protects, this applies instead. It limits the shared cells that the port's packets hold, in the same way. A packet that's over the limit goes in the reserve, and its sender is paused. |

Either alpha may be a fraction or a decimal, such as `1/128` or `0.0078125`. In lowest terms, both parts have to be from 1 to a million.

## Finding good settings
Run these commands from the project's folder. They build the program, make up traffic in which 47 servers answer at once, and compare six settings on it.

    stet build -o tmp/buffertune
    tmp/buffertune incast examples/rack.switch --packets 2000000 --period 2ms > tmp/trace
    tmp/buffertune compare examples/rack.switch tmp/trace --pool 1M,2M,4M --alpha 1,8

`compare` tries every combination of the values that you list. It ranks them by drops, then by pauses, then by the size of the pool, and then by waste:

    2,000,000 packets, best settings first

    pool  cell  alpha  pause alpha      drops  drop rate  pauses  waste  reserved    peak  worst latency
      4M   256      1          1/8          0         0%       0  1.53%      172K    1.6M          1.4ms
      4M   256      8          1/8          0         0%       0  1.53%      172K    1.6M          1.4ms
      2M   256      8          1/8         23     <0.01%       0  1.53%      172K    1.6M          1.4ms
      2M   256      1          1/8    694,604     34.73%       0  1.37%      172K    985K        821.6us
      1M   256      8          1/8    874,235     43.71%   9,834  1.35%      172K  820.8K        758.9us
      1M   256      1          1/8  1,282,712     64.14%   2,699  1.37%      172K  611.5K        518.6us

The first row's peak shows that this traffic needs 1.6M of memory at its busiest. So a pool of 4M loses nothing, and one of 1M is too small with either alpha. A pool of 2M loses a third of the packets with an alpha of 1, although half of it stays empty. If your switch has 2M, raising alpha to 8 saves all but 23 of them. The price is a longer queue, in which a packet can be delayed by 1.4 ms.

To see what one setting does at each port, use `replay`:

    tmp/buffertune replay examples/rack.switch tmp/trace --pool 2M --alpha 8

Both reports use these words:
- *Waste* is the unfilled share of the cells that packets took, and *peak* is the most that was occupied at once.
- *Latency* runs from when a sender has a packet ready until the packet has left the switch.
- A port's *dropped* counts packets that arrived on it, and its *lost* counts those that were bound for it.
- *Reserve*, *peak reserve* and *reserved*, which is the total for all ports, are exact. Other measured sizes are rounded.

A setting whose reserves exceed its pool isn't run, and `compare` names it below the table. The exit code is 0 if any setting was replayed, 1 if none could be, 2 for a mistake in an option or a file, and 3 if output was lost. Every command has `--help`, and NOTES.md has the finer rules.

## Describing your switch
A switch's file lists its ports and their speeds. The largest frame is 1518 bytes unless you give `max-frame`.

    max-frame 1518
    ports 1-40 10G                      # servers
    ports 41-48 25G lossless delay=2us  # storage

A line of lossless ports has this form, in this order:

    ports NUMBERS SPEED lossless delay=TIME [reaction=TIME] [priorities=LIST] [reserve=BYTES]

- `delay` runs from a pause request until the last moment at which a new frame can begin to arrive, so it covers the cable both ways and the sender's reaction.
- `reaction` is the time that this really takes, if it differs. Use it to see what a slower sender would cost, as in `delay=2us reaction=5us`.
- `priorities` lists the priorities that the port protects, as in `priorities=3,5-6`. Without it, the port protects all eight.
- `reserve` replaces the reserve that's worked out, if your switch's configuration gives one. It's written as for `--pool`, from 1 byte to 4G. Each port on the line reserves that much, rounded up to whole cells of each setting.

**A small reserve may overflow.** One that's smaller than the worked-out size is used as stated. But a lossless port must never drop a protected packet whose sender obeys in time, so a setting in which that would happen gets no report. `replay` exits with 1, and `compare` lists the setting as not run:

    port 41 would drop a protected packet, since it reserves 32 cells, and its delay calls for 78

So a report only shows that a small reserve is enough for that trace and that setting. One of the worked-out size, which a report gives if you leave out `reserve=`, is enough for any trace.

## Describing your traffic
A **trace** has a line for each packet, in any order, and the name `-` reads it from standard input. A priority is from 0 to 7, and is 0 if it's left out. A trace with no packets is a mistake.

    # nanoseconds  from  to       bytes  priority
    1000           3     7        1518
    1200           4     1,41-44  128    3

**A trace's file mustn't change during a run,** since it may be read more than once. If its size or modification time has changed by the time that the replays end, there's no report, and the exit code is 2. Renaming another file over it is safe, since the run keeps the one that it opened. The check can miss:
- a change that keeps the size, and whose time is put back, as `touch -r` or `cp -p` can do.
- one that keeps the size, within the same tick of the disk's clock as the write before it. That's a few milliseconds, or 2 s on FAT.
- a write through a memory mapping, or one from another machine that a network disk hasn't shown yet.
- a file that's only partly written, if its writer does nothing during the run.
- any change behind a pipe. `- < FILE` is checked, unless some of it has already been read or it's open for writing too.

## Protecting only some priorities
A packet is **protected** if the port that it arrives on is lossless and lists its priority. A pause stops only those packets, and the sender's others pass them. Any other packet is limited by `--alpha` and can be dropped, even if it arrives on a lossless port or is bound for one. All priorities share each port's output queue, so they still wait for each other there.

In examples/priorities.switch, every port lists priority 3. These commands mix large storage transfers at that priority with small, frequent answers at priority 0:

    switch=examples/priorities.switch
    tmp/buffertune incast $switch --packets 1000000 --servers 40 --answer 128K --period 10ms --priority 3 > tmp/storage
    tmp/buffertune incast $switch --packets 200000 --servers 4 --answer 8K --period 40us --seed 2 > tmp/other
    cat tmp/storage tmp/other | tmp/buffertune replay $switch -

If any packet's priority isn't 0, `replay` ends with a second table:

    priority    packets  drops  drop rate  worst latency
           0    200,000    963      0.48%          1.4ms
           3  1,000,000      0         0%          4.9ms

With lossy ports, priority 3 would lose 56% of its packets. With ports that pause everything, priority 0's worst latency would be 4.4 ms. The rest of the report, and `compare`, count all priorities together.

## Speed and memory
These figures are for examples/rack.switch, on four cores:

| Trace | `replay` | `compare` of 24 settings |
|-|-|-|
| 20 million packets from `incast` | 0.3 s, 9 MB | 1.1 s, 18 MB |
| 10 million packets of mixed traffic | 0.3 s, 15 MB | 1.2 s, 30 MB |

Ten million packets with priorities, on 48 ports that list one and often pause, take about 0.7 s to replay. Settings share one replay for as long as their limits make no difference, so at worst `compare` takes about as long as its settings would one by one.

**Some traces need much more memory.** A file that's in order of time, or nearly, is replayed as it's read. A pipe, or a file in any other order, is read whole first, which takes about 18 bytes a line. Packets that are waiting at their senders take memory too:
- While pauses keep any one sender behind, the program keeps every lossless port's packets from that sender's place in the trace on, at up to 56 bytes each. So one sender that's held up for the whole of ten million such packets can cost 400 MB.
- A port that lists only some priorities counts as behind whenever it has a backlog, even with no pause. Ten million different packets that are all ready at once on such ports take 1 GB.

## What's proved
The compiler proves these rules for every switch, trace and setting, in any run that doesn't stop with an internal error. They cover the replay itself. They don't cover reading the files or printing the report, and the next two sections say what else they leave out.

**A packet is admitted whole or not at all, according to the limit** (src/budget.stet and src/buffer.stet).
- A packet goes in the shared cells only if it's under its limit. An admitted packet counts in full in each of its queues, and a dropped one takes no space.
- A packet is dropped, or goes in a reserve, only if it's over its limit without counting the packets that have left by then. A protected packet is dropped only if it doesn't fit in the reserve either.
- An unprotected packet never uses a reserve or causes a pause.
- When settings share a replay, it admits a packet to the shared cells only if they all would, and it drops or pauses only by a limit that's the same for them all. Two replays are only merged if they have the same packets queued.

**A protected packet is never dropped if its sender reacts within the stated delay, and its port reserves at least the worked-out size** (src/simulation.stet).
- This holds for any mix of frame sizes, whatever else shares the link.
- With a smaller reserve, the rule is checked at every drop, and a setting that would break it gets no report. Only a port with such a reserve can cause that refusal.

**A paused port resumes once it has room again** (src/budget.stet).
- Only a port's own protected packets refill its reserve or resume it. When one of them leaves, its cells refill the reserve first.
- The port then resumes if, and only if, its reserve is whole, and either the largest frame would fit under its limit or it holds no protected packet. So no port is left paused with nothing in the switch.

**A pause never holds back an unprotected packet** (src/cable.stet).
- This is proved of each choice that a sender makes between its first protected packet and its first unprotected one. Once the unprotected one is ready and the link is free, a frame begins at once, or the choice is put off just until that instant has passed.
- For as long as pauses affect the sender, the earlier of the two goes first, unless it's protected and a pause has taken effect.

**Free and occupied cells always add up to the pool** (src/chains.stet, src/pool.stet and src/queues.stet).
- No cell is lost or is in two places, and the occupied cells are just those of the queued packets.
- The amounts that packets are judged by match the pool, for each port, for each queue and in all. No reserve is overdrawn, and a port that isn't paused has all of its reserve left.
- A packet takes its cells once, however many ports it's bound for. They're freed once, with its last copy to leave.

**A replay records the reserves that it used** (src/simulation.stet and src/tally.stet).
- A stated reserve is rounded up to whole cells. Packets are judged by that reserve from start to finish, and it's the one that's recorded.

## What's checked on every run
The program stops with an internal error, and prints no report, if any of these is false:
- By the end, every packet has been either delivered or counted as lost, at each port that it was bound for. It isn't proved that no sender waits for good.
- The program finds free cells for each packet that it has admitted.
- Only a lossless port's sender is paused, its pauses come in order, and it's only resumed after a pause. No packet is taken for another port's when a pause or a reserve is decided. The proof about protected packets relies on these checks.
- A full-sized reserve never overflows if its sender obeys in time, and every cell is free at the end. These two repeat what's proved.

## What's only tested
The proofs leave out the parts of a replay that are listed here. To test them, every total is compared with those of two separate, slow simulators, on random switches and traffic.
- The packets are put in order, marked as protected or not, and judged once each, at the right time.
- Each packet leaves the switch at the right time, and its cells aren't treated as free before then.
- A resume is judged by the cells that were free at that instant. It reaches the sender, which starts again on time.
- A sender finds the right two packets to choose between, comes back on time to a choice that it put off, and sends on time and in order when no pause affects it.
- A small reserve is refused only if it really overflows, and the refusal names the right port.
- Settings that share a replay would all resume a port at the same instant, and each gets the results that it gets alone.
- The peaks, the waste, the latencies and each priority's totals are right.

Other tests cover the rest of the program, some with five or ten million packets:
- Files and options are read correctly. A decimal alpha equals its fraction, and a size or a time is the same in any unit.
- Mistakes are refused, including a trace that's empty or that changes during the run. So is a destination that's named twice, which the proof about a packet's last copy relies on.
- The ranking, the reports and the traffic from `incast` are right, and the same input gives the same report each time.
- Reserves are printed exactly, and stating a printed one gives the same report. In one worked example, the worst traffic fills a reserve exactly, and overflows one that's a cell smaller.
- The order of a trace's lines makes little difference to how long a replay takes. On six traces that are built to make sharing a replay costly, `compare` takes about as long as its settings do one by one, or less.

## Finding your way in the code
To check a change, run `stet prove --thorough` and then `stet test --thorough --scripts`. The modules are in src/, and traffic passes through them in this order:

| Job | Start with | Which uses |
|-|-|-|
| Reading the command line and the switch | main | options, topology, parsing |
| Sharing out the work among the cores | passes | agenda |
| Reading the trace | loading | lines, trace, groups |
| Timing the arrivals, once for all settings | schedule, sorting | intake, wiring, announcer, counts, stretch |
| Sharing one replay among settings | trial | tally |
| Running one switch | simulation | headroom |
| Admitting and queuing packets | buffer | budget, queues, pool, chains |
| Timing the senders that a pause has delayed | senders | cable, sender, place, timers |
| Ranking and printing the results | compare, report | outcome, printing |

Each module's tests are beside it, those of whole commands are in src/commands/, and the scripts in test/ run the built program. The two slow simulators are src/plain.tests and src/model.tests.
