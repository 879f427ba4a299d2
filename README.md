# buffertune

Replays traffic through a simulated switch with a shared packet buffer, to find settings that stop it from losing packets when many servers answer at once. It reports drops, pauses, and the space that's wasted in partly filled cells.

## Running it
Build it with `stet build -o tmp/buffertune`, and then:

    tmp/buffertune incast examples/rack.switch --packets 2000000 --period 2ms > tmp/trace
    tmp/buffertune compare examples/rack.switch tmp/trace --pool 1M,4M --cell 128,256
    tmp/buffertune replay examples/rack.switch tmp/trace --pool 1M --cell 128 --alpha 4

`incast` makes up a trace, if you have none of your own. `replay` shows what one setting does at each port. `compare` tries every combination, and ranks them by drops, then pauses, then pool size, then waste:

    2,000,000 packets, best settings first

    pool  cell  alpha  pause alpha      drops  drop rate  pauses  waste  reserved    peak  worst latency
      4M   128      1          1/8          0         0%       0  1.33%      107K    1.6M          1.4ms
      4M   256      1          1/8          0         0%       0  1.53%      172K    1.6M          1.4ms
      1M   128      1          1/8  1,250,742     62.54%   1,094  1.25%      107K    636K        538.2us
      1M   256      1          1/8  1,282,712     64.14%   2,699  1.37%      172K  611.5K        518.6us

Every command has `--help`. The exit code is 1 if no setting could be replayed, 2 for a mistake in an option or a file, and 3 if output was lost.

## The files
A **switch** lists its ports. `max-frame` is 1518 bytes unless you give it.

    max-frame 1518
    ports 1-40 10G                      # servers
    ports 41-48 25G lossless delay=2us  # storage

`delay` runs from a pause request until the last moment at which a new frame can begin to arrive, so it covers the cable both ways and the sender's reaction. To see what a slower sender would cost, add its real time, as in `delay=2us reaction=5us`. Next may come the priorities that the port protects, as in `priorities=3` or `priorities=3,5-6`. Without that, it protects all eight.

A lossless port's line may end with its reserve, if your switch's configuration gives one:

    ports 1-40 10G lossless delay=2us priorities=3 reserve=32K

The size is written as for `--pool`, up to 4G. Each port on the line reserves that much, rounded up to whole cells, in place of the reserve that's worked out. In `compare`, it's rounded for each setting's cell.

A reserve that's smaller than the worked-out one is used as stated, but it may overflow. A lossless port never drops a protected packet whose sender obeys in time, so a setting in which that would happen gets no report. `replay` exits with 1, and `compare` lists the setting as not run:

    port 41 would drop a protected packet, since it reserves 32 cells, and its delay calls for 78

So a report shows that such a reserve is enough for that trace and setting only. One of the worked-out size, which a report gives if you leave out `reserve=`, is enough for any.

A **trace** has a line for each packet, in any order, and `-` reads it from standard input. A priority is from 0 to 7, and is 0 if it's left out. A trace with no packets is a mistake.

    # nanoseconds  from  to       bytes  priority
    1000           3     7        1518
    1200           4     1,41-44  128    3

A trace's file may be read more than once, so it mustn't change during a run. If its size or modification time has changed by the time that the replays end, there's no report, and the exit code is 2. Renaming another file over it is safe, since the run keeps the one that it opened. The check can miss:
- a change that keeps the size, and whose time is put back, as `touch -r` or `cp -p` can do.
- one that keeps the size, within the same tick of the disk's clock as the write before it. That's a few milliseconds, or 2 s on FAT.
- a write through a memory mapping, or one from another machine that a network disk hasn't shown yet.
- a file that's only partly written, if its writer does nothing during the run.
- any change behind a pipe. `- < FILE` is checked, unless some of it has already been read or it's open for writing too.

## Priorities
A packet is **protected** if the port that it arrives on is lossless and lists its priority. A pause stops only those, and the sender's other packets pass them. Any other packet is lossy, even on a lossless port. All priorities share each port's one output queue, so they still wait for each other there.

In examples/priorities.switch, every port lists priority 3. This mixes large storage transfers at that priority with small, frequent answers at priority 0:

    switch=examples/priorities.switch
    tmp/buffertune incast $switch --packets 1000000 --servers 40 --answer 128K --period 10ms --priority 3 > tmp/storage
    tmp/buffertune incast $switch --packets 200000 --servers 4 --answer 8K --period 40us --seed 2 > tmp/other
    cat tmp/storage tmp/other | tmp/buffertune replay $switch -

If any packet's priority isn't 0, `replay` ends with a second table:

    priority    packets  drops  drop rate  worst latency
           0    200,000    963      0.48%          1.4ms
           3  1,000,000      0         0%          4.9ms

With lossy ports, priority 3 would lose 56% of its packets. With ports that pause everything, priority 0's worst latency would be 4.4ms. The rest of the report, and `compare`, count all priorities together.

## The settings
- **`--pool`** is the packet memory, and **`--cell`** is the size of its cells. A packet takes whole cells, once, however many ports it's bound for.
- Each lossless port has a **reserve**, which is worked out from its speed and delay for the worst mix of frame sizes, unless its line states one. The rest of the pool is shared, and a setting whose reserves exceed its pool isn't run.
- **`--alpha`** limits each output queue. An unprotected packet gets in if it fits in the free shared cells, and each of its queues, with the packet, would be at most alpha times those free cells.
- **`--pause-alpha`** limits the shared cells that a port's protected packets hold, in the same way. A packet that's over the limit goes in the reserve, and the sender is paused.
- Either alpha is a fraction or a decimal, so `1/128` and `0.0078125` are the same. In lowest terms, both parts have to be from 1 to a million.

In the reports, *waste* is the unfilled share of the cells that packets took, and *latency* includes the wait at the sender. A port's *dropped* counts packets that arrived on it, and its *lost* counts those that were bound for it. *Reserve*, *peak reserve* and *reserved* are exact, as in `10.25K` or `8528`, so a port's can be copied to its `reserve=`. Other measured sizes are rounded. NOTES.md has the finer rules.

## Speed
These are for examples/rack.switch, on four cores:

| Trace | `replay` | `compare` of 24 settings |
|-|-|-|
| 20 million packets from `incast` | 0.3 s, 9 MB | 1.1 s, 18 MB |
| 10 million packets of mixed traffic | 0.3 s, 15 MB | 1.2 s, 30 MB |

Ten million packets with priorities, on 48 ports that list one and often pause, take about 0.7 s to replay.

A file that's in order of time, or nearly, is replayed as it's read. A pipe, or a file in any other order, is read whole first, which takes about 18 bytes a line. Packets that are waiting at their senders take memory too. While pauses keep any one sender behind, the program also keeps every lossless port's packets from that sender's place in the trace on, at up to 56 bytes each. So one sender that's held up for the whole of ten million such packets can cost 400 MB. A port that lists only some priorities counts as behind whenever it has a backlog, even with no pause, and ten million different packets that are all ready at once on such ports take 1 GB.

Three things make it fast:
- The order of arrivals is worked out once for all settings (src/schedule.stet). A switch only times the packets of senders that a pause has put off that schedule (src/senders.stet).
- Settings share one replay for as long as their limits make no difference (src/trial.stet). The work of joining replays again is rationed by the packets that they run, so at worst `compare` takes about as long as its settings do one by one.
- Packets that have left are only taken out of the counts when that could change a result (src/buffer.stet).

## What's proved
These hold for every switch, trace and setting, in any run that doesn't stop with a panic. They cover the replay itself. What comes before and after is only tested: reading the files, marking which packets are protected, putting them in order, and printing the report. So is working out when each copy leaves the switch.

**A packet is admitted whole or not at all, according to the limit** (src/budget.stet, src/buffer.stet and its parts).
- A packet goes in the shared cells only if it's under its limit. An admitted packet counts in full in each of its queues, and a dropped one counts nowhere.
- An admitted packet's cells are charged to one account. That's its port's, unless the port is lossless and doesn't list its priority.
- An unprotected packet never uses a reserve or causes a pause.
- A packet is dropped, or goes in a reserve, only if it's still over its limit once every copy that has left by then is out of the counts. A protected one is dropped only if it doesn't fit in the reserve either.
- Taking copies out of the counts late, for speed, never lets in a packet that's over its limit. Catching up to some time takes out just the copies that have left by then.
- When settings share a replay, it admits a packet to the shared cells only if they all would, and drops or pauses only by a limit that's the same for them all. Two replays only join if they have the same copies queued.
- *Only tested:* that each packet is judged once, at the right time and in the right order, and that the counts never run ahead of it.

**A protected packet is never dropped if its sender's reaction is within the stated delay, and its port reserves at least the worked-out size** (`Switch.judge` in src/simulation.stet).
- That holds whatever else shares its link. An unprotected packet can still be dropped on its way to a lossless port.
- It's proved of the running switch and its senders together. The sender is told of each pause. From then on it sends no faster than its link, and begins no protected frame once its reaction time is up. The reserve holds all that, for any mix of sizes.
- With a smaller stated reserve, the rule is checked at every drop, and a replay that would break it is refused. Only a port with such a reserve can cause that refusal (`Switch.receive`).
- *Only tested:* that a small reserve is refused only if it really overflows, and that a resumed sender starts again on time, with the right packet.

**A replay records the reserves that it used, in cells** (`reserves_for`, `Switch.new` and `Switch.finish` in src/simulation.stet).
- A stated reserve is rounded up to whole cells. Packets are judged by that reserve from start to finish, and it's the one that's recorded.
- *Only tested:* adding up the results of settings that shared a replay, that reserves are printed exactly, and that stating a printed one gives the same report.

**A pause never holds back an unprotected packet** (`Cable.send_either` in src/cable.stet).
- This is proved of each choice that a sender makes between its first protected packet and its first unprotected one. Once the unprotected one is ready and the link is free, a frame begins at once, or the choice is put off just until that instant has passed.
- Where the sender times the packet itself, the earlier one goes first, unless it's protected and a pause has taken effect.
- *Only tested:* finding those two packets, coming back on time to a choice that was put off, and the schedule that a sender keeps to when no pause affects it.

**Free and occupied cells always add up to the pool** (src/chains.stet, src/pool.stet, src/queues.stet).
- Each cell that has ever been needed is linked in exactly one place. The occupied cells are just those of the queued copies, and no two copies have the same ones.
- The counts that packets are judged by match the pool: in all, for each account, and for each queue. No reserve is overdrawn, and a sender that isn't paused has all of its reserve left.
- A packet takes its cells once, however many ports it's bound for. They stay with its last copy to leave, and are freed once, when that copy is taken out.
- *Only tested:* that the reader refuses a destination that's named twice. The proof of which copy has the cells relies on that.

**A paused port resumes once it has room again** (`Budget.refund`).
- Freed cells go back to the account that was charged, and no other account changes. So only a port's own protected packets refill its reserve or resume it.
- When one of those leaves, its cells refill the reserve first. The port then resumes if, and only if, its reserve is whole, and either the largest frame would fit or it holds no protected packet. So no port is left paused with nothing in the switch.
- *Only tested:* working out how many cells were free at the instant that its packet left, passing the resume on to its sender, and that settings which share a replay would all resume at that instant.

## What's checked on every run
The program stops with a panic, and prints no report, if:
- a copy has been neither sent nor counted as lost by the end. That no sender waits for good isn't proved.
- the pool's search doesn't find cells for a packet that was admitted.
- a lossy port's sender is paused, a sender's pauses come out of order, or one that was never paused is resumed. The proof about protected packets relies on these checks.
- a packet that's judged by itself is marked with another port's account. That proof relies on this too.
- a protected packet is dropped although its sender obeyed in time and its port reserves at least the worked-out size, or a cell isn't linked among the free ones exactly once at the end. These back up the proofs.

## What's only tested
- Every total, including peaks, waste, latency and each priority's, matches that of a separate, plain model that steps a clock, on random switches and traffic.
- Every total also matches that of a plain replay of one event at a time, however the work is cut up and whichever settings share it, when many paused ports' events tie, and when unprotected packets pass long backlogs. The fast reader matches a plain one, on damaged text too.
- The same input gives the same report, on all cores.
- The order of a trace's lines makes little difference to how long a replay takes.
- On traces that are built to make sharing costly, `compare` gives the rows that its settings give alone, and takes about as long as they do, or less.
- A trace whose size or modification time changes at any point in a run gets no report, and nor does one with no packets.
- A decimal alpha is read as its fraction, and a size or a time is the same in any unit.
- The worst traffic fills a worked-out reserve exactly, and overflows one that's a cell smaller.
- With stated reserves, the same settings are refused as in both plain versions, for the same port.
- Reading the files, ranking, the reports and the made-up traffic, with traces of five million packets, and of ten million with priorities, through the built program.
