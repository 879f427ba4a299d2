# Reviews

## 2027-01-08, at 2c7271a
One small bug, in how reserves are printed. I found no wrong count, lost packet or panic.

### The bug
**The reserve that a report gives isn't always enough, and often can't be stated.** README.md says that a reserve "of the worked-out size, which a report gives if you leave out `reserve=`, is enough for any" trace.

    yes '0 1 2 64' | head -20000 > t
    printf 'ports 1 400G lossless delay=7us\nports 2 1G\n' > s
    tmp/main replay s t    # no drops, and port 1's reserve is 1.0M
    printf 'ports 1 400G lossless delay=7us reserve=1.0M\nports 2 1G\n' > s
    tmp/main replay s t

- Right answer: stating the reserve that the first report gives has the same result, with no drops.
- What it did: exit 1, with `port 1 would drop a protected packet, since it reserves 4,096 cells, and its delay calls for 4,178`. The printed size is 20.5K short, so a real switch that's set from it could lose protected packets. The report's first line has exact cells, but only as a total for all ports.
- With `10G` and `delay=2us`, the report gives `10.3K`. But `reserve=10.3K` exits 2, with `reserve must be a size from 1 byte to 4G, such as 32K`. (`10.25K` works.)

### Named gaps, for the owner to decide
Each behaves as README.md or NOTES.md says, and could hurt a user.
- **A short reserve gets no warning until it overflows** (NOTES.md's open question). Take `ports 1 25G lossless delay=2us reserve=32K`, `ports 2 1G` and `--cell 1K`, which is 32 cells where 78 are needed. 20,000 lines of `0 1 2 1518` give a clean report with no hint of that. The trace `t` above gives no report, and with `reaction=2001ns`, it gives one with 49% drops.
- **A reserve that's smaller than the frames never pauses a slow sender.** With `10G lossless delay=2us reaction=3us reserve=32` (the K left out), those 1518-byte lines lose 88%, with no pause.
- **A trace that's cut inside its last number** gives no warning: `0 1 2 15` counts as a 15-byte packet.
- **A trace that's overwritten in place during a run** gives no warning. One `compare` of 200 settings ranked 128 on the old traffic and 72 on the new, and exited with 0.
- **A repeated option:** `compare --pool 1M --pool 2M` tries just 2M. An earlier ticket chose to keep this, and the rule about a cut trace.

### What I tried
- A separate model, written from NOTES.md's rules, against whole `compare` and `replay` reports. All matched, on 4,347 random switches and traces with 50,184 settings, of which 15,520 paused and 2,227 overflowed a stated reserve. They had up to 140 ports and 250,000 packets, with ties, priorities, several destinations, slow senders, no delay, lines out of order and grids of over 128 settings.
- The limits: 65,536 ports, 1M and 10000G, a 4G pool of 32-byte cells, the latest time, 30 and 100 days, five million packets at one instant, and two million broadcasts. The slowest, 576 settings on two million packets, took 6 s.
- Files: empty, doubled, swapped, nested, cut short, with a byte-order mark, CR LF or NULs, through links and pipes, standard input that's partly read, shrunk or renamed over during a run, and a full disk for output.
- Odd options and spellings of `reserve=`, and README.md's two sample tables, which match.
