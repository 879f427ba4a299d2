# Reviews

## 2027-01-08, at 2c7271a
One small bug, in how reserves are printed. I found no wrong count, lost packet or panic.

### The bug
**The reserve that a report gives isn't always enough, and often can't be stated.** README.md says that a reserve "of the worked-out size, which a report gives if you leave out `reserve=`, is enough for any" trace.

    yes '0 1 2 64' | head -20000 > t
    printf 'ports 1 400G lossless delay=7us\nports 2 1G\n' > s
    tmp/main replay s t    # no drops, and port 1's reserve is 1.0M
    printf 'ports 1 400G lossless delay=7us reserve=1.0M\nports 2 1G\n' > s
    tmp/main replay s t

- Right answer: stating the reserve that the first report gives has the same result, with no drops.
- What it did: exit 1, with `port 1 would drop a protected packet, since it reserves 4,096 cells, and its delay calls for 4,178`. The printed size is 20.5K short, so a real switch that's set from it could lose protected packets. The report's first line has exact cells, but only as a total for all ports.
- With `10G` and `delay=2us`, the report gives `10.3K`. But `reserve=10.3K` exits 2, with `reserve must be a size from 1 byte to 4G, such as 32K`. (`10.25K` works.)

### Named gaps, for the owner to decide
Each behaves as README.md or NOTES.md says, and could hurt a user.
- **A short reserve gets no warning until it overflows** (NOTES.md's open question). Take `ports 1 25G lossless delay=2us reserve=32K`, `ports 2 1G` and `--cell 1K`, which is 32 cells where 78 are needed. 20,000 lines of `0 1 2 1518` give a clean report with no hint of that. The trace `t` above gives no report, and with `reaction=2001ns`, it gives one with 49% drops.
- **A reserve that's smaller than the frames never pauses a slow sender.** With `10G lossless delay=2us reaction=3us reserve=32` (the K left out), those 1518-byte lines lose 88%, with no pause.
- **A trace that's cut inside its last number** gives no warning: `0 1 2 15` counts as a 15-byte packet.
- **A trace that's overwritten in place during a run** gives no warning. One `compare` of 200 settings ranked 128 on the old traffic and 72 on the new, and exited with 0.
- **A repeated option:** `compare --pool 1M --pool 2M` tries just 2M. An earlier ticket chose to keep this, and the rule about a cut trace.

### What I tried
- A separate model, written from NOTES.md's rules, against whole `compare` and `replay` reports. All matched, on 4,347 random switches and traces with 50,184 settings, of which 15,520 paused and 2,227 overflowed a stated reserve. They had up to 140 ports and 250,000 packets, with ties, priorities, several destinations, slow senders, no delay, lines out of order and grids of over 128 settings.
- The limits: 65,536 ports, 1M and 10000G, a 4G pool of 32-byte cells, the latest time, 30 and 100 days, five million packets at one instant, and two million broadcasts. The slowest, 576 settings on two million packets, took 6 s.
- Files: empty, doubled, swapped, nested, cut short, with a byte-order mark, CR LF or NULs, through links and pipes, standard input that's partly read, shrunk or renamed over during a run, and a full disk for output.
- Odd options and spellings of `reserve=`, and README.md's two sample tables, which match.

## 2027-01-08, a second review, at 3c38ef8
One bug in how long `compare` takes, and a small one in reading alphas. I found no wrong count, lost packet or panic. The code hasn't changed since the first review, so its bug is still open.

### The bugs
**1. `compare` can take many minutes on settings that take seconds one by one.** This trace has a long backlog for one slow port, a burst from lossless senders to another port, and busy traffic elsewhere:

    printf 'ports 1-2 100M\nports 3-8 10G\nports 9-48 10G lossless delay=2us\n' > s
    awk 'BEGIN {
      for (i = 0; i < 300000; i++) print 0, 3, 1, 64
      for (i = 0; i < 4000; i++) print 0, 9 + i % 4, 2, 1518
      for (i = 0; i < 5000000; i++) print 450000000 + i * 5, 9 + i % 40, 9 + (i + 7) % 40, 64
    }' > t
    tmp/main compare s t --cell 128 --alpha 8 --pool 64M,72M,80M,88M,96M,104M,112M,120M \
      --pause-alpha 1/512,1/384,1/256,1/192,1/160,1/128,1/96,1/64

- Right answer: a ranking in seconds. The same 64 settings take 9 s in all as 64 separate commands, and README.md says that comparing them together shares the work.
- What it did: it had printed nothing when I stopped it after 500 s, with about one core of four busy.
- That's the worst that I found. A similar trace took 104 s for 90 settings with the default cell and alpha, and pause alphas from 1/32 to 1. It took 5 s without the 1% of its packets that were for the slow port. Its rows matched those of 15 smaller runs. The mixes of `incast` traces that I tried weren't slow.

**2. An alpha of 1/128 is refused if it's written as a decimal.** Try `--alpha 0.0078125` with any switch and trace.
- Right answer: the report that `--alpha 1/128` gives. It's within NOTES.md's range, and `0.015625` is read as 1/64.
- What it did: exit 2, with `--alpha must be a positive number, such as 2, 0.5 or 1/8`.

### More gaps, for the owner to decide
README.md or NOTES.md names the rule behind each of the first five.
- **Protected traffic can shut the other priorities out of a port.** With `ports 1-41 10G lossless delay=2us priorities=3`, have 40 ports each send port 41 a burst of 1,000 full frames at priority 3. A 64-byte packet at priority 0 every 100us is lost 400 times out of 400.
- **A lossless port loses what lossy ports send to it.** On examples/rack.switch, 2,000 full frames at once from each of ports 1-8 to storage port 41 lose 61%. That port's row has 0 under `dropped`, and 9,695 under `lost`.
- **Ties go by port number.** In that same run, ports 1 and 2 lose nothing, and ports 4-8 lose 88% of identical traffic.
- **One slow destination costs the others their copies.** With port 3 at 100M and the rest at 10G, 20,000 lines of `0 1 2,3 1518` lose 92% at port 2, whose queue never has more than one frame.
- **One held sender costs memory for everyone's packets.** Adding 1,000 frames for a 1M port to ten million lossless packets took a replay from 16 MB to 400 MB.
- **A trace with no packets is a success.** `incast examples/rack.switch --servers 48` fails, but a `compare` that it's piped into ranks "0 packets" with no drops, and exits with 0. A trace with bare CR line endings and a comment on top also counts as empty.

### What I tried
- A new model against whole `replay` reports and `compare` rows, at sizes that the first one didn't reach. All matched, on 517 random switches and traces with 3,193 settings, of which 1,917 paused. Of those cases, 230 had from 257 to 65,536 ports, and 96 had 1.5 million packets. They had frames of up to 65,535 bytes, long delays, gaps of a day, times since 1970 and comments of up to 700 KB. They ran on one, two and four cores, from files and pipes.
- Time and memory: deep queues in pools of up to 4G, delays from 0 to 20ms, mixed jumbo frames in a full pool (12 s for 20 million), and a grid of 119,072 settings on a short trace.
- `incast` with odd periods and spreads, and on 65,536 ports. It refuses a time that isn't a whole number of microseconds.
- Mistakes near the start, middle and end of five million lines. In 300 runs, it always named the first bad line, and never hung.
- Numbers that would wrap around, huge exponents, UTF-16 and gzip files, and closed standard streams. All were refused. So is a switch with a Latin-1 comment, although a trace may have one.
- README.md's 56% and 4.4ms under "Priorities", which match.
