// What `replay` prints, and the settings that it refuses.
import server/scenarios
import /src/main { mixed_switch, overflow, printed, refused, result_of, two_ports, usual_trace }

test "replay reports the totals and each busy port" with scenarios {
  expected = """
    pool     8K in 32 cells of 256 bytes, with 11 reserved
    alpha    1 for queues, 1/8 for pauses
    packets  6
    drops    1 (16.67%)
    pauses   1
    peak     5K occupied (62.50%)
    waste    3.91% of the space that packets took, up to 200 bytes at once

    port  received  dropped  pauses  paused for  reserve  peak reserve  sent  lost  peak queue  worst latency
       1         0        0       -           -        -             -     5     1          5K           60us
       2         2        0       -           -        -             -     0     0           0              0
       3         2        1       -           -        -             -     0     0           0              0
       9         2        0       1        50us    2.75K          2.5K     0     0           0              0

    """
  expect result_of("replay switch trace --pool 8K") == printed(expected)
  expect result_of("replay switch - --pool 8K", input: usual_trace) == printed(expected)
}

// The packet for two ports keeps the whole pool until its slower copy has left.
test "a trace may count from 1970 and be out of order" with scenarios {
  expected = """
    pool     1280 in 5 cells of 256 bytes, with 0 reserved
    alpha    1 for queues, 1/8 for pauses
    packets  3
    drops    1 (33.33%)
    pauses   0
    peak     1.3K occupied (100.00%)
    waste    3.91% of the space that packets took, up to 50 bytes at once

    port  received  dropped  pauses  paused for  reserve  peak reserve  sent  lost  peak queue  worst latency
       1         3        1       -           -        -             -     0     0           0              0
       2         0        0       -           -        -             -     2     1        1.3K           20us
       3         0        0       -           -        -             -     1     0        1.3K          110us

    """
  switch = "ports 1-2 1G\nports 3 100M\n"
  trace = "1800000000000109000 1 2 1230\n1800000000000000000 1 2,3 1230\n"
    + "1800000000000099000 1 2 1230\n"
  command = "replay switch trace --pool 1280"
  expect result_of(command, switch, trace) == printed(expected)
}

test "a lossless port loses what lossy ports send it, and the higher ports lose a tie"
    with scenarios {
  expected = """
    pool     8K in 32 cells of 256 bytes, with 11 reserved
    alpha    1 for queues, 1/8 for pauses
    packets  4
    drops    2 (50.00%)
    pauses   0
    peak     2.5K occupied (31.25%)
    waste    3.91% of the space that packets took, up to 100 bytes at once

    port  received  dropped  pauses  paused for  reserve  peak reserve  sent  lost  peak queue  worst latency
       1         1        0       -           -        -             -     0     0           0              0
       2         1        0       -           -        -             -     0     0           0              0
       3         1        1       -           -        -             -     0     0           0              0
       4         1        1       -           -        -             -     0     0           0              0
       9         0        0       0           0    2.75K             0     2     2        2.5K           30us

    """
  switch = "max-frame 1230\nports 1-5 1G\nports 9 1G lossless delay=1us\n"
  trace = "0 4 9 1230\n0 3 9 1230\n0 2 9 1230\n0 1 9 1230\n"
  command = "replay switch trace --pool 8K"
  expect result_of(command, switch, trace) == printed(expected)
}

test "a byte-order mark is passed over, and the last line needs no ending" with scenarios {
  result = result_of("replay switch -", input: "\u{feff}0 1 2 64\n0 1 2 64")
  expect result.stdout.contains("packets  2\n")
}

test "replay ends with a table of priorities, unless they're all 0" with scenarios {
  expected = """

    priority  packets  drops  drop rate  worst latency
           2        3      1     33.33%           40us
           7        3      0         0%           60us

    """
  usual = result_of("replay switch trace --pool 8K").stdout
  marked = "0 2 1 1230 7\n0 3 1 1230 2\n0 9 1 1230 2\n0 2 1 1230 7\n0 3 1 1230 2\n0 9 1 1230 7\n"
  expect result_of("replay switch - --pool 8K", input: marked) == printed(usual + expected)
  expect result_of("replay switch - --pool 8K", input: usual_trace.replace("\n", " 0\n"))
    == printed(usual)
}

test "a port that lists no priorities pauses them all" with scenarios {
  expected = """
    pool     21K in 21 cells of 1024 bytes, with 13 reserved
    alpha    1 for queues, 1/4 for pauses
    packets  5
    drops    0 (0%)
    pauses   2
    peak     3K occupied (14.29%)
    waste    4.30% of the space that packets took, up to 132 bytes at once

    port  received  dropped  pauses  paused for  reserve  peak reserve  sent  lost  peak queue  worst latency
       1         5        0       2        38us      13K            2K     0     0           0              0
       2         0        0       -           -        -             -     4     0          3K           43us
       3         0        0       -           -        -             -     1     0          1K           35us

    priority  packets  drops  drop rate  worst latency
           0        1      0         0%           35us
           3        4      0         0%           43us

    """
  switch = mixed_switch("")
  trace = "0 1 2 980 3\n".repeat(4) + "0 1 3 980\n"
  command = "replay switch trace --pool 21K --cell 1K --alpha 1 --pause-alpha 1/4"
  expect result_of(command, switch, trace) == printed(expected)
}

test "a priority that its port doesn't list follows the lossy rules" with scenarios {
  expected = """
    pool     21K in 21 cells of 1024 bytes, with 13 reserved
    alpha    1/2 for queues, 1/4 for pauses
    packets  7
    drops    3 (42.86%)
    pauses   0
    peak     4K occupied (19.05%)
    waste    4.30% of the space that packets took, up to 176 bytes at once

    port  received  dropped  pauses  paused for  reserve  peak reserve  sent  lost  peak queue  worst latency
       1         6        2       0           0      13K             0     0     0           0              0
       2         0        0       -           -        -             -     4     3          4K           41us
       3         0        0       -           -        -             -     0     1           0              0
       5         1        1       -           -        -             -     0     0           0              0

    priority  packets  drops  drop rate  worst latency
           0        4      1     25.00%           31us
           3        2      1     50.00%           41us
           7        1      1    100.00%              0

    """
  switch = mixed_switch("priorities=3")
  trace = "0 1 2 980 0\n".repeat(4) + "0 1 2,3 980 7\n0 1 2 980 3\n7000 5 2 980 3\n"
  command = "replay switch trace --pool 21K --cell 1K --alpha 1/2 --pause-alpha 1/4"
  expect result_of(command, switch, trace) == printed(expected)
}

test "an unprotected packet passes those that a pause holds" with scenarios {
  expected = """
    pool     21K in 21 cells of 1024 bytes, with 13 reserved
    alpha    1 for queues, 1/4 for pauses
    packets  5
    drops    0 (0%)
    pauses   1
    peak     4K occupied (19.05%)
    waste    4.30% of the space that packets took, up to 176 bytes at once

    port  received  dropped  pauses  paused for  reserve  peak reserve  sent  lost  peak queue  worst latency
       1         5        0       1        29us      13K            2K     0     0           0              0
       2         0        0       -           -        -             -     4     0          3K           43us
       3         0        0       -           -        -             -     1     0          1K            5us

    priority  packets  drops  drop rate  worst latency
           0        1      0         0%            5us
           3        4      0         0%           43us

    """
  switch = mixed_switch("priorities=3")
  trace = "0 1 2 980 3\n".repeat(4) + "0 1 3 980\n"
  command = "replay switch trace --pool 21K --cell 1K --alpha 1 --pause-alpha 1/4"
  expect result_of(command, switch, trace) == printed(expected)
}

test "after a resume, the held packets go before any later one" with scenarios {
  expected = """
    pool     21K in 21 cells of 1024 bytes, with 13 reserved
    alpha    1 for queues, 1/4 for pauses
    packets  7
    drops    0 (0%)
    pauses   1
    peak     3K occupied (14.29%)
    waste    4.30% of the space that packets took, up to 132 bytes at once

    port  received  dropped  pauses  paused for  reserve  peak reserve  sent  lost  peak queue  worst latency
       1         7        0       1        29us      13K            2K     0     0           0              0
       2         0        0       -           -        -             -     4     0          3K         43.5us
       3         0        0       -           -        -             -     2     0          1K          3.9us
       4         0        0       -           -        -             -     1     0          1K           11us

    priority  packets  drops  drop rate  worst latency
           0        1      0         0%           11us
           1        1      0         0%            2us
           2        1      0         0%          3.9us
           3        4      0         0%         43.5us

    """
  switch = mixed_switch("priorities=3")
  trace = "0 1 2 980 3\n".repeat(4) + "29000 1 4 980 0\n31500 1 3 980 1\n31600 1 3 980 2\n"
  command = "replay switch trace --pool 21K --cell 1K --alpha 1 --pause-alpha 1/4"
  expect result_of(command, switch, trace) == printed(expected)
}

test "a stated reserve takes the place of the one that's worked out" with scenarios {
  expected = """
    pool     24K in 24 cells of 1024 bytes, with 16 reserved
    alpha    1 for queues, 1/4 for pauses
    packets  4
    drops    0 (0%)
    pauses   1
    peak     3K occupied (12.50%)
    waste    4.30% of the space that packets took, up to 132 bytes at once

    port  received  dropped  pauses  paused for  reserve  peak reserve  sent  lost  peak queue  worst latency
       1         4        0       1        29us      16K            2K     0     0           0              0
       2         0        0       -           -        -             -     4     0          3K           43us

    """
  switch = mixed_switch("reserve=16K")
  trace = "0 1 2 980\n".repeat(4)
  command = "replay switch trace --pool 24K --cell 1K --alpha 1 --pause-alpha 1/4"
  expect result_of(command, switch, trace) == printed(expected)
}

test "each port on a line has its reserve, in whole cells, and only the rest is shared"
    with scenarios {
  expected = """
    pool     47K in 47 cells of 1024 bytes, with 41 reserved
    alpha    1 for queues, 1/4 for pauses
    packets  7
    drops    1 (14.29%)
    pauses   0
    peak     3K occupied (6.38%)
    waste    4.30% of the space that packets took, up to 132 bytes at once

    port  received  dropped  pauses  paused for  reserve  peak reserve  sent  lost  peak queue  worst latency
       1         1        0       0           0      14K             0     0     0           0              0
       2         0        0       -           -        -             -     3     1          3K           31us
       3         4        1       -           -        -             -     0     0           0              0
       5         0        0       -           -        -             -     3     0          3K            4us
       6         1        0       0           0      14K             0     0     0           0              0
       7         1        0       0           0      13K             0     0     0           0              0

    """
  switch = "max-frame 980\nports 1,6 8G lossless delay=1us reserve=13313\n"
    + "ports 7 8G lossless delay=1us\nports 2,4 800M\nports 3,5 8G\n"
  trace = "0 3 2 980\n".repeat(4) + "50000 1 5 980\n50000 6 5 980\n50000 7 5 980\n"
  command = "replay switch trace --pool 47K --cell 1K --alpha 1 --pause-alpha 1/4"
  expect result_of(command, switch, trace) == printed(expected)
}

test "a sender that obeys too late fills a stated reserve, and loses the rest" with scenarios {
  expected = """
    pool     28K in 28 cells of 1024 bytes, with 20 reserved
    alpha    1 for queues, 1/4 for pauses
    packets  26
    drops    2 (7.69%)
    pauses   1
    peak     22K occupied (78.57%)
    waste    4.30% of the space that packets took, up to 968 bytes at once

    port  received  dropped  pauses  paused for  reserve  peak reserve  sent  lost  peak queue  worst latency
       1        26        2       1       229us      20K           20K     0     0           0              0
       2         0        0       -           -        -             -    23     2         21K          231us
       3         0        0       -           -        -             -     1     0          1K           27us

    priority  packets  drops  drop rate  worst latency
           0        1      0         0%           27us
           3       25      2      8.00%          231us

    """
  switch = mixed_switch("reaction=30us priorities=3 reserve=20K")
  trace = "0 1 2 980 3\n".repeat(25) + "0 1 3 980 0\n"
  command = "replay switch trace --pool 28K --cell 1K --alpha 1 --pause-alpha 1/4"
  expect result_of(command, switch, trace) == printed(expected)
}

test "a report gives each reserve exactly" with scenarios {
  expected = """
    pool     4M in 16,384 cells of 256 bytes, with 9,339 reserved
    alpha    1 for queues, 1/8 for pauses
    packets  3
    drops    0 (0%)
    pauses   0
    peak     3.3K occupied (0.08%)
    waste    6.85% of the space that packets took, up to 228 bytes at once

    port  received  dropped  pauses  paused for  reserve  peak reserve  sent  lost  peak queue  worst latency
       1         1        0       0           0  1044.5K             0     0     0           0              0
       2         0        0       -           -        -             -     3     0        3.3K         25.3us
       3         1        0       0           0   10.25K             0     0     0           0              0
       4         1        0       0           0    1.25M             0     0     0           0              0

    """
  switch = "ports 1 400G lossless delay=7us\nports 2 1G\n"
    + "ports 3 10G lossless delay=2us reserve=10.25K\n"
    + "ports 4 10G lossless delay=2us reserve=1280K\n"
  trace = "0 1 2 1518\n0 3 2 1518\n0 4 2 64\n"
  expect result_of("replay switch -", switch, input: trace) == printed(expected)
}

test "a report gives a reserve and its peak exactly, after pauses" with scenarios {
  expected = """
    pool     20K in 80 cells of 256 bytes, with 41 reserved
    alpha    1 for queues, 1/8 for pauses
    packets  40
    drops    0 (0%)
    pauses   2
    peak     8K occupied (40.00%)
    waste    75.00% of the space that packets took, up to 6K bytes at once

    port  received  dropped  pauses  paused for  reserve  peak reserve  sent  lost  peak queue  worst latency
       1        40        0       2      26.3us   10.25K            7K     0     0           0              0
       2         0        0       -           -        -             -    40     0          8K         29.0us

    """
  trace = "0 1 2 64\n".repeat(40)
  expect result_of("replay switch - --pool 20K", two_ports, input: trace) == printed(expected)
}

test "a pool that's too small for the reserves is refused" with scenarios {
  expect result_of("replay switch trace --pool 2K")
    == refused(1, "the lossless ports reserve 11 cells, and the pool has only 8")
}

test "a pool that's too small for a stated reserve is refused" with scenarios {
  command = "replay switch - --pool 24K --cell 1K --alpha 1 --pause-alpha 1/4"
  expect result_of(command, mixed_switch("reserve=32K"), input: "0 1 2 980\n".repeat(4))
    == refused(1, "the lossless ports reserve 32 cells, and the pool has only 24")
}

test "a small reserve is used as stated, unless it would drop a protected packet" with scenarios {
  switch = mixed_switch("reserve=2K")
  command = "replay switch - --pool 10K --cell 1K --pause-alpha 1/4"
  report = result_of(command, switch, input: "0 1 2 980\n".repeat(4)).stdout
  expect report.contains("with 2 reserved\n") and report.contains("drops    0 (0%)\n")
  expect report.contains("1        29us       2K            2K")
  expect result_of(command, switch, input: "0 1 2 64\n".repeat(8)) == refused(1, overflow)
}

test "a small reserve overflows under the default alphas too" with scenarios {
  switch = "max-frame 980\nports 1 8G lossless delay=1us reserve=2K\nports 2 800M\n"
  trace = "0 1 2 64\n".repeat(6)
  command = "replay switch trace --pool 10K --cell 1K"
  expect result_of(command, switch, trace) == refused(1, overflow)
}
