// These tests run the real main on a simulated machine.
import sim
import server/scenarios { CommandResult, run_command, start_command }

const switch_text = "max-frame 1230\nports 1-4 1G\nports 9 1G lossless delay=1us"

// Three ports send two packets each to port 1. A packet takes 10 us, and 5 cells of 256 bytes.
const trace_text = "0 2 1 1230\n0 3 1 1230\n0 9 1 1230\n0 2 1 1230\n0 3 1 1230\n0 9 1 1230\n"

fn with_tool(scene: fn()) {
  scenarios.run(
    main,
    autostart: false,
    files: [("switch", switch_text), ("trace", trace_text)],
    scene,
  )
}

fn refused(exit_code: u8, message: Str) -> CommandResult {
  CommandResult { exit_code, stderr: "buffertune: {message}\n" }
}

test "replay reports the totals and each busy port" with scenarios {
  expected = """
    pool     8K in 32 cells of 256 bytes, with 11 reserved
    alpha    1 for queues, 1/8 for pauses
    packets  6
    drops    1 (16.67%)
    pauses   1
    peak     5K occupied (62.50%)
    waste    3.91% of the space that packets took, up to 200 bytes at once

    port  received  dropped  pauses  paused for  reserve  peak reserve  sent  lost  peak queue  worst latency
       1         0        0       -           -        -             -     5     1          5K           60us
       2         2        0       -           -        -             -     0     0           0              0
       3         2        1       -           -        -             -     0     0           0              0
       9         2        0       1        50us    2.75K          2.5K     0     0           0              0

    """
  with_tool(() => {
    expect run_command("replay switch trace --pool 8K") == CommandResult { stdout: expected }
    expect run_command("replay switch - --pool 8K", input: trace_text).stdout == expected
  })
}

test "replay ends with a table of priorities, unless they're all 0" with scenarios {
  expected = """

    priority  packets  drops  drop rate  worst latency
           2        3      1     33.33%           40us
           7        3      0         0%           60us

    """
  with_tool(() => {
    usual = run_command("replay switch trace --pool 8K").stdout
    marked = "0 2 1 1230 7\n0 3 1 1230 2\n0 9 1 1230 2\n0 2 1 1230 7\n0 3 1 1230 2\n0 9 1 1230 7\n"
    expect run_command("replay switch - --pool 8K", input: marked).stdout == usual + expected
    expect run_command("replay switch - --pool 8K", input: trace_text.replace("\n", " 0\n")).stdout
      == usual
  })
}

test "compare ranks the settings, and names those that can't run" with scenarios {
  expected = """
    6 packets, best settings first

    pool  cell  alpha  pause alpha  drops  drop rate  pauses  waste  reserved  peak  worst latency
      1M   256    1/8          1/8      0         0%       0  3.91%     2.75K  6.3K           70us
      1M   256      1          1/8      0         0%       0  3.91%     2.75K  6.3K           70us
      8K   256      1          1/8      1     16.67%       1  3.91%     2.75K    5K           60us
      8K   256    1/8          1/8      4     66.67%       2  3.91%     2.75K  1.3K           30us

    not run: pool 2K, cell 256: the lossless ports reserve 11 cells, and the pool has only 8

    """
  with_tool(() => {
    expect run_command("compare switch trace --pool 2K,8K,1M --alpha 0.125,1")
      == CommandResult { stdout: expected }
  })
}

test "compare fails if no settings can run, or one is malformed" with scenarios {
  with_tool(() => {
    expect run_command("compare switch trace --pool 1K,2K").exit_code == 1
    expect run_command("compare switch trace --cell 64,")
      == refused(2, "--cell must be a size from 32 to 64K (see --help)")
  })
}

test "incast makes a trace that replay accepts" with scenarios {
  with_tool(() => {
    made = run_command("incast switch --packets 200 --servers 3 --answer 4K --period 250us")
    expect run_command("replay switch -", input: made.stdout).stdout.contains("packets  200\n")
    expect run_command("incast switch --servers {each(0, 5)}")
      == refused(2, "there must be at least one server, and a port for each and for their client")
  })
}

test "incast marks its packets with a priority from 0 to 7" with scenarios {
  expected = """
    0 34 26,29 128 3
    3913 26 34 1518 3
    3913 26 34 934 3
    1435 29 34 1169 3
    1000000 19 28,42 128 3
    1009326 28 19 1518 3
    1009326 28 19 1467 3
    1009328 42 19 1518 3

    """
  with_tool(() => {
    scenarios.write_file("rack", "ports 1-40 10G\nports 41-48 25G lossless delay=2us\n")
    expect run_command("incast rack --packets 8 --servers 2 --answer 2K --priority 3")
      == CommandResult { stdout: expected }
    expect run_command("incast rack --priority {each("8", "-1", "x")}").exit_code == 2
  })
}

test "a trace with no packets is a mistake" with scenarios {
  with_tool(() => {
    expect run_command("compare switch - --pool {each("1K,4M", "1K")}")
      == refused(2, "-: it has no packets")
    scenarios.write_file("t", "# nanoseconds from to bytes\n\n")
    expect run_command("replay switch t") == refused(2, "t: it has no packets")
    expect run_command("incast switch --packets 0") == CommandResult {}
  })
}

test "a mistake names its file and line" with scenarios {
  with_tool(() => {
    expect run_command("replay switch x") == refused(2, "\"x\": no such file or folder")
    expect run_command("replay trace trace")
      == refused(2, "trace: line 1: expected `ports NUMBERS SPEED` or `max-frame BYTES`")
    expect run_command("replay switch -", input: "0 1 2 64\r\n0 1 5 64\r\n")
      == refused(2, "-: line 2: the switch has no port 5")
  })
}

test "a byte-order mark is passed over, and the last line needs no ending" with scenarios {
  with_tool(() => {
    result = run_command("replay switch -", input: "\u{feff}0 1 2 64\n0 1 2 64")
    expect result.stdout.contains("packets  2\n")
  })
}

test "a setting that's out of range is refused" with scenarios {
  setting = each("--pool 0", "--pool 5G", "--cell 31", "--alpha 0", "--pause-alpha 1/0")
  with_tool(() => {
    expect run_command("replay switch trace {setting}").exit_code == 2
  })
}

test "a pool that's too small for the reserves is refused" with scenarios {
  with_tool(() => {
    expect run_command("replay switch trace --pool 2K")
      == refused(1, "the lossless ports reserve 11 cells, and the pool has only 8")
  })
}

test "a reader that goes away ends the tool with 141" with scenarios {
  with_tool(() => {
    process = start_command("replay switch trace")
    process.close_output()
    expect process.wait_for_exit(1m) == 141
  })
}

// A frame of 980 bytes takes one cell, and 1 us on the fast ports.
fn mixed_switch(rest: Str) -> Text {
  "max-frame 980\nports 1 8G lossless delay=1us {rest}\nports 2,4 800M\nports 3,5 8G\n"
}

fn expect_replay(switch: Str, trace: Str, alpha: Str, expected: Str, pool: Str = "21K") {
  scenarios.run(main, autostart: false, files: [("s", switch), ("t", trace)], () => {
    expect run_command("replay s t --pool {pool} --cell 1K --alpha {alpha} --pause-alpha 1/4")
      == CommandResult { stdout: expected }
  })
}

test "a port that lists no priorities pauses them all" with scenarios {
  expected = """
    pool     21K in 21 cells of 1024 bytes, with 13 reserved
    alpha    1 for queues, 1/4 for pauses
    packets  5
    drops    0 (0%)
    pauses   2
    peak     3K occupied (14.29%)
    waste    4.30% of the space that packets took, up to 132 bytes at once

    port  received  dropped  pauses  paused for  reserve  peak reserve  sent  lost  peak queue  worst latency
       1         5        0       2        38us      13K            2K     0     0           0              0
       2         0        0       -           -        -             -     4     0          3K           43us
       3         0        0       -           -        -             -     1     0          1K           35us

    priority  packets  drops  drop rate  worst latency
           0        1      0         0%           35us
           3        4      0         0%           43us

    """
  trace = "0 1 2 980 3\n".repeat(4) + "0 1 3 980\n"
  expect_replay(mixed_switch(""), trace, alpha: "1", expected)
}

test "a priority that its port doesn't list follows the lossy rules" with scenarios {
  expected = """
    pool     21K in 21 cells of 1024 bytes, with 13 reserved
    alpha    1/2 for queues, 1/4 for pauses
    packets  7
    drops    3 (42.86%)
    pauses   0
    peak     4K occupied (19.05%)
    waste    4.30% of the space that packets took, up to 176 bytes at once

    port  received  dropped  pauses  paused for  reserve  peak reserve  sent  lost  peak queue  worst latency
       1         6        2       0           0      13K             0     0     0           0              0
       2         0        0       -           -        -             -     4     3          4K           41us
       3         0        0       -           -        -             -     0     1           0              0
       5         1        1       -           -        -             -     0     0           0              0

    priority  packets  drops  drop rate  worst latency
           0        4      1     25.00%           31us
           3        2      1     50.00%           41us
           7        1      1    100.00%              0

    """
  trace = "0 1 2 980 0\n".repeat(4) + "0 1 2,3 980 7\n0 1 2 980 3\n7000 5 2 980 3\n"
  expect_replay(mixed_switch("priorities=3"), trace, alpha: "1/2", expected)
}

test "a mistake in a priority names its line" with scenarios {
  with_tool(() => {
    expect run_command("replay switch -", input: "0 1 2 980 7\n0 1 2 980 8\n")
      == refused(2, "-: line 2: the priority must be from 0 to 7")
    scenarios.write_file(
      "s",
      "ports 1 8G lossless delay=1us priorities=3\nports 2 8G priorities=3\n",
    )
    expect run_command("replay s trace")
      == refused(2, "s: line 2: only a lossless port may list priorities, after its delay")
  })
}

test "an unprotected packet passes those that a pause holds" with scenarios {
  expected = """
    pool     21K in 21 cells of 1024 bytes, with 13 reserved
    alpha    1 for queues, 1/4 for pauses
    packets  5
    drops    0 (0%)
    pauses   1
    peak     4K occupied (19.05%)
    waste    4.30% of the space that packets took, up to 176 bytes at once

    port  received  dropped  pauses  paused for  reserve  peak reserve  sent  lost  peak queue  worst latency
       1         5        0       1        29us      13K            2K     0     0           0              0
       2         0        0       -           -        -             -     4     0          3K           43us
       3         0        0       -           -        -             -     1     0          1K            5us

    priority  packets  drops  drop rate  worst latency
           0        1      0         0%            5us
           3        4      0         0%           43us

    """
  trace = "0 1 2 980 3\n".repeat(4) + "0 1 3 980\n"
  expect_replay(mixed_switch("priorities=3"), trace, alpha: "1", expected)
}

test "after a resume, the held packets go before any later one" with scenarios {
  expected = """
    pool     21K in 21 cells of 1024 bytes, with 13 reserved
    alpha    1 for queues, 1/4 for pauses
    packets  7
    drops    0 (0%)
    pauses   1
    peak     3K occupied (14.29%)
    waste    4.30% of the space that packets took, up to 132 bytes at once

    port  received  dropped  pauses  paused for  reserve  peak reserve  sent  lost  peak queue  worst latency
       1         7        0       1        29us      13K            2K     0     0           0              0
       2         0        0       -           -        -             -     4     0          3K         43.5us
       3         0        0       -           -        -             -     2     0          1K          3.9us
       4         0        0       -           -        -             -     1     0          1K           11us

    priority  packets  drops  drop rate  worst latency
           0        1      0         0%           11us
           1        1      0         0%            2us
           2        1      0         0%          3.9us
           3        4      0         0%         43.5us

    """
  trace = "0 1 2 980 3\n".repeat(4) + "29000 1 4 980 0\n31500 1 3 980 1\n31600 1 3 980 2\n"
  expect_replay(mixed_switch("priorities=3"), trace, alpha: "1", expected)
}

test "compare counts all priorities together" with scenarios {
  expected = """
    8 packets, best settings first

    pool  cell  alpha  pause alpha  drops  drop rate  pauses  waste  reserved  peak  worst latency
     64K  1024    1/2          1/4      0         0%       0  4.30%       13K    8K           43us
     64K  1024      4          1/4      0         0%       0  4.30%       13K    8K           43us
     21K  1024      4          1/4      0         0%       2  4.30%       13K    6K           43us
     21K  1024    1/2          1/4      2     25.00%       2  4.30%       13K    4K         42.5us

    not run: pool 12K, cell 1024: the lossless ports reserve 13 cells, and the pool has only 12

    """
  trace = "0 1 2 980 3\n0 1 2 980 5\n0 1 4 980 4\n0 1 2 980 6\n"
    + "0 1 4 980 4\n0 1 2 980 3\n0 1 4 980 4\n0 1 4 980\n"
  with_tool(() => {
    scenarios.write_file("s", mixed_switch("reaction=500ns priorities=3,5-6"))
    grid = "--pool 12K,21K,64K --cell 1K --alpha 1/2,4 --pause-alpha 1/4"
    expect run_command("compare s - {grid}", input: trace) == CommandResult { stdout: expected }
  })
}

test "a mistake in a reserve names its line" with scenarios {
  with_tool(() => {
    scenarios.write_file("s", "ports 1 8G lossless delay=1us reserve=32K\nports 2 8G reserve=32K\n")
    expect run_command("replay s trace")
      == refused(2, "s: line 2: only a lossless port may state a reserve, after its delay")
    scenarios.write_file("s", "ports 1 8G\nports 2 8G lossless delay=1us reserve=plenty\n")
    expect run_command("replay s trace")
      == refused(2, "s: line 2: reserve must be a size from 1 byte to 4G, such as 32K")
  })
}

test "incast makes the same trace whatever reserve is stated" with scenarios {
  with_tool(() => {
    scenarios.write_file("s", "{switch_text} reserve={each("1", "32K", "4G")}")
    usual = run_command("incast switch --packets 50")
    expect usual.stdout.lines().size == 50 and run_command("incast s --packets 50") == usual
  })
}

test "a stated reserve takes the place of the one that's worked out" with scenarios {
  expected = """
    pool     24K in 24 cells of 1024 bytes, with 16 reserved
    alpha    1 for queues, 1/4 for pauses
    packets  4
    drops    0 (0%)
    pauses   1
    peak     3K occupied (12.50%)
    waste    4.30% of the space that packets took, up to 132 bytes at once

    port  received  dropped  pauses  paused for  reserve  peak reserve  sent  lost  peak queue  worst latency
       1         4        0       1        29us      16K            2K     0     0           0              0
       2         0        0       -           -        -             -     4     0          3K           43us

    """
  trace = "0 1 2 980\n".repeat(4)
  expect_replay(mixed_switch("reserve=16K"), trace, alpha: "1", expected, pool: "24K")
}

test "each port on a line has its reserve, in whole cells, and only the rest is shared"
    with scenarios {
  expected = """
    pool     47K in 47 cells of 1024 bytes, with 41 reserved
    alpha    1 for queues, 1/4 for pauses
    packets  7
    drops    1 (14.29%)
    pauses   0
    peak     3K occupied (6.38%)
    waste    4.30% of the space that packets took, up to 132 bytes at once

    port  received  dropped  pauses  paused for  reserve  peak reserve  sent  lost  peak queue  worst latency
       1         1        0       0           0      14K             0     0     0           0              0
       2         0        0       -           -        -             -     3     1          3K           31us
       3         4        1       -           -        -             -     0     0           0              0
       5         0        0       -           -        -             -     3     0          3K            4us
       6         1        0       0           0      14K             0     0     0           0              0
       7         1        0       0           0      13K             0     0     0           0              0

    """
  switch = "max-frame 980\nports 1,6 8G lossless delay=1us reserve=13313\n"
    + "ports 7 8G lossless delay=1us\nports 2,4 800M\nports 3,5 8G\n"
  trace = "0 3 2 980\n".repeat(4) + "50000 1 5 980\n50000 6 5 980\n50000 7 5 980\n"
  expect_replay(switch, trace, alpha: "1", expected, pool: "47K")
}

test "a sender that obeys too late fills a stated reserve, and loses the rest" with scenarios {
  expected = """
    pool     28K in 28 cells of 1024 bytes, with 20 reserved
    alpha    1 for queues, 1/4 for pauses
    packets  26
    drops    2 (7.69%)
    pauses   1
    peak     22K occupied (78.57%)
    waste    4.30% of the space that packets took, up to 968 bytes at once

    port  received  dropped  pauses  paused for  reserve  peak reserve  sent  lost  peak queue  worst latency
       1        26        2       1       229us      20K           20K     0     0           0              0
       2         0        0       -           -        -             -    23     2         21K          231us
       3         0        0       -           -        -             -     1     0          1K           27us

    priority  packets  drops  drop rate  worst latency
           0        1      0         0%           27us
           3       25      2      8.00%          231us

    """
  switch = mixed_switch("reaction=30us priorities=3 reserve=20K")
  trace = "0 1 2 980 3\n".repeat(25) + "0 1 3 980 0\n"
  expect_replay(switch, trace, alpha: "1", expected, pool: "28K")
}

test "compare rounds a stated reserve for each cell" with scenarios {
  expected = """
    8 packets, best settings first

    pool  cell  alpha  pause alpha  drops  drop rate  pauses  waste  reserved  peak  worst latency
     64K   256      1          1/4      0         0%       0  4.30%     13.5K    8K           41us
     64K  1024      1          1/4      0         0%       0  4.30%       14K    8K           41us
     20K   256      1          1/4      1     12.50%       1  4.30%     13.5K    6K           43us
     20K  1024      1          1/4      1     12.50%       1  4.30%       14K    6K           43us

    not run: pool 13K, cell 256: the lossless ports reserve 54 cells, and the pool has only 52
    not run: pool 13K, cell 1024: the lossless ports reserve 14 cells, and the pool has only 13

    """
  trace = "0 1 2 980\n".repeat(4) + "0 3 4 980\n".repeat(4)
  with_tool(() => {
    scenarios.write_file("s", mixed_switch("reserve=13.5K"))
    grid = "--pool 13K,20K,64K --cell 256,1K --pause-alpha 1/4"
    expect run_command("compare s - {grid}", input: trace) == CommandResult { stdout: expected }
  })
}

test "a pool that's too small for a stated reserve is refused" with scenarios {
  with_tool(() => {
    scenarios.write_file("s", mixed_switch("reserve=32K"))
    settings = "--pool 24K --cell 1K --alpha 1 --pause-alpha 1/4"
    expect run_command("replay s - {settings}", input: "0 1 2 980\n".repeat(4))
      == refused(1, "the lossless ports reserve 32 cells, and the pool has only 24")
  })
}

const overflow =
  "port 1 would drop a protected packet, since it reserves 2 cells, and its delay " + "calls for 13"

test "a small reserve is used as stated, unless it would drop a protected packet" with scenarios {
  command = "replay s - --pool 10K --cell 1K --pause-alpha 1/4"
  with_tool(() => {
    scenarios.write_file("s", mixed_switch("reserve=2K"))
    report = run_command(command, input: "0 1 2 980\n".repeat(4)).stdout
    expect report.contains("with 2 reserved\n") and report.contains("drops    0 (0%)\n")
    expect report.contains("1        29us       2K            2K")
    expect run_command(command, input: "0 1 2 64\n".repeat(8)) == refused(1, overflow)
  })
}

test "compare names the alphas with which a small reserve overflows" with scenarios {
  expected = """
    4 packets, best settings first

    pool  cell  alpha  pause alpha  drops  drop rate  pauses   waste  reserved  peak  worst latency
     10K  1024      1            1      0         0%       0  93.75%        2K    4K          3.4us

    not run: pool 10K, cell 1024, alpha 1, pause alpha 1/8: {overflow}

    """
  with_tool(() => {
    scenarios.write_file("s", mixed_switch("reserve=2K"))
    grid = "--pool 10K --cell 1K --pause-alpha 1/8,1"
    expect run_command("compare s - {grid}", input: "0 1 2 64\n".repeat(4))
      == CommandResult { stdout: expected }
  })
}

test "a report gives each reserve exactly" with scenarios {
  expected = """
    pool     4M in 16,384 cells of 256 bytes, with 9,339 reserved
    alpha    1 for queues, 1/8 for pauses
    packets  3
    drops    0 (0%)
    pauses   0
    peak     3.3K occupied (0.08%)
    waste    6.85% of the space that packets took, up to 228 bytes at once

    port  received  dropped  pauses  paused for  reserve  peak reserve  sent  lost  peak queue  worst latency
       1         1        0       0           0  1044.5K             0     0     0           0              0
       2         0        0       -           -        -             -     3     0        3.3K         25.3us
       3         1        0       0           0   10.25K             0     0     0           0              0
       4         1        0       0           0    1.25M             0     0     0           0              0

    """
  switch = "ports 1 400G lossless delay=7us\nports 2 1G\n"
    + "ports 3 10G lossless delay=2us reserve=10.25K\n"
    + "ports 4 10G lossless delay=2us reserve=1280K\n"
  with_tool(() => {
    scenarios.write_file("s", switch)
    expect run_command("replay s -", input: "0 1 2 1518\n0 3 2 1518\n0 4 2 64\n")
      == CommandResult { stdout: expected }
  })
}

const two_ports = "ports 1 10G lossless delay=2us\nports 2 1G\n"

test "a report gives a reserve and its peak exactly, after pauses" with scenarios {
  expected = """
    pool     20K in 80 cells of 256 bytes, with 41 reserved
    alpha    1 for queues, 1/8 for pauses
    packets  40
    drops    0 (0%)
    pauses   2
    peak     8K occupied (40.00%)
    waste    75.00% of the space that packets took, up to 6K bytes at once

    port  received  dropped  pauses  paused for  reserve  peak reserve  sent  lost  peak queue  worst latency
       1        40        0       2      26.3us   10.25K            7K     0     0           0              0
       2         0        0       -           -        -             -    40     0          8K         29.0us

    """
  with_tool(() => {
    scenarios.write_file("s", two_ports)
    expect run_command("replay s - --pool 20K", input: "0 1 2 64\n".repeat(40))
      == CommandResult { stdout: expected }
  })
}

test "a ranking gives what's reserved exactly, in bytes if no unit will do" with scenarios {
  expected = """
    6 packets, best settings first

    pool  cell  alpha  pause alpha  drops  drop rate  pauses   waste  reserved  peak  worst latency
     64K    80      1          1/8      0         0%       1   0.13%      6960  8.9K         75.1us
     64K   256      1          1/8      0         0%       1   1.17%    10.25K    9K         75.1us
     64K   208      1          1/8      0         0%       1   8.77%      9360  9.8K         75.1us
     64K  1024      1          1/8      0         0%       2  25.88%       33K    8K         78.3us

    """
  with_tool(() => {
    scenarios.write_file("s", two_ports)
    expect run_command(
      "compare s - --pool 64K --cell 80,208,256,1K",
      input: "0 1 2 1518\n".repeat(6),
    ) == CommandResult { stdout: expected }
  })
}

// Runs a command again and again, and changes the disk just before each of its file operations in
// turn. Returns the results, without repeats.
fn results_if_changed(command: Str, trace: Str, change: concurrent fn()) -> List<CommandResult> {
  var results = List<CommandResult>()
  loop {
    scenarios.write_file("trace", trace)
    scenarios.wait(1s)
    (result, made) =
      sim.pause_at_file_operation(results.size + 1, 1m, () => run_command(command), _ => change())
    if made is none { break }
    results.push(result)
  }

  results.dedup()
  results
}

fn overwrite_trace(text: Str) {
  scenarios.main_host().edit_disk(disk => disk.write_file("trace", text))
}

const changed = "trace: it changed during the run"

test "a trace that's overwritten with one of the same length gets no ranking" with scenarios {
  with_tool(() => {
    other = trace_text.replace("1230", "1000")
    results = results_if_changed("compare switch trace", trace_text, () => overwrite_trace(other))
    expect results.last() == refused(2, changed)
  })
}

// The padding makes a trace long enough to be replayed as it's read.
fn short_or_long_trace() -> Text { trace_text + "#".repeat(each(0, 270_000)) + "\n9 4 1 64\n" }

test "whenever and however a trace changes, there's a report on the new one or none"
    with scenarios {
  command = "{each("replay", "compare --pool 8K,1M")} switch trace"
  trace = short_or_long_trace()
  other = each(
    trace.replace("1230", "1000"),
    trace.replace("9 4 1 64", "mistaken"),
    trace + trace_text,
    "0 1 2 64\n",
    "",
  )

  with_tool(() => {
    overwrite_trace(other)
    on_other = run_command(command)
    expect results_if_changed(command, trace, () => overwrite_trace(other))
      == [on_other, refused(2, changed)]
  })
}

test "whenever a file is renamed over a trace, there's a report on one of the two" with scenarios {
  command = "replay switch trace"
  trace = short_or_long_trace()
  with_tool(() => {
    overwrite_trace(trace)
    on_old = run_command(command)
    results = results_if_changed(command, trace, () => {
      scenarios.main_host()
        .run_function(() => io.save("trace", "0 1 2 64\n") catch e { panic("{e}") })
    })

    expect results == [run_command("replay switch -", input: "0 1 2 64\n"), on_old]
  })
}

test "a decimal alpha is read as its exact fraction" with scenarios {
  expected = """
    12 packets, best settings first

    pool  cell  alpha  pause alpha  drops  drop rate  pauses  waste  reserved  peak  worst latency
      1M   256  1/128        1/256      1      8.33%       1  1.17%    10.25K   15K         75.1us
      1M   256  1/512        1/256      5     41.67%       1  1.17%    10.25K    9K         75.1us

    """
  trace = "0 1 2 1518\n".repeat(6) + "0 3 4 1518\n".repeat(6)
  limit = "--alpha must be a positive number, such as 2, 0.5 or 1/8, whose numerator and "
    + "denominator in lowest terms are from 1 to 1,000,000 (see --help)"
  with_tool(() => {
    scenarios.write_file("s", "ports 1 10G lossless delay=2us\nports 2,4 1G\nports 3 10G\n")
    grid = "--pool 1M --alpha 0.0078125,0.001953125 --pause-alpha 0.00390625"
    expect run_command("compare s - {grid}", input: trace) == CommandResult { stdout: expected }
    expect run_command("replay switch trace --alpha 0.0000001") == refused(2, limit)
  })
}

test "incast's times needn't be whole microseconds" with scenarios {
  expected = """
    0 34 26 128
    0 26 34 913
    1500 34 8 128
    1500 8 34 902
    3000 42 27 128
    3000 27 42 1493
    4500 45 33 128

    """
  with_tool(() => {
    scenarios.write_file("s", "ports 1-40 10G\nports 41-48 25G lossless delay=2us\n")
    expect run_command("incast s --packets 7 --servers 1 --answer 1K --spread 0ns --period 1.5us")
      == CommandResult { stdout: expected }
  })
}
