// What `compare` prints, and the settings that it doesn't run.
import server/scenarios
import /src/main { mixed_switch, overflow, printed, result_of, two_ports }

test "compare ranks the settings, and names those that can't run" with scenarios {
  expected = """
    6 packets, best settings first

    pool  cell  alpha  pause alpha  drops  drop rate  pauses  waste  reserved  peak  worst latency
      1M   256    1/8          1/8      0         0%       0  3.91%     2.75K  6.3K           70us
      1M   256      1          1/8      0         0%       0  3.91%     2.75K  6.3K           70us
      8K   256      1          1/8      1     16.67%       1  3.91%     2.75K    5K           60us
      8K   256    1/8          1/8      4     66.67%       2  3.91%     2.75K  1.3K           30us

    not run: pool 2K, cell 256: the lossless ports reserve 11 cells, and the pool has only 8

    """
  expect result_of("compare switch trace --pool 2K,8K,1M --alpha 0.125,1") == printed(expected)
}

test "compare fails if no settings can run" with scenarios {
  expect result_of("compare switch trace --pool 1K,2K").exit_code == 1
}

test "an option that's repeated keeps its last value" with scenarios {
  expected = """
    2 packets, best settings first

    pool  cell  alpha  pause alpha  drops  drop rate  pauses   waste  reserved  peak  worst latency
    1000    64      1          1/8      0         0%       0  14.58%         0   192        225.4ns
    1000   256      1          1/8      0         0%       0  67.97%         0   512        225.4ns

    """
  switch = "ports 1-2 10G\n"
  trace = "# two packets\r\n0\t1\t2\t15\r\n5 2 2 100"
  command = "compare switch - --pool 1M --pool 1000 --cell 256,64"
  expect result_of(command, switch, input: trace) == printed(expected)
}

test "compare counts all priorities together" with scenarios {
  expected = """
    8 packets, best settings first

    pool  cell  alpha  pause alpha  drops  drop rate  pauses  waste  reserved  peak  worst latency
     64K  1024    1/2          1/4      0         0%       0  4.30%       13K    8K           43us
     64K  1024      4          1/4      0         0%       0  4.30%       13K    8K           43us
     21K  1024      4          1/4      0         0%       2  4.30%       13K    6K           43us
     21K  1024    1/2          1/4      2     25.00%       2  4.30%       13K    4K         42.5us

    not run: pool 12K, cell 1024: the lossless ports reserve 13 cells, and the pool has only 12

    """
  switch = mixed_switch("reaction=500ns priorities=3,5-6")
  trace = "0 1 2 980 3\n0 1 2 980 5\n0 1 4 980 4\n0 1 2 980 6\n"
    + "0 1 4 980 4\n0 1 2 980 3\n0 1 4 980 4\n0 1 4 980\n"
  command = "compare switch - --pool 12K,21K,64K --cell 1K --alpha 1/2,4 --pause-alpha 1/4"
  expect result_of(command, switch, input: trace) == printed(expected)
}

test "a decimal alpha is read as its exact fraction" with scenarios {
  expected = """
    12 packets, best settings first

    pool  cell  alpha  pause alpha  drops  drop rate  pauses  waste  reserved  peak  worst latency
      1M   256  1/128        1/256      1      8.33%       1  1.17%    10.25K   15K         75.1us
      1M   256  1/512        1/256      5     41.67%       1  1.17%    10.25K    9K         75.1us

    """
  switch = "ports 1 10G lossless delay=2us\nports 2,4 1G\nports 3 10G\n"
  trace = "0 1 2 1518\n".repeat(6) + "0 3 4 1518\n".repeat(6)
  command = "compare switch - --pool 1M --alpha 0.0078125,0.001953125 --pause-alpha 0.00390625"
  expect result_of(command, switch, input: trace) == printed(expected)
}

test "a ranking gives what's reserved exactly, in bytes if no unit will do" with scenarios {
  expected = """
    6 packets, best settings first

    pool  cell  alpha  pause alpha  drops  drop rate  pauses   waste  reserved  peak  worst latency
     64K    80      1          1/8      0         0%       1   0.13%      6960  8.9K         75.1us
     64K   256      1          1/8      0         0%       1   1.17%    10.25K    9K         75.1us
     64K   208      1          1/8      0         0%       1   8.77%      9360  9.8K         75.1us
     64K  1024      1          1/8      0         0%       2  25.88%       33K    8K         78.3us

    """
  command = "compare switch - --pool 64K --cell 80,208,256,1K"
  expect result_of(command, two_ports, input: "0 1 2 1518\n".repeat(6)) == printed(expected)
}

test "compare rounds a stated reserve for each cell" with scenarios {
  expected = """
    8 packets, best settings first

    pool  cell  alpha  pause alpha  drops  drop rate  pauses  waste  reserved  peak  worst latency
     64K   256      1          1/4      0         0%       0  4.30%     13.5K    8K           41us
     64K  1024      1          1/4      0         0%       0  4.30%       14K    8K           41us
     20K   256      1          1/4      1     12.50%       1  4.30%     13.5K    6K           43us
     20K  1024      1          1/4      1     12.50%       1  4.30%       14K    6K           43us

    not run: pool 13K, cell 256: the lossless ports reserve 54 cells, and the pool has only 52
    not run: pool 13K, cell 1024: the lossless ports reserve 14 cells, and the pool has only 13

    """
  trace = "0 1 2 980\n".repeat(4) + "0 3 4 980\n".repeat(4)
  command = "compare switch - --pool 13K,20K,64K --cell 256,1K --pause-alpha 1/4"
  expect result_of(command, mixed_switch("reserve=13.5K"), input: trace) == printed(expected)
}

test "compare names the alphas with which a small reserve overflows" with scenarios {
  expected = """
    4 packets, best settings first

    pool  cell  alpha  pause alpha  drops  drop rate  pauses   waste  reserved  peak  worst latency
     10K  1024      1            1      0         0%       0  93.75%        2K    4K          3.4us

    not run: pool 10K, cell 1024, alpha 1, pause alpha 1/8: {overflow}

    """
  trace = "0 1 2 64\n".repeat(4)
  command = "compare switch - --pool 10K --cell 1K --pause-alpha 1/8,1"
  expect result_of(command, mixed_switch("reserve=2K"), input: trace) == printed(expected)
}

test "one comparison may have both kinds of refusal" with scenarios {
  expected = """
    6 packets, best settings first

    pool  cell  alpha  pause alpha  drops  drop rate  pauses   waste  reserved  peak  worst latency
     10K  1024      1            2      0         0%       0  93.75%        2K    6K          5.1us

    not run: pool 1K, cell 1024: the lossless ports reserve 2 cells, and the pool has only 1
    not run: pool 10K, cell 1024, alpha 1, pause alpha 1/8: {overflow}

    """
  switch = "max-frame 980\nports 1 8G lossless delay=1us reserve=2K\nports 2 800M\n"
  trace = "0 1 2 64\n".repeat(6)
  command = "compare switch trace --pool 1K,10K --cell 1K --pause-alpha 1/8,2"
  expect result_of(command, switch, trace) == printed(expected)
}
