// The traces that `incast` prints.
import server/scenarios
import /src/main { printed, result_of, usual_switch }

const rack = "ports 1-40 10G\nports 41-48 25G lossless delay=2us\n"

test "incast makes a trace that replay accepts" with scenarios {
  made = result_of("incast switch --packets 200 --servers 3 --answer 4K --period 250us")
  expect result_of("replay switch -", input: made.stdout).stdout.contains("packets  200\n")
}

test "incast may be asked for no packets" with scenarios {
  expect result_of("incast switch --packets 0") == printed("")
}

test "incast marks its packets with a priority" with scenarios {
  expected = """
    0 34 26,29 128 3
    3913 26 34 1518 3
    3913 26 34 934 3
    1435 29 34 1169 3
    1000000 19 28,42 128 3
    1009326 28 19 1518 3
    1009326 28 19 1467 3
    1009328 42 19 1518 3

    """
  command = "incast switch --packets 8 --servers 2 --answer 2K --priority 3"
  expect result_of(command, rack) == printed(expected)
}

test "incast's times needn't be whole microseconds" with scenarios {
  expected = """
    0 34 26 128
    0 26 34 913
    1500 34 8 128
    1500 8 34 902
    3000 42 27 128
    3000 27 42 1493
    4500 45 33 128

    """
  command = "incast switch --packets 7 --servers 1 --answer 1K --spread 0ns --period 1.5us"
  expect result_of(command, rack) == printed(expected)
}

test "incast's times may be spelled as other durations are" with scenarios {
  expected = """
    0 34 26 128
    0 26 34 913
    1500000 34 8 128
    1500000 8 34 902
    3000000 42 27 128
    3000000 27 42 1493
    4500000 45 33 128

    """
  command = "incast switch --packets 7 --servers 1 --answer 1K --spread 0 --period 1ms500us"
  expect result_of(command, rack) == printed(expected)
}

test "incast makes the same trace whatever reserve is stated" with scenarios {
  usual = result_of("incast switch --packets 50")
  stating = "{usual_switch} reserve={each("1", "32K", "4G")}"
  expect usual.stdout.lines().size == 50
  expect result_of("incast switch --packets 50", stating) == usual
}
