// A mistake in an option or a file is named, and ends the command with 2.
import server/scenarios
import /src/main { refused, result_of }

test "a setting that's out of range is refused" with scenarios {
  setting = each("--pool 0", "--pool 5G", "--cell 31", "--alpha 0", "--pause-alpha 1/0")
  expect result_of("replay switch trace {setting}").exit_code == 2
}

test "an alpha that's too fine is refused with its range" with scenarios {
  limit = "--alpha must be a positive number, such as 2, 0.5 or 1/8, whose numerator and "
    + "denominator in lowest terms are from 1 to 1,000,000 (see --help)"
  expect result_of("replay switch trace --alpha 0.0000001") == refused(2, limit)
}

test "a malformed list of settings is refused" with scenarios {
  expect result_of("compare switch trace --cell 64,")
    == refused(2, "--cell must be a size from 32 to 64K (see --help)")
}

test "incast needs a server, and enough ports" with scenarios {
  expect result_of("incast switch --servers {each(0, 5)}")
    == refused(2, "there must be at least one server, and a port for each and for their client")
}

test "incast's priority has to be from 0 to 7" with scenarios {
  expect result_of("incast switch --priority {each("8", "-1", "x")}").exit_code == 2
}

test "a mistake names its file and line" with scenarios {
  expect result_of("replay switch x") == refused(2, "\"x\": no such file or folder")
  expect result_of("replay trace trace")
    == refused(2, "trace: line 1: expected `ports NUMBERS SPEED` or `max-frame BYTES`")
  expect result_of("replay switch -", input: "0 1 2 64\r\n0 1 5 64\r\n")
    == refused(2, "-: line 2: the switch has no port 5")
}

test "a mistake in a priority names its line" with scenarios {
  expect result_of("replay switch -", input: "0 1 2 980 7\n0 1 2 980 8\n")
    == refused(2, "-: line 2: the priority must be from 0 to 7")
  switch = "ports 1 8G lossless delay=1us priorities=3\nports 2 8G priorities=3\n"
  expect result_of("replay switch trace", switch)
    == refused(2, "switch: line 2: only a lossless port may list priorities, after its delay")
}

test "a mistake in a reserve names its line" with scenarios {
  on_lossy = "ports 1 8G lossless delay=1us reserve=32K\nports 2 8G reserve=32K\n"
  expect result_of("replay switch trace", on_lossy)
    == refused(2, "switch: line 2: only a lossless port may state a reserve, after its delay")
  no_size = "ports 1 8G\nports 2 8G lossless delay=1us reserve=plenty\n"
  expect result_of("replay switch trace", no_size)
    == refused(2, "switch: line 2: reserve must be a size from 1 byte to 4G, such as 32K")
}

test "a reserve or a destination can't be given twice" with scenarios {
  switch = "ports 2 1G\nports 1 1G lossless delay=1us reserve=1K priorities=3 reserve=2K\n"
  expect result_of("replay switch trace", switch, "0 1 2 64\n")
    == refused(2, "switch: line 2: reserve is given twice")
  expect result_of("replay switch trace", "ports 1-4 1G\n", "0 1 2 64\n\n0 1 2-4,3 64\n")
    == refused(2, "trace: line 3: port 3 is listed twice")
}

test "a trace with no packets is a mistake" with scenarios {
  expect result_of("compare switch - --pool {each("1K,4M", "1K")}")
    == refused(2, "-: it has no packets")
  expect result_of("replay switch trace", trace: "# nanoseconds from to bytes\n\n")
    == refused(2, "trace: it has no packets")
}
