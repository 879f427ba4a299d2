test "ports are read in order of their numbers" {
  text = """
    # The storage rack
    ports 7,2-3 2.5G
    max-frame 9000

    ports 5 100G lossless delay=2us  # to the disks
    ports 65535 1M lossless delay=1ns reaction=3ns
    """
  expect parse(text) == Topology {
    max_frame: 9000,
    ports: [
      Port { number: 2, speed: 2500 },
      Port { number: 3, speed: 2500 },
      Port {
        number: 5,
        speed: 100_000,
        lossless: Lossless { delay: 2_000_000, reaction: 2_000_000 },
      },
      Port { number: 7, speed: 2500 },
      Port { number: 65535, speed: 1, lossless: Lossless { delay: 1000, reaction: 3000 } },
    ],
  }
}

expect parse("ports 0 1G").max_frame == 1518

fn complaint(text: Str) -> Text {
  _ = parse(text) catch e { return "{e}" }
  "accepted"
}

test "a mistake is reported with its line" {
  expect complaint("# empty") == "expected a line such as `ports 1-48 10G`"
  expect complaint("ports 1-4 1G\nports 4 1G") == "line 2: port 4 is described twice"
  expect complaint("ports 1-4,2 1G") == "line 1: port 2 is listed twice"
  expect complaint("max-frame 99\nmax-frame 99") == "line 2: max-frame is given twice"
  expect complaint("max-frame {each(63, 65536)}")
    == "line 1: max-frame must be from 64 to 65535 bytes"
}

test "a malformed line of ports is refused" {
  expect complaint("ports 1") == "line 1: expected `ports NUMBERS SPEED` or `max-frame BYTES`"
  expect complaint("ports 1 10") == "line 1: expected a speed from 1M to 10000G, such as 25G"
  expect complaint("ports {each("4-1", "1,", "1-", "65536", "x")} 1G")
    == "line 1: expected port numbers from 0 to 65535, such as 3 or 1,4-7"
}

test "a lossless port has to state its delay" {
  expect complaint("ports 1 1G lossless").starts_with("line 1: only `lossless delay=TIME`")
  expect complaint("ports 1 1G lossless reaction=1us") == "line 1: expected delay=TIME"
  expect complaint("ports 1 1G lossless delay=2")
    == "line 1: delay must be a time of up to 1s, such as 1.5us"
}

fn listed(rest: Str) -> u8? {
  parse("ports 1 1G lossless delay=1us {rest}").ports[0].lossless?.priorities
}

test "a lossless port may list its priorities, and otherwise has all eight" {
  expect listed("priorities=3") == 0b0000_1000
  expect listed("reaction=2us priorities=5-6,0,3 # storage") == 0b0110_1001
  expect listed(each("", "reaction=2us", "priorities=0-7")) == 0b1111_1111
}

test "a bad list of priorities is refused" {
  list = each("", "8", "6-8", "65536", "-1", "3,3", "2-5,4", "5-3", "3,", "x")
  expect complaint("\nports 1 1G lossless delay=1us priorities={list}")
    == "line 2: expected priorities from 0 to 7, each listed once, such as 3 or 3,5-6"
}

test "priorities come after the times, and only on a lossless port" {
  expect complaint("ports 1 1G priorities=3")
    == "line 1: only a lossless port may list priorities, after its delay"
  rest = each("priorities=3", "delay=1us priorities=3 reaction=1us")
  expect complaint("ports 1 1G lossless {rest}").starts_with("line 1: only `lossless delay=TIME`")
  expect complaint("ports 1 1G lossless delay=1us priorities=3 priorities=4")
    == "line 1: expected reaction=TIME"
}

fn stated(rest: Str) -> List<PoolBytes?> {
  parse("ports 1-2 1G lossless delay=1us {rest}").ports.map(each => each.lossless?.reserve)
}

test "a lossless line may end with a reserve for each of its ports" {
  before = each("", "reaction=2us", "priorities=3", "reaction=2us priorities=3")
  expect stated("{before} reserve=13.5K # from the table") == [13_824, 13_824]
  expect stated(before) == [none, none]
  expect listed("{before} reserve=32K") == listed(before)
}

expect stated("reserve=1") == [1, 1] and stated("reserve=4G") == [1 << 32, 1 << 32]

test "a reserve that wouldn't do as a pool's size is refused" {
  size = each("", "plenty", "0", "-1K", "0.5", "32k", "32KB", "4294967297", "99999999999G")
  expect complaint("\nports 1 1G lossless delay=1us reserve={size}")
    == "line 2: reserve must be a size from 1 byte to 4G, such as 32K"
}

test "a reserve comes once and last, and only on a lossless port" {
  expect complaint("ports 1 1G reserve=32K")
    == "line 1: only a lossless port may state a reserve, after its delay"
  expect complaint("ports 1 1G lossless delay=1us reserve=1K {each("", "priorities=3")} reserve=1K")
    == "line 1: reserve is given twice"
  expect complaint("ports 1 1G lossless delay=1us reserve=1K priorities=3")
    == "line 1: expected reaction=TIME"
  rest = each("reserve=1K", "delay=1us reserve=1K reaction=1us")
  expect complaint("ports 1 1G lossless {rest}").starts_with("line 1: only `lossless delay=TIME`")
}

test "of several mistakes on a line, one in its form is named first, and then the leftmost" {
  expect complaint("ports 1 1G lossless delay=x reserve=x reserve=x")
    == "line 1: reserve is given twice"
  expect complaint("ports 1 1G priorities=x reserve=x").contains("may list priorities")
  expect complaint("ports 1 1G lossless delay=x priorities=x reserve=x").contains("delay must be")
  expect complaint("ports 1 1G lossless delay=1us priorities=x reserve=x")
    .contains("expected priorities")
}
