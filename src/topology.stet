// The switch's ports, and the file that describes them:
//
//     max-frame 1518
//     ports 1-32 10G
//     ports 33-40,48 25G lossless delay=1.5us
//     ports 41-47 25G lossless delay=1.5us priorities=3,5-6 reserve=32K
import ./mistake { Mistake }
import ./parsing
import ./units { Delay, FrameBytes, Megabits, PoolBytes, Priority }

// A *lossless* port pauses its sender, so that it needn't drop the packets that it *protects*.
//
// The switch reserves room for the stated `delay`, while the sender really takes `reaction` to stop
// or start. Packets can be lost if that's longer. `priorities` has a bit for each that's listed.
pub data Lossless {
  delay: Delay,
  reaction: Delay,
  priorities: u8 = all_priorities,
  reserve: PoolBytes? = none,  // in place of the room that's worked out for the delay
}

const all_priorities: u8 = 0xff

pub data Port { number: u16, speed: Megabits, lossless: Lossless? = none }

// The ports are in order of their numbers, which may have gaps. Only files and reports use those
// numbers. Everything else refers to a port by its position here.
pub data Topology { ports: List<Port>, max_frame: FrameBytes = standard_max_frame }

const standard_max_frame = 1518

// Whether a packet that arrives on this port, with this priority, is protected.
pub spec fn Port.protects(self, priority: Priority) -> Bool {
  @lossless is some(link) and has_bit(link.priorities, priority)
}

// Has a bit for each priority that it protects.
pub fn Port.protected_priorities(self) -> u8 {
  claim every priority: Priority { has_bit(result, priority) == @protects(priority) }

  @lossless?.priorities else 0
}

// Whether it's lossless, and its sender obeys a pause within the stated delay.
pub fn Port.obeys_in_time(self) -> Bool { @lossless is some(link) and link.reaction <= link.delay }

// Whether its link carries both protected packets and others, which can pass them in a pause.
pub fn Port.is_mixed(self) -> Bool {
  @lossless is some(link) and link.priorities != all_priorities
}

// The number of the account that a packet's cells are charged to. For a protected packet, that's
// the position of the port that it arrives on.
pub type Payer = u32

// All unprotected packets share one account, which comes after the ports' own.
pub inline fn unprotected_payer(port_count: Size) -> Size { port_count }

pub fn parse(text: Str) -> Topology {
  var ports = Map<u16, Port>(), max_frame: FrameBytes? = none
  for index, line in text.lines() {
    read_line(line, edit ports, edit max_frame) catch e { fail e.at_line(index + 1) }
  }

  if ports.is_empty() { fail Mistake("expected a line such as `ports 1-48 10G`") }
  Topology {
    ports: ports.values().sorted_by(each => each.number),
    max_frame: max_frame else standard_max_frame,
  }
}

fn read_line(line: Str, edit ports: Map<u16, Port>, edit max_frame: FrameBytes?) {
  words = line.cut('#').0.words().list()
  match words {
    [] => {}
    ["max-frame", bytes] => {
      if max_frame is not none { fail Mistake("max-frame is given twice") }
      max_frame = parse_frame(bytes) else fail Mistake("max-frame must be from 64 to 65535 bytes")
    }
    ["ports", numbers, speed_text, ..] => {
      speed = parsing.parse_speed(speed_text)
        else fail Mistake("expected a speed from 1M to 10000G, such as 25G")
      lossless: Lossless? = if words.size > 3 { parse_lossless(words[3..]) } else { none }
      for number in parse_numbers(numbers) {
        if ports.has(number) { fail Mistake("port {number} is described twice") }
        ports[number] = Port { number, speed, lossless }
      }
    }
    else => fail Mistake("expected `ports NUMBERS SPEED` or `max-frame BYTES`")
  }
}

fn parse_frame(text: Str) -> FrameBytes? { FrameBytes.of(try text.parse_digits(10)) }

// What follows a lossless port's speed, before its values are read:
//
//     lossless delay=TIME [reaction=TIME] [priorities=LIST] [reserve=BYTES]
//
// The times are known by their positions, so they're whole words, whose names may yet be wrong.
data LosslessWords { delay: Str, reaction: Str?, priorities: Str?, reserve: Str? }

fn parse_lossless(words: [Str]) -> Lossless {
  given = split_lossless(words)
  delay = parse_time("delay", given.delay)
  Lossless {
    delay,
    reaction: if given.reaction is some(word) { parse_time("reaction", word) } else { delay },
    priorities: if given.priorities is some(list) {
      parse_priorities(list)
    } else {
      all_priorities
    },
    reserve: if given.reserve is some(size) { parse_reserve(size) } else { none },
  }
}

fn split_lossless(words: [Str]) -> LosslessWords {
  require not words.is_empty()

  (before_reserve, reserve) = cut_last_value(words, "reserve=")
  if reserve is not none and before_reserve.any(word => word.starts_with("reserve=")) {
    fail Mistake("reserve is given twice")
  }

  (start, priorities) = cut_last_value(before_reserve, "priorities=")
  match start {
    ["lossless", delay] => LosslessWords { delay, reaction: none, priorities, reserve }
    ["lossless", delay, reaction] => LosslessWords { delay, reaction, priorities, reserve }
    _ if priorities is not none and words[0] != "lossless" =>
      fail Mistake("only a lossless port may list priorities, after its delay")
    [] => fail Mistake("only a lossless port may state a reserve, after its delay")
    else => fail Mistake(
      "only `lossless delay=TIME`, and then `reaction=TIME`, `priorities=LIST` and "
        + "`reserve=BYTES`, may follow the speed"
    )
  }
}

// If the last word has this prefix, returns the words before it, and the rest of that word.
fn cut_last_value(words: [Str], prefix: Str) -> ([Str], Str?) {
  value = words.last()?.strip_prefix(prefix) else return (words, none)
  (words[..words.size - 1], value)
}

fn parse_reserve(text: Str) -> PoolBytes {
  parsing.parse_pool_bytes(text)
    else fail Mistake("reserve must be a size from 1 byte to 4G, such as 32K")
}

fn parse_priorities(text: Str) -> u8 {
  if parse_distinct(text) is some(numbers)
      and numbers.all(number => number < units.priority_count) {
    return u8(numbers.sum(number => 1 << number))
  }

  fail Mistake("expected priorities from 0 to 7, each listed once, such as 3 or 3,5-6")
}

fn parse_time(name: Str, word: Str) -> Delay {
  value = word.strip_prefix("{name}=") else fail Mistake("expected {name}=TIME")
  parsing.parse_delay(value) else fail Mistake("{name} must be a time of up to 1s, such as 1.5us")
}

// Reads a list of port numbers such as 1,4-7, and returns them in order.
pub fn parse_numbers(text: [u8]) -> List<u16> {
  if parse_distinct(text) is some(numbers) { return numbers }

  var seen = Set<u16>()
  for part in text.split(',') {
    (first, last) = parse_range(part) else break
    for number in first..=last {
      if not seen.add(number) { fail Mistake("port {number} is listed twice") }
    }
  }

  fail Mistake("expected port numbers from 0 to 65535, such as 3 or 1,4-7")
}

// Returns none for any mistake, and leaves finding the first to slower code.
fn parse_distinct(text: [u8]) -> List<u16>? {
  var numbers = List<u16>()
  for part in text.split(',') {
    (first, last) = try parse_range(part)
    for number in first..=last { numbers.push(number) }
    if numbers.size > 1 << 16 { return none }
  }

  numbers.sort()
  if every at in 1..numbers.size { numbers[at - 1] < numbers[at] } { numbers } else { none }
}

fn parse_range(text: [u8]) -> (u16, u16)? {
  (low, high) = text.cut('-')
  first = try u16.of(try low.parse_digits(10))
  last = try u16.of(try (high else return (first, first)).parse_digits(10))
  if first <= last { (first, last) } else { none }
}
