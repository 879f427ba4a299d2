// Reads a piece of a trace's text. Each line is a packet: when its sender has it ready, in
// nanoseconds, the port that it arrives on, the ports that it's bound for, its size, and its
// priority, which is 0 if it's left out.
//
//     1000 3 7 1518
//     1200 4 1,5-8 128 3
import masks
import ./groups { Groups }
import ./mistake { Mistake }
import ./topology { Topology }
import ./units { FrameBytes, Priority, min_frame_bytes }

// `count` equal packets, as a long message makes. `ready` is in nanoseconds, as the file has it.
// A trace may have one of these for each line, so they're kept to 16 bytes.
pub data Packets {
  ready: Int,
  group: u32,
  bytes: FrameBytes,
  priority: Priority = 0,
  count: u8 = 1,
}

// Reading stops at a mistake, whose line number counts from the start of the piece.
pub data Piece {
  by_source: List<List<Packets>> = [],  // Each port's are in order of time.
  groups: Groups = Groups(),
  lines: Int = 0,
  mistake: Mistake? = none,
}

// Returns the earliest time and the latest, of lists that are each in order.
pub fn time_range(by_source: [List<Packets>]) -> (Int, Int)? {
  earliest = try by_source.filter_map(all => all.first()?.ready).min()
  (earliest, try by_source.filter_map(all => all.last()?.ready).max())
}

pub fn sort_by_time(edit all: [Packets]) {
  if not all.is_sorted_by(packets => packets.ready) { all.sort_by_int(packets => packets.ready) }
}

const no_port: u32 = 1 << 16

pub type Parser {
  max_frame: FrameBytes,
  port_count: Size,
  positions: List<u32>,  // by port number
}

pub fn Parser.new(layout: Topology) -> Parser {
  var positions = List<u32>()
  for position, each in layout.ports {
    positions.grow_to(Int(each.number) + 1, no_port)
    positions[each.number] = u32(position)
  }

  Parser { max_frame: layout.max_frame, port_count: layout.ports.size, positions }
}

// Reads whole lines into `piece`, in place of what it had.
pub fn Parser.read(self, text: [u8], edit piece: Piece) {
  piece = Piece { by_source: piece.by_source.take() }
  piece.by_source.grow_to(@port_count, [])
  for edit all in piece.by_source {
    // A port that was busy once mustn't keep its room for good.
    if all.size > 4 * text.size / 16 / @port_count + 16 { all = [] } else { all.clear() }
  }

  var known_groups = Map<List<u8>, u32>(), at: Size = 0
  while at < text.size {
    at = @read_usual_lines(text, at, edit piece)
    if at == text.size { break }
    line = text[at..][..text[at..].find_or_end('\n')]
    at += line.size + 1
    piece.lines += 1
    @read_line(line[..line.find_or_end('#')], edit piece, edit known_groups) catch e {
      piece.mistake = e.at_line(piece.lines)
      break
    }
  }

  for edit all in piece.by_source { sort_by_time(edit all) }
}

pub fn Parser.read_new(self, text: [u8]) -> Piece {
  var piece = Piece {}
  @read(text, edit piece)
  piece
}

// A usual line fits in this many bytes.
const window = 32

// Reads lines that are just four numbers with one blank between each, of which the last three have
// up to four digits, and perhaps a priority of one digit. Returns where the first other line
// begins, or one that's near the end.
simd fn Parser.read_usual_lines(self, text: [u8], from: Size, edit piece: Piece) -> Size {
  var at = from, lines = 0
  while at + 2 * window + 8 <= text.size {
    here = text[at..at + 2 * window + 8]
    breaks = masks.bitmask_x32(k => here[k] == '\n')
    if breaks <= 1 { break }
    length = breaks.trailing_zeros() + 1

    // Each of these is where a number ends.
    ends = masks.bitmask_x32(k => here[k] -% '0' > 9)
    ends_2 = ends & (ends -% 1)
    ends_3 = ends_2 & (ends_2 -% 1)
    ends_4 = ends_3 & (ends_3 -% 1)
    (time_end, from_end) = (ends.trailing_zeros(), ends_2.trailing_zeros())
    (to_end, size_end) = (ends_3.trailing_zeros(), ends_4.trailing_zeros())
    blanks = masks.bitmask_x32(k => (here[k] == ' ') | (here[k] == '\t'))
    if (ends ^ ends_4) & ~blanks != 0 { break }
    var priority: Priority = 0
    if size_end + 1 != length {
      var end = size_end
      if here[end] is ' ' | '\t' {
        priority = Priority.of(here[end + 1] -% '0') else break
        end += 2
      }

      if end + 1 != length and (end + 2 != length or here[end] != '\r') { break }
    }

    ready = read_time(here, time_end) else break
    source = @positions.get(read_short(here, time_end + 1, from_end) else break) else break
    target = @positions.get(read_short(here, from_end + 1, to_end) else break) else break
    bytes = read_short(here, to_end + 1, size_end) else break
    if source | target >= no_port or not 1 <= bytes <= @max_frame { break }

    var count: u8 = 1
    at += length
    while at + window <= text.size and count < u8.max_value() {
      next = text[at..at + window]
      if (~masks.bitmask_x32(k => next[k] == here[k])).trailing_zeros() < length { break }
      (count, at) = (count + 1, at + length)
    }

    packets = Packets { ready, group: target, bytes: padded(bytes), priority, count }
    piece.by_source[source].push(packets)
    lines += count
  }

  piece.lines += lines
  at
}

// The bytes before `end` are digits. Returns none if there are none, or too many.
inline fn read_time(text: [u8], end: Int) -> Int? {
  require text.size >= window + 8, 0 <= end <= window

  if 9 <= end <= 16 {
    high = eight_digits(text.load_le64(0) <<% (8 * (16 - end)))
    return high * 100_000_000 + eight_digits(text.load_le64(end - 8))
  }

  if 1 <= end <= 8 { return eight_digits(text.load_le64(0) <<% (8 * (8 - end))) }
  if not 17 <= end <= 19 { return none }
  high = eight_digits(text.load_le64(0) <<% (8 * (24 - end))) * 100_000_000
  middle = i128(high + eight_digits(text.load_le64(end - 16))) * 100_000_000
  Int.of(middle + i128(eight_digits(text.load_le64(end - 8))))
}

// The bytes from `start` to `end` are digits. Returns none unless there are from one to four.
inline fn read_short(text: [u8], start: Int, end: Int) -> Int? {
  require text.size >= window + 8, 0 <= start <= window + 1, 0 <= end <= window

  missing = start + 4 - end
  if not 0 <= missing <= 3 { return none }
  digits = (text.load_le32(start) <<% (8 * missing)) & 0x0f0f_0f0f
  pairs = ((digits *% (10 * 0x100 + 1)) >> 8) & 0x00ff_00ff
  Int((pairs *% (100 * 0x1_0000 + 1)) >> 16)
}

// Each multiplication joins neighboring digits, or groups of them. A zero byte counts as a 0.
inline fn eight_digits(word: u64) -> Int {
  digits = word & 0x0f0f_0f0f_0f0f_0f0f
  pairs = ((digits *% (10 * 0x100 + 1)) >> 8) & 0x00ff_00ff_00ff_00ff
  fours = ((pairs *% (100 * 0x1_0000 + 1)) >> 16) & 0x0000_ffff_0000_ffff
  Int((fours *% (10_000 * 0x1_0000_0000 + 1)) >> 32)
}

inline fn padded(bytes: Int) -> FrameBytes { FrameBytes(max(bytes, min_frame_bytes)) }

fn Parser.read_line(self, line: [u8], edit piece: Piece, edit known_groups: Map<List<u8>, u32>) {
  var words = line.words()
  time = words.next() else return
  (some(from), some(to), some(size), fifth, none) = (
    words.next(),
    words.next(),
    words.next(),
    words.next(),
    words.next(),
  ) else fail Mistake("expected TIME FROM TO BYTES, and perhaps PRIORITY")

  ready = time.parse_digits(10) else fail Mistake("the time must be a whole number of nanoseconds")
  source = @position(from.parse_digits(10) else fail Mistake("FROM must be one port's number"))
  group = @group(to, edit piece.groups, edit known_groups)
  bytes = @frame_bytes(size)
  priority = parse_priority(fifth else "0") else fail Mistake("the priority must be from 0 to 7")
  piece.by_source[source].push(Packets { ready, group, bytes, priority })
}

fn parse_priority(text: [u8]) -> Priority? { Priority.of(try text.parse_digits(10)) }

fn Parser.position(self, number: Int) -> u16 {
  u16.of(@positions.get(number) else no_port) else fail Mistake("the switch has no port {number}")
}

fn Parser.group(self, text: [u8], edit all: Groups, edit known: Map<List<u8>, u32>) -> u32 {
  if text.parse_digits(10) is some(number) { return @position(number) }
  if known.get(text) is some(group) { return group }

  var members = topology.parse_numbers(text)
  for edit member in members { member = @position(member) }
  group = all.add(members)
  known[text] = group
  group
}

fn Parser.frame_bytes(self, text: [u8]) -> FrameBytes {
  if text.parse_digits(10) is some(bytes) and 1 <= bytes <= @max_frame { return padded(bytes) }
  fail Mistake("the size must be from 1 to {@max_frame} bytes, which is the switch's max-frame")
}
