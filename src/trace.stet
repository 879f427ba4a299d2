// Traffic to replay. Each line of its file is a packet: when its sender has it ready, in
// nanoseconds, the port that it arrives on, the ports that it's bound for, and its size.
//
//     1000 3 7 1518
//     1200 4 1,5-8 128
import ./groups { Groups }
import ./mistake { Mistake }
import ./topology { Topology }
import ./units { FrameBytes, min_frame_bytes }

// Picoseconds run out after 106 days. This leaves most of those for senders that fall behind.
const max_days = 30
const max_span = max_days * 24 * 3600 * 1_000_000_000  // in nanoseconds

// `count` equal packets, as a long message makes. `ready` is in nanoseconds, as the file has it.
pub data Packets { ready: Int, group: u32, bytes: FrameBytes, count: u16 = 1 }

pub data Trace {
  by_source: List<List<Packets>>,  // Each port's packets are in the order that they're sent.
  groups: Groups = Groups(),
}

pub fn Trace.size(self) -> Int {
  @by_source.sum(all => all.sum(packets => Int(packets.count)))
}

pub fn Trace.earliest(self) -> Int? { @by_source.filter_map(all => all.first()?.ready).min() }

pub type Parser {
  max_frame: FrameBytes,
  positions: List<u16?>,  // by port number
  known_groups: Map<List<u8>, u32> = Map(),
  line_number: Int = 0,
  trace: Trace,
}

pub fn Parser.new(layout: Topology) -> Parser {
  var positions = List<u16?>()
  for position, each in layout.ports {
    positions.grow_to(Int(each.number) + 1, none)
    positions[each.number] = u16(position)
  }

  trace = Trace { by_source: layout.ports.map(_ => List<Packets>()) }
  Parser { max_frame: layout.max_frame, positions, trace }
}

pub fn Parser.add_line(edit self, line: [u8]) {
  @line_number += 1
  @add_packet(line[..line.find_or_end('#')]) catch e { fail e.at_line(@line_number) }
}

fn Parser.add_packet(edit self, line: [u8]) {
  var words = line.words()
  time = words.next() else return
  (some(from), some(to), some(size), none) = (
    words.next(),
    words.next(),
    words.next(),
    words.next(),
  ) else fail Mistake("expected TIME FROM TO BYTES")

  ready = time.parse_digits(10) else fail Mistake("the time must be a whole number of nanoseconds")
  source = @position(from.parse_digits(10) else fail Mistake("FROM must be one port's number"))
  packet = Packets { ready, group: @group(to), bytes: @frame_bytes(size) }
  if edit @trace.by_source[source].last() is some(last)
      and Packets { ..last, count: 1 } == packet
      and last.count < u16.max_value() {
    last.count += 1
  } else {
    @trace.by_source[source].push(packet)
  }
}

fn Parser.position(self, number: Int) -> u16 {
  some(some(position)) = @positions.get(number) else fail Mistake("the switch has no port {number}")
  position
}

fn Parser.group(edit self, text: [u8]) -> u32 {
  if text.parse_digits(10) is some(number) { return @position(number) }
  if @known_groups.get(text) is some(known) { return known }

  members = topology.parse_numbers(text).map(number => @position(number))
  group = @trace.groups.add(members)
  @known_groups[text] = group
  group
}

fn Parser.frame_bytes(self, text: [u8]) -> FrameBytes {
  if text.parse_digits(10) is some(bytes) and 1 <= bytes <= @max_frame {
    return FrameBytes(max(bytes, min_frame_bytes))
  }

  fail Mistake("the size must be from 1 to {@max_frame} bytes, which is the switch's max-frame")
}

// Puts each sender's packets in order of time.
pub fn Parser.finish(take self) -> Trace {
  var trace = take @trace
  for edit all in trace.by_source {
    if not all.is_sorted_by(packets => packets.ready) { all.sort_by_int(packets => packets.ready) }
  }

  start = trace.earliest() else return trace
  if trace.by_source.any(all => all.last() is some(last) and last.ready - start > max_span) {
    fail Mistake("it spans more than {max_days} days")
  }

  trace
}
