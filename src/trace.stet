// Traffic to replay, which is put together from the pieces of its file.
import ./groups { Groups }
import ./lines { Packets, Piece }
import ./mistake { Mistake }
import ./topology { Topology }

// Picoseconds run out after 106 days. This leaves most of those for senders that fall behind.
const max_days = 30
const max_span = max_days * 24 * 3600 * 1_000_000_000  // in nanoseconds

pub data Trace {
  by_source: List<List<Packets>>,  // Once it's sorted, these are in the order that they're sent.
  groups: Groups = Groups(),
  lines: Int = 0,
}

pub fn Trace.new(layout: Topology) -> Trace {
  Trace { by_source: layout.ports.map(_ => List<Packets>()) }
}

pub fn Trace.size(self) -> Int {
  @by_source.sum(all => all.sum(packets => Int(packets.count)))
}

pub fn Trace.earliest(self) -> Int? { @by_source.filter_map(all => all.first()?.ready).min() }

pub fn Trace.add(edit self, piece: Piece) {
  if piece.mistake is some(mistake) { fail mistake.after_lines(@lines) }
  @lines += piece.lines
  shift = @groups.add_all(piece.groups)
  for at, packets in piece.packets {
    group = packets.group + if groups.is_list(packets.group) { shift } else { 0 }
    @by_source[piece.sources[at]].push(Packets { ..packets, group })
  }
}

// Puts each sender's packets in order of time.
pub fn Trace.sort(edit self) {
  @by_source.parallel_each((_, edit all) => {
    if not all.is_sorted_by(packets => packets.ready) { all.sort_by_int(packets => packets.ready) }
  })

  start = @earliest() else return
  if @by_source.any(all => all.last() is some(last) and last.ready - start > max_span) {
    fail Mistake("it spans more than {max_days} days")
  }
}
