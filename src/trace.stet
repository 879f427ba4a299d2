// Traffic to replay, which is put together from the pieces of its file.
import ./groups { Groups, Selection }
import ./lines { Packets, Piece }
import ./mistake { Mistake }
import ./topology { Topology }

// Picoseconds run out after 106 days. This leaves most of those for senders that fall behind.
const max_days = 30
pub const max_span = max_days * 24 * 3600 * 1_000_000_000  // in nanoseconds

pub data Trace {
  by_source: List<List<Packets>>,  // Once it's sorted, these are in the order that they're sent.
  groups: Groups = Groups(),
  lines: Int = 0,
}

pub fn Trace.new(layout: Topology) -> Trace {
  Trace { by_source: layout.ports.map(_ => List<Packets>()) }
}

pub fn Trace.size(self) -> Int {
  @by_source.sum(all => all.sum(packets => Int(packets.count)))
}

pub fn Trace.earliest(self) -> Int? { @by_source.filter_map(all => all.first()?.ready).min() }

pub fn Trace.add(edit self, piece: Piece) {
  if piece.mistake is some(mistake) { fail mistake.after_lines(@lines) }
  @lines += piece.lines
  shift = @groups.add_all(piece.groups)
  for at, packets in piece.packets {
    group = packets.group + if groups.is_list(packets.group) { shift } else { 0 }
    @by_source[piece.sources[at]].push(Packets { ..packets, group })
  }
}

// Adds to a sorted trace, and keeps it sorted.
pub fn Trace.merge(edit self, piece: Piece) {
  sizes = @by_source.map(all => all.size)
  @add(piece)
  (earliest, _) = piece.times else return
  for source, edit all in @by_source {
    if all[max(sizes[source] - 1, 0)..].is_sorted_by(packets => packets.ready) { continue }
    unmoved = all[..sizes[source]].partition_point(packets => packets.ready <= earliest)
    all[unmoved..].sort_by_int(packets => packets.ready)
  }
}

// Forgets the groups that no packet uses any more.
pub fn Trace.tidy_groups(edit self) {
  var selection = Selection()
  for edit all in @by_source {
    for edit packets in all { packets.group = selection.select(@groups, packets.group) }
  }

  @groups = take selection.groups
}

// Puts each sender's packets in order of time.
pub fn Trace.sort(edit self) {
  @by_source.parallel_each((_, edit all) => {
    if not all.is_sorted_by(packets => packets.ready) { all.sort_by_int(packets => packets.ready) }
  })

  start = @earliest() else return
  if @by_source.any(all => all.last() is some(last) and last.ready - start > max_span) {
    fail Mistake("it spans more than {max_days} days")
  }
}
