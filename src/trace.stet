// Traffic to replay, which is put together from the pieces of its file.
import ./groups { Groups, Selection }
import ./lines { Packets, Piece }
import ./mistake { Mistake }
import ./topology { Topology }

// Picoseconds run out after 106 days. This leaves most of those for senders that fall behind.
const max_days = 30
pub const max_span = max_days * 24 * 3600 * 1_000_000_000  // in nanoseconds

pub data Trace {
  by_source: List<List<Packets>>,  // Once it's sorted, these are in the order that they're sent.
  groups: Groups = Groups(),
  lines: Int = 0,
}

pub fn Trace.new(layout: Topology) -> Trace {
  Trace { by_source: layout.ports.map(_ => List<Packets>()) }
}

pub fn Trace.size(self) -> Int {
  @by_source.sum(all => all.sum(packets => Int(packets.count)))
}

pub fn Trace.earliest(self) -> Int? { @by_source.filter_map(all => all.first()?.ready).min() }

pub fn Trace.add(edit self, piece: Piece) {
  if piece.mistake is some(mistake) { fail mistake.after_lines(@lines) }
  @lines += piece.lines
  shift = @groups.add_all(piece.groups)
  has_groups = piece.groups.member_count() > 0
  for source, more in piece.by_source {
    edit all = @by_source[source]
    all.extend(more)
    if not has_groups { continue }
    for edit packets in all.last_items(more.size) {
      if groups.is_list(packets.group) { packets.group += shift }
    }
  }
}

// Sorts a trace that's in order but for each sender's last few entries, which `added` counts.
// Returns how many of the others had to be sorted again with them.
pub fn Trace.sort_in(edit self, added: [Size]) -> Int {
  var moved = 0
  for source, count in added {
    edit all = @by_source[source]
    added_at = all.size - count
    lines.sort_by_time(edit all[added_at..])
    first = copy all.get(added_at) else continue
    if added_at > 0 and all[added_at - 1].ready > first.ready {
      unmoved = all[..added_at].partition_point(packets => packets.ready <= first.ready)
      lines.sort_by_time(edit all[unmoved..])
      moved += added_at - unmoved
    }
  }

  moved
}

// Forgets the groups that no packet uses any more.
pub fn Trace.tidy_groups(edit self) {
  var selection = Selection()
  for edit all in @by_source {
    for edit packets in all { packets.group = selection.select(@groups, packets.group) }
  }

  @groups = take selection.groups
}

// Puts each sender's packets in order of time.
pub fn Trace.sort(edit self) {
  @by_source.parallel_each((_, edit all) => lines.sort_by_time(edit all))
  if lines.time_range(@by_source) is some((earliest, latest)) and latest - earliest > max_span {
    fail Mistake("it spans more than {max_days} days")
  }
}
