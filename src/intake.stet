// The traffic that a schedule has yet to send. That's either a whole trace, or the pieces of one,
// which are sorted in as they come.
import ./lines { Piece }
import ./topology { Topology }
import ./trace { Trace }
import ./units { end_of_time, nanosecond }

pub type Intake {
  pub readonly traffic: Trace,
  pub readonly origin: Int?,  // the earliest packet's time, in the file's nanoseconds

  // These two are in picoseconds since the origin. Pieces that are yet to come have no packet ready
  // before the first. Nor has any unsorted entry before the second, which is never later.
  last_piece_from: Int = 0,
  pub readonly known_until: Int,

  unsorted: List<Size>,  // how many entries at the end of each sender's list
  sort_at: Int = 0,      // how many of those there may be in all before they're sorted in
  tidy_at: Int = 0,      // how many members the groups may have before they're tidied
}

pub data OutOfOrder {}

pub fn Intake.whole(take traffic: Trace) -> Intake {
  Intake {
    origin: traffic.earliest(),
    known_until: end_of_time,
    unsorted: List.filled(traffic.by_source.size, 0),
    traffic,
  }
}

pub fn Intake.empty(layout: Topology) -> Intake {
  Intake { ..Intake.whole(Trace(layout)), known_until: 0 }
}

// Returns false if sorting the piece in was put off, so that there's nothing more to send yet.
//
// Fails if the piece begins earlier than one before it, since that time may have been sent. It also
// leaves a span that's too long for the reader of a whole trace to report.
pub fn Intake.add(edit self, piece: Piece, is_last: Bool) -> Bool {
  @tidy_groups()
  if piece.mistake is none and lines.time_range(piece.by_source) is some((earliest, latest)) {
    origin = @origin else earliest
    if earliest - origin < @last_piece_from / nanosecond or latest - origin > trace.max_span {
      fail OutOfOrder {}
    }

    (@origin, @last_piece_from) = (origin, (earliest - origin) * nanosecond)
  }

  @traffic.add(piece)
  for source, more in piece.by_source { @unsorted[source] += more.size }

  // Packets for much later would be sorted again with every piece. So a sort waits for as many new
  // entries as the last one moved old ones, which keeps the work in proportion to the file.
  if @unsorted.sum() < @sort_at and not is_last { return false }
  @sort_at = @traffic.sort_in(@unsorted)
  @unsorted.fill(0)
  @known_until = if is_last { end_of_time } else { @last_piece_from }
  true
}

// Removes a sender's first `count` entries, if they're enough to be worth moving the rest for.
// Returns how many it removed.
pub fn Intake.forget(edit self, source: Int, count: Size) -> Size {
  edit all = @traffic.by_source[source]
  if 2 * count < all.size { return 0 }
  all.remove_range(0, count)
  count
}

fn Intake.tidy_groups(edit self) {
  if @traffic.groups.member_count() <= @tidy_at { return }
  @traffic.tidy_groups()
  @tidy_at = 2 * @traffic.groups.member_count() + @traffic.by_source.sum(all => all.size)
}
