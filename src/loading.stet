// Reads a trace's file in pieces, on all cores.
import cores
import io
import ./lines { Parser }
import ./topology { Topology }
import ./trace { Trace }

// This much text stays in a core's cache.
pub const usual_piece_bytes = 256 << 10

const byte_order_mark: [u8; 3] = [0xef, 0xbb, 0xbf]

type Input { reader: io.Reader, piece_bytes: Size }

// Returns some whole lines, or none at the end of the input.
fn Input.next(edit self) -> List<u8>? {
  var wanted = @piece_bytes
  loop {
    is_last = @reader.fill(wanted) < wanted
    text = @reader.buffered()
    end = if is_last { text.size } else { (text.find_last('\n') else -1) + 1 }
    if end > 0 {
      piece = text[..end].list()
      @reader.skip(end)
      return piece
    }

    if is_last { return none }
    wanted = 2 * text.size
  }
}

pub fn read_whole(layout: Topology, take reader: io.Reader, piece_bytes: Size) -> Trace {
  if reader.fill(3) >= 3 and reader.buffered().starts_with(byte_order_mark) { reader.skip(3) }
  parser = Parser(layout)
  var (traffic, _) = cores.fold_stream(
    Input { reader, piece_bytes },
    Input.next,
    :in_order,
    Trace(layout),
    text => parser.read(text),
    (edit traffic, take piece) => traffic.add(piece),
  )

  traffic.sort()
  traffic
}
