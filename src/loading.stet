// Reads a trace's file in pieces of whole lines.
import cores
import io
import ./lines { Parser }
import ./mistake { Mistake }
import ./topology { Topology }
import ./trace { Trace }

const byte_order_mark: [u8; 3] = [0xef, 0xbb, 0xbf]

// A regular file, and how it was before any of it was read.
pub type Opened { pub readonly file: io.File, at_first: io.Stat }

// Returns the input, and its file if that can be read at any offset and more than once. The name is
// only used once, since another file may take it.
pub fn open(path: Path?) -> (io.Reader, Opened?) {
  file = if path is some(name) {
    io.open(name)
  } else {
    io.open_stdin() else return (io.stdin(), none)
  }

  at_first = file.stat()
  if at_first.kind is not :file { return (file.into_reader(), none) }
  (file.reader(), Opened { file, at_first })
}

pub fn Opened.fail_if_changed(self) {
  now = @file.stat()
  if now.size != @at_first.size or now.modified != @at_first.modified {
    fail Mistake("it changed during the run")
  }
}

// Cuts up a file of `size` bytes. Each line belongs to the piece in which it begins.
pub data Pieces { size: Size, piece_bytes: Size }

pub fn Pieces.count(self) -> Int { @size.ceil_div(@piece_bytes) }

// Reads a piece into `space`, and returns where its lines begin and end.
pub fn Pieces.read(self, file: io.File, number: Int, edit space: List<u8>) -> (Int, Int) {
  // A line begins where the byte before it ends one, so this works from one byte back.
  from = max(number * @piece_bytes - 1, 0)
  last = min((number + 1) * @piece_bytes, @size) - 1 - from
  var filled = 0, end: Int? = none, start = 0
  while end is none {
    wanted = min(if filled == 0 { last + 256 } else { 2 * filled }, @size - from)
    space.grow_to(wanted, 0)
    if file.read_at(from + filled, edit space[filled..wanted]) < wanted - filled {
      fail file.error(:changed)
    }

    filled = wanted
    if number > 0 { start = (space[..last].find('\n') else return (0, 0)) + 1 }
    end = space[last..filled].find('\n').map(at => last + at + 1)
    if from + filled == @size { break }
  }

  if number == 0 and space[..filled].starts_with(byte_order_mark) { start = byte_order_mark.size }
  (start, end else filled)
}

type Input { reader: io.Reader, piece_bytes: Size }

// Returns some whole lines, or none at the end of the input.
fn Input.next(edit self) -> List<u8>? {
  var wanted = @piece_bytes
  loop {
    is_last = @reader.fill(wanted) < wanted
    text = @reader.buffered()
    end = if is_last { text.size } else { (text.find_last('\n') else -1) + 1 }
    if end > 0 {
      piece = text[..end].list()
      @reader.skip(end)
      return piece
    }

    if is_last { return none }
    wanted = 2 * text.size
  }
}

pub fn read_whole(layout: Topology, take reader: io.Reader, piece_bytes: Size) -> Trace {
  if reader.fill(3) >= 3 and reader.buffered().starts_with(byte_order_mark) { reader.skip(3) }
  parser = Parser(layout)
  var traffic = Trace(layout)
  if reader.fill(piece_bytes) < piece_bytes {
    traffic.add(parser.read_new(reader.buffered()))  // This is too little to start the cores for.
  } else {
    (traffic, _) = cores.fold_stream(
      Input { reader, piece_bytes },
      Input.next,
      :in_order,
      traffic,
      text => parser.read_new(text),
      (edit so_far, take piece) => so_far.add(piece),
    )
  }

  traffic.sort()
  traffic
}
