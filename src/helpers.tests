// What several modules' tests need. The slow models are in plain.tests and model.tests.
import system { FakeDisk }
import ./alpha { Alpha }
import ./lines { Parser }
import ./passes { Sizes }
import ./simulation { Settings }
import ./sorting { Batch, Sorter }
import ./stretch { Stretch }
import ./topology { Topology }
import ./trace { Trace }
import ./trial { Ending }
import ./units { CellBytes, PoolBytes }

pub const one = Alpha { numerator: 1, denominator: 1 }
pub const eighth = Alpha { numerator: 1, denominator: 8 }

pub fn settings_of(
  pool: PoolBytes,
  cell: CellBytes = 256,
  queue_alpha: Alpha = one,
  pause_alpha: Alpha = one,
) -> Settings {
  Settings { pool, cell, queue_alpha, pause_alpha }
}

pub fn parse_trace(layout: Topology, text: [u8]) -> Trace {
  var traffic = Trace(layout)
  traffic.add(Parser(layout).read_new(text))
  traffic.sort()
  traffic
}

pub fn sort(layout: Topology, take stretch: Stretch) -> Batch {
  var sorter = Sorter(layout)
  sorter.sort(stretch)
}

// Replays a trace as the commands do, from a file.
pub fn replay_from_disk(
  layout: Topology,
  candidates: [Settings],
  text: Str,
  sizes: Sizes,
) -> List<Ending> {
  var disk = FakeDisk.new()
  disk.files["trace"] = copy text.bytes
  with Fs, Disk, FileInfo, FileControl = take disk {
    passes.replay_all(layout, candidates, "trace", sizes)
  }
}

// Writes a fraction by long division, which has to come to an end.
pub fn as_decimal(numerator: Int, denominator: Int) -> Text {
  var text = "{numerator / denominator}.", rest = numerator % denominator
  while rest > 0 {
    text.add_int(10 * rest / denominator)
    rest = 10 * rest % denominator
  }

  text.trim_suffix(".")
}
