// The command line.
import cli
import ./alpha { Alpha }
import ./compare { Grid }
import ./incast { Interval, PacketCount, Workload }
import ./parsing
import ./printing
import ./simulation { Settings }
import ./units { CellBytes, PoolBytes, Priority, nanosecond }

// Replays traffic through a simulated switch with a shared packet buffer.
pub type Command =
  | replay(switch: cli.File, trace: cli.FileOrDash, Replay)  // show what happens at each port
  | compare(switch: cli.File, trace: cli.FileOrDash, Compare)  // rank every combination of settings
  | incast(switch: cli.File, Incast)  // print a trace in which many servers answer at once

Command is cli.Cli

pub data Replay {
  pool: ByteSize = default_pool,             // the size of the packet memory
  cell: CellSize = default_cell,             // the size of a cell
  alpha: Alpha = default_alpha,              // a queue may hold this many times the free space
  pause_alpha: Alpha = default_pause_alpha,  // the same for a lossless port, before it pauses
}

Replay is cli.Cli {
  pool as "--pool BYTES",
  cell as "--cell BYTES",
  alpha as "--alpha RATIO",
  pause_alpha as "--pause-alpha RATIO"
}

pub data Compare {
  pool: Choices<ByteSize> = Choices { values: [default_pool] },  // sizes of the packet memory
  cell: Choices<CellSize> = Choices { values: [default_cell] },  // sizes of a cell
  alpha: Choices<Alpha> = Choices { values: [default_alpha] },  // limits for queues
  pause_alpha: Choices<Alpha> = Choices { values: [default_pause_alpha] },  // limits before a pause
}

Compare is cli.Cli {
  pool as "--pool BYTES,...",
  cell as "--cell BYTES,...",
  alpha as "--alpha RATIO,...",
  pause_alpha as "--pause-alpha RATIO,..."
}

pub data Incast {
  packets: PacketCount = 1_000_000,  // how many packets to make
  servers: Int?,  // how many answer each request (all other ports by default)
  answer: ByteSize = ByteSize { bytes: 32 << 10 },  // the average size of an answer
  period: TimeSpan = default_period,  // the time between requests (0s to 1s)
  spread: TimeSpan = default_spread,  // answers begin within this time of their request (0s to 1s)
  seed: u64 = 1,  // the same seed gives the same trace
  priority: Priority?,  // end each line with this priority
}

Incast is cli.Cli {
  answer as "--answer BYTES", period as "--period TIME", spread as "--spread TIME"
}

const default_pool = ByteSize { bytes: 4 << 20 }
const default_cell = CellSize { bytes: 256 }
const default_alpha = Alpha { numerator: 1, denominator: 1 }
const default_pause_alpha = Alpha { numerator: 1, denominator: 8 }
const default_period = TimeSpan { nanoseconds: 1_000_000 }
const default_spread = TimeSpan { nanoseconds: 10_000 }

pub fn Replay.settings(self) -> Settings {
  Settings { pool: @pool.bytes, cell: @cell.bytes, queue_alpha: @alpha, pause_alpha: @pause_alpha }
}

pub fn Compare.grid(self) -> Grid {
  Grid {
    pools: @pool.values.map(size => size.bytes),
    cells: @cell.values.map(size => size.bytes),
    queue_alphas: @alpha.values,
    pause_alphas: @pause_alpha.values,
  }
}

// Returns none unless there are servers, and the switch has ports for them and a client.
pub fn Incast.workload(self, port_count: Int) -> Workload? {
  servers = @servers else (port_count - 1)
  if not 1 <= servers < port_count { return none }
  Workload {
    packets: @packets,
    servers,
    answer: @answer.bytes,
    period: @period.nanoseconds,
    spread: @spread.nanoseconds,
    seed: @seed,
    priority: @priority,
  }
}

// Values with commas between them.
pub data Choices<T> { values: List<T> }

pub Choices<T: FromText> is Shown {
  fn text(self) -> Text { @values.map(value => "{value}").join(",") }
}

pub Choices<T: FromText> is FromText {
  misfit = T.misfit

  fn read(text: Str) -> Choices<T>? {
    var values = List<T>()
    for part in text.split(',') { values.push(try T.read(part)) }
    Choices { values }
  }
}

pub data ByteSize { bytes: PoolBytes }

pub ByteSize is Shown {
  fn text(self) -> Text { printing.size_in_whole_units(@bytes) }
}

pub ByteSize is FromText {
  misfit = "must be a size of up to 4G, such as 512K or 12M"

  fn read(text: Str) -> ByteSize? { ByteSize { bytes: try parsing.parse_pool_bytes(text) } }
}

pub data CellSize { bytes: CellBytes }

pub CellSize is Shown {
  fn text(self) -> Text { "{@bytes}" }
}

pub CellSize is FromText {
  misfit = "must be a size from 32 to 64K"

  fn read(text: Str) -> CellSize? {
    CellSize { bytes: try CellBytes.of(try parsing.parse_bytes(text)) }
  }
}

pub data TimeSpan { nanoseconds: Interval }

pub TimeSpan is Shown {
  fn text(self) -> Text { printing.time_in_whole_units(@nanoseconds * nanosecond) }
}

pub TimeSpan is FromText {
  misfit = "must be 0s to 1s, in whole nanoseconds, such as 500ns or 1.5us"

  fn read(text: Str) -> TimeSpan? {
    delay = parsing.parse_delay(text) else return read_as_duration(text)
    if delay % nanosecond == 0 { TimeSpan { nanoseconds: delay / nanosecond } } else { none }
  }
}

data AnyDuration { length: Duration }

AnyDuration is cli.Cli

// Reads the other ways to spell whole microseconds, such as 0 or 1ms500us. This goes through `cli`
// because `time.parse_duration` would round down a finer time, and not refuse it.
fn read_as_duration(text: Str) -> TimeSpan? {
  AnyDuration { length } = cli.parse<AnyDuration>("", ["--length", text]) catch _ { return none }
  if 0s <= length <= 1s { TimeSpan { nanoseconds: length.micros() * 1000 } } else { none }
}
