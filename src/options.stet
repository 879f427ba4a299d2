// The command line.
import cli
import ./alpha { Alpha }
import ./compare { Grid }
import ./incast { Interval, PacketCount, Workload }
import ./simulation { Settings }
import ./units { CellBytes, PoolBytes, Priority }

// Replays traffic through a simulated switch with a shared packet buffer.
pub type Command =
  | replay(switch: cli.File, trace: cli.FileOrDash, Replay)  // show what happens at each port
  | compare(switch: cli.File, trace: cli.FileOrDash, Compare)  // rank every combination of settings
  | incast(switch: cli.File, Incast)  // print a trace in which many servers answer at once

Command is cli.Cli

pub data Replay {
  pool: ByteSize = default_pool,             // the size of the packet memory
  cell: CellSize = default_cell,             // the size of a cell
  alpha: Alpha = default_alpha,              // a queue may hold this many times the free space
  pause_alpha: Alpha = default_pause_alpha,  // the same for a lossless port, before it pauses
}

Replay is cli.Cli {
  pool as "--pool BYTES",
  cell as "--cell BYTES",
  alpha as "--alpha RATIO",
  pause_alpha as "--pause-alpha RATIO"
}

pub data Compare {
  pool: Choices<ByteSize> = Choices { values: [default_pool] },  // sizes of the packet memory
  cell: Choices<CellSize> = Choices { values: [default_cell] },  // sizes of a cell
  alpha: Choices<Alpha> = Choices { values: [default_alpha] },  // limits for queues
  pause_alpha: Choices<Alpha> = Choices { values: [default_pause_alpha] },  // limits before a pause
}

Compare is cli.Cli {
  pool as "--pool BYTES,...",
  cell as "--cell BYTES,...",
  alpha as "--alpha RATIO,...",
  pause_alpha as "--pause-alpha RATIO,..."
}

pub data Incast {
  packets: PacketCount = 1_000_000,  // how many packets to make
  servers: Int?,  // how many answer each request (all other ports by default)
  answer: ByteSize = ByteSize { bytes: 32 << 10 },  // the average size of an answer
  period: Interval = 1ms,  // the time between requests
  spread: Interval = 10us,  // answers begin within this time of their request
  seed: u64 = 1,  // the same seed gives the same trace
  priority: Priority?,  // end each line with this priority
}

Incast is cli.Cli { answer as "--answer BYTES" }

const default_pool = ByteSize { bytes: 4 << 20 }
const default_cell = CellSize { bytes: 256 }
const default_alpha = Alpha { numerator: 1, denominator: 1 }
const default_pause_alpha = Alpha { numerator: 1, denominator: 8 }

pub fn Replay.settings(self) -> Settings {
  Settings { pool: @pool.bytes, cell: @cell.bytes, queue_alpha: @alpha, pause_alpha: @pause_alpha }
}

pub fn Compare.grid(self) -> Grid {
  Grid {
    pools: @pool.values.map(size => size.bytes),
    cells: @cell.values.map(size => size.bytes),
    queue_alphas: @alpha.values,
    pause_alphas: @pause_alpha.values,
  }
}

// Returns none unless there are servers, and the switch has ports for them and a client.
pub fn Incast.workload(self, port_count: Int) -> Workload? {
  servers = @servers else (port_count - 1)
  if not 1 <= servers < port_count { return none }
  Workload {
    packets: @packets,
    servers,
    answer: @answer.bytes,
    period: @period,
    spread: @spread,
    seed: @seed,
    priority: @priority,
  }
}

// Values with commas between them.
pub data Choices<T> { values: List<T> }

pub Choices<T: FromText> is Shown {
  fn text(self) -> Text { @values.map(value => "{value}").join(",") }
}

pub Choices<T: FromText> is FromText {
  misfit = T.misfit

  fn read(text: Str) -> Choices<T>? {
    var values = List<T>()
    for part in text.split(',') { values.push(try T.read(part)) }
    Choices { values }
  }
}

pub data ByteSize { bytes: PoolBytes }

pub ByteSize is Shown {
  fn text(self) -> Text { units.exact_bytes_text(@bytes) }
}

pub ByteSize is FromText {
  misfit = "must be a size of up to 4G, such as 512K or 12M"

  fn read(text: Str) -> ByteSize? { ByteSize { bytes: try units.parse_pool_bytes(text) } }
}

pub data CellSize { bytes: CellBytes }

pub CellSize is Shown {
  fn text(self) -> Text { "{@bytes}" }
}

pub CellSize is FromText {
  misfit = "must be a size from 32 to 64K"

  fn read(text: Str) -> CellSize? {
    CellSize { bytes: try CellBytes.of(try units.parse_bytes(text)) }
  }
}
