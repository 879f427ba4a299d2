// The command line.
import cli
import ./alpha { Alpha }
import ./compare { Grid }
import ./simulation { Settings }
import ./units { CellBytes, PoolBytes }

// Replays traffic through a simulated switch with a shared packet buffer.
pub type Command =
  | replay(switch: cli.File, trace: cli.FileOrDash, Replay)    // show what happens at each port
  | compare(switch: cli.File, trace: cli.FileOrDash, Compare)  // rank every combination of settings

Command is cli.Cli

pub data Replay {
  pool: PoolSize = default_pool,             // the size of the packet memory
  cell: CellSize = default_cell,             // the size of a cell
  alpha: Alpha = default_alpha,              // a queue may hold this many times the free space
  pause_alpha: Alpha = default_pause_alpha,  // the same for a lossless port, before it pauses
}

Replay is cli.Cli {
  pool as "--pool BYTES",
  cell as "--cell BYTES",
  alpha as "--alpha RATIO",
  pause_alpha as "--pause-alpha RATIO"
}

pub data Compare {
  pool: Choices<PoolSize> = Choices { values: [default_pool] },  // sizes of the packet memory
  cell: Choices<CellSize> = Choices { values: [default_cell] },  // sizes of a cell
  alpha: Choices<Alpha> = Choices { values: [default_alpha] },  // limits for queues
  pause_alpha: Choices<Alpha> = Choices { values: [default_pause_alpha] },  // limits before a pause
}

Compare is cli.Cli {
  pool as "--pool BYTES,...",
  cell as "--cell BYTES,...",
  alpha as "--alpha RATIO,...",
  pause_alpha as "--pause-alpha RATIO,..."
}

const default_pool = PoolSize { bytes: 4 << 20 }
const default_cell = CellSize { bytes: 256 }
const default_alpha = Alpha { numerator: 1, denominator: 1 }
const default_pause_alpha = Alpha { numerator: 1, denominator: 8 }

pub fn Replay.settings(self) -> Settings {
  Settings { pool: @pool.bytes, cell: @cell.bytes, queue_alpha: @alpha, pause_alpha: @pause_alpha }
}

pub fn Compare.grid(self) -> Grid {
  Grid {
    pools: @pool.values.map(size => size.bytes),
    cells: @cell.values.map(size => size.bytes),
    queue_alphas: @alpha.values,
    pause_alphas: @pause_alpha.values,
  }
}

// Values with commas between them.
pub data Choices<T> { values: List<T> }

pub Choices<T: FromText> is Shown {
  fn text(self) -> Text { @values.map(value => "{value}").join(",") }
}

pub Choices<T: FromText> is FromText {
  misfit = T.misfit

  fn read(text: Str) -> Choices<T>? {
    var values = List<T>()
    for part in text.split(',') { values.push(try T.read(part)) }
    Choices { values }
  }
}

pub data PoolSize { bytes: PoolBytes }

pub PoolSize is Shown {
  fn text(self) -> Text { units.exact_bytes_text(@bytes) }
}

pub PoolSize is FromText {
  misfit = "must be a size of up to 4G, such as 512K or 12M"

  fn read(text: Str) -> PoolSize? {
    PoolSize { bytes: try PoolBytes.of(try units.parse_bytes(text)) }
  }
}

pub data CellSize { bytes: CellBytes }

pub CellSize is Shown {
  fn text(self) -> Text { "{@bytes}" }
}

pub CellSize is FromText {
  misfit = "must be a size from 32 to 64K"

  fn read(text: Str) -> CellSize? {
    CellSize { bytes: try CellBytes.of(try units.parse_bytes(text)) }
  }
}
