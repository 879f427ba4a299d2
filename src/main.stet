// buffertune replays traffic through a simulated switch. This module runs the commands, and prints
// their reports.
import cli
import io
import system
import ./compare { Grid }
import ./incast
import ./mistake { Mistake }
import ./options { Command, Incast }
import ./passes
import ./report
import ./simulation { Settings }
import ./topology { Topology }
import ./trial { Ending }

data Failure { exit_code: u8, message: Text }

// These are the exit codes.
const cant_simulate: u8 = 1
const bad_input: u8 = 2
const output_lost: u8 = 3

fn read_topology(file: cli.File) -> Topology {
  topology.parse(io.read_text(file.path())) catch e {
    fail match e {
      Mistake(mistake) => Failure { exit_code: bad_input, message: "{file.text()}: {mistake}" }
      io.Error(error) => Failure { exit_code: bad_input, message: "{error}" }
    }
  }
}

fn replay_all(layout: Topology, candidates: [Settings], file: cli.FileOrDash) -> List<Ending> {
  passes.replay_all(
    layout,
    candidates,
    file.path(),
    passes.Sizes.suiting(layout, candidates.size),
  ) catch e {
    fail match e {
      Mistake(mistake) => Failure { exit_code: bad_input, message: "{file.text()}: {mistake}" }
      io.Error(error) => Failure { exit_code: bad_input, message: "{error}" }
    }
  }
}

fn print_pieces(write: fn(fn([u8]) fails io.Error) fails io.Error) {
  io.with_stdout(write) catch e {
    fail Failure { exit_code: output_lost, message: "the output is incomplete: {e}" }
  }
}

fn print(text: Str) { print_pieces(add => add(text)) }

fn run_replay(layout: Topology, trace_file: cli.FileOrDash, settings: Settings) {
  match replay_all(layout, [settings], trace_file)[0] {
    :finished(result) => print(report.details(layout, settings, result))
    :refused(refusal) => fail Failure { exit_code: cant_simulate, message: "{refusal}" }
  }
}

fn run_compare(layout: Topology, trace_file: cli.FileOrDash, grid: Grid) {
  candidates = grid.combinations()
  comparison = compare.rank(candidates, replay_all(layout, candidates, trace_file))
  print(report.ranking(comparison))
  if comparison.ranked.is_empty() {
    fail Failure { exit_code: cant_simulate, message: "none of the settings could be replayed" }
  }
}

fn run_incast(layout: Topology, chosen: Incast) {
  workload = chosen.workload(layout.ports.size) else {
    message = "there must be at least one server, and a port for each and for their client"
    fail Failure { exit_code: bad_input, message }
  }

  print_pieces(add => incast.generate(layout, workload, add))
}

fn run(command: Command) {
  match command {
    :replay(switch, traffic, chosen) =>
      run_replay(read_topology(switch), traffic, chosen.settings())
    :compare(switch, traffic, chosen) => run_compare(read_topology(switch), traffic, chosen.grid())
    :incast(switch, chosen) => run_incast(read_topology(switch), chosen)
  }
}

fn main() -> u8 {
  command = cli.read<Command>("buffertune") catch e { return cli.report(e) }
  run(command) catch failure {
    return io.report(failure.exit_code, "buffertune: {system.unquoted_line(failure.message)}")
  }

  0
}
