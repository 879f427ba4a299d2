// buffertune replays traffic through a simulated switch. This module reads the files and prints the
// reports, and is the only one that reaches the outside world.
import cli
import io
import system
import ./compare
import ./mistake { Mistake }
import ./options { Command }
import ./report
import ./simulation
import ./topology { Topology }
import ./trace { Trace }

data Failure { exit_code: u8, message: Text }

// These are the exit codes.
const cant_simulate: u8 = 1
const bad_input: u8 = 2
const output_lost: u8 = 3

fn read_topology(file: cli.File) -> Topology {
  topology.parse(io.read_text(file.path())) catch e {
    fail match e {
      Mistake(mistake) => Failure { exit_code: bad_input, message: "{file.text()}: {mistake}" }
      io.Error(error) => Failure { exit_code: bad_input, message: "{error}" }
    }
  }
}

fn read_trace(file: cli.FileOrDash, layout: Topology) -> Trace {
  {
    var parser = trace.Parser(layout)
    io.reader_or_stdin(file.path()).each_line(line => parser.add_line(line))
    parser.finish()
  } catch e {
    fail match e {
      Mistake(mistake) => Failure { exit_code: bad_input, message: "{file.text()}: {mistake}" }
      io.Error(error) => Failure { exit_code: bad_input, message: "{error}" }
    }
  }
}

fn print(text: [u8]) {
  io.with_stdout(add => add(text)) catch e {
    fail Failure { exit_code: output_lost, message: "the output is incomplete: {e}" }
  }
}

fn run(command: Command) {
  match command {
    :replay(switch_file, trace_file, chosen) => {
      layout = read_topology(switch_file)
      traffic = read_trace(trace_file, layout)
      result = simulation.replay(layout, chosen.settings(), traffic) catch refusal {
        fail Failure { exit_code: cant_simulate, message: "{refusal}" }
      }

      print(report.details(layout, chosen.settings(), result))
    }
    :compare(switch_file, trace_file, chosen) => {
      layout = read_topology(switch_file)
      comparison =
        compare.compare(layout, chosen.grid().combinations(), read_trace(trace_file, layout))
      print(report.ranking(comparison))
      if comparison.ranked.is_empty() {
        fail Failure { exit_code: cant_simulate, message: "none of the settings could be replayed" }
      }
    }
  }
}

fn main() -> u8 {
  command = cli.read<Command>("buffertune") catch e { return cli.report(e) }
  run(command) catch failure {
    return io.report(failure.exit_code, "buffertune: {system.unquoted_line(failure.message)}")
  }

  0
}
