// Runs the real main on a simulated machine. The tests in commands/ share what's here.
import server/scenarios { CommandResult, run_command, start_command }

pub const usual_switch = "max-frame 1230\nports 1-4 1G\nports 9 1G lossless delay=1us"

// Three ports send two packets each to port 1. A packet takes 10 us, and 5 cells of 256 bytes.
pub const usual_trace = "0 2 1 1230\n0 3 1 1230\n0 9 1 1230\n0 2 1 1230\n0 3 1 1230\n0 9 1 1230\n"

pub const two_ports = "ports 1 10G lossless delay=2us\nports 2 1G\n"

// `rest` ends the lossless port's line. A frame of 980 bytes takes one cell of 1K, and 1 us on the
// fast ports.
pub fn mixed_switch(rest: Str) -> Text {
  "max-frame 980\nports 1 8G lossless delay=1us {rest}\nports 2,4 800M\nports 3,5 8G\n"
}

// The refusal when that switch has `reserve=2K`, and overflows it.
pub const overflow =
  "port 1 would drop a protected packet, since it reserves 2 cells, and its delay calls for 13"

// The machine has two files, named `switch` and `trace`.
pub fn with_tool(switch: Str = usual_switch, trace: Str = usual_trace, scene: fn()) {
  scenarios.run(main, autostart: false, files: [("switch", switch), ("trace", trace)], scene)
}

// Runs one command on a machine of its own.
pub fn result_of(
  command: Str,
  switch: Str = usual_switch,
  trace: Str = usual_trace,
  input: Str = "",
) -> CommandResult {
  var result: CommandResult? = none
  with_tool(switch, trace, () => { result = run_command(command, input: input) })
  result else panic("the command has run")
}

pub fn printed(stdout: Str) -> CommandResult { CommandResult { stdout } }

pub fn refused(exit_code: u8, message: Str) -> CommandResult {
  CommandResult { exit_code, stderr: "buffertune: {message}\n" }
}

test "a reader that goes away ends the tool with 141" with scenarios {
  with_tool(() => {
    process = start_command("replay switch trace")
    process.close_output()
    expect process.wait_for_exit(1m) == 141
  })
}
