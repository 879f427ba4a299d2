// A trace's file is changed, or replaced, while a command runs.
import io
import sim
import server/scenarios { CommandResult, run_command }
import /src/main { refused, usual_trace, with_tool }

// Runs a command again and again, and changes the disk just before each of its file operations in
// turn. Returns the results, without repeats.
fn results_if_changed(command: Str, trace: Str, change: concurrent fn()) -> List<CommandResult> {
  var results = List<CommandResult>()
  loop {
    scenarios.write_file("trace", trace)
    scenarios.wait(1s)
    (result, made) =
      sim.pause_at_file_operation(results.size + 1, 1m, () => run_command(command), _ => change())
    if made is none { break }
    results.push(result)
  }

  results.dedup()
  results
}

fn overwrite_trace(text: Str) {
  scenarios.main_host().edit_disk(disk => disk.write_file("trace", text))
}

const changed = "trace: it changed during the run"

test "a trace that's overwritten with one of the same length gets no ranking" with scenarios {
  with_tool(() => {
    other = usual_trace.replace("1230", "1000")
    results = results_if_changed("compare switch trace", usual_trace, () => overwrite_trace(other))
    expect results.last() == refused(2, changed)
  })
}

// The padding makes a trace long enough to be replayed as it's read.
fn short_or_long_trace() -> Text { usual_trace + "#".repeat(each(0, 270_000)) + "\n9 4 1 64\n" }

test "whenever and however a trace changes, there's a report on the new one or none"
    with scenarios {
  command = "{each("replay", "compare --pool 8K,1M")} switch trace"
  trace = short_or_long_trace()
  other = each(
    trace.replace("1230", "1000"),
    trace.replace("9 4 1 64", "mistaken"),
    trace + usual_trace,
    "0 1 2 64\n",
    "",
  )

  with_tool(() => {
    overwrite_trace(other)
    on_other = run_command(command)
    expect results_if_changed(command, trace, () => overwrite_trace(other))
      == [on_other, refused(2, changed)]
  })
}

test "whenever a file is renamed over a trace, there's a report on one of the two" with scenarios {
  command = "replay switch trace"
  trace = short_or_long_trace()
  with_tool(() => {
    overwrite_trace(trace)
    on_old = run_command(command)
    results = results_if_changed(command, trace, () => {
      scenarios.main_host()
        .run_function(() => io.save("trace", "0 1 2 64\n") catch e { panic("{e}") })
    })

    expect results == [run_command("replay switch -", input: "0 1 2 64\n"), on_old]
  })
}
