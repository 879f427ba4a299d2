import ./helpers { as_decimal }
import ./topology

// Returns the time of the second request in the trace that `incast` makes with these options.
fn second_round(period: Str) -> Int? {
  words: List<Text> = ["--packets=3", "--answer=1", "--period={period}", "--spread={period}"]
  chosen = cli.parse<Incast>("incast", words.map(word => word[..])) catch _ { return none }
  layout = topology.parse("ports 1-2 1G") catch e { panic("{e}") }
  var text = List<u8>()
  incast.generate(layout, try chosen.workload(2), piece => text.extend(piece))
  text.utf8_lossy().lines()[2].cut(' ').0.to_int()
}

type InRange = Int where 0 <= it <= 1_000_000_000

test "incast takes any whole number of nanoseconds up to 1s, in any unit" (nanoseconds: InRange) {
  for power, suffix in ["ns", "us", "ms", "s"] {
    expect second_round(as_decimal(nanoseconds, Int(1000).pow(power)) + suffix) == nanoseconds
  }
}

test second_round {
  "0"            => 0
  "-0s"          => 0
  "1ms500us"     => 1_500_000
  "1 ms"         => 1_000_000
  "1µs"          => 1000
  "0.01m"        => 600_000_000
  "PT0.5S"       => 500_000_000
  "1sec"         => 1_000_000_000
  "1"            => none
  "-1ms"         => none
  "1.5ns"        => none
  "1.0005us"     => none
  "1ms500ns"     => none
  "1.000000001s" => none
  "30000y"       => none
}
