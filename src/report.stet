// Lays out results for people to read.
import unicode { Align }
import ./compare { Comparison }
import ./outcome { Outcome, PortTotals, PriorityTotals, Usage }
import ./printing { rounded_size, rounded_time, size_in_hundredths, size_in_whole_units }
import ./simulation { Settings }
import ./topology { Port, Topology }

// Describes one replay: its totals, a row for each port that had traffic, and then one for each
// priority that had, unless every packet's was 0.
pub fn details(layout: Topology, settings: Settings, result: Outcome) -> Text {
  var rows: List<List<Text>> = [port_columns]
  for at, totals in result.ports {
    if totals.received + totals.sent + totals.lost > 0 {
      rows.push(port_row(layout.ports[at], totals, settings.cell))
    }
  }

  var sections: List<Text> = [summary(settings, result), right_aligned(rows)]
  if result.priorities[1..].any(totals => totals.packets > 0) {
    sections.push(priority_table(result.priorities))
  }

  sections.join("\n")
}

fn summary(settings: Settings, result: Outcome) -> Text {
  cells = settings.pool_cells()
  usage = result.usage
  division = "{cells.with_commas()} cells of {settings.cell} bytes"
  reserved = result.reserved_cells().with_commas()
  peak = rounded_size(usage.peak_cells * settings.cell)
  peak_waste = rounded_size(usage.peak_wasted_bytes)
  """
    pool     {size_in_whole_units(settings.pool)} in {division}, with {reserved} reserved
    alpha    {settings.queue_alpha} for queues, {settings.pause_alpha} for pauses
    packets  {result.packets().with_commas()}
    drops    {result.drops().with_commas()} ({percent(result.drops(), result.packets())})
    pauses   {result.pauses().with_commas()}
    peak     {peak} occupied ({percent(usage.peak_cells, cells)})
    waste    {waste_share(usage)} of the space that packets took, up to {peak_waste} bytes at once

    """
}

const port_columns: List<Text> = [
  "port", "received", "dropped", "pauses", "paused for", "reserve", "peak reserve", "sent", "lost",
  "peak queue", "worst latency",
]

fn port_row(config: Port, totals: PortTotals, cell: Int) -> List<Text> {
  pausing: List<Text> = if config.lossless is none {
    ["-", "-", "-", "-"]
  } else {
    [
      totals.pauses.with_commas(),
      rounded_time(totals.paused_time),
      size_in_hundredths(totals.reserve * cell),
      size_in_hundredths(totals.peak_reserve * cell),
    ]
  }

  arriving: List<Text> = [
    "{config.number}",
    totals.received.with_commas(),
    totals.dropped.with_commas(),
  ]
  leaving: List<Text> = [
    totals.sent.with_commas(),
    totals.lost.with_commas(),
    rounded_size(totals.peak_queue * cell),
    rounded_time(totals.worst_latency),
  ]

  arriving + pausing + leaving
}

fn priority_table(priorities: [PriorityTotals]) -> Text {
  var rows: List<List<Text>> = [["priority", "packets", "drops", "drop rate", "worst latency"]]
  for priority, totals in priorities {
    if totals.packets == 0 { continue }
    rows.push([
      "{priority}",
      totals.packets.with_commas(),
      totals.drops.with_commas(),
      percent(totals.drops, totals.packets),
      rounded_time(totals.worst_latency),
    ])
  }

  right_aligned(rows)
}

// Lists the settings that could be replayed, best first, and then why any others couldn't.
pub fn ranking(comparison: Comparison) -> Text {
  var sections = List<Text>()
  if comparison.ranked.first() is some((_, best)) {
    var rows: List<List<Text>> = [ranking_columns]
    for (settings, result) in comparison.ranked { rows.push(ranking_row(settings, result)) }
    sections.push("{best.packets().with_noun("packet", "packets")}, best settings first\n")
    sections.push(right_aligned(rows))
  }

  // Alphas don't affect the reserves, so many settings are refused in the same words. But they do
  // affect whether a reserve overflows.
  var reasons = Set<Text>()
  for (settings, reason) in comparison.refused {
    var name = "pool {size_in_whole_units(settings.pool)}, cell {settings.cell}"
    if reason is :reserve_too_small(_) {
      name.add(", alpha {settings.queue_alpha}, pause alpha {settings.pause_alpha}")
    }

    reasons.add("not run: {name}: {reason}\n")
  }

  if not reasons.is_empty() { sections.push(reasons.keys().join("")) }
  sections.join("\n")
}

const ranking_columns: List<Text> = [
  "pool", "cell", "alpha", "pause alpha", "drops", "drop rate", "pauses", "waste", "reserved",
  "peak", "worst latency",
]

fn ranking_row(settings: Settings, result: Outcome) -> List<Text> {
  [
    size_in_whole_units(settings.pool),
    "{settings.cell}",
    "{settings.queue_alpha}",
    "{settings.pause_alpha}",
    result.drops().with_commas(),
    percent(result.drops(), result.packets()),
    result.pauses().with_commas(),
    waste_share(result.usage),
    size_in_hundredths(result.reserved_cells() * settings.cell),
    rounded_size(result.usage.peak_cells * settings.cell),
    rounded_time(result.worst_latency()),
  ]
}

fn right_aligned(rows: [List<Text>]) -> Text {
  unicode.format_table(rows, List.filled(rows[0].size, Align.right))
}

fn waste_share(usage: Usage) -> Text { percent(usage.wasted_bytes, usage.taken_bytes()) }

// A few drops among millions of packets mustn't look like none.
fn percent(part: Int, whole: Int) -> Text {
  if part == 0 { return "0%" }
  share = 100.0 * F64(part) / F64(whole)
  if share < 0.01 { "<0.01%" } else { "{share.to_fixed(2)}%" }
}

expect [percent(0, 0), percent(1, 20_000), percent(1, 8)] == ["0%", "<0.01%", "12.50%"]
