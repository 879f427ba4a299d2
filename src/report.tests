import random
import ./plain
import ./samples { Sample, any_sample, with_reserves }
import ./units

// Reads a printed size as a switch's file would.
fn as_stated(size: Str) -> units.PoolBytes? {
  topology.parse("ports 1 1G lossless delay=0s reserve={size}").ports[0].lossless?.reserve
}

test "printed reserves are exact, and stating them gives the same report" (seed: u64) {
  var rng = random.new(seed)
  sample = any_sample(edit rng)
  Sample { layout, text, settings } = with_reserves(edit rng, sample)
  traffic = plain.parse(layout, text)
  result = plain.replay(layout, settings, traffic) catch _ { return }  // This has no report.
  printed = details(layout, settings, result)
  rows = printed.lines().map(line => line.words().list())

  var stating = layout
  for at, edit config in stating.ports {
    number = "{config.number}"
    row = rows.first_where(each => each.size == port_columns.size and each[0] == number)
      else continue
    edit link = config.lossless else continue
    link.reserve = as_stated(row[5])
    expect link.reserve == result.ports[at].reserve * settings.cell

    peak = result.ports[at].peak_reserve * settings.cell
    if peak == 0 { expect row[6] == "0" } else { expect as_stated(row[6]) == peak }
  }

  expect details(stating, settings, plain.replay(stating, settings, traffic)) == printed

  total = result.reserved_cells() * settings.cell
  if total > 0 { expect as_stated(ranking_row(settings, result)[8]) == total }
}
