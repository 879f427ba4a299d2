import ./arrivals { Batch, Sorter }
import ./lines { Parser }
import ./schedule { Sent }
import ./topology { Topology }
import ./trace { Trace }

pub fn parse_trace(layout: Topology, text: [u8]) -> Trace {
  var traffic = Trace(layout)
  traffic.add(Parser(layout).read_new(text))
  traffic.sort()
  traffic
}

pub fn sort(layout: Topology, take sent: Sent) -> Batch {
  var sorter = Sorter(layout)
  sorter.sort(sent)
}

// Writes a fraction by long division, which has to come to an end.
pub fn as_decimal(numerator: Int, denominator: Int) -> Text {
  var text = "{numerator / denominator}.", rest = numerator % denominator
  while rest > 0 {
    text.add_int(10 * rest / denominator)
    rest = 10 * rest % denominator
  }

  text.trim_suffix(".")
}
