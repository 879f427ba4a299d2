import ./arrivals { Batch, Sorter }
import ./lines { Parser }
import ./schedule { Sent }
import ./topology { Topology }
import ./trace { Trace }

pub fn parse_trace(layout: Topology, text: [u8]) -> Trace {
  var traffic = Trace(layout)
  traffic.add(Parser(layout).read_new(text))
  traffic.sort()
  traffic
}

pub fn sort(layout: Topology, take sent: Sent) -> Batch {
  var sorter = Sorter(layout)
  sorter.sort(sent)
}
