import ./lines { Parser }
import ./topology { Topology }
import ./trace { Trace }

pub fn parse_trace(layout: Topology, text: [u8]) -> Trace {
  var traffic = Trace(layout)
  traffic.add(Parser(layout).read(text))
  traffic.sort()
  traffic
}
