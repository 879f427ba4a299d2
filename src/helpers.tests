import ./topology { Topology }
import ./trace { Parser, Trace }

pub fn parse_trace(layout: Topology, text: [u8]) -> Trace {
  var parser = Parser(layout)
  for line in text.split('\n') { parser.add_line(line) }
  parser.finish()
}
