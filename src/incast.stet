// Makes up traffic in which many servers answer at once. In each round, a client on a random port
// sends one request to several servers, and each of them answers with a burst of packets.
import random { Rng }
import ./topology { Topology }
import ./units { PoolBytes, Priority }

const request_bytes = 128

// With at most a billion rounds of at most a second, a time in nanoseconds can't overflow.
pub type PacketCount = Int where 0 <= it <= 1_000_000_000
pub type Interval = Int where 0 <= it <= 1_000_000_000  // nanoseconds

pub data Workload {
  packets: PacketCount,
  servers: Int,
  answer: PoolBytes,  // Each answer is from half to one and a half times this size.
  period: Interval,   // from one request to the next
  spread: Interval,   // Each answer begins at most this long after its request.
  seed: u64,
  priority: Priority? = none,
}

type Generator { rng: Rng, left: Int, priority: Priority?, text: List<u8> = [] }

// Passes a trace to `add`, a piece at a time. Its last round stops wherever the count is reached.
pub fn generate<E>(layout: Topology, workload: Workload, add: fn([u8]) fails E) fails E {
  require 1 <= workload.servers < layout.ports.size

  numbers = layout.ports.map(each => each.number)
  Workload { seed, packets, priority, .. } = workload
  var generator = Generator { rng: random.new(seed), left: packets, priority }, time = 0
  while generator.left > 0 {
    chosen = generator.rng.sample(numbers, workload.servers + 1)
    (client, servers) = ("{chosen[0]}", chosen[1..].sorted())
    server_list = servers.map(number => "{number}").join(",")
    generator.write("{time} {client} {server_list} ", request_bytes, layout.max_frame, add)
    for server in servers {
      start = time + generator.rng.between(0, workload.spread)
      bytes = generator.rng.between(workload.answer.ceil_div(2), workload.answer * 3 / 2)
      generator.write("{start} {server} {client} ", bytes, layout.max_frame, add)
    }

    time += workload.period
  }

  add(generator.text)
}

// Cuts a message into frames that are all ready at once. The replay paces them at the link's speed.
fn Generator.write<E>(edit self, prefix: Str, bytes: Int, max_frame: Int, add: fn([u8]) fails E)
    fails E {
  var unsent = bytes
  while unsent > 0 and @left > 0 {
    size = min(unsent, max_frame)
    @text.extend(prefix)
    @text.extend_number(size, 10)
    if @priority is some(priority) { @text.extend([' ', '0' + priority]) }
    @text.push('\n')
    unsent -= size
    @left -= 1
    if @text.size >= 1 << 16 {
      add(@text)
      @text.clear()
    }
  }
}
