// What the schedule notes about a packet. It's packed in one word, which keeps an arrival to 32
// bytes. With 40, a replay takes about a tenth longer.
import ./topology { Payer }
import ./units { Priority, WireTime, priority_count, second }

const payer_limit = 1 << 17
const duration_unit = payer_limit * priority_count

pub type Tag { word: Int where 0 <= it < second * duration_unit }

pub inline fn Tag.new(duration: WireTime, payer: Payer, priority: Priority) -> Tag {
  require payer < payer_limit
  claim result.duration() == duration and result.payer() == payer and result.priority() == priority

  Tag { word: duration * duration_unit + Int(priority) * payer_limit + payer }
}

// How long the packet will take to leave, if it's bound for one port.
pub inline fn Tag.duration(self) -> WireTime { @word / duration_unit }

pub inline fn Tag.payer(self) -> Payer { Payer(@word % payer_limit) }

pub inline fn Tag.priority(self) -> Priority { Priority(@word / payer_limit % priority_count) }
