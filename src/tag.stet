// What the schedule notes about a packet. It's packed in one word, which keeps an arrival to 32
// bytes. With 40, a replay takes about a tenth longer.
import ./units { Priority, WireTime, priority_count, second }

pub type Tag { word: Int where 0 <= it < second * priority_count }

pub inline fn Tag.new(duration: WireTime, priority: Priority) -> Tag {
  claim result.duration() == duration and result.priority() == priority

  Tag { word: duration * priority_count + priority }
}

// How long the packet will take to leave, if it's bound for one port.
pub inline fn Tag.duration(self) -> WireTime { @word / priority_count }

pub inline fn Tag.priority(self) -> Priority { Priority(@word % priority_count) }
