// Sets of destinations. A group's number is that of its one port, or else stands for a list here.

const first_list = 1 << 16

pub type Groups { ports: List<u16> = [], starts: List<Size> = [0] }

pub fn Groups.new() -> Groups { Groups {} }

pub fn Groups.member_count(self) -> Int { @ports.size }

pub fn is_list(group: u32) -> Bool { group >= first_list }

pub fn Groups.add(edit self, members: [u16]) -> u32 {
  @ports.extend(members)
  @starts.push(@ports.size)
  u32(first_list + @starts.size - 2)
}

// Adds another table's lists, and returns by how much their numbers grow.
pub fn Groups.add_all(edit self, other: Groups) -> u32 {
  shift = u32(@starts.size - 1)
  for start in other.starts[1..] { @starts.push(@ports.size + start) }
  @ports.extend(other.ports)
  shift
}

// This is a constant so that one port can be lent as a list.
const every_port: List<u16> = List.filled_by(first_list, port => u16(port))

pub fn Groups.members(self, group: u32) -> [u16] {
  if not is_list(group) { return every_port[group..group + 1] }
  at = Int(group) - first_list
  @ports[@starts[at]..@starts[at + 1]]
}

// Copies the groups that some packets use out of a larger table, each of them once.
pub type Selection { pub groups: Groups = Groups {}, numbers: Map<u32, u32> = Map() }

pub fn Selection.new() -> Selection { Selection {} }

// Returns the group's number among those that are selected.
pub inline fn Selection.select(edit self, from: Groups, group: u32) -> u32 {
  if is_list(group) { @select_list(from, group) } else { group }
}

fn Selection.select_list(edit self, from: Groups, group: u32) -> u32 {
  if @numbers.get(group) is some(known) { return known }
  number = @groups.add(from.members(group))
  @numbers[group] = number
  number
}
