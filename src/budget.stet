// Decides which packets get in, and when a sender is paused and resumed. The pool is split into a
// shared part and each lossless port's reserve. That split is in the counts alone, since any cell
// can serve any packet.
import ./alpha { Alpha }
import ./schedule { Arrival, fetch_ahead }
import ./units { Cells, FrameCells }

// The cells that are held by the packets that arrived on one port.
pub data Account {
  alpha: Alpha,  // whichever applies to its packets, so that choosing takes no branch
  reserve: Cells,
  reserve_used: Cells = 0,
  shared_used: u32 = 0,
  is_lossless: Bool,
  is_paused: Bool = false,
}

pub data Limits {
  queue_alpha: Alpha,  // limits an output queue, for packets from lossy ports
  pause_alpha: Alpha,  // limits a lossless port's use of the shared part
  max_frame: FrameCells,
}

fn Limits.alpha_for(self, is_lossless: Bool) -> Alpha {
  if is_lossless { @pause_alpha } else { @queue_alpha }
}

pub type Budget {
  pub readonly limits: Limits,
  pub readonly shared_size: Cells,
  pub readonly shared_free: Cells,
  pub readonly reserves_used: Cells = 0,
  pub readonly accounts: List<Account>,
  // Each output queue's length. A packet counts in full in every queue that has a copy of it.
  pub readonly queued: List<u32>,
}
  claim @shared_free + @accounts.sum(account => Int(account.shared_used)) == @shared_size
  claim @reserves_used == @accounts.sum(account => account.reserve_used)
  claim every account in @accounts { is_sound(account) }
  claim every account in @accounts {
    account.alpha == if account.is_lossless { @limits.pause_alpha } else { @limits.queue_alpha }
  }

// A sender that's running has its whole reserve ahead of it. One that's paused has a packet in the
// switch, whose leaving can resume it.
spec fn is_sound(account: Account) -> Bool {
  account.reserve_used <= account.reserve
    and if account.is_paused { held(account) > 0 } else { account.reserve_used == 0 }
}

spec fn held(account: Account) -> Int { account.shared_used + account.reserve_used }

pub type Verdict = admitted | admitted_with_pause | dropped

// `reserves` has a number for each port, which is 0 for a lossy one.
pub fn Budget.new(shared_size: Cells, reserves: [Cells], limits: Limits) -> Budget {
  Budget {
    limits,
    shared_size,
    shared_free: shared_size,
    accounts: reserves.map(reserve => {
      is_lossless = reserve > 0
      Account { alpha: limits.alpha_for(is_lossless), reserve, is_lossless }
    }),
    queued: List.filled(reserves.size, 0),
  }
}

pub inline fn Budget.occupied(self) -> Int { @shared_size - @shared_free + @reserves_used }

pub fn Budget.set_limits(edit self, shared_size: Cells, queue_alpha: Alpha, pause_alpha: Alpha) {
  @shared_free += shared_size - @shared_size
  @shared_size = shared_size
  @limits = Limits { ..@limits, queue_alpha, pause_alpha }
  for edit account in @accounts { account.alpha = @limits.alpha_for(account.is_lossless) }
}

// Admits a packet from a lossy port if every one of its queues has room under the limit.
pub fn Budget.admit_lossy(edit self, source: u16, targets: [u16], size: FrameCells) -> Verdict {
  require targets.size > 0
  claim result is not :admitted_with_pause
  claim (result is :admitted) == every target in targets {
    (old @queued).get(target) is some(length)
      and is_within(@limits.queue_alpha, length + size, old @shared_free)
      and size <= old @shared_free
  }

  claim if result is :dropped {
    identical(self, old self)
  } else {
    is_charged(old self, self, source, targets, size)
  }

  for target in targets {
    if not @limits.queue_alpha.allows(@queued[target], size, @shared_free) { return :dropped }
  }

  @shared_free -= size
  @accounts[source].shared_used += u32(size)
  lengthen(edit @queued, targets, size)
  :admitted
}

// Admits a packet from a lossless port: to the shared part if the port is under its limit, or else
// to the port's reserve, which pauses the sender. The output queues' limits don't apply.
pub fn Budget.admit_lossless(edit self, source: u16, targets: [u16], size: FrameCells) -> Verdict {
  spec before = (old @accounts)[source]
  spec fits = size <= (old @shared_free)
    and is_within((old @limits).pause_alpha, before.shared_used + size, old @shared_free)
  claim @shared_free == old @shared_free - if fits { size } else { 0 }
  claim (result is :dropped) == (not fits and before.reserve_used + size > before.reserve)
  claim (result is :admitted_with_pause) == (@accounts[source].is_paused and not before.is_paused)
  claim if result is :dropped {
    identical(self, old self)
  } else {
    is_charged(old self, self, source, targets, size)
  }

  // No packet is lost from a sender that hasn't been asked to pause.
  claim if not before.is_paused and size <= before.reserve { result is not :dropped }

  edit account = @accounts[source]
  was_paused = account.is_paused
  if @limits.pause_alpha.allows(account.shared_used, size, @shared_free) {
    @shared_free -= size
    account.shared_used += u32(size)
  } else if account.reserve_used + size <= account.reserve {
    account.reserve_used += size
    @reserves_used += size
    account.is_paused = true
  } else {
    return :dropped
  }

  lengthen(edit @queued, targets, size)
  if account.is_paused and not was_paused { :admitted_with_pause } else { :admitted }
}

// Whether a packet for one port is under its limit, and so would go in the shared part.
pub inline fn Budget.has_room(self, source: u16, target: u16, size: FrameCells) -> Bool {
  claim result
    == (size <= @shared_free
      and if @accounts[source].is_lossless {
        is_within(@limits.pause_alpha, @accounts[source].shared_used + size, @shared_free)
      } else {
        is_within(@limits.queue_alpha, @queued[target] + size, @shared_free)
      })

  account = @accounts[source]
  (in_queue, from_source) = (@queued[target], account.shared_used)
  account.alpha.allows(if account.is_lossless { from_source } else { in_queue }, size, @shared_free)
}

// Admits a packet for one port, for which there's room.
pub inline fn Budget.charge_shared(edit self, source: u16, target: u16, size: FrameCells) {
  claim is_charged(old self, self, source, [target], size)

  @shared_free -= size
  @accounts[source].shared_used += u32(size)
  @queued[target] += u32(size)
}

// Admits the first packet and those like it that follow, until one has no room. Returns how many.
pub fn Budget.charge_alike(edit self, arrivals: [Arrival], target: u16, size: FrameCells) -> Size {
  claim @shared_free == old @shared_free - result * size
  claim @queued[target] == old @queued[target] + result * size

  first = arrivals[0]
  var free = @shared_free, in_queue = @queued[target], count: Size = 0
  for packet in arrivals {
    if not packet.is_like(first) { break }
    arrivals.prefetch(count + fetch_ahead)
    edit account = @accounts[packet.source]
    from_source = account.shared_used
    limited = if account.is_lossless { from_source } else { in_queue }
    if not account.alpha.allows(limited, size, free) { break }
    account.shared_used += u32(size)
    (free, in_queue, count) = (free - size, in_queue + u32(size), count + 1)
  }

  (@shared_free, @queued[target]) = (free, in_queue)
  count
}

// Takes back cells from a port that isn't paused.
pub inline fn Budget.refund_running(edit self, source: u16, size: u16) {
  require not @accounts[source].is_paused or size == 0
  claim held(@accounts[source]) == held(old @accounts[source]) - size

  @accounts[source].shared_used -= size
  @shared_free += size
}

fn lengthen(edit queued: [u32], targets: [u16], size: FrameCells) {
  claim is_lengthened(old queued, queued, targets, size)

  for target in targets { queued[target] += u32(size) }
}

// Records that copies of this total size have left a queue.
pub inline fn Budget.dequeue(edit self, target: u16, size: u32) { @queued[target] -= size }

// Takes back a packet's cells once its last copy has left, and returns whether that resumes its
// sender. They refill the reserve first, since the next pause will need all of it. If the packet
// left some time ago, `freed_since` says by how much the free cells have grown since then.
pub fn Budget.refund(edit self, source: u16, size: FrameCells, freed_since: Int = 0) -> Bool {
  claim held(@accounts[source]) == held(old @accounts[source]) - size
  claim result == (old @accounts[source].is_paused and not @accounts[source].is_paused)

  edit account = @accounts[source]
  to_reserve = min(size, account.reserve_used)
  account.reserve_used -= to_reserve
  @reserves_used -= to_reserve
  account.shared_used -= u32(size - to_reserve)
  @shared_free += size - to_reserve

  resumes = account.is_paused and may_resume(account, @limits, @shared_free - freed_since)
  if resumes { account.is_paused = false }
  resumes
}

// Waiting for room for the largest frame keeps a port from pausing again at its next packet. But a
// port that holds nothing has to resume anyway, as no later departure would wake it.
fn may_resume(account: Account, limits: Limits, shared_free: Cells) -> Bool {
  has_room = limits.pause_alpha.allows(account.shared_used, limits.max_frame, shared_free)
  account.reserve_used == 0 and (has_room or account.shared_used == 0)
}

spec fn is_within(alpha: Alpha, cells: Int, free: Int) -> Bool {
  cells * alpha.denominator <= alpha.numerator * free
}

// The whole packet is charged to its source, once, and to the queue of each copy.
spec fn is_charged(before: Budget, after: Budget, source: u16, targets: [u16], size: Int) -> Bool {
  source < before.accounts.size
    and after.accounts.size == before.accounts.size
    and held(after.accounts[source]) == held(before.accounts[source]) + size
    and (every other in 0..before.accounts.size {
      other == source or after.accounts[other] == before.accounts[other]
    })
    and is_lengthened(before.queued, after.queued, targets, size)
}

spec fn is_lengthened(before: [u32], after: [u32], targets: [u16], size: Int) -> Bool {
  after.size == before.size and every queue in 0..before.size {
    after[queue] == before[queue] + size * targets.count(target => target == queue)
  }
}
