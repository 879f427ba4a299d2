// Decides which packets get in, and when a sender is paused and resumed. The pool is split into a
// shared part and each lossless port's reserve. That split is in the counts alone, since any cell
// can serve any packet.
import ./alpha { Alpha }
import ./arrival { Arrival, fetch_ahead }
import ./topology { Payer }
import ./units { Cells, FrameCells }

// The cells that are held by the protected packets from one port, or by all the unprotected ones.
// A lossy port protects nothing, so its account stays empty.
pub data Account {
  alpha: Alpha,  // whichever applies to its packets, so that choosing takes no branch
  reserve: Cells,
  reserve_used: Cells = 0,
  shared_used: u32 = 0,
  is_protected: Bool,  // whether its packets are
  is_paused: Bool = false,
}

pub data Limits {
  queue_alpha: Alpha,  // limits an output queue, for unprotected packets
  pause_alpha: Alpha,  // limits a port's use of the shared part, for protected packets
  max_frame: FrameCells,
}

fn Limits.alpha_for(self, is_protected: Bool) -> Alpha {
  if is_protected { @pause_alpha } else { @queue_alpha }
}

pub type Budget {
  pub readonly limits: Limits,
  pub readonly shared_size: Cells,
  pub readonly shared_free: Cells,
  pub readonly reserves_used: Cells = 0,
  pub readonly accounts: List<Account>,
  // Each output queue's length. A packet counts in full in every queue that has a copy of it.
  pub readonly queued: List<u32>,
}
  claim @shared_free + @accounts.sum(account => Int(account.shared_used)) == @shared_size
  claim @reserves_used == @accounts.sum(account => account.reserve_used)
  claim every account in @accounts { is_sound(account) }
  claim every account in @accounts {
    account.alpha == if account.is_protected { @limits.pause_alpha } else { @limits.queue_alpha }
  }
  claim @accounts.size == @queued.size + 1 and not @accounts[@unprotected_payer()].is_protected
  claim every method { has_same_ports(old self, self) }
  claim every method except [set_limits] {
    @limits == old @limits and @shared_size == old @shared_size
  }

pub spec fn has_same_ports(before: Budget, after: Budget) -> Bool {
  after.size() - after.shared_size == before.size() - before.shared_size
    and after.accounts.size == before.accounts.size
    and every payer, was in before.accounts {
      now = after.accounts[payer]
      now.reserve == was.reserve and now.is_protected == was.is_protected
    }
}

// A sender that's running has its whole reserve ahead of it. One that's paused has a packet in the
// switch, whose leaving can resume it.
spec fn is_sound(account: Account) -> Bool {
  account.reserve_used <= account.reserve
    and if account.is_paused { held(account) > 0 } else { account.reserve_used == 0 }
}

pub spec fn held(account: Account) -> Int { account.shared_used + account.reserve_used }

pub type Verdict = admitted | admitted_with_pause | dropped

// `reserves` has a number for each port, which is 0 for a lossy one.
pub fn Budget.new(shared_size: Cells, reserves: [Cells], limits: Limits) -> Budget {
  claim result.size() == shared_size + reserves.sum() and result.occupied() == 0
  claim result.limits == limits and result.queued.size == reserves.size
  claim every account in result.accounts { held(account) == 0 }
  claim every source, reserve in reserves {
    result.accounts[source].reserve == reserve
      and result.accounts[source].is_protected == (reserve > 0)
      and result.queued[source] == 0
  }

  var accounts = reserves.map(reserve => {
    is_protected = reserve > 0
    Account { alpha: limits.alpha_for(is_protected), reserve, is_protected }
  })

  accounts.push(Account { alpha: limits.queue_alpha, reserve: 0, is_protected: false })
  Budget {
    limits,
    shared_size,
    shared_free: shared_size,
    accounts,
    queued: List.filled(reserves.size, 0),
  }
}

pub inline fn Budget.unprotected_payer(self) -> Size { topology.unprotected_payer(@queued.size) }

pub inline fn Budget.occupied(self) -> Int { @shared_size - @shared_free + @reserves_used }

// The whole pool's cells.
pub spec fn Budget.size(self) -> Int { @shared_size + @accounts.sum(account => account.reserve) }

pub fn Budget.set_limits(edit self, shared_size: Cells, queue_alpha: Alpha, pause_alpha: Alpha) {
  claim @shared_size == shared_size
    and @limits == Limits { ..old @limits, queue_alpha, pause_alpha }
  claim @holds_same_as(old self) and @occupied() == (old self).occupied()

  @shared_free += shared_size - @shared_size
  @shared_size = shared_size
  @limits = Limits { ..@limits, queue_alpha, pause_alpha }
  for edit account in @accounts { account.alpha = @limits.alpha_for(account.is_protected) }
}

// Admits an unprotected packet if every one of its queues has room under the limit.
pub fn Budget.admit_unprotected(
  edit self,
  payer: Payer,
  targets: [u16],
  size: FrameCells,
) -> Verdict {
  require targets.size > 0
  proved require payer < @accounts.size and not @accounts[payer].is_protected
  claim result is not :admitted_with_pause
  claim (result is :admitted) == every target in targets {
    (old @queued).get(target) is some(length)
      and fits(@limits.queue_alpha, length, size, old @shared_free)
  }

  claim if result is :dropped {
    identical(self, old self)
  } else {
    is_charged(old self, self, payer, targets, size)
  }

  for target in targets {
    if not @limits.queue_alpha.allows(@queued[target], size, @shared_free) { return :dropped }
  }

  @shared_free -= size
  @accounts[payer].shared_used += u32(size)
  lengthen(edit @queued, targets, size)
  :admitted
}

// Admits a protected packet: to the shared part if its port is under the limit, or else to the
// port's reserve, which pauses the sender. The output queues' limits don't apply.
pub fn Budget.admit_protected(
  edit self,
  payer: Payer,
  targets: [u16],
  size: FrameCells,
) -> Verdict {
  spec before = (old @accounts)[payer]
  spec has_room = fits((old @limits).pause_alpha, before.shared_used, size, old @shared_free)
  proved require payer < @accounts.size and @accounts[payer].is_protected
  claim @shared_free == old @shared_free - if has_room { size } else { 0 }
  claim (result is :dropped) == (not has_room and before.reserve_used + size > before.reserve)
  claim @accounts[payer].is_paused
    == (before.is_paused or (not has_room and result is not :dropped))
  claim (result is :admitted_with_pause) == (@accounts[payer].is_paused and not before.is_paused)
  claim if result is :dropped {
    identical(self, old self)
  } else {
    is_charged(old self, self, payer, targets, size)
  }

  // No packet is lost from a sender that hasn't been asked to pause.
  claim if not before.is_paused and size <= before.reserve { result is not :dropped }

  edit account = @accounts[payer]
  was_paused = account.is_paused
  if @limits.pause_alpha.allows(account.shared_used, size, @shared_free) {
    @shared_free -= size
    account.shared_used += u32(size)
  } else if account.reserve_used + size <= account.reserve {
    account.reserve_used += size
    @reserves_used += size
    account.is_paused = true
  } else {
    return :dropped
  }

  lengthen(edit @queued, targets, size)
  if account.is_paused and not was_paused { :admitted_with_pause } else { :admitted }
}

// Whether a packet for one port is under its limit, and so would go in the shared part.
pub inline fn Budget.has_room(self, payer: Payer, target: u16, size: FrameCells) -> Bool {
  claim result == @is_under_limit(payer, target, size)

  account = @accounts[payer]
  (in_queue, from_payer) = (@queued[target], account.shared_used)
  account.alpha.allows(if account.is_protected { from_payer } else { in_queue }, size, @shared_free)
}

// Admits a packet for one port, for which there's room.
pub inline fn Budget.charge_shared(edit self, payer: Payer, target: u16, size: FrameCells) {
  proved require @is_under_limit(payer, target, size)
  claim is_charged(old self, self, payer, [target], size)
  claim @shared_free == old @shared_free - size
  claim @accounts[payer].is_paused == old @accounts[payer].is_paused

  @shared_free -= size
  @accounts[payer].shared_used += u32(size)
  @queued[target] += u32(size)
}

// Admits the first packet and those like it that follow, until one has no room. Returns how many.
pub fn Budget.charge_alike(edit self, arrivals: [Arrival], target: u16, size: FrameCells) -> Size {
  claim result <= arrivals.size
  claim every at in 0..result { joins_run(old self, arrivals, at, target, size) }
  claim not joins_run(old self, arrivals, result, target, size)

  // Each is charged to its own payer and to the one queue, and no other count changes.
  claim @shared_free == old @shared_free - result * size
  claim is_lengthened(old @queued, @queued, [target], result * size)
  claim are_charged(old @accounts, @accounts, arrivals[..result], size)

  first = arrivals[0]
  var free = @shared_free, in_queue = @queued[target], count: Size = 0
  for at, packet in arrivals {
    invariant count == at and free == @shared_free - at * size
    invariant in_queue == @queued[target] + at * size
    invariant are_charged(old @accounts, @accounts, arrivals[..at], size)

    // Each packet so far was under its limit when its turn came.
    invariant every earlier in 0..at { joins_run(old self, arrivals, earlier, target, size) }

    if not packet.is_like(first) { break }
    arrivals.prefetch(count + fetch_ahead)
    edit account = @accounts[packet.tag.payer()]
    from_payer = account.shared_used
    limited = if account.is_protected { from_payer } else { in_queue }
    prove joins_run(old self, arrivals, at, target, size)
      == account.alpha.allows(limited, size, free)
    if not account.alpha.allows(limited, size, free) { break }
    account.shared_used += u32(size)
    (free, in_queue, count) = (free - size, in_queue + u32(size), count + 1)
  }

  (@shared_free, @queued[target]) = (free, in_queue)
  count
}

// Takes back cells from an account that isn't paused.
pub inline fn Budget.refund_running(edit self, payer: Payer, size: u16) {
  require not @accounts[payer].is_paused or size == 0
  claim is_refunded(old self, self, payer, size)
  claim @accounts[payer].is_paused == old @accounts[payer].is_paused

  @accounts[payer].shared_used -= size
  @shared_free += size
}

fn lengthen(edit queued: [u32], targets: [u16], size: FrameCells) {
  claim is_lengthened(old queued, queued, targets, size)

  for target in targets { queued[target] += u32(size) }
}

// Records that copies of this total size have left a queue.
pub inline fn Budget.dequeue(edit self, target: u16, size: u32) {
  claim is_lengthened(@queued, old @queued, [target], size)
  claim identical(self, Budget { ..old self, queued: @queued })

  @queued[target] -= size
}

// Takes back a packet's cells once its last copy has left, and returns whether that resumes its
// sender. They refill the reserve first, since the next pause will need all of it. If the packet
// left some time ago, `freed_since` says by how much the free cells have grown since then.
pub fn Budget.refund(edit self, payer: Payer, size: FrameCells, freed_since: Int = 0) -> Bool {
  claim is_refunded(old self, self, payer, size)

  // It resumes if its reserve is whole, and the largest frame would fit or it holds nothing.
  claim result
    == (old @accounts[payer].is_paused
      and @accounts[payer].reserve_used == 0
      and (held(@accounts[payer]) == 0
        or fits(
          @limits.pause_alpha,
          held(@accounts[payer]),
          @limits.max_frame,
          @shared_free - freed_since,
        )))
  claim @accounts[payer].is_paused == (old @accounts[payer].is_paused and not result)

  edit account = @accounts[payer]
  to_reserve = min(size, account.reserve_used)
  account.reserve_used -= to_reserve
  @reserves_used -= to_reserve
  account.shared_used -= u32(size - to_reserve)
  @shared_free += size - to_reserve

  resumes = account.is_paused and may_resume(account, @limits, @shared_free - freed_since)
  if resumes { account.is_paused = false }
  resumes
}

// Waiting for room for the largest frame keeps a port from pausing again at its next packet. But a
// port that holds nothing has to resume anyway, as no later departure would wake it.
fn may_resume(account: Account, limits: Limits, shared_free: Cells) -> Bool {
  has_room = limits.pause_alpha.allows(account.shared_used, limits.max_frame, shared_free)
  account.reserve_used == 0 and (has_room or account.shared_used == 0)
}

// Whether a holder of some cells stays within its limit if it takes `size` more.
spec fn fits(alpha: Alpha, cells: Int, size: Int, free: Int) -> Bool {
  size <= free and (cells + size) * alpha.denominator <= alpha.numerator * free
}

pub spec fn Budget.is_under_limit(self, payer: Int, target: Int, size: Int) -> Bool {
  @accounts.get(payer) is some(account)
    and @queued.get(target) is some(length)
    and if account.is_protected {
      fits(@limits.pause_alpha, account.shared_used, size, @shared_free)
    } else {
      fits(@limits.queue_alpha, length, size, @shared_free)
    }
}

// Whether the two differ only in their settings.
pub spec fn Budget.holds_same_as(self, other: Budget) -> Bool {
  @queued == other.queued and every payer, theirs in other.accounts {
    theirs == Account { ..@accounts[payer], alpha: theirs.alpha }
  }
}

// Whether no count is higher here than in the other budget, and no limit is tighter.
pub spec fn Budget.is_as_roomy_as(self, other: Budget) -> Bool {
  @shared_free >= other.shared_free
    and other.limits.queue_alpha.is_at_most(@limits.queue_alpha)
    and other.limits.pause_alpha.is_at_most(@limits.pause_alpha)
    and @accounts.size == other.accounts.size
    and (every at, length in @queued { length <= other.queued[at] })
    and every at, account in @accounts {
      account.is_protected == other.accounts[at].is_protected
        and account.shared_used <= other.accounts[at].shared_used
    }
}

// What fits under counts that are too high, or under tighter settings, fits under the true ones.
pub proof fn room_carries_over(
  tight: Budget,
  real: Budget,
  payer: Payer,
  target: u16,
  size: FrameCells,
) {
  require real.is_as_roomy_as(tight), tight.is_under_limit(payer, target, size)
  claim real.is_under_limit(payer, target, size)
}

// Whether there's a packet at this position that's like the first, and that's under its limit once
// all those before it have been charged.
spec fn joins_run(budget: Budget, run: [Arrival], at: Int, target: u16, size: Int) -> Bool {
  free = budget.shared_free - at * size
  run.get(at) is some(packet)
    and packet.is_like(run[0])
    and budget.accounts.get(packet.tag.payer()) is some(account)
    and budget.queued.get(target) is some(length)
    and if account.is_protected {
      own = run[..at].sum(earlier => if earlier.tag.payer() == packet.tag.payer() {
        size
      } else {
        0
      })

      fits(budget.limits.pause_alpha, account.shared_used + own, size, free)
    } else {
      fits(budget.limits.queue_alpha, length + at * size, size, free)
    }
}

// Each account has been charged shared cells for its own packets, which all have this size.
spec fn are_charged(before: [Account], after: [Account], packets: [Arrival], size: Int) -> Bool {
  after.size == before.size and every payer, was in before {
    own = packets.sum(packet => if packet.tag.payer() == payer { size } else { 0 })
    after[payer].shared_used == was.shared_used + own
      and was == Account { ..after[payer], shared_used: was.shared_used }
  }
}

// The cells have gone back to the port's reserve until that's whole, and then to the shared part.
spec fn is_refunded(before: Budget, after: Budget, payer: Payer, size: Int) -> Bool {
  before.accounts.get(payer) is some(was)
    and after.accounts.get(payer) is some(now)
    and held(now) == held(was) - size
    and now.reserve_used == max(was.reserve_used - size, 0)
    and after.shared_free == before.shared_free + was.shared_used - now.shared_used
    and after.accounts == before.accounts.with_item_at(payer, now)
    and after.queued == before.queued
}

// The whole packet is charged to its payer, once, and to the queue of each copy.
spec fn is_charged(before: Budget, after: Budget, payer: Payer, targets: [u16], size: Int) -> Bool {
  payer < before.accounts.size
    and after.accounts.size == before.accounts.size
    and after.occupied() == before.occupied() + size
    and held(after.accounts[payer]) == held(before.accounts[payer]) + size
    and (every other in 0..before.accounts.size {
      other == payer or after.accounts[other] == before.accounts[other]
    })
    and is_lengthened(before.queued, after.queued, targets, size)
}

spec fn is_lengthened(before: [u32], after: [u32], targets: [u16], size: Int) -> Bool {
  after.size == before.size and every queue in 0..before.size {
    after[queue] == before[queue] + size * targets.count(target => target == queue)
  }
}
