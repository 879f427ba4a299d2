// A replay, as far as it has got. Settings with the same cell size share one, for as long as their
// limits make no difference. Its switch has the tightest of them, so whatever it admits they all
// would. Where it would refuse a packet that some of them might not, the trial splits in two.
// Two trials join again if their switches come to hold the same packets.
//
// Comparing two switches, or copying one for a split, can take far longer than running a batch. So
// a trial earns *credit* for the packets that it runs, and spends it on trying to join. While it's
// in debt it doesn't try, which keeps all that work in proportion to the trace.
import ./alpha { Alpha }
import ./budget { Budget, room_carries_over }
import ./buffer { Buffer, Doubt, Doubts }
import ./outcome { Outcome }
import ./schedule { Schedule }
import ./simulation { Refusal, Settings, Switch }
import ./sorting { Batch }
import ./tally { Tally }
import ./topology { Payer, Topology }
import ./units { CellBytes, FrameCells }

pub type Ending = finished(Outcome) | refused(Refusal)

// `id` is the setting's position among the candidates. `so_far` is its tally until it last joined.
data Member { id: Int, settings: Settings, so_far: Tally? = none }

fn Member.tally(self, latest: Tally) -> Tally { @so_far?.followed_by(latest) else latest }

pub type Trial {
  pub readonly next_batch: Int = 0,
  members: List<Member>,
  switch: Switch,
  refusal: Refusal? = none,
  had_drops: Bool = false,  // in the last batch
  had_pauses: Bool = false,
  has_open_tally: Bool = true,  // It has run since its members' `so_far` were last added to.
  credit: Int = 0,              // Each packet earns 1 for each member.
}
  claim every member in @members { stands_for(@switch.buffer, member.settings) }

// No limit is looser than under these settings, and any that isn't in doubt is the same.
spec fn stands_for(common: Buffer, settings: Settings) -> Bool {
  limits = common.budget.limits
  has_same_pool = common.queues.pool.size == settings.pool_cells()
  common.cell == settings.cell
    and common.queues.pool.size <= settings.pool_cells()
    and limits.queue_alpha.is_at_most(settings.queue_alpha)
    and limits.pause_alpha.is_at_most(settings.pause_alpha)
    and (common.doubts.queue_limit
      or (has_same_pool and limits.queue_alpha == settings.queue_alpha))
    and (common.doubts.pause_limit
      or (has_same_pool and limits.pause_alpha == settings.pause_alpha))
}

// `own` is the budget that a member would have by itself, with the same packets in it. It has room
// wherever the trial has, and nowhere else unless the limit is in doubt.
pub proof fn members_agree(
  common: Buffer,
  settings: Settings,
  own: Budget,
  payer: Payer,
  target: u16,
  size: FrameCells,
) {
  require stands_for(common, settings), own.holds_same_as(common.budget)
  require own.size() == settings.pool_cells()
  require own.limits.queue_alpha == settings.queue_alpha
  require own.limits.pause_alpha == settings.pause_alpha
  require payer < own.accounts.size
  claim if common.budget.is_under_limit(payer, target, size) {
    own.is_under_limit(payer, target, size)
  } else {
    common.is_in_doubt(payer) or not own.is_under_limit(payer, target, size)
  }

  if common.budget.is_under_limit(payer, target, size) {
    room_carries_over(common.budget, own, payer, target, size)
  }
}

// Returns the trial for the candidates that have this cell size, and the endings of any that can't
// be in it.
pub fn start(
  layout: Topology,
  candidates: [Settings],
  cell: CellBytes,
) -> (Trial?, List<(Int, Ending)>) {
  reserves = simulation.reserves_for(layout, cell)
  var members = List<Member>(), refused = List<(Int, Ending)>()
  for id, settings in candidates {
    if settings.cell != cell { continue }
    if simulation.misfit(reserves, settings) is some(reason) {
      refused.push((id, :refused(reason)))
    } else {
      members.push(Member { id, settings })
    }
  }

  if members.is_empty() { return (none, refused) }
  var switch = Switch(layout, tightest(members), reserves)
  set_limits(edit switch, members)
  (Trial { switch, members }, refused)
}

fn tightest(members: [Member]) -> Settings {
  claim result.cell == members[0].settings.cell
  claim every member in members { is_as_tight(result, member.settings) }

  var least = members[0].settings
  for Member { settings, .. } in members {
    least.pool = min(least.pool, settings.pool)
    least.queue_alpha = lower(least.queue_alpha, settings.queue_alpha)
    least.pause_alpha = lower(least.pause_alpha, settings.pause_alpha)
  }

  least
}

spec fn is_as_tight(a: Settings, b: Settings) -> Bool {
  a.pool <= b.pool
    and a.queue_alpha.is_at_most(b.queue_alpha)
    and a.pause_alpha.is_at_most(b.pause_alpha)
}

fn lower(a: Alpha, b: Alpha) -> Alpha {
  claim every other: Alpha {
    if a.is_at_most(other) or b.is_at_most(other) { result.is_at_most(other) }
  }

  if b.numerator * a.denominator < a.numerator * b.denominator { b } else { a }
}

fn doubts_among(members: [Member]) -> Doubts {
  least = tightest(members)
  pools_differ = members.any(member => member.settings.pool != least.pool)
  Doubts {
    queue_limit: pools_differ
      or members.any(member => member.settings.queue_alpha != least.queue_alpha),
    pause_limit: pools_differ
      or members.any(member => member.settings.pause_alpha != least.pause_alpha),
  }
}

fn set_limits(edit switch: Switch, members: [Member]) {
  proved require every member in members { member.settings.cell == switch.buffer.cell }
  claim every member in members { stands_for(switch.buffer, member.settings) }

  switch.set_limits(tightest(members), doubts_among(members))
}

// Runs the next batch, or the rest of it. Returns any trials that split off, and have yet to.
pub fn Trial.run(edit self, batch: Batch) -> List<Trial> {
  var others = List<Trial>()
  (drops, pauses) = (@switch.buffer.drop_count(), @switch.buffer.pause_count())
  while @refusal is none {
    doubt = @switch.run(batch) catch reason {
      @refusal = reason
      break
    }

    others.push(@split(doubt else break))
  }

  @had_drops = @switch.buffer.drop_count() > drops
  @had_pauses = @switch.buffer.pause_count() > pauses
  @next_batch += 1
  @has_open_tally = true
  @credit += batch.arrivals.size * @members.size
  others
}

// Keeps the members with the smallest pool, or if that's all of them, those with the smallest of
// the alpha that's in doubt. Returns a trial of the others.
fn Trial.split(edit self, doubt: Doubt) -> Trial {
  least = tightest(@members)
  pools_differ = @members.any(member => member.settings.pool != least.pool)
  var switch = @switch, others = List<Member>()
  for member in @members.take() {
    stays = if pools_differ {
      member.settings.pool == least.pool
    } else {
      match doubt {
        :queue_limit => member.settings.queue_alpha == least.queue_alpha
        :pause_limit => member.settings.pause_alpha == least.pause_alpha
      }
    }

    if stays { @members.push(member) } else { others.push(member) }
  }

  set_limits(edit @switch, @members)
  set_limits(edit switch, others)
  restore_peaks(edit @switch, @members)
  restore_peaks(edit switch, others)
  credit = @credit / (@members.size + others.size) * others.size
  @credit -= credit
  Trial { next_batch: @next_batch, members: others, switch, credit }
}

// A join lowers a switch's peaks, and it runs slowly while it's near them. This puts back those
// that all of these members have reached.
fn restore_peaks(edit switch: Switch, members: [Member]) {
  var earlier = List<read Tally>()
  for member in members { earlier.push(member.so_far else return) }
  switch.raise_peaks_to(earlier)
}

// Prices are in credit, so 1 stands for the time that one packet takes to replay. They're rough
// estimates, and affect only the speed, which test/sharing.sh times.
const step_price = 4        // Comparing a port or a copy reads the memory of both switches.
const port_price = 16       // A port has an entry in each of a dozen lists, and perhaps a sender.
const slot_price = 1        // A slot is what one packet takes.
const links_per_credit = 2  // A cell's link is smaller than a slot, but links are made one by one.

// The price of freeing a switch and making it again. It keeps every slot and link that it has ever
// needed, so this doesn't fall when its queues do.
fn price_of(switch: Switch) -> Int {
  queues = switch.buffer.queues
  port_price * queues.tails.size
    + slot_price * queues.pool.slots.size
    + queues.pool.linked_cells() / links_per_credit
}

// Returns whether the two may join. Finding that out spends this trial's credit.
pub fn Trial.pay_to_compare(edit self, other: Trial) -> Bool {
  claim if result {
    @switch.buffer.queues.has_copies_of(other.switch.buffer.queues)
  }

  if not @is_worth_comparing(other) { return false }
  var steps = 0
  is_match = @switch.is_in_step_with(other.switch, edit steps)
  @credit -= steps * step_price
  is_match
}

// It isn't worth joining trials that the last batch would have split.
fn Trial.is_worth_comparing(self, other: Trial) -> Bool {
  (mine, theirs) = (@members[0].settings, other.members[0].settings)
  pools_differ = mine.pool != theirs.pool
  @credit >= 0
    and @next_batch == other.next_batch
    and mine.cell == theirs.cell
    and @refusal is none
    and other.refusal is none
    and not ((@had_drops or other.had_drops)
      and (pools_differ or mine.queue_alpha != theirs.queue_alpha))
    and not ((@had_pauses or other.had_pauses)
      and (pools_differ or mine.pause_alpha != theirs.pause_alpha))
}

pub fn Trial.join(edit self, take other: Trial) {
  require @switch.buffer.cell == other.switch.buffer.cell
  proved require @switch.buffer.queues.has_copies_of(other.switch.buffer.queues)

  @close_tally()
  other.close_tally()
  @members.append(other.members.take())
  @credit += other.credit - price_of(@switch) - price_of(other.switch)

  // The switch that has used fewer cells fits in every member's pool.
  if other.switch.buffer.linked_cells() < @switch.buffer.linked_cells() {
    swap(edit @switch, edit other.switch)
  }

  @switch.lower_peaks_to(other.switch)
  set_limits(edit @switch, @members)
}

// When many trials join at once, each member's tally is only added to once.
fn Trial.close_tally(edit self) {
  if not replace(edit @has_open_tally, false) { return }
  latest = @switch.take_tally()
  for edit member in @members { member.so_far = member.tally(latest) }
}

// Returns each member's id and ending. Late senders' last packets may yet split the trial.
pub fn Trial.finish(edit self, plan: Schedule) -> List<(Int, Ending)> {
  if @refusal is some(reason) { return @refuse_all(reason) }
  var endings = List<(Int, Ending)>()
  loop {
    ending = @switch.finish(plan) catch reason { return endings + @refuse_all(reason) }
    match ending {
      :finished(latest) => return endings + @finish_all(latest, plan)
      :stopped(doubt) => {
        var other = @split(doubt)
        endings.append(other.finish(plan))
      }
    }
  }
}

fn Trial.finish_all(self, latest: Tally, plan: Schedule) -> List<(Int, Ending)> {
  @members.map(member => (member.id, Ending.finished(member.tally(latest).outcome(plan.counts))))
}

fn Trial.refuse_all(self, reason: Refusal) -> List<(Int, Ending)> {
  @members.map(member => (member.id, Ending.refused(reason)))
}
