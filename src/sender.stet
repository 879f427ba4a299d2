// The far end of a cable. It sends one frame at a time, and obeys pauses and resumes once its
// reaction time has passed. Those stop only protected frames. All times are as the switch sees
// them.
import ./units { Delay }

// No protected frame begins from `from` until `until`, which is none before the switch's resume.
data Pause { from: Int, until: Int? }

pub type Sender {
  pub readonly reaction: Delay,
  pub readonly next_start: Int = 0,  // No frame can begin before this.
  pauses: Deque<Pause> = Deque(),    // On a long cable, several may be on their way at once.
}
  claim every pause in @pauses { pause.from <= @pauses[@pauses.size - 1].from }

// When the last pause takes effect, if it hasn't been resumed.
pub spec fn Sender.stops_at(self) -> Int? {
  if @pauses.last() is some(pause) and pause.until is none { pause.from } else { none }
}

pub fn Sender.new(reaction: Delay) -> Sender { Sender { reaction } }

pub fn Sender.pause(edit self, now: Int) {
  require @pauses.is_empty() or @pauses[@pauses.size - 1].from <= now + @reaction
  claim @stops_at() is some(stop) and stop == now + @reaction

  @pauses.push_back(Pause { from: now + @reaction, until: none })
}

pub fn Sender.resume(edit self, now: Int) {
  claim @stops_at() is none

  edit pause = @pauses.last() else panic("a resume follows a pause")
  pause.until = now + @reaction
}

// Sends a protected frame that takes `duration`, and returns when its last bit arrives. Returns
// none if it has to wait for a resume that the switch hasn't sent yet.
pub fn Sender.send(edit self, ready: Int, duration: Int) -> Int? {
  claim @stops_at() == (old self).stops_at()

  // A frame begins once it's ready and the cable is free, and never after the sender has stopped.
  claim if result is some(time) {
    time == @next_start
      and time - duration >= max(old @next_start, ready)
      and if @stops_at() is some(stop) { time - duration < stop }
  } else {
    @next_start >= old @next_start
  }

  claim if ready <= old @next_start and not (old self).is_stopped() {
    result == old @next_start + duration
  }

  @next_start = max(@next_start, ready)
  while @pauses.first() is some(pause) and pause.from <= @next_start {
    invariant @stops_at() == (old self).stops_at()

    @next_start = max(@next_start, try pause.until)
    @pauses.pop_front()
  }

  @next_start += duration
  @next_start
}

// Sends a frame that no pause stops, and returns when its last bit arrives.
pub fn Sender.send_unprotected(edit self, ready: Int, duration: Int) -> Int {
  claim @stops_at() == (old self).stops_at()
  claim result == @next_start and result == max(old @next_start, ready) + duration
  claim if ready <= old @next_start and (old self).is_in_pause() { @pauses == old @pauses }

  @idle_until(ready)
  @next_start += duration
  @next_start
}

// `undecided` has the first time at which either frame could begin, as far as is known.
pub type Turn = protected | unprotected | undecided(until: Int?)

// Says which goes next: a protected frame that's ready at `ready`, or an unprotected one behind it,
// which is ready at `behind`. The link stands idle until that frame begins.
//
// While the first is held, a resume or a packet that isn't known yet could change the choice. So
// it's only made once it's in the past. The caller knows of all that takes effect before `now`.
pub fn Sender.choose(edit self, ready: Int, behind: Int?, now: Int) -> Turn {
  claim @stops_at() == (old self).stops_at() and @next_start >= max(old @next_start, ready)
  claim match result {
    :protected => not @is_stopped()
    :unprotected => @is_in_pause() and behind is some(time) and time <= @next_start
    :undecided(until) => until is none or until is some(time) and time >= now
  }

  // The link is never left idle while the unprotected frame is ready.
  claim if behind is some(time) and time >= ready {
    latest = max(old @next_start, time)
    @next_start <= latest and if result is :undecided(until) { until is some(at) and at <= latest }
  }

  @idle_until(ready)
  while @is_stopped() {
    resumes = @pauses[0].until
    passes = behind.map(time => max(time, @next_start))
    start = earlier(resumes, passes) else return :undecided(none)
    if start >= now { return :undecided(start) }
    @idle_until(start)
    if start != resumes { return :unprotected }
  }

  :protected
}

fn earlier(a: Int?, b: Int?) -> Int? { min(a else return b, b else return a) }

// Whether a pause is in effect as the link comes free.
pub spec fn Sender.is_in_pause(self) -> Bool {
  @is_stopped() and not (@pauses.first()?.until is some(end) and end <= @next_start)
}

// The same, once the pauses that are over have been forgotten.
pub fn Sender.is_stopped(self) -> Bool {
  @pauses.first() is some(pause) and pause.from <= @next_start
}

// Also forgets the pauses that are over by then.
fn Sender.idle_until(edit self, time: Int) {
  claim @next_start == max(old @next_start, time) and @is_stopped() == @is_in_pause()
  claim if time <= old @next_start and (old self).is_in_pause() { @pauses == old @pauses }

  @next_start = max(@next_start, time)
  while @pauses.first()?.until is some(end) and end <= @next_start { @pauses.pop_front() }
}

// Records a frame that was timed elsewhere, and whose last bit arrives now.
pub fn Sender.finish_frame(edit self, now: Int) { @next_start = now }

// Whether a pause may yet hold back a frame.
pub fn Sender.expects_pause(self) -> Bool { not @pauses.is_empty() }
