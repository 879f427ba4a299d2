// The far end of a cable. It sends one frame at a time, and obeys pauses and resumes once its
// reaction time has passed. All of its times are as the switch sees them.
import ./units { Delay }

// No frame begins at `from` or later, until `until`. That's none before the switch has resumed it.
data Pause { from: Int, until: Int? }

pub type Sender {
  pub readonly reaction: Delay,
  pub readonly next_start: Int = 0,  // No frame can begin before this.
  pauses: Deque<Pause> = Deque(),    // On a long cable, several may be on their way at once.
}
  claim every pause in @pauses { pause.from <= @pauses[@pauses.size - 1].from }

// When the last pause takes effect, if it hasn't been resumed.
pub spec fn Sender.stops_at(self) -> Int? {
  if @pauses.last() is some(pause) and pause.until is none { pause.from } else { none }
}

pub fn Sender.new(reaction: Delay) -> Sender { Sender { reaction } }

pub fn Sender.pause(edit self, now: Int) {
  require @pauses.is_empty() or @pauses[@pauses.size - 1].from <= now + @reaction
  claim @stops_at() is some(stop) and stop == now + @reaction

  @pauses.push_back(Pause { from: now + @reaction, until: none })
}

pub fn Sender.resume(edit self, now: Int) {
  claim @stops_at() is none

  edit pause = @pauses.last() else panic("a resume follows a pause")
  pause.until = now + @reaction
}

// Sends a frame that takes `duration` on the cable, and returns when its last bit arrives. Returns
// none if it has to wait for a resume that the switch hasn't sent yet.
pub fn Sender.send(edit self, ready: Int, duration: Int) -> Int? {
  claim @stops_at() == (old self).stops_at()

  // A frame begins once it's ready and the cable is free, and never after the sender has stopped.
  claim if result is some(time) {
    time == @next_start
      and time - duration >= max(old @next_start, ready)
      and if @stops_at() is some(stop) { time - duration < stop }
  } else {
    @next_start >= old @next_start
  }

  @next_start = max(@next_start, ready)
  while @pauses.first() is some(pause) and pause.from <= @next_start {
    invariant @stops_at() == (old self).stops_at()

    @next_start = max(@next_start, try pause.until)
    @pauses.pop_front()
  }

  @next_start += duration
  @next_start
}

// Records a frame that was timed elsewhere, and whose last bit arrives now.
pub fn Sender.finish_frame(edit self, now: Int) { @next_start = now }

// Whether a pause may yet hold back a frame.
pub fn Sender.expects_pause(self) -> Bool { not @pauses.is_empty() }
