// The far end of a cable. It sends one frame at a time, and obeys pauses and resumes once its
// reaction time has passed. All of its times are as the switch sees them.
import ./units { Delay }

// No frame begins at `from` or later, until `until`. That's none before the switch has resumed it.
data Pause { from: Int, until: Int? }

pub type Sender {
  reaction: Delay,
  next_start: Int = 0,             // No frame can begin before this.
  pauses: Deque<Pause> = Deque(),  // On a long cable, several may be on their way at once.
}

pub fn Sender.new(reaction: Delay) -> Sender { Sender { reaction } }

pub fn Sender.pause(edit self, now: Int) {
  @pauses.push_back(Pause { from: now + @reaction, until: none })
}

pub fn Sender.resume(edit self, now: Int) {
  edit pause = @pauses.last() else panic("a resume follows a pause")
  pause.until = now + @reaction
}

// Sends a frame that takes `duration` on the cable, and returns when its last bit arrives. Returns
// none if it has to wait for a resume that the switch hasn't sent yet.
pub fn Sender.send(edit self, ready: Int, duration: Int) -> Int? {
  @next_start = max(@next_start, ready)
  while @pauses.first() is some(pause) and pause.from <= @next_start {
    @next_start = max(@next_start, try pause.until)
    @pauses.pop_front()
  }

  @next_start += duration
  @next_start
}

// Records a frame that was timed elsewhere, and whose last bit arrives now.
pub fn Sender.finish_frame(edit self, now: Int) { @next_start = now }

// Whether a pause may yet hold back a frame.
pub fn Sender.expects_pause(self) -> Bool { not @pauses.is_empty() }
