// The far end of a cable. It sends one frame at a time, and obeys pauses and resumes once its
// reaction time has passed. All of its times are as the switch sees them.
import ./units { Delay }

// No frame begins at `from` or later, until `until`. That's none before the switch has resumed it.
data Pause { from: Int, until: Int? }

// On a long cable, several pauses and resumes may be on their way at once.
pub type Sender { reaction: Delay, pauses: Deque<Pause> = Deque() }

pub fn Sender.new(reaction: Delay) -> Sender { Sender { reaction } }

pub fn Sender.pause(edit self, now: Int) {
  @pauses.push_back(Pause { from: now + @reaction, until: none })
}

pub fn Sender.resume(edit self, now: Int) {
  edit pause = @pauses.last() else panic("a resume follows a pause")
  pause.until = now + @reaction
}

// Returns when a frame can begin, if it's ready and the cable is free at `earliest`. Returns none
// if it has to wait for a resume that hasn't been sent. This forgets the pauses that are over by
// then, so a later call can't ask about an earlier frame.
pub fn Sender.next_start(edit self, earliest: Int) -> Int? {
  var start = earliest
  while @pauses.first() is some(pause) and pause.from <= start {
    start = max(start, try pause.until)
    @pauses.pop_front()
  }

  start
}
