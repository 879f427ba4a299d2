test "frames follow one another on the cable" {
  var sender = Sender(100)
  expect sender.send(0, 50) == 50 and sender.send(10, 50) == 100 and sender.send(500, 50) == 550
}

test "a frame may begin until the pause takes effect, and is then finished" {
  var sender = Sender(100)
  sender.pause(1000)
  expect sender.send(1099, 1) == 1100
  expect sender.send(1100, 1) is none
}

test "a resume takes as long as a pause" {
  var sender = Sender(100)
  sender.pause(1000)
  sender.resume(1500)
  expect sender.send(1100, 1) == 1601
  expect sender.send(1700, 1) == 1701
}

test "pauses that overlap on the cable are obeyed in turn" {
  var sender = Sender(100)
  sender.pause(1000)
  sender.resume(1010)
  sender.pause(1020)
  sender.resume(1030)
  sender.pause(1040)
  expect sender.send(1105, 1) == 1111
  expect sender.send(1120, 1) == 1131
  expect sender.send(1140, 1) is none
}

test "a frame waits out a pause that begins just as another ends" {
  var sender = Sender(100)
  sender.pause(1000)
  sender.resume(1020)
  sender.pause(1020)
  expect sender.send(1105, 1) is none
  sender.resume(2000)
  expect sender.send(1105, 1) == 2101
}

// Protected frames are stopped from 1100 until 1600.
fn paused_sender() -> Sender {
  var sender = Sender(100)
  sender.pause(1000)
  sender.resume(1500)
  sender
}

test "an unprotected frame ignores a pause" {
  var sender = paused_sender()
  expect sender.send_unprotected(1200, 50) == 1250 and sender.expects_pause()
  expect sender.send_unprotected(1700, 50) == 1750 and not sender.expects_pause()
}

test "a pause or a resume that takes effect at the instant of a choice counts" {
  (ready, behind, turn, start) = each(
    (1099, 1099, Turn.protected, 1099),
    (1100, 1100, Turn.unprotected, 1100),
    (1100, 1599, Turn.unprotected, 1599),
    (1100, 1600, Turn.protected, 1600),
    (1100, 1700, Turn.protected, 1600),
  )

  var sender = paused_sender()
  expect sender.choose(ready, behind, now: 2000) == turn and sender.next_start == start
}

test "the choice waits until nothing can change it" {
  var sender = Sender(100)
  sender.pause(1000)
  expect sender.choose(1100, none, now: 1200) == :undecided(none)
  expect sender.choose(1100, 1300, now: 1300) == :undecided(1300)
  sender.resume(1200)
  expect sender.choose(1100, 1300, now: 1301) == :protected
}

test "an unprotected frame passes when one pause begins just as another ends" {
  var sender = paused_sender()
  sender.pause(1500)
  expect sender.choose(1100, 1600, now: 2000) == :unprotected and sender.next_start == 1600
}
