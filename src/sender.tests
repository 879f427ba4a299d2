test "frames follow one another on the cable" {
  var sender = Sender(100)
  expect sender.send(0, 50) == 50 and sender.send(10, 50) == 100 and sender.send(500, 50) == 550
}

test "a frame may begin until the pause takes effect, and is then finished" {
  var sender = Sender(100)
  sender.pause(1000)
  expect sender.send(1099, 1) == 1100
  expect sender.send(1100, 1) is none
}

test "a resume takes as long as a pause" {
  var sender = Sender(100)
  sender.pause(1000)
  sender.resume(1500)
  expect sender.send(1100, 1) == 1601
  expect sender.send(1700, 1) == 1701
}

test "pauses that overlap on the cable are obeyed in turn" {
  var sender = Sender(100)
  sender.pause(1000)
  sender.resume(1010)
  sender.pause(1020)
  sender.resume(1030)
  sender.pause(1040)
  expect sender.send(1105, 1) == 1111
  expect sender.send(1120, 1) == 1131
  expect sender.send(1140, 1) is none
}

test "a frame waits out a pause that begins just as another ends" {
  var sender = Sender(100)
  sender.pause(1000)
  sender.resume(1020)
  sender.pause(1020)
  expect sender.send(1105, 1) is none
  sender.resume(2000)
  expect sender.send(1105, 1) == 2101
}
