test "a frame may begin until the pause takes effect" {
  var sender = Sender(100)
  sender.pause(1000)
  expect sender.next_start(1099) == 1099
  expect sender.next_start(1100) is none
}

test "a resume takes as long as a pause" {
  var sender = Sender(100)
  sender.pause(1000)
  sender.resume(1500)
  expect sender.next_start(1100) == 1600
  expect sender.next_start(1700) == 1700
}

test "pauses that overlap on the cable are obeyed in turn" {
  var sender = Sender(100)
  sender.pause(1000)
  sender.resume(1010)
  sender.pause(1020)
  sender.resume(1030)
  sender.pause(1040)
  expect sender.next_start(1105) == 1110
  expect sender.next_start(1120) == 1130
  expect sender.next_start(1140) is none
}
