type Count = Int where 1 <= it <= 9
type Soon = Int where 0 <= it <= 3  // With so few times, ties are common.

test "the earliest timer is the one that a scan finds" (count: Count, steps: List<(u8, Soon?)>) {
  var timers = Timers(count), model = List<Int?>.filled(count, none)
  for (pick, time) in steps {
    id = Int(pick) % count
    if time is some(due) { timers.set(id, due) } else { timers.clear(id) }
    model[id] = time

    var expected: Timer? = none
    for other, due in model {
      if due is some(at) and at < (expected?.time else 99) {
        expected = Timer { time: at, id: other }
      }
    }

    expect timers.earliest() == expected
  }
}
