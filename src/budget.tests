import ./helpers { one }

// Port 0 is lossless, with a reserve of 6 cells, and the largest frame takes 3.
fn budget_of(shared_size: Cells) -> Budget {
  Budget.new(shared_size, [6, 0, 0, 0], Limits { queue_alpha: one, pause_alpha: one, max_frame: 3 })
}

const unprotected = Payer(topology.unprotected_payer(port_count: 4))

fn Budget.fill(edit self, target: u16) {
  while @admit_unprotected(unprotected, [target], 1) is :admitted {}
}

test "each queue's limit moves with the free space" {
  var budget = budget_of(100)
  budget.fill(2)
  budget.fill(3)
  expect budget.queued == [0, 0, 50, 25]

  for _ in 0..50 {
    budget.dequeue(2, 1)
    expect not budget.refund(unprotected, 1)
  }

  budget.fill(3)
  expect budget.queued == [0, 0, 0, 50]
}

test "a packet for several ports is charged once, and lengthens each queue" {
  var budget = budget_of(100)
  expect budget.admit_unprotected(unprotected, [2, 3], 3) == :admitted
  expect budget.shared_free == 97 and budget.queued == [0, 0, 3, 3]
}

test "a packet that one of its queues refuses leaves no trace" {
  var budget = budget_of(100)
  budget.fill(3)
  before = budget
  expect budget.admit_unprotected(unprotected, [2, 3], 1) == :dropped and budget == before
}

test "a lossless port pauses at its limit, and drops only when its reserve is full" {
  var budget = budget_of(10)
  verdicts = List.filled_by(5, _ => budget.admit_protected(0, [2], 3))
  expect verdicts == [:admitted, :admitted, :admitted_with_pause, :admitted, :dropped]
  expect budget.shared_free == 4 and budget.accounts[0].reserve_used == 6
}

test "a port resumes once its reserve is whole and the largest frame would get in" {
  var budget = budget_of(10)
  for _ in 0..3 { _ = budget.admit_protected(0, [2], 3) }
  expect not budget.refund(0, 3) and budget.accounts[0].reserve_used == 0
  expect budget.refund(0, 3)
}

test "a port that holds nothing resumes, even with no shared cells" {
  var budget = budget_of(0)
  expect budget.admit_protected(0, [2], 3) == :admitted_with_pause
  expect budget.refund(0, 3)
}
