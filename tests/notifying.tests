// Asks a ring whether to interrupt its guest.

import ../guestring { Fault }
import ./helpers/machine { Machine, shape }

test "one notification comes, when the threshold is reached" {
  var machine = Machine.new(slots: 4)
  machine.driver.notify_after(edit machine.memory, 3)
  for completed in 1..=6 {
    machine.serve(1)
    expect machine.is_notified() == (completed == 3)
    expect not machine.is_notified()
  }

  machine.close()
}

test "a batch that goes past the threshold is announced" {
  var machine = Machine.new(slots: 4)
  machine.driver.notify_after(edit machine.memory, 2)
  machine.serve(9)
  expect machine.is_notified()
  machine.close()
}

test "a threshold that's set late isn't lost" {
  var machine = Machine.new()
  machine.serve(2)
  expect not machine.is_notified()
  machine.memory.store_le32(shape.threshold_at(), 1)
  expect machine.is_notified()
  machine.close()
}

test "a rejection counts toward the threshold" {
  var machine = Machine.new()
  machine.driver.notify_after(edit machine.memory, 1)
  machine.driver.post_head(edit machine.memory, 0, 99)
  expect machine.next() == Fault.bad_link.code and machine.is_notified()
  machine.close()
}
