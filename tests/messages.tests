// The words in which a host's log shows each type of error.

import ../guest { writable }
import ../guestring { Ring, Stretch }
import ./helpers/machine { Machine }

// Returns the words for the error that a call on a new machine fails with.
fn message_of<E: Shown>(call: fn(edit Machine) fails E) -> Text? {
  var machine = Machine.new(), message: Text? = none
  call(edit machine) catch e { message = "{e}" }
  machine.close()
  message
}

test "protecting the ring's own bytes" {
  expect message_of((edit machine) => machine.ring.protect([Stretch { address: 440, size: 16 }]))
    == "the 16 bytes at 440 can't be protected, since they overlap the ring"
}

test "writing more than fits" {
  message = message_of((edit machine) => {
    machine.accept(7, [writable(2000, 4)])
    machine.held[0].writer.write(edit machine.memory, "hello")
  })

  expect message == "the guest's buffers have 4 bytes left, and not 5"
}

test "attaching to a ring that has served a post" {
  message = message_of((edit machine) => {
    machine.serve(1)
    _ = Ring.new(machine.memory, 0, 8)
  })

  expect message == "the guest hasn't cleared the host's counters in the ring"
}

test "asking for a post when the count is bad" {
  message = message_of((edit machine) => {
    machine.memory.store_le32(0, 100)
    machine.expect_no_arrival()
  })

  expect message == "the guest's count of posts, 100, doesn't fit its ring"
}

test "restoring a save of no bytes" {
  message = message_of((edit machine) => {
    (ring, held) = Ring.restore(machine.memory, [])
    ring.close(held)
  })

  expect message == "the save is damaged"
}
