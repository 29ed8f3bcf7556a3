// Attaches to rings that the guest has cleared, and to ones that it hasn't.

import ../guest { writable }
import ../guestring { Ring }
import ./machine { Machine }

// The memory of a guest whose ring served 5 posts, and was then closed.
fn used_memory() -> List<u8> {
  var machine = Machine.new()
  for tag in 1..=5 {
    machine.accept(u32(tag), [writable(1000, 4)])
    machine.complete(u32(tag))
  }

  Machine { memory, ring, held, .. } = take machine
  ring.close(held)
  memory
}

test "a ring that was served can't be attached to until it's cleared" {
  expect Ring.new(used_memory(), 0, 8) fails _
}
