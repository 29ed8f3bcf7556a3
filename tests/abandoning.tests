// Abandons a ring, as a host does when a device's panic may have lost a request.

import ../guest { Guest, writable }
import ../layout { Completion }
import ./helpers/machine { Machine, after_a_panic, after_fates, shape }

test "abandoning counts a lost request, and a new ring answers only its own posts" {
  var Machine { memory, ring, held, .. } = after_a_panic()
  before = copy memory
  expect ring.abandon(held) == 1 and memory == before

  driver = Guest.new(edit memory, shape)
  var machine = Machine.attached(memory, driver)
  machine.accept(10, [writable(1000, 4)])
  machine.complete(10)
  expect machine.collect() == Completion { tag: 10 } and machine.collect() is none
  machine.close()
}

test "with nothing lost, none is missing, whatever the order" {
  var Machine { ring, held, .. } = after_fates([:held, :held, :waiting])
  held.reverse()
  expect ring.abandon(held) == 0
}
