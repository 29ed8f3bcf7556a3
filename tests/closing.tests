// Closes a ring, or abandons it, as a host does when a device's panic may have lost a request.

import ../guest { Guest, writable }
import ../layout { Completion }
import ./helpers/machine { Machine, after_a_panic, after_fates, shape }

test "a guest that has rebooted gets no answer to a request from before" {
  var machine = Machine.new()
  machine.accept(7, [writable(500, 4)])
  var Machine { memory, ring, held, .. } = take machine
  var driver = Guest.new(edit memory, shape)
  ring.close(held)
  expect driver.collect(memory) is none
}

test "closing changes no byte, and a new ring in the same place answers only its own posts" {
  var first = Machine.new()
  first.accept(7, [writable(1000, 4)])
  first.accept(8, [writable(2000, 4)])
  first.write("abc")
  var Machine { memory, ring, held, .. } = take first
  var driver = Guest.new(edit memory, shape)
  before = copy memory
  held.reverse()
  ring.close(held)
  expect memory == before and memory[1000..1003].utf8() == "abc"
  expect driver.collect(memory) is none

  var machine = Machine.attached(memory, driver)
  machine.accept(9, [writable(1000, 4)])
  machine.complete(9)
  expect machine.collect() == Completion { tag: 9 } and machine.collect() is none
  machine.close()
}

test "a ring with nothing in flight closes with no requests" {
  var machine = Machine.new(slots: 4)
  machine.serve(each(0, 5))
  expect machine.held.is_empty()
  machine.close()
}

test "closing gives up a waiting request, which isn't listed or answered" {
  var machine = Machine.new()
  for tag in 7..=8 { machine.accept(u32(tag), [writable(1000, 4)]) }
  machine.put_back(7)
  var Machine { memory, driver, ring, held } = take machine
  expect held.map(request => request.writer.tag) == [8]
  ring.close(held)
  expect driver.collect(memory) is none
}

test "abandoning counts a lost request, and a new ring answers only its own posts" {
  var Machine { memory, ring, held, .. } = after_a_panic()
  before = copy memory
  expect ring.abandon(held) == 1 and memory == before

  driver = Guest.new(edit memory, shape)
  var machine = Machine.attached(memory, driver)
  machine.accept(10, [writable(1000, 4)])
  machine.complete(10)
  expect machine.collect() == Completion { tag: 10 } and machine.collect() is none
  machine.close()
}

test "with nothing lost, none is missing, whatever the order" {
  var Machine { ring, held, .. } = after_fates([:held, :held, :waiting])
  held.reverse()
  expect ring.abandon(held) == 0
}
