// Attaches to rings, which have to be of a good size, in memory and cleared.

import ../guest { Guest, writable }
import ../guestring { Limits, Ring }
import ../layout { Completion }
import ./helpers/machine { Machine, shape }

test "a ring has to be a power of two in size, and in memory" {
  memory = List.filled(1000, u8(0))
  expect Ring.new(memory, 712, 4, Limits { max_slots: 4 }) succeeds
  expect Ring.new(memory, each(u64(713), 1001, 0xffff_ffff_ffff_ffff), 4) fails :outside_memory
  expect Ring.new(memory, 0, each(u32(0), 3, 1 << 17)) fails :bad_slot_count
  expect Ring.new(memory, 0, 8, Limits { max_slots: 4 }) fails :too_many_slots
}

test "by default a ring may have 1024 slots" {
  memory = List.filled(1 << 17, u8(0))
  expect Ring.new(memory, 0, 1024).limits == Limits {}
  expect Ring.new(memory, 0, 2048) fails :too_many_slots
}

// The memory of a guest whose ring served 5 posts, and was then closed.
fn used_memory() -> List<u8> {
  var machine = Machine.new()
  for tag in 1..=5 {
    machine.accept(u32(tag), [writable(1000, 4)])
    machine.complete(u32(tag))
  }

  Machine { memory, ring, held, .. } = take machine
  ring.close(held)
  memory
}

test "a ring that was served can't be attached to until it's cleared" {
  expect Ring.new(used_memory(), 0, 8) fails :not_cleared
}

test "a closed ring can be attached to again, until a post has been taken from it" {
  var Machine { memory, driver, ring, held } = Machine.new()
  driver.post(edit memory, 7, 0, [writable(2000, 4)])
  driver.post(edit memory, 7, 1, [writable(2100, 2)])
  ring.close(held)
  expect driver.collect(memory) is none

  var machine = Machine.attached(memory, driver)
  for _ in 0..2 { expect machine.next_tag() == 7 }
  expect machine.held.map(request => request.writer.remaining()) == [4, 2]
  Machine { memory: used, ring: second, held: both, .. } = take machine
  second.close(both)
  expect driver.collect(used) is none
  expect Ring.new(used, 0, 8) fails :not_cleared
}

test "a guest may post before the host attaches, and restoring doesn't look at the counters" {
  var memory = used_memory(), driver = Guest.new(edit memory, shape)
  driver.notify_after(edit memory, 1)
  driver.post(edit memory, 9, 0, [writable(1000, 4)])
  var machine = Machine.attached(memory, driver)
  expect machine.next_tag() == 9 and machine.next() is none
  machine.complete(9)
  expect machine.collect() == Completion { tag: 9 } and machine.is_notified()

  machine.memory[64..72].fill(255)
  var moved = machine.moved()
  moved.accept(10, [writable(1000, 4)])
  moved.complete(10)
  expect moved.collect() == Completion { tag: 10 } and moved.collect() is none
  moved.close()
}

test "each byte of the host's counters has to be 0, and no other" {
  for at in 0..1000 {
    var memory = List.filled(4096, u8(0))
    memory[at] = 1
    if 576 <= at <= 583 {
      expect Ring.new(memory, 512, 8) fails :not_cleared
    } else {
      expect Ring.new(memory, 512, 8) succeeds
    }
  }
}

test "the other errors come first" {
  memory = List.filled(4096, u8(255))
  expect Ring.new(memory, 0, 3) fails :bad_slot_count
  expect Ring.new(memory, 0, 2048) fails :too_many_slots
  expect Ring.new(memory, 3649, 8) fails :outside_memory
  expect Ring.new(memory, 3648, 8) fails :not_cleared
}
