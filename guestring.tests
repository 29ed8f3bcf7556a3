// What needs a Ring's private fields. The tests that act as a host are in tests/.

import ./tests/helpers/machine { Machine, shape }

test "a loop in a huge indirect table costs no more than the longest good chain" {
  var machine = Machine.new(limits: Limits { max_buffers: 0xffff_ffff })
  machine.memory.grow_to(1000 + (4 << 20), 0)
  Descriptor { address: 0, size: 0, flags: layout.more, next: 0 }.store(edit machine.memory, 1000)
  table = Descriptor { address: 1000, size: 4 << 20, flags: layout.indirect }
  expect machine.fault_of([table]) == Fault.loops.code
  expect machine.ring.copied.size <= 1 << 16
  machine.close()
}

test "accepted and rejected posts reuse the same two lists" {
  var machine = Machine.new()
  for _ in 0..10 {
    machine.serve(1)
    machine.driver.post_head(edit machine.memory, 0, 99)
    expect machine.next() == Fault.bad_link.code and machine.collect() is not none
    expect machine.ring.spare.size == 2
  }

  machine.close()
}

test "a threshold that's ahead stays ahead, however long the guest has gone unnotified" {
  var memory = List.filled(1000, u8(0))
  var ring = Ring { id: 0, layout: shape, limits: Limits {}, taken: 5 << 32, completed: 5 << 32 }
  memory.store_le32(shape.threshold_at(), each(u32(1), 1 << 31))
  expect not ring.take_notification(memory)
  memory.store_le32(shape.threshold_at(), each(u32(0), 0xffff_ffff, (1 << 31) + 1))
  expect ring.take_notification(memory)
}

// Makes a ring that has already answered `count` posts, since no test could wait for 2^32 of them.
pub fn ring_after(count: Size, layout: Layout, limits: Limits) -> Ring {
  Ring { id: 0, layout, limits, taken: count, completed: count, announced: count }
}
