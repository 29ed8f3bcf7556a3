import ./guest { Guest, indirect, readable, writable }
import ./tests/helpers/machine { Machine, shape }

// The ring lies at 0..288, and the rest of memory is dots, so that any stray write shows.
fn among_dots() -> Machine { Machine.new(slots: 4, memory: List.filled(1000, u8('.'))) }

test "a request completes with its tag, its status and the count that was written" {
  var machine = among_dots()
  expect machine.next() is none
  machine.memory[500..502].copy_from("hi")
  buffers = [readable(500, 2), writable(600, 2), writable(603, 9)]
  machine.driver.post(edit machine.memory, 77, 1, buffers)
  expect machine.next_tag() == 77
  expect machine.held[0].reader.next_chunk(machine.memory) == "hi".bytes
  machine.write("hello")
  expect machine.memory.load_le32(64) == 1 and machine.collect() is none
  machine.complete(77, status: 3)
  expect machine.collect() == Completion { tag: 77, status: 3, written: 5 }
  expect machine.collect() is none and machine.memory[599..607].utf8() == ".he.llo."
  machine.close()
}

data DiskError {}

test "a device that fails before it has written anything completes with a count of 0" {
  var machine = among_dots()
  machine.accept(1, [writable(400, 512)])
  expect machine.held[0].writer.write_in_place(edit machine.memory, 512, (_, edit _chunk) => {
    fail DiskError {}
  }) fails DiskError {}

  machine.complete(1)
  expect machine.memory[400..].all(byte => byte == '.')
  expect machine.collect() == Completion { tag: 1, written: 0 }
  machine.close()
}

test "requests complete in any order" {
  var machine = among_dots()
  for tag in 0..3 {
    machine.accept(u32(tag), [writable(500 + 10 * u64(tag), 10)])
    expect machine.held[tag].writer.write(edit machine.memory, "x".repeat(tag)) succeeds
  }

  expect machine.ring.in_flight() == 3
  for tag in [1, 2, 0] { machine.complete(u32(tag)) }
  for tag in [1, 2, 0] {
    expect machine.collect() == Completion { tag: u32(tag), written: u64(tag) }
  }

  machine.close()
}

test "changing descriptors after acceptance has no effect" {
  var machine = among_dots()
  table = indirect(edit machine.memory, 400, [writable(510, 2)])
  machine.accept(9, [writable(500, 2), table])
  machine.memory.fill(0xff)
  machine.write("abcd")
  machine.complete(9)
  expect machine.memory[500..502].utf8() == "ab" and machine.memory[510..512].utf8() == "cd"
  expect machine.memory[288..].count(byte => byte != 0xff) == 4
  expect machine.collect() == Completion { tag: 9, written: 4 }
  machine.close()
}

test "a bad chain is answered without touching its buffers, and the ring goes on" {
  var machine = among_dots()
  machine.driver.post(edit machine.memory, 1, 0, [writable(500, 10), writable(999, 2)])
  machine.driver.post(edit machine.memory, 2, 2, [writable(500, 10)])
  expect machine.next() == Fault.outside_memory.code
  expect machine.collect() == Completion { tag: 1, fault: 5 }
  expect machine.memory[288..].all(byte => byte == '.') and machine.ring.in_flight() == 0
  expect machine.next_tag() == 2 and machine.held[0].writer.remaining() == 10
  machine.complete(2)
  expect machine.collect() == Completion { tag: 2 }
  machine.close()
}

test "a count of posts that overfills the ring or goes backward changes nothing" {
  var machine = among_dots()
  machine.accept(1, [readable(500, 1)])
  machine.memory.store_le32(0, each(u32(0), 5, 0xffff_ffff))
  before = copy machine.memory
  expect machine.expect_no_arrival() fails BadPostCount { .. }
  expect machine.memory == before and machine.ring.taken == 1
  machine.complete(1)
  expect machine.collect() == Completion { tag: 1 }
  machine.close()
}

test "a chain may use memory that was added after the ring was made" {
  var machine = among_dots()
  machine.memory.grow_to(2000, 0)
  machine.accept(1, [writable(1998, 2)])
  expect machine.held[0].reader.memory_size() == 2000
  expect machine.held[0].writer.memory_size() == 2000
  machine.write("ok")
  machine.complete(1)
  expect machine.memory[1998..].utf8() == "ok"
  machine.close()
}

test "a guest that has rebooted gets no answer to a request from before" {
  var machine = Machine.new()
  machine.accept(7, [writable(500, 4)])
  var Machine { memory, ring, held, .. } = take machine
  var driver = Guest.new(edit memory, shape)
  ring.close(held)
  expect driver.collect(memory) is none
}

test "closing changes no byte, and a new ring in the same place answers only its own posts" {
  var first = Machine.new()
  first.accept(7, [writable(1000, 4)])
  first.accept(8, [writable(2000, 4)])
  first.write("abc")
  var Machine { memory, ring, held, .. } = take first
  var driver = Guest.new(edit memory, shape)
  before = copy memory
  held.reverse()
  ring.close(held)
  expect memory == before and memory[1000..1003].utf8() == "abc"
  expect driver.collect(memory) is none

  var machine = Machine.attached(memory, driver)
  machine.accept(9, [writable(1000, 4)])
  machine.complete(9)
  expect machine.collect() == Completion { tag: 9 } and machine.collect() is none
  machine.close()
}

test "a ring with nothing in flight closes with no requests" {
  var machine = Machine.new(slots: 4)
  machine.serve(each(0, 5))
  expect machine.held.is_empty()
  machine.close()
}

test "a ring has to be a power of two in size, and in memory" {
  memory = List.filled(1000, u8(0))
  expect Ring.new(memory, 712, 4, Limits { max_slots: 4 }) succeeds
  expect Ring.new(memory, each(u64(713), 1001, 0xffff_ffff_ffff_ffff), 4) fails :outside_memory
  expect Ring.new(memory, 0, each(u32(0), 3, 1 << 17)) fails :bad_slot_count
  expect Ring.new(memory, 0, 8, Limits { max_slots: 4 }) fails :too_many_slots
}

// Returns the code that a ring with the default limits gives an indirect table of these buffers.
fn fault_by_default(buffers: [Descriptor]) -> u16 {
  var machine = Machine.new()
  machine.memory.grow_to(1 << 20, 0)
  table = indirect(edit machine.memory, 1000, buffers)
  fault = machine.fault_of([table])
  machine.close()
  fault
}

test "by default a chain may have 1024 buffers" {
  expect fault_by_default(List.filled(1024, readable(0, 1))) == 0
  expect fault_by_default(List.filled(1025, readable(0, 1))) == Fault.too_many_buffers.code
}

test "by default a chain may have 16 MiB" {
  full = List.filled(16, readable(0, 1 << 20))
  expect fault_by_default(full) == 0
  expect fault_by_default(full + [writable(500, 1)]) == Fault.too_many_bytes.code
}

test "by default a ring may have 1024 slots" {
  memory = List.filled(1 << 17, u8(0))
  expect Ring.new(memory, 0, 1024).limits == Limits {}
  expect Ring.new(memory, 0, 2048) fails :too_many_slots
}

test "a loop in a huge indirect table costs no more than the longest good chain" {
  var machine = Machine.new(limits: Limits { max_buffers: 0xffff_ffff })
  machine.memory.grow_to(1000 + (4 << 20), 0)
  Descriptor { address: 0, size: 0, flags: layout.more, next: 0 }.store(edit machine.memory, 1000)
  table = Descriptor { address: 1000, size: 4 << 20, flags: layout.indirect }
  expect machine.fault_of([table]) == Fault.loops.code
  expect machine.ring.copied.size <= 1 << 16
  machine.close()
}

test "accepted and rejected posts reuse the same two lists" {
  var machine = Machine.new()
  for _ in 0..10 {
    machine.serve(1)
    machine.driver.post_head(edit machine.memory, 0, 99)
    expect machine.next() == Fault.bad_link.code and machine.collect() is not none
    expect machine.ring.spare.size == 2
  }

  machine.close()
}

test "one notification comes, when the threshold is reached" {
  var machine = Machine.new(slots: 4)
  machine.driver.notify_after(edit machine.memory, 3)
  for completed in 1..=6 {
    machine.serve(1)
    expect machine.is_notified() == (completed == 3)
    expect not machine.is_notified()
  }

  machine.close()
}

test "a batch that goes past the threshold is announced" {
  var machine = Machine.new(slots: 4)
  machine.driver.notify_after(edit machine.memory, 2)
  machine.serve(9)
  expect machine.is_notified()
  machine.close()
}

test "a threshold that's set late isn't lost" {
  var machine = Machine.new()
  machine.serve(2)
  expect not machine.is_notified()
  machine.memory.store_le32(shape.threshold_at(), 1)
  expect machine.is_notified()
  machine.close()
}

test "a rejection counts toward the threshold" {
  var machine = Machine.new()
  machine.driver.notify_after(edit machine.memory, 1)
  machine.driver.post_head(edit machine.memory, 0, 99)
  expect machine.next() == Fault.bad_link.code and machine.is_notified()
  machine.close()
}

test "a threshold that's ahead stays ahead, however long the guest has gone unnotified" {
  var memory = List.filled(1000, u8(0))
  var ring = Ring { id: 0, layout: shape, limits: Limits {}, taken: 5 << 32, completed: 5 << 32 }
  memory.store_le32(shape.threshold_at(), each(u32(1), 1 << 31))
  expect not ring.take_notification(memory)
  memory.store_le32(shape.threshold_at(), each(u32(0), 0xffff_ffff, (1 << 31) + 1))
  expect ring.take_notification(memory)
}

// Makes a ring that has already answered `count` posts, since no test could wait for 2^32 of them.
pub fn ring_after(count: Size, layout: Layout, limits: Limits) -> Ring {
  Ring { id: 0, layout, limits, taken: count, completed: count, announced: count }
}
