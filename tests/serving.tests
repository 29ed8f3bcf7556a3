// Takes posts and answers them, as a host would.

import ../guest { indirect, readable, writable }
import ../guestring { BadPostCount, Fault }
import ../layout { Completion, Descriptor }
import ./helpers/machine { Machine }

// The ring lies at 0..288, and the rest of memory is dots, so that any stray write shows.
fn among_dots() -> Machine { Machine.new(slots: 4, memory: List.filled(1000, u8('.'))) }

test "a request completes with its tag, its status and the count that was written" {
  var machine = among_dots()
  expect machine.next() is none
  machine.memory[500..502].copy_from("hi")
  buffers = [readable(500, 2), writable(600, 2), writable(603, 9)]
  machine.driver.post(edit machine.memory, 77, 1, buffers)
  expect machine.next_tag() == 77
  expect machine.held[0].reader.next_chunk(machine.memory) == "hi".bytes
  machine.write("hello")
  expect machine.memory.load_le32(64) == 1 and machine.collect() is none
  machine.complete(77, status: 3)
  expect machine.collect() == Completion { tag: 77, status: 3, written: 5 }
  expect machine.collect() is none and machine.memory[599..607].utf8() == ".he.llo."
  machine.close()
}

test "requests complete in any order" {
  var machine = among_dots()
  for tag in 0..3 {
    machine.accept(u32(tag), [writable(500 + 10 * u64(tag), 10)])
    expect machine.held[tag].writer.write(edit machine.memory, "x".repeat(tag)) succeeds
  }

  expect machine.ring.in_flight() == 3
  for tag in [1, 2, 0] { machine.complete(u32(tag)) }
  for tag in [1, 2, 0] {
    expect machine.collect() == Completion { tag: u32(tag), written: u64(tag) }
  }

  machine.close()
}

test "changing descriptors after acceptance has no effect" {
  var machine = among_dots()
  table = indirect(edit machine.memory, 400, [writable(510, 2)])
  machine.accept(9, [writable(500, 2), table])
  machine.memory.fill(0xff)
  machine.write("abcd")
  machine.complete(9)
  expect machine.memory[500..502].utf8() == "ab" and machine.memory[510..512].utf8() == "cd"
  expect machine.memory[288..].count(byte => byte != 0xff) == 4
  expect machine.collect() == Completion { tag: 9, written: 4 }
  machine.close()
}

test "a bad chain is answered without touching its buffers, and the ring goes on" {
  var machine = among_dots()
  machine.driver.post(edit machine.memory, 1, 0, [writable(500, 10), writable(999, 2)])
  machine.driver.post(edit machine.memory, 2, 2, [writable(500, 10)])
  expect machine.next() == Fault.outside_memory.code
  expect machine.collect() == Completion { tag: 1, fault: 5 }
  expect machine.memory[288..].all(byte => byte == '.') and machine.ring.in_flight() == 0
  expect machine.next_tag() == 2 and machine.held[0].writer.remaining() == 10
  machine.complete(2)
  expect machine.collect() == Completion { tag: 2 }
  machine.close()
}

test "a count of posts that overfills the ring or goes backward changes nothing" {
  var machine = among_dots()
  machine.accept(1, [readable(500, 1)])
  machine.memory.store_le32(0, each(u32(0), 5, 0xffff_ffff))
  before = copy machine.memory
  expect machine.expect_no_arrival() fails BadPostCount { .. }
  expect machine.memory == before and machine.ring.taken == 1
  machine.complete(1)
  expect machine.collect() == Completion { tag: 1 }
  machine.close()
}

test "a chain may use memory that was added after the ring was made" {
  var machine = among_dots()
  machine.memory.grow_to(2000, 0)
  machine.accept(1, [writable(1998, 2)])
  expect machine.held[0].reader.memory_size() == 2000
  expect machine.held[0].writer.memory_size() == 2000
  machine.write("ok")
  machine.complete(1)
  expect machine.memory[1998..].utf8() == "ok"
  machine.close()
}

// Returns the code that a ring with the default limits gives an indirect table of these buffers.
fn fault_by_default(buffers: [Descriptor]) -> u16 {
  var machine = Machine.new()
  machine.memory.grow_to(1 << 20, 0)
  table = indirect(edit machine.memory, 1000, buffers)
  fault = machine.fault_of([table])
  machine.close()
  fault
}

test "by default a chain may have 1024 buffers" {
  expect fault_by_default(List.filled(1024, readable(0, 1))) == 0
  expect fault_by_default(List.filled(1025, readable(0, 1))) == Fault.too_many_buffers.code
}

test "by default a chain may have 16 MiB" {
  full = List.filled(16, readable(0, 1 << 20))
  expect fault_by_default(full) == 0
  expect fault_by_default(full + [writable(500, 1)]) == Fault.too_many_bytes.code
}

data DiskError {}

test "a device that fails before it has written anything completes with a count of 0" {
  var machine = among_dots()
  machine.accept(1, [writable(400, 512)])
  expect machine.held[0].writer.write_in_place(edit machine.memory, 512, (_, edit _chunk) => {
    fail DiskError {}
  }) fails DiskError {}

  machine.complete(1)
  expect machine.memory[400..].all(byte => byte == '.')
  expect machine.collect() == Completion { tag: 1, written: 0 }
  machine.close()
}

test "the guest sees what a fill wrote and didn't count, whether it came up short or failed" {
  var machine = Machine.new()
  machine.accept(7, [writable(2100, 8)])
  expect machine.held[0].writer.write_in_place(edit machine.memory, 8, (_, edit chunk) => {
    chunk.copy_from("okSECRET")
    2
  }) succeeds

  machine.complete(7)
  expect machine.collect() == Completion { tag: 7, written: 2 }
  expect machine.memory[2100..2108].utf8() == "okSECRET"

  machine.accept(8, [writable(2000, 8)])
  expect machine.held[0].writer.write_in_place(edit machine.memory, 8, (_, edit chunk) => {
    chunk[..3].copy_from("abc")
    fail DiskError {}
  }) fails DiskError {}

  machine.complete(8)
  expect machine.collect() == Completion { tag: 8, written: 0 }
  expect machine.memory[2000..].starts_with("abc")
  machine.close()
}

test "a copied reader outlives its request, and doesn't move the next request's" {
  var machine = Machine.new()
  machine.memory[1000..1004].copy_from("abcd")
  machine.accept(7, [readable(1000, 4)])
  expect machine.held[0].reader.skip(1) succeeds
  var reader = copy machine.held[0].reader, bytes = [u8(0); 3]
  machine.complete(7)

  machine.accept(8, [readable(3000, 4)])
  machine.memory[1000..1004].copy_from("wxyz")
  expect reader.read(machine.memory, edit bytes) succeeds
  expect bytes.utf8() == "xyz" and reader.remaining() == 0
  expect machine.held[0].reader.remaining() == 4
  machine.close()
}
