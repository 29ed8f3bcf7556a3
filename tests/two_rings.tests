// A guest with two rings, each of which the host serves with README.md's echo.

import ../guest { Guest, indirect, readable, writable }
import ../guestring { OverlapsRing, Request, Ring, Stretch }
import ../layout { Completion, Descriptor, Layout }

// Each takes 448 bytes.
const a_layout = Layout { address: 0, slots: 8 }
const b_layout = Layout { address: 512, slots: 8 }

unique type Machine { memory: List<u8>, a: Ring, b: Ring, a_driver: Guest, b_driver: Guest }

fn Machine.new() -> Machine {
  var memory = List.filled(4096, u8(0))
  a_driver = Guest.new(edit memory, a_layout)
  b_driver = Guest.new(edit memory, b_layout)
  var a = Ring.new(memory, 0, 8), b = Ring.new(memory, 512, 8)
  a.protect([b.place()])
  b.protect([a.place()])
  Machine { memory, a, b, a_driver, b_driver }
}

fn echo(edit request: Request, edit memory: [u8]) -> u16 {
  size = request.reader.remaining()
  request.writer.copy_from(edit memory, edit request.reader, size) catch _ { return 1 }
  0
}

// Returns how many posts it took.
fn poll(edit ring: Ring, edit memory: [u8]) -> Int {
  before = ring.taken
  while ring.next(edit memory) is some(arrival) {
    match take arrival {
      :accepted(accepted) => {
        var request = accepted
        status = echo(edit request, edit memory)
        ring.complete(edit memory, request, status)
      }
      :rejected(_) => {}
    }
  }

  ring.taken - before
}

// Polls both rings until they're idle, and returns how many posts that took.
fn Machine.run(edit self) -> Int {
  while poll(edit @a, edit @memory) + poll(edit @b, edit @memory) > 0 {}
  @a.taken + @b.taken
}

test "two rings can't keep the host busy by posting on each other" {
  var machine = Machine.new()

  // Each reply moves the first of a list of counts to the other ring, and shifts the rest down.
  for i in 0..250 {
    machine.memory.store_le32(2000 + 4 * i, u32(i + 1))
    machine.memory.store_le32(3000 + 4 * i, u32(i + 2))
  }

  to_b = [readable(2000, 1000), writable(512, 4), writable(2000, 996)]
  to_a = [readable(3000, 1000), writable(0, 4), writable(3000, 996)]
  machine.a_driver.post(edit machine.memory, 0, 0, to_b)
  machine.b_driver.post(edit machine.memory, 0, 0, to_a)

  // B's chain is in place, but the guest hasn't posted it.
  machine.memory.store_le32(b_layout.posted_at(), 0)
  expect machine.run() == 1
}

test "wherever a reply is aimed, the other ring doesn't change" {
  var machine = Machine.new()
  machine.memory[2000..2004].fill(1)
  for address in 0..1000 {
    _ = machine.fault_on_a([readable(2000, 4), writable(u64(address), 4)])
    expect machine.memory[512..960].all(byte => byte == 0)
  }
}

// Posts a chain on A, has the host serve it, and returns the fault that the guest is told of.
fn Machine.fault_on_a(edit self, buffers: [Descriptor]) -> u16 {
  @a_driver.post(edit @memory, 1, 0, buffers)
  expect poll(edit @a, edit @memory) == 1
  (@a_driver.collect(@memory) else panic("it wasn't answered")).fault
}

test "a chain that would post on the other ring is rejected" {
  var machine = Machine.new()
  expect machine.a.protected == [Stretch { address: 512, size: 448 }]
  expect machine.b.protected == [Stretch { address: 0, size: 448 }]
  machine.memory[2000] = 1
  machine.a_driver.post(edit machine.memory, 1, 0, [readable(2000, 4), writable(512, 4)])
  before = copy machine.memory
  expect poll(edit machine.a, edit machine.memory) == 1
  expect machine.a_driver.collect(machine.memory) == Completion { tag: 1, fault: 6, written: 0 }
  expect machine.memory[448..] == before[448..] and poll(edit machine.b, edit machine.memory) == 0
}

test "only a writable buffer with a protected byte is rejected, in either kind of table" {
  var machine = Machine.new()
  (buffer, fault) = each(
    (writable(508, 4), 0),
    (writable(960, 4), 0),
    (writable(600, 0), 0),
    (writable(509, 4), 6),
    (writable(959, 1), 6),
    (writable(500, 500), 6),
    (readable(512, 448), 0),
  )

  expect machine.fault_on_a([buffer]) == fault
  expect machine.fault_on_a([indirect(edit machine.memory, 3000, [buffer])]) == fault
}

test "an indirect table may lie in a protected stretch" {
  var machine = Machine.new()
  expect machine.fault_on_a([indirect(edit machine.memory, 640, [writable(1000, 4)])]) == 0
}

test "an earlier buffer's fault is named first" {
  var machine = Machine.new()
  expect machine.fault_on_a([writable(512, 4), readable(4096, 1)]) == 6
  expect machine.fault_on_a([readable(4096, 1), writable(512, 4)]) == 5
}

test "a new list replaces the old one, and an accepted request keeps its buffers" {
  var machine = Machine.new()
  machine.a_driver.post(edit machine.memory, 1, 0, [writable(1000, 4)])
  arrival = machine.a.next(edit machine.memory) else panic("nothing was posted")
  var request = match take arrival {
    :accepted(accepted) => accepted
    :rejected(fault) => panic("{fault}")
  }

  machine.a.protect([Stretch { address: 1000, size: 100 }]) catch e { panic("{e}") }
  request.writer.write(edit machine.memory, "abcd") catch e { panic("{e}") }
  machine.a.complete(edit machine.memory, request)
  expect machine.memory[1000..1004].utf8() == "abcd"
  expect machine.a_driver.collect(machine.memory) == Completion { tag: 1, written: 4 }
  expect machine.fault_on_a([writable(1000, 4)]) == 6
  expect machine.fault_on_a([writable(512, 4)]) == 0

  machine.a.protect([])
  expect machine.fault_on_a([writable(1000, 4)]) == 0
  expect machine.fault_on_a([writable(100, 4)]) == 6
}

test "a list that overlaps the ring fails, and the old one stays" {
  var machine = Machine.new()
  list = [Stretch { address: 1000, size: 100 }, Stretch { address: 447, size: 1 }]
  expect machine.a.protect(list) fails OverlapsRing { stretch: Stretch { address: 447, size: 1 } }
  expect machine.fault_on_a([writable(1000, 4)]) == 0
  expect machine.fault_on_a([writable(512, 4)]) == 6
}

test "a stretch may be empty, touch the ring, or cover memory that's added later" {
  var machine = Machine.new()
  machine.a.protect([
    Stretch { address: 448, size: 64 },
    Stretch { address: 100, size: 0 },
    Stretch { address: 4000, size: 8192 },
  ])

  expect machine.fault_on_a([writable(4000, 1)]) == 6
  machine.memory.grow_to(16384, 0)
  expect machine.fault_on_a([writable(12191, 1)]) == 6
  expect machine.fault_on_a([writable(12192, 1)]) == 0
}

test "a stretch that ends past 2^64 doesn't wrap around" {
  var machine = Machine.new()
  machine.a.protect([Stretch { address: 3000, size: 0xffff_ffff_ffff_ffff }])
  expect machine.fault_on_a([writable(2999, 1)]) == 0
  expect machine.fault_on_a([writable(4095, 1)]) == 6
}
