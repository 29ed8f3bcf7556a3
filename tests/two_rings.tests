// A guest with two rings, each of which the host serves with README.md's echo.

import ../guest { Guest, readable, writable }
import ../guestring { Request, Ring }
import ../layout { Layout }

// Each takes 448 bytes.
const a_layout = Layout { address: 0, slots: 8 }
const b_layout = Layout { address: 512, slots: 8 }

unique type Machine { memory: List<u8>, a: Ring, b: Ring, a_driver: Guest, b_driver: Guest }

fn Machine.new() -> Machine {
  var memory = List.filled(4096, u8(0))
  a_driver = Guest.new(edit memory, a_layout)
  b_driver = Guest.new(edit memory, b_layout)
  a = Ring.new(memory, 0, 8)
  b = Ring.new(memory, 512, 8)
  Machine { memory, a, b, a_driver, b_driver }
}

fn echo(edit request: Request, edit memory: [u8]) -> u16 {
  size = request.reader.remaining()
  request.writer.copy_from(edit memory, edit request.reader, size) catch _ { return 1 }
  0
}

// Returns how many posts it took.
fn poll(edit ring: Ring, edit memory: [u8]) -> Int {
  before = ring.taken
  while ring.next(edit memory) is some(arrival) {
    match take arrival {
      :accepted(accepted) => {
        var request = accepted
        status = echo(edit request, edit memory)
        ring.complete(edit memory, request, status)
      }
      :rejected(_) => {}
    }
  }

  ring.taken - before
}

// Polls both rings until they're idle, and returns how many posts that took.
fn Machine.run(edit self) -> Int {
  while poll(edit @a, edit @memory) + poll(edit @b, edit @memory) > 0 {}
  @a.taken + @b.taken
}

test "two rings can't keep the host busy by posting on each other" {
  var machine = Machine.new()

  // Each reply moves the first of a list of counts to the other ring, and shifts the rest down.
  for i in 0..250 {
    machine.memory.store_le32(2000 + 4 * i, u32(i + 1))
    machine.memory.store_le32(3000 + 4 * i, u32(i + 2))
  }

  to_b = [readable(2000, 1000), writable(512, 4), writable(2000, 996)]
  to_a = [readable(3000, 1000), writable(0, 4), writable(3000, 996)]
  machine.a_driver.post(edit machine.memory, 0, 0, to_b)
  machine.b_driver.post(edit machine.memory, 0, 0, to_a)

  // B's chain is in place, but the guest hasn't posted it.
  machine.memory.store_le32(b_layout.posted_at(), 0)
  expect machine.run() == 1
}
