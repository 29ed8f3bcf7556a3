// Protects stretches from new posts, and asks whether an old request can write one.

import ../guest { indirect, readable, writable }
import ../guestring { OverlapsRing, Stretch }
import ../layout { Completion }
import ./helpers/machine { Machine }

// The ring protects 512..960, as it would another ring there.
fn protecting_one() -> Machine {
  var machine = Machine.new()
  machine.protect(512, 448)
  machine
}

test "only a writable buffer with a protected byte is rejected, in either kind of table" {
  var machine = protecting_one()
  (buffer, fault) = each(
    (writable(508, 4), 0),
    (writable(960, 4), 0),
    (writable(600, 0), 0),
    (writable(509, 4), 6),
    (writable(959, 1), 6),
    (writable(500, 500), 6),
    (readable(512, 448), 0),
  )

  expect machine.fault_of([buffer]) == fault
  table = indirect(edit machine.memory, 3000, [buffer])
  expect machine.fault_of([table]) == fault
  machine.close()
}

test "an indirect table may lie in a protected stretch" {
  var machine = protecting_one()
  table = indirect(edit machine.memory, 640, [writable(1000, 4)])
  expect machine.fault_of([table]) == 0
  machine.close()
}

test "an earlier buffer's fault is named first" {
  var machine = protecting_one()
  expect machine.fault_of([writable(512, 4), readable(4096, 1)]) == 6
  expect machine.fault_of([readable(4096, 1), writable(512, 4)]) == 5
  machine.close()
}

test "a new list replaces the old one, and an accepted request keeps its buffers" {
  var machine = protecting_one()
  machine.accept(1, [writable(1000, 4)])
  machine.protect(1000, 100)
  machine.write("abcd")
  machine.complete(1)
  expect machine.memory[1000..1004].utf8() == "abcd"
  expect machine.collect() == Completion { tag: 1, written: 4 }
  expect machine.fault_of([writable(1000, 4)]) == 6
  expect machine.fault_of([writable(512, 4)]) == 0

  expect machine.ring.protect([]) succeeds
  expect machine.fault_of([writable(1000, 4)]) == 0
  expect machine.fault_of([writable(100, 4)]) == 6
  machine.close()
}

test "a list that overlaps the ring fails, and the old one stays" {
  var machine = protecting_one()
  list = [Stretch { address: 1000, size: 100 }, Stretch { address: 447, size: 1 }]
  expect machine.ring.protect(list) fails OverlapsRing {
    stretch: Stretch { address: 447, size: 1 },
  }

  expect machine.fault_of([writable(1000, 4)]) == 0
  expect machine.fault_of([writable(512, 4)]) == 6
  machine.close()
}

test "a stretch may be empty, touch the ring, or cover memory that's added later" {
  var machine = protecting_one()
  expect machine.ring.protect([
    Stretch { address: 448, size: 64 },
    Stretch { address: 100, size: 0 },
    Stretch { address: 4000, size: 8192 },
  ]) succeeds

  expect machine.fault_of([writable(4000, 1)]) == 6
  machine.memory.grow_to(16384, 0)
  expect machine.fault_of([writable(12191, 1)]) == 6
  expect machine.fault_of([writable(12192, 1)]) == 0
  machine.close()
}

test "a stretch that ends past 2^64 doesn't wrap around" {
  var machine = protecting_one()
  machine.protect(3000, 0xffff_ffff_ffff_ffff)
  expect machine.fault_of([writable(2999, 1)]) == 0
  expect machine.fault_of([writable(4095, 1)]) == 6
  machine.close()
}

fn Machine.says_yes(self) -> Bool { @ring.can_write_protected(@held) }

test "a request counts while it's waiting, restored or in flight, and not once it's completed" {
  var machine = Machine.new()
  machine.accept(7, [readable(2000, 4), writable(512, 4)])
  machine.put_back(7)
  expect not machine.says_yes()
  machine.protect(512, 448)
  restored = machine.restored(machine.save())
  expect machine.says_yes() and restored.says_yes()
  expect machine.next_tag() == 7 and machine.says_yes()
  machine.complete(7)
  expect not machine.says_yes()
  restored.close()
  machine.close()
}

test "only the bytes that a writer has left count, and a missing request is always a yes" {
  (first, second, no_from) = each(
    (writable(996, 8), writable(2000, 4), 6),
    (writable(996, 4), writable(1002, 4), 0),
    (writable(2000, 4), writable(1001, 1), 5),
  )

  var machine = Machine.new()
  machine.accept(7, [readable(1000, 4), first, second])
  machine.protect(1000, 2)
  for written in 0..=Int(first.size + second.size) {
    if written > 0 { machine.write("x") }
    expect machine.says_yes() == (written < no_from)
    expect machine.ring.can_write_protected([])
  }

  machine.close()
}
