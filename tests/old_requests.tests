// Asks a ring whether a request that it already has can write a byte that it now protects.

import ../guest { readable, writable }
import ../guestring { Stretch }
import ./helpers/machine { Machine }

fn Machine.protect(edit self, address: u64, size: u64) {
  @ring.protect([Stretch { address, size }]) catch e { panic("{e}") }
}

fn Machine.says_yes(self) -> Bool { @ring.can_write_protected(@held) }

test "a request counts while it's waiting, restored or in flight, and not once it's completed" {
  var machine = Machine.new()
  machine.accept(7, [readable(2000, 4), writable(512, 4)])
  machine.put_back(7)
  expect not machine.says_yes()
  machine.protect(512, 448)
  restored = machine.restored(machine.save())
  expect machine.says_yes() and restored.says_yes()
  expect machine.next_tag() == 7 and machine.says_yes()
  machine.complete(7)
  expect not machine.says_yes()
  restored.close()
  machine.close()
}

test "only the bytes that a writer has left count, and a missing request is always a yes" {
  (first, second, no_from) = each(
    (writable(996, 8), writable(2000, 4), 6),
    (writable(996, 4), writable(1002, 4), 0),
    (writable(2000, 4), writable(1001, 1), 5),
  )

  var machine = Machine.new()
  machine.accept(7, [readable(1000, 4), first, second])
  machine.protect(1000, 2)
  for written in 0..=Int(first.size + second.size) {
    if written > 0 { machine.write("x") }
    expect machine.says_yes() == (written < no_from)
    expect machine.ring.can_write_protected([])
  }

  machine.close()
}
