// Puts requests back, and gets them again, as a host would.

import ../guest { readable, writable }
import ../guestring { BadPostCount }
import ../layout { Completion }
import ./helpers/machine { Machine, halfway }

fn Machine.expect_counts(self, in_flight: Size, waiting: Size) {
  expect @ring.in_flight() == in_flight and @ring.waiting() == waiting
}

test "a request comes back with its tag, and both cursors where they were" {
  var machine = halfway()
  before = copy machine.memory
  machine.put_back(7)
  machine.expect_counts(in_flight: 0, waiting: 1)
  expect machine.next_tag() == 7 and machine.memory == before
  machine.expect_counts(in_flight: 1, waiting: 0)
  expect machine.held[0].reader.remaining() == 2 and machine.read(2) == "lo"
  expect machine.held[0].writer.written() == 3 and machine.held[0].writer.remaining() == 7
  machine.write("de")
  machine.complete(7, status: 5)
  expect machine.collect() == Completion { tag: 7, fault: 0, status: 5, written: 5 }
  expect machine.collect() is none and machine.memory.load_le32(64) == 1
  expect machine.memory[2000..2002].utf8() == "ab" and machine.memory[3000..3003].utf8() == "cde"
  machine.close()
}

test "the last to be put back comes first, and new posts come after them all" {
  var machine = Machine.new()
  for tag in 1..=4 {
    machine.driver.post(edit machine.memory, u32(tag), 0, [readable(1000, 4)])
  }

  for tag in 1..=3 { expect machine.next_tag() == u32(tag) }
  machine.put_back(3)
  machine.put_back(1)
  machine.expect_counts(in_flight: 1, waiting: 2)
  for tag in [1, 3, 4] { expect machine.next_tag() == u32(tag) }
  expect machine.next() is none
  machine.expect_counts(in_flight: 4, waiting: 0)
  machine.close()
}

test "putting a request back and getting it again never answers or notifies" {
  var machine = Machine.new()
  machine.driver.notify_after(edit machine.memory, 1)
  machine.accept(7, [writable(1000, 4)])
  for _ in 0..1000 {
    machine.put_back(7)
    expect machine.collect() is none and not machine.is_notified()
    expect machine.next_tag() == 7
    expect machine.collect() is none and not machine.is_notified()
  }

  machine.complete(7)
  expect machine.collect() == Completion { tag: 7 } and machine.is_notified()
  expect machine.collect() is none and not machine.is_notified()
  machine.close()
}

test "waiting requests come back though the count of posts is bad, and still have their slots" {
  var machine = Machine.new(slots: 2)
  for tag in 1..=2 { machine.accept(u32(tag), [writable(1000, 4)]) }
  machine.put_back(2)
  machine.put_back(1)
  machine.memory.store_le32(0, 3)
  for tag in 1..=2 { expect machine.next_tag() == u32(tag) }
  expect machine.expect_no_arrival() fails BadPostCount { posted: 3 }
  for tag in 1..=2 { machine.complete(u32(tag)) }
  for tag in 1..=2 { expect machine.collect() == Completion { tag: u32(tag) } }
  machine.close()
}

test "a request keeps a buffer that was protected while it waited, and a new one doesn't get it" {
  var machine = Machine.new()
  machine.accept(7, [writable(1000, 4)])
  machine.put_back(7)
  machine.protect(1000, 100)
  expect machine.next_tag() == 7
  machine.write("abcd")
  machine.complete(7)
  expect machine.collect() == Completion { tag: 7, written: 4 }
  expect machine.memory[1000..1004].utf8() == "abcd"
  machine.driver.post(edit machine.memory, 7, 0, [writable(1000, 4)])
  expect machine.next() == 6
  machine.close()
}
