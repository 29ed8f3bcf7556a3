// Hosts copy these examples, so they're held to the same rules as the package.

import guestring { BadPostCount, OverlapsRing, Stretch }
import random
import system { FakeLog, FakeStdout }
import guestring/layout { Completion, Descriptor, SlotCount }
import ../tests/helpers/machine { Fate, Machine, after_a_panic, after_fates, halfway }
import ../tests/helpers/polling { expect_timely_interrupts }

const readme: Str = embed "../README.md"
const guide: Str = embed "../docs/GUIDE.md"
const source: Str = embed "main.stet"

with Console = FakeStdout.new(), Log = FakeLog.new()

test "these examples are README's and the guide's, word for word" {
  pages = readme + guide
  blocks = pages.split_text("```").filter_map(part => part.strip_prefix("stet\n"))
  (_heading, code) = source.cut_text("\n\n")
  expect code == blocks.join("\n").replace("import vm/", "import ")
}

test "the first example prints what it says" {
  expect main() == 0
  expect Console.out.utf8() == "interrupt\n5 bytes\n"
}

test "a console sends every byte once and in order, however little room it gets at a time" {
  room = each(1..=12)
  var machine = Machine.new(), socket = Socket {}
  machine.memory[1000..1011].copy_from("hello world")
  machine.driver.post(edit machine.memory, 1, 0, [readable(1000, 2), readable(1002, 3)])
  machine.driver.post(edit machine.memory, 2, 2, [readable(1005, 6)])
  for turn in 1..=11.ceil_div(room) {
    socket.room = room
    poll_console(edit machine.ring, edit machine.memory, edit socket) catch e { panic("{e}") }
    expect socket.sent.size == min(turn * room, 11) and machine.ring.in_flight() == 0
    expect machine.ring.waiting() == if socket.sent.size is 5 | 11 { 0 } else { 1 }
  }

  expect socket.sent.utf8() == "hello world"
  for tag in 1..=2 { expect machine.collect() == Completion { tag: u32(tag) } }
  expect machine.collect() is none
  machine.close()
}

test "attached rings protect each other, and can't overlap" {
  memory = List.filled(4096, u8(0))
  (a, b) = attach(memory, 0, 448)
  expect a.protected == [b.place()] and b.protected == [a.place()]
  expect attach(memory, 0, 447) fails OverlapsRing { .. }
}

// A guest with rings at 0 and 512, which the host serves with `attach` and `poll`.
unique type TwoRings { memory: List<u8>, a: Ring, b: Ring, a_driver: Guest, b_driver: Guest }

fn TwoRings.new() -> TwoRings {
  var memory = List.filled(4096, u8(0))
  a_driver = Guest.new(edit memory, Layout { address: 0, slots: 8 })
  b_driver = Guest.new(edit memory, Layout { address: 512, slots: 8 })
  (a, b) = attach(memory, 0, 512)
  TwoRings { memory, a, b, a_driver, b_driver }
}

// Polls both rings until they're idle, and returns how many posts each has taken.
fn TwoRings.run(edit self) -> (Int, Int) {
  loop {
    before = (@a.taken, @b.taken)
    poll(edit @a, edit @memory)
    poll(edit @b, edit @memory)
    if (@a.taken, @b.taken) == before { return before }
  }
}

test "two rings can't keep the host busy by posting on each other" {
  var rings = TwoRings.new()

  // Each reply moves the first of a list of counts to the other ring, and shifts the rest down.
  for i in 0..250 {
    rings.memory.store_le32(2000 + 4 * i, u32(i + 1))
    rings.memory.store_le32(3000 + 4 * i, u32(i + 2))
  }

  to_b = [readable(2000, 1000), writable(512, 4), writable(2000, 996)]
  to_a = [readable(3000, 1000), writable(0, 4), writable(3000, 996)]
  rings.a_driver.post(edit rings.memory, 0, 0, to_b)
  rings.b_driver.post(edit rings.memory, 0, 0, to_a)

  // B's chain is in place, but the guest hasn't posted it.
  rings.memory.store_le32(rings.b.layout.posted_at(), 0)
  expect rings.run() == (1, 0)
}

test "wherever a reply is aimed, the other ring doesn't change" {
  var rings = TwoRings.new()
  rings.memory[2000..2004].fill(1)
  for address in 0..1000 {
    rings.a_driver.post(edit rings.memory, 1, 0, [readable(2000, 4), writable(u64(address), 4)])
    expect rings.run() == (address + 1, 0) and rings.a_driver.collect(rings.memory) is not none
    expect rings.memory[512..960].all(byte => byte == 0)
  }
}

test "a chain that would post on the other ring is rejected" {
  var rings = TwoRings.new()
  expect rings.a.protected == [Stretch { address: 512, size: 448 }]
  expect rings.b.protected == [Stretch { address: 0, size: 448 }]
  rings.memory[2000] = 1
  rings.a_driver.post(edit rings.memory, 1, 0, [readable(2000, 4), writable(512, 4)])
  before = copy rings.memory
  expect rings.run() == (1, 0) and rings.memory[448..] == before[448..]
  expect rings.a_driver.collect(rings.memory) == Completion { tag: 1, fault: 6, written: 0 }
}

// Attaches a second ring at 512, polls both, and returns how many posts the second took.
fn Machine.serve_later_ring(edit self) -> Int {
  var later = attach_later(edit @ring, @held, @memory, 512)
  poll(edit @ring, edit @memory)
  poll(edit later, edit @memory)
  later.taken
}

test "a ring isn't served while an old request's reply could post on it" {
  var machine = Machine.new()
  machine.memory[2000] = 8
  machine.accept(7, [readable(2000, 4), writable(512, 4)])
  machine.put_back(7)
  expect machine.serve_later_ring() fails AimedAtRing {}

  // This is the guide's way to turn a yes into a no.
  expect machine.next_tag() == 7
  machine.complete(7, status: 1)
  expect (machine.serve_later_ring() catch e { panic("{e}") }) == 0
  machine.close()
}

// Has up to 3 requests, partly written and perhaps waiting, with buffers on both sides of 512.
fn with_old_requests(seed: Int) -> Machine {
  var rng = random.new(seed), machine = Machine.new()
  for tag in 0..rng.below(4) {
    var buffers: List<Descriptor> = [readable(512, 4)]
    for _ in 0..rng.below(4) {
      buffers.push(writable(u64(rng.between(504, 514)), u32(rng.below(5))))
    }

    machine.accept(u32(tag), buffers)
    machine.held.reverse()
    machine.write("\0".repeat(rng.below(machine.held[0].writer.remaining() + 1)))
  }

  for tag in 0..machine.ring.taken {
    if rng.chance(0.5) { machine.put_back(u32(tag)) }
  }

  machine
}

test "a later ring is refused exactly when finishing the old requests would change it" (seed: Int) {
  var machine = with_old_requests(seed), is_refused = false
  _ = attach_later(edit machine.ring, machine.held, machine.memory, 512) catch _ {
    is_refused = true
  }

  while machine.next() is not none {}
  for edit request in machine.held {
    reply = "x".repeat(request.writer.remaining())
    request.writer.write(edit machine.memory, reply) catch e { panic("{e}") }
  }

  expect is_refused == machine.memory[512..960].has('x')
  machine.close()
}

test "a move gives up the ring only if the other host took the guest" {
  is_taken = each(false, true)
  var Machine { memory, ring, held, .. } = halfway()
  var open: Ring? = ring
  move_guest(edit open, edit held, memory, sent => {
    (moved_memory, moved, twins) = resume(sent, Limits {}) catch e { panic("{e}") }
    expect moved_memory == memory and twins.map(twin => twin.writer.tag) == [7]
    moved.close(twins)
    is_taken
  }) catch e {
    panic("{e}")
  }

  expect (open is none) == is_taken and held.is_empty() == is_taken
  reset(edit open, edit held)
  held.drop_empty()
}

test "after a device's panic, a reset returns, logs the loss and answers nothing" {
  var Machine { memory, driver, ring, held } = after_a_panic()
  var open: Ring? = ring
  reset(edit open, edit held)
  held.drop_empty()
  expect open is none and driver.collect(memory) is none
  expect Log.lines == ["requests missing at a reset: 1"]
}

test "after a device's panic, a snapshot fails, and the other requests still complete" {
  var machine = after_a_panic()
  expect snapshot(machine.ring, machine.held, machine.memory) fails RequestsMissing { count: 1 }
  machine.complete(8)
  expect machine.collect() == Completion { tag: 8 }
  Machine { held, .. } = take machine
  held.drop_empty()
}

type Fates = List<Fate> where it.size <= 8

test "a reset survives any fates, answers nothing, and logs just the lost" (fates: Fates) {
  var Machine { memory, driver, ring, held } = after_fates(fates)
  var open: Ring? = ring
  reset(edit open, edit held)
  held.drop_empty()
  lost = fates.count(fate => fate is :lost)
  expect open is none and Log.lines.size == min(lost, 1)
  expect Log.lines.all(line => line == "requests missing at a reset: {lost}")
  for i, fate in fates {
    if fate is :completed {
      expect driver.collect(memory) == Completion { tag: u32(7 + i) }
    }
  }

  expect driver.collect(memory) is none
}

test "a guest moves unless a request was lost, and then it stays" (fates: Fates) {
  var Machine { memory, ring, held, .. } = after_fates(fates)
  var open: Ring? = ring, is_sent = false
  move_guest(edit open, edit held, memory, _ => {
    is_sent = true
    true
  }) catch e {
    expect e.count == fates.count(fate => fate is :lost)
  }

  expect is_sent == not fates.has(:lost) and (open is none) == is_sent
  expect held.size == if is_sent { 0 } else { fates.count(fate => fate is :held) }
  reset(edit open, edit held)
  held.drop_empty()
}

// Moves a guest with an idle ring between two hosts that have these limits.
fn moved_guest(slots: SlotCount, from: Limits, to: Limits) -> Machine {
  sender = Machine.new(slots, limits: from, memory: List.filled(1 << 20, u8(0)))
  sent = snapshot(sender.ring, sender.held, sender.memory) catch e { panic("{e}") }
  driver = sender.driver
  sender.close()
  (memory, ring, held) = resume(sent, to)
  Machine { memory, driver, ring, held }
}

test "a moved guest is still held to a limit of 16 bytes" {
  limits = Limits { max_bytes: 16 }
  var machine = moved_guest(8, from: limits, to: limits)
  machine.driver.post(edit machine.memory, 1, 0, [writable(2000, 200)])
  expect machine.next() == 4
  machine.accept(2, [writable(2000, 16)])
  machine.close()
}

fn move_large_ring(to: Limits) { moved_guest(2048, Limits { max_slots: 2048 }, to).close() }

test "a ring of 2048 slots resumes only on a host that allows that many" {
  expect move_large_ring(to: Limits { max_slots: 2048 }) succeeds
  expect move_large_ring(to: Limits { max_slots: 1024 }) fails :over_limits
}

test "a moved guest has the receiving host's limits, and none of the sender's" {
  to = Limits { max_slots: 16, max_buffers: 3, max_bytes: 5 }
  machine = moved_guest(8, from: Limits { max_slots: 8, max_buffers: 9, max_bytes: 99 }, to: to)
  expect machine.ring.limits == to
  machine.close()
}

fn interrupts() -> Size { Console.out.utf8_lossy().count("interrupt") }

test "the console interrupts for a request that it finishes after the count has gone bad" {
  var machine = Machine.new(), socket = Socket { room: 3 }
  machine.memory[1000..1005].copy_from("hello")
  machine.driver.notify_after(edit machine.memory, 1)
  machine.driver.post(edit machine.memory, 7, 0, [readable(1000, 5)])
  expect poll_console(edit machine.ring, edit machine.memory, edit socket) succeeds
  expect interrupts() == 0

  machine.memory.store_le32(0, 100)
  socket.room = 100
  for _ in 0..2 {
    expect poll_console(edit machine.ring, edit machine.memory, edit socket) fails BadPostCount {
      posted: 100,
    }

    expect interrupts() == 1
  }

  expect machine.collect() == Completion { tag: 7 }
  machine.close()
}

test "echo interrupts for a threshold that's lowered as the count goes bad" {
  var machine = Machine.new()
  machine.driver.notify_after(edit machine.memory, 2)
  machine.driver.post(edit machine.memory, 7, 0, [writable(1000, 5)])
  expect poll(edit machine.ring, edit machine.memory) succeeds
  expect interrupts() == 0

  machine.driver.notify_after(edit machine.memory, 1)
  machine.memory.store_le32(0, 100)
  expect poll(edit machine.ring, edit machine.memory) fails BadPostCount { posted: 100 }
  expect interrupts() == 1
  machine.close()
}

test "echo gives each interrupt that's due, and reports each bad count" (seed: Int) {
  expect_timely_interrupts(seed, (edit ring, edit memory, is_bad) => {
    var is_reported = false
    poll(edit ring, edit memory) catch _ { is_reported = true }
    expect is_reported == is_bad
    interrupts()
  })
}

test "the console does too, though it only looks at the count while it has room" (seed: Int) {
  var rng = random.new(seed)
  expect_timely_interrupts(seed, (edit ring, edit memory, is_bad) => {
    var socket = Socket { room: rng.below(12) }, is_reported = false
    poll_console(edit ring, edit memory, edit socket) catch _ { is_reported = true }
    expect is_reported == (is_bad and socket.room > 0)
    interrupts()
  })
}
