// Runs the largest ring and the longest chains that the layout allows, and saves them.

import guestring { Arrival, Limits, Request, Ring, Stretch }
import guestring/guest { Guest, indirect, writable }
import guestring/layout { Completion, Descriptor, Layout }

const slots = 1 << 16
const widest = Limits { max_slots: slots, max_buffers: 1 << 20, max_bytes: 1 << 40 }
const table_at = 3 << 20
const buffers_at = 4 << 20

fn verify(holds: Bool, what: Str) {
  if not holds { panic("not so: {what}") }
}

// Starts the largest ring that the limits allow.
fn start(limits: Limits) -> (List<u8>, Guest, Ring) {
  var memory = List.filled(5 << 20, u8(0))
  driver = Guest.new(edit memory, Layout { address: 0, slots: limits.max_slots })
  ring = Ring.new(memory, 0, u32(limits.max_slots), limits)
  (memory, driver, ring)
}

fn next(edit ring: Ring, edit memory: [u8]) -> Arrival {
  ring.next(edit memory) catch e { panic("{e}") } else panic("nothing was posted")
}

fn accept(edit ring: Ring, edit memory: [u8]) -> Request {
  match next(edit ring, edit memory) {
    :accepted(request) => request
    :rejected(fault) => panic("{fault}")
  }
}

// The chain fills both tables with the same buffer.
fn post_longest(edit driver: Guest, edit memory: [u8], tag: u32, buffer: Descriptor) {
  table = indirect(edit memory, table_at, List.filled(slots, buffer))
  driver.post(edit memory, tag, 0, List.filled(slots - 1, buffer) + [table])
}

// Posts and accepts `descriptor` until every slot is held. A request's tag is its place in `held`.
fn fill_slots(
  edit ring: Ring,
  edit memory: [u8],
  edit driver: Guest,
  edit held: List<Request>,
  descriptor: Descriptor,
) {
  for i in held.size..ring.layout.slots {
    driver.post(edit memory, u32(i), u16(i), [descriptor])
    held.push(accept(edit ring, edit memory))
  }
}

// An indirect table of the most buffers that the default limits allow. Each is one writable byte.
fn scattered_bytes(edit memory: [u8], first: Size, step: Size) -> Descriptor {
  indirect(edit memory, 1 << 16, List.filled_by(1024, i => writable(u64(first + step * i), 1)))
}

// Every slot is in flight at once, and they complete in reverse.
fn fullest_ring() {
  var (memory, driver, ring) = start(widest)
  for i in 0..slots {
    driver.post(edit memory, u32(i), u16(i), [writable(u64(buffers_at + 4 * i), 4)])
  }

  driver.notify_after(edit memory, slots)
  var held = List<Request>()
  for _ in 0..slots { held.push(accept(edit ring, edit memory)) }
  while held.pop() is some(popped) {
    var request = popped
    request.writer.write(edit memory, request.writer.tag.le_bytes()) catch e { panic("{e}") }
    ring.complete(edit memory, request)
    verify(ring.take_notification(memory) == held.is_empty(), "only the last one notifies")
  }

  held.drop_empty()
  for i in reverse 0..slots {
    verify(driver.collect(memory) == Completion { tag: u32(i), written: 4 }, "each is answered")
    verify(memory.load_le32(buffers_at + 4 * i) == i, "each buffer has its own answer")
  }
}

// Its buffers all name the same bytes, so its count passes 32 bits.
fn longest_chain() {
  var (memory, driver, ring) = start(widest)
  post_longest(edit driver, edit memory, 1, writable(buffers_at, 1 << 16))
  var request = accept(edit ring, edit memory)
  total = (2 * slots - 1) << 16
  _ = request.writer.write_in_place(edit memory, total, (_, edit chunk) => {
    chunk.fill(7)
    chunk.size
  }) catch e {
    panic("{e}")
  }

  ring.complete(edit memory, request)
  verify(driver.collect(memory) == Completion { tag: 1, written: u64(total) }, "the count is exact")
}

// The loop passes through every descriptor before it closes.
fn longest_loop() {
  var (memory, driver, ring) = start(widest)
  closing = Descriptor { address: 0, size: 0, flags: layout.more, next: 0xfffe }
  driver.post(edit memory, 1, 0, List.filled(slots, closing))
  match next(edit ring, edit memory) {
    :accepted(_request) => panic("a loop was accepted")
    :rejected(fault) => verify(fault == :loops, "it's rejected as a loop")
  }
}

// Every slot is in flight when the ring is closed.
fn fullest_close() {
  var (memory, driver, ring) = start(widest)
  var held = List<Request>()
  fill_slots(edit ring, edit memory, edit driver, edit held, writable(buffers_at, 4))
  ring.close(held)
  verify(driver.collect(memory) is none, "none is answered")
}

// Each buffer of the longest chain is compared with 1024 stretches, and only its last overlaps one.
fn longest_protected_chain() {
  var (memory, driver, ring) = start(widest)
  ring.protect(List.filled_by(1024, i => Stretch { address: u64(buffers_at + 8 * i + 4), size: 4 }))
  beside = List.filled_by(slots - 1, i => writable(u64(buffers_at + 8 * i), 4))
  table = indirect(edit memory, table_at, beside + [writable(buffers_at + 8 * 1023, 5)])
  driver.post(edit memory, 1, 0, beside + [table])
  match next(edit ring, edit memory) {
    :accepted(_request) => panic("a protected byte could be written")
    :rejected(fault) => verify(fault == :overwrites_ring, "it's rejected for that byte")
  }

  driver.post(edit memory, 2, 0, beside + [indirect(edit memory, table_at, beside)])
  request = accept(edit ring, edit memory)
  ring.complete(edit memory, request)
}

// Saves the ring, closes it, and restores it. That has to take no more than a few seconds.
fn moved(take ring: Ring, take held: List<Request>, memory: [u8]) -> (Ring, List<Request>) {
  began = Clock.monotonic()
  save = ring.save(held)
  same_limits = ring.limits
  ring.close(held)
  restored = Ring.restore(memory, save, same_limits) catch e { panic("{e}") }
  verify(Clock.monotonic() - began < 5s, "a move is quick")
  restored
}

// The most that the default limits allow: 1024 requests of 1024 buffers, in one shared table.
fn fullest_default_save() {
  var (memory, driver, ring) = start(Limits {})
  var held = List<Request>()
  table = scattered_bytes(edit memory, first: 1 << 17, step: 2)
  fill_slots(edit ring, edit memory, edit driver, edit held, table)
  (restored, requests) = moved(ring, held, memory)
  verify(requests.size == 1024, "every request is back")
  verify(requests.all(request => request.writer.remaining() == 1024), "each has its bytes left")
  restored.close(requests)
}

// Every slot is in flight, and the first has the longest chain, with a count that passes 32 bits.
// The ring then protects a million stretches.
fn largest_save() {
  var (memory, driver, ring) = start(widest)
  buffer = writable(buffers_at, 1 << 16)
  post_longest(edit driver, edit memory, 0, buffer)
  var held: List<Request> = [accept(edit ring, edit memory)]
  fill_slots(edit ring, edit memory, edit driver, edit held, buffer)
  written = ((2 * slots - 1) << 16) - 3
  _ = held[0].writer.write_in_place(edit memory, written, (_, edit chunk) => chunk.size) catch e {
    panic("{e}")
  }

  stretches = List.filled_by(1 << 20, i => Stretch { address: u64((6 << 20) + 2 * i), size: 1 })
  ring.protect(stretches) catch e { panic("{e}") }
  var (restored, requests) = moved(ring, held, memory)
  verify(restored.protected == stretches, "the stretches are back")
  verify(requests[0].writer.remaining() == 3, "the cursor is where it was")
  for request in take requests { restored.complete(edit memory, request) }
  verify(driver.collect(memory) == Completion { tag: 0, written: u64(written) }, "it's counted")
  for i in 1..slots {
    verify(driver.collect(memory)?.tag == u32(i), "the order is kept")
  }
}

// Every slot waits at once, and the first has the longest chain. That one is put back a million
// times, which would take far too long if it were copied. The ring is then moved.
fn fullest_wait() {
  var (memory, driver, ring) = start(widest)
  buffer = writable(buffers_at, 1)
  post_longest(edit driver, edit memory, 0, buffer)
  var held: List<Request> = [accept(edit ring, edit memory)]
  fill_slots(edit ring, edit memory, edit driver, edit held, buffer)
  while held.pop() is some(request) { ring.put_back(request) }
  began = Clock.monotonic()
  for _ in 0..1 << 20 {
    request = accept(edit ring, edit memory)
    ring.put_back(request)
    if Clock.monotonic() - began > 5s { panic("putting back is slow") }
  }

  var (restored, none_held) = moved(ring, held, memory)
  none_held.drop_empty()
  verify(restored.waiting() == slots and restored.in_flight() == 0, "they're all still waiting")
  for i in 0..slots {
    request = accept(edit restored, edit memory)
    verify(request.writer.remaining() == if i == 0 { 2 * slots - 1 } else { 1 }, "it has its bytes")
    restored.complete(edit memory, request)
    verify(driver.collect(memory) == Completion { tag: u32(i) }, "the order is kept")
  }
}

// Whoever makes a save chooses its list of stretches. A long one mustn't hang the host later.
fn longest_restored_list() {
  var (memory, driver, ring) = start(Limits {})
  ring.protect(List.filled_by(1 << 20, i => Stretch { address: u64((3 << 20) - 2 * i), size: 1 }))
  var (restored, held) = moved(ring, [], memory)
  table = scattered_bytes(edit memory, first: (1 << 20) + 1, step: 2048)
  began = Clock.monotonic()
  for i in 0..1024 {
    driver.post(edit memory, u32(i), 0, [table])
    held.push(accept(edit restored, edit memory))
    if Clock.monotonic() - began > 5s { panic("only {i + 1} posts were taken in 5 seconds") }
  }

  restored.close(held)
}

// 1024 requests have 1024 buffers each, which lie between 100,000 stretches. Half of them wait.
fn fullest_question() {
  var (memory, driver, ring) = start(Limits {})
  var held = List<Request>()
  table = scattered_bytes(edit memory, first: (1 << 17) + 1, step: 194)
  fill_slots(edit ring, edit memory, edit driver, edit held, table)
  for _ in 0..512 { ring.put_back(held.remove(0)) }
  stretches = List.filled_by(100_000, i => Stretch { address: u64((1 << 17) + 2 * i), size: 1 })
  ring.protect(stretches) catch e { panic("{e}") }
  began = Clock.monotonic()
  verify(not ring.can_write_protected(held), "the stretches miss every buffer")
  verify(Clock.monotonic() - began < 3s, "asking is quick")
  verify(ring.abandon(held) == 0, "none is missing")
}

fn main() {
  fullest_ring()
  longest_chain()
  longest_loop()
  fullest_close()
  longest_protected_chain()
  fullest_default_save()
  largest_save()
  fullest_wait()
  longest_restored_list()
  fullest_question()
}
