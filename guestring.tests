import ./guest { Guest, indirect, readable, writable }

// The ring lies at 0..288, and the rest of memory is dots.
const small = Layout { address: 0, slots: 4 }

fn start() -> (List<u8>, Guest, Ring) {
  var memory = List.filled(1000, u8('.'))
  driver = Guest.new(edit memory, small)
  ring = Ring.new(memory, 0, 4)
  (memory, driver, ring)
}

fn Ring.accept(edit self, edit memory: [u8]) -> Request {
  arrival = @next(edit memory) catch e { panic("{e}") } else panic("nothing was posted")
  match take arrival {
    :accepted(request) => request
    :rejected(fault) => panic("{fault}")
  }
}

// Returns why the next chain was rejected, or none if there's no post.
fn Ring.rejection(edit self, edit memory: [u8]) -> Fault? {
  match try @next(edit memory) {
    :accepted(_request) => panic("the chain was accepted")
    :rejected(fault) => fault
  }
}

fn Request.say(edit self, edit memory: [u8], text: Str) {
  @writer.write(edit memory, text) catch e { panic("{e}") }
}

test "a request completes with its tag, its status and the count that was written" {
  var (memory, driver, ring) = start()
  expect ring.rejection(edit memory) is none
  memory[500..502].copy_from("hi")
  driver.post(edit memory, 77, 1, [readable(500, 2), writable(600, 2), writable(603, 9)])
  var request = ring.accept(edit memory)
  expect request.reader.next_chunk(memory) == "hi".bytes
  request.say(edit memory, "hello")
  expect memory.load_le32(small.taken_at()) == 1 and driver.collect(memory) is none
  ring.complete(edit memory, request, status: 3)
  expect driver.collect(memory) == Completion { tag: 77, status: 3, written: 5 }
  expect driver.collect(memory) is none and memory[599..607].utf8() == ".he.llo."
}

data DiskError {}

test "a device that fails before it has written anything completes with a count of 0" {
  var (memory, driver, ring) = start()
  driver.post(edit memory, 1, 0, [writable(400, 512)])
  var request = ring.accept(edit memory)
  expect request.writer.write_in_place(edit memory, 512, (_, edit _chunk) => {
    fail DiskError {}
  }) fails DiskError {}

  ring.complete(edit memory, request)
  expect memory[400..].all(byte => byte == '.')
  expect driver.collect(memory) == Completion { tag: 1, written: 0 }
}

test "requests complete in any order" {
  var (memory, driver, ring) = start()
  var held = List<Request>()
  for tag in 0..3 {
    driver.post(edit memory, u32(tag), 0, [writable(500 + 10 * u64(tag), 10)])
    held.push(ring.accept(edit memory))
    held[tag].say(edit memory, "x".repeat(tag))
  }

  expect ring.in_flight() == 3
  for at in [1, 1, 0] { ring.complete(edit memory, held.remove(at)) }
  held.drop_empty()
  for tag in [1, 2, 0] {
    expect driver.collect(memory) == Completion { tag: u32(tag), written: u64(tag) }
  }
}

test "changing descriptors after acceptance has no effect" {
  var (memory, driver, ring) = start()
  table = indirect(edit memory, 400, [writable(510, 2)])
  driver.post(edit memory, 9, 0, [writable(500, 2), table])
  var request = ring.accept(edit memory)
  memory.fill(0xff)
  request.say(edit memory, "abcd")
  ring.complete(edit memory, request)
  expect memory[500..502].utf8() == "ab" and memory[510..512].utf8() == "cd"
  expect memory[small.end()..].count(byte => byte != 0xff) == 4
  expect driver.collect(memory) == Completion { tag: 9, written: 4 }
}

test "a bad chain is answered without touching its buffers, and the ring goes on" {
  var (memory, driver, ring) = start()
  driver.post(edit memory, 1, 0, [writable(500, 10), writable(999, 2)])
  driver.post(edit memory, 2, 2, [writable(500, 10)])
  expect ring.rejection(edit memory) == :outside_memory
  expect driver.collect(memory) == Completion { tag: 1, fault: 5 }
  expect memory[small.end()..].all(byte => byte == '.') and ring.in_flight() == 0
  request = ring.accept(edit memory)
  expect request.writer.remaining() == 10
  ring.complete(edit memory, request)
  expect driver.collect(memory) == Completion { tag: 2 }
}

test "a count of posts that overfills the ring or goes backward changes nothing" {
  var (memory, driver, ring) = start()
  driver.post(edit memory, 1, 0, [readable(500, 1)])
  request = ring.accept(edit memory)
  posted = each(u32(0), 5, 0xffff_ffff)
  memory.store_le32(small.posted_at(), posted)
  before = copy memory
  expect ring.rejection(edit memory) fails BadPostCount { .. }
  expect memory == before and ring.taken == 1
  ring.complete(edit memory, request)
  expect driver.collect(memory) == Completion { tag: 1 }
}

test "a chain may use memory that was added after the ring was made" {
  var (memory, driver, ring) = start()
  memory.grow_to(2000, 0)
  driver.post(edit memory, 1, 0, [writable(1998, 2)])
  var request = ring.accept(edit memory)
  expect request.reader.memory_size() == 2000 and request.writer.memory_size() == 2000
  request.say(edit memory, "ok")
  ring.complete(edit memory, request)
  expect memory[1998..].utf8() == "ok"
}

test "a guest that has rebooted gets no answer to a request from before" {
  var (memory, driver, ring) = start()
  driver.post(edit memory, 7, 0, [writable(500, 4)])
  request = ring.accept(edit memory)
  driver = Guest.new(edit memory, small)
  ring.close([request])
  expect driver.collect(memory) is none
}

test "closing changes no byte, and a new ring in the same place answers only its own posts" {
  var memory = List.filled(4096, u8(0))
  var driver = Guest.new(edit memory, Layout { address: 0, slots: 8 })
  var ring = Ring.new(memory, 0, 8)
  driver.post(edit memory, 7, 0, [writable(1000, 4)])
  driver.post(edit memory, 8, 1, [writable(2000, 4)])
  var seventh = ring.accept(edit memory)
  eighth = ring.accept(edit memory)
  seventh.say(edit memory, "abc")
  driver = Guest.new(edit memory, driver.layout)
  before = copy memory
  ring.close([eighth, seventh])
  expect memory == before and memory[1000..1003].utf8() == "abc"
  expect driver.collect(memory) is none

  ring = Ring.new(memory, 0, 8)
  driver.post(edit memory, 9, 0, [writable(1000, 4)])
  ring.complete(edit memory, ring.accept(edit memory))
  expect driver.collect(memory) == Completion { tag: 9 }
  expect driver.collect(memory) is none
}

test "a ring with nothing in flight closes with no requests" {
  var (memory, driver, ring) = start()
  ring.run(edit memory, edit driver, each(0, 5))
  ring.close([])
}

test "a ring has to be a power of two in size, and in memory" {
  memory = List.filled(1000, u8(0))
  expect Ring.new(memory, 712, 4, Limits { max_slots: 4 }) succeeds
  expect Ring.new(memory, each(u64(713), 1001, 0xffff_ffff_ffff_ffff), 4) fails :outside_memory
  expect Ring.new(memory, 0, each(u32(0), 3, 1 << 17)) fails :bad_slot_count
  expect Ring.new(memory, 0, 8, Limits { max_slots: 4 }) fails :too_many_slots
}

// Returns why a ring with the default limits rejects an indirect table of these buffers.
fn fault_by_default(buffers: [Descriptor]) -> Fault? {
  var (memory, driver, ring) = start()
  memory.grow_to(1 << 20, 0)
  driver.post(edit memory, 1, 0, [indirect(edit memory, 1000, buffers)])
  arrival = ring.next(edit memory) catch e { panic("{e}") } else panic("nothing was posted")
  match take arrival {
    :accepted(request) => ring.complete(edit memory, request)
    :rejected(fault) => return fault
  }

  none
}

test "by default a chain may have 1024 buffers" {
  expect fault_by_default(List.filled(1024, readable(0, 1))) is none
  expect fault_by_default(List.filled(1025, readable(0, 1))) == :too_many_buffers
}

test "by default a chain may have 16 MiB" {
  full = List.filled(16, readable(0, 1 << 20))
  expect fault_by_default(full) is none
  expect fault_by_default(full + [writable(500, 1)]) == :too_many_bytes
}

test "by default a ring may have 1024 slots" {
  memory = List.filled(1 << 17, u8(0))
  expect Ring.new(memory, 0, 1024) succeeds
  expect Ring.new(memory, 0, 2048) fails :too_many_slots
}

test "a loop in a huge indirect table costs no more than the longest good chain" {
  var (memory, driver, _) = start()
  var ring = Ring.new(memory, 0, 4, Limits { max_buffers: 0xffff_ffff })
  memory.grow_to(1000 + (4 << 20), 0)
  Descriptor { address: 0, size: 0, flags: layout.more, next: 0 }.store(edit memory, 1000)
  table = Descriptor { address: 1000, size: 4 << 20, flags: layout.indirect }
  driver.post(edit memory, 1, 0, [table])
  expect ring.rejection(edit memory) == :loops
  expect ring.copied.size <= 1 << 16
}

// Posts and completes `count` requests.
fn Ring.run(edit self, edit memory: [u8], edit driver: Guest, count: Size) {
  for _ in 0..count {
    driver.post(edit memory, 0, 0, [readable(500, 1)])
    @complete(edit memory, @accept(edit memory))
    expect driver.collect(memory) == Completion { tag: 0 }
  }
}

test "accepted and rejected posts reuse the same two lists" {
  var (memory, driver, ring) = start()
  for _ in 0..10 {
    ring.run(edit memory, edit driver, 1)
    driver.post_head(edit memory, 0, 99)
    expect ring.rejection(edit memory) == :bad_link and driver.collect(memory) is not none
    expect ring.spare.size == 2
  }
}

test "one notification comes, when the threshold is reached" {
  var (memory, driver, ring) = start()
  driver.notify_after(edit memory, 3)
  for completed in 1..=6 {
    ring.run(edit memory, edit driver, 1)
    expect ring.take_notification(memory) == (completed == 3)
    expect not ring.take_notification(memory)
  }
}

test "a batch that goes past the threshold is announced" {
  var (memory, driver, ring) = start()
  driver.notify_after(edit memory, 2)
  ring.run(edit memory, edit driver, 9)
  expect ring.take_notification(memory)
}

test "a threshold that's set late isn't lost" {
  var (memory, driver, ring) = start()
  ring.run(edit memory, edit driver, 2)
  expect not ring.take_notification(memory)
  memory.store_le32(small.threshold_at(), 1)
  expect ring.take_notification(memory)
}

test "a rejection counts toward the threshold" {
  var (memory, driver, ring) = start()
  driver.notify_after(edit memory, 1)
  driver.post_head(edit memory, 0, 99)
  expect ring.rejection(edit memory) == :bad_link and ring.take_notification(memory)
}

test "a threshold that's ahead stays ahead, however long the guest has gone unnotified" {
  var memory = List.filled(1000, u8(0))
  var ring = Ring { id: 0, layout: small, limits: Limits {}, taken: 5 << 32, completed: 5 << 32 }
  memory.store_le32(small.threshold_at(), each(u32(1), 1 << 31))
  expect not ring.take_notification(memory)
  memory.store_le32(small.threshold_at(), each(u32(0), 0xffff_ffff, (1 << 31) + 1))
  expect ring.take_notification(memory)
}

// Makes a ring that has already answered `count` posts, since no test could wait for 2^32 of them.
pub fn ring_after(count: Size, layout: Layout, limits: Limits) -> Ring {
  Ring { id: 0, layout, limits, taken: count, completed: count, announced: count }
}
