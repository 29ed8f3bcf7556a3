// A guest, its ring and the requests that its device holds, for tests that act as a host.

import sim
import tasks
import ../../guest { Guest, readable, writable }
import ../../guestring { Limits, Request, Ring, Stretch }
import ../../layout { Completion, Descriptor, Layout, SlotCount }

// It takes 448 bytes.
pub const shape = Layout { address: 0, slots: 8 }

pub unique type Machine {
  pub memory: List<u8>,
  pub driver: Guest,
  pub ring: Ring,
  pub held: List<Request> = [],
}

// The guest clears a ring in `memory`, and the host attaches to it.
pub fn Machine.new(
  slots: SlotCount = shape.slots,
  address: Size = shape.address,
  limits: Limits = Limits {},
  take memory: List<u8> = List.filled(4096, u8(0)),
) -> Machine {
  driver = Guest.new(edit memory, Layout { address, slots })
  Machine.attached(memory, driver, limits)
}

// The host attaches to the driver's ring, as it stands.
pub fn Machine.attached(
  take memory: List<u8>,
  driver: Guest,
  limits: Limits = Limits {},
) -> Machine {
  Layout { address, slots } = driver.layout
  ring = Ring.new(memory, u64(address), u32(slots), limits) catch e { panic("{e}") }
  Machine { memory, driver, ring }
}

// Takes a post, and returns its fault's code, or 0 if it was accepted.
pub fn Machine.next(edit self) -> Int? {
  arrival = @ring.next(edit @memory) catch e { panic("{e}") } else return none
  match take arrival {
    :accepted(request) => @held.push(request)
    :rejected(fault) => return fault.code
  }

  0
}

// Asks for the next post, which mustn't be rejected, and returns its tag.
pub fn Machine.next_tag(edit self) -> u32? {
  expect (try @next()) == 0
  @held[@held.size - 1].writer.tag
}

// Unlike `next`, this passes on a bad count of posts.
pub fn Machine.expect_no_arrival(edit self) {
  if @ring.next(edit @memory) is some(_arrival) { panic("something arrived") }
}

pub fn Machine.accept(edit self, tag: u32, buffers: [Descriptor]) {
  @driver.post(edit @memory, tag, 0, buffers)
  expect @next() == 0
}

// Has a chain posted and answered, and returns the code of the fault that both sides see, or 0.
pub fn Machine.fault_of(edit self, buffers: [Descriptor]) -> u16 {
  @driver.post(edit @memory, 1, 0, buffers)
  fault = u16(@next() else panic("nothing was posted"))
  if fault == 0 { @complete(1) }
  expect @collect() == Completion { tag: 1, fault } and @next() is none
  fault
}

// Has `count` good chains posted and answered, one at a time.
pub fn Machine.serve(edit self, count: Size) {
  for _ in 0..count { expect @fault_of([readable(500, 1)]) == 0 }
}

pub fn Machine.read(edit self, count: Size) -> Text {
  var bytes = List.filled(count, u8(0))
  @held[0].reader.read(@memory, edit bytes) catch e { panic("{e}") }
  bytes.utf8_lossy()
}

pub fn Machine.write(edit self, text: Str) {
  @held[0].writer.write(edit @memory, text) catch e { panic("{e}") }
}

pub fn Machine.release(edit self, tag: u32) -> Request {
  at = @held.find_where(request => request.writer.tag == tag) else panic("it isn't held")
  @held.remove(at)
}

pub fn Machine.complete(edit self, tag: u32, status: u16 = 0) {
  request = @release(tag)
  @ring.complete(edit @memory, request, status)
}

pub fn Machine.put_back(edit self, tag: u32) {
  request = @release(tag)
  @ring.put_back(request)
}

port Jobs {
  take_one() -> Request?
}

shared type Inbox { requests: List<Request> }

Inbox is Jobs {
  fn take_one(edit self) -> Request? { @requests.pop() }
}

// Hands each of these requests to a device's task of its own. They all panic, and that's contained.
pub fn Machine.lose(edit self, tags: [u32]) {
  var requests = List<Request>()
  for tag in tags { requests.push(@release(tag)) }
  var inbox = Inbox { requests }
  sim.allow_panics(tags.size)
  with Jobs = edit inbox {
    tasks.each_index(tags.size, _ => {
      expect tasks.isolated(() => {
        if Jobs.take_one() is some(_request) { panic("the device has a bug") }
      }) fails tasks.StopReport { .. }
    })
  }

  Inbox { requests: left } = take inbox
  left.drop_empty()
}

pub fn Machine.collect(edit self) -> Completion? { @driver.collect(@memory) }

pub fn Machine.protect(edit self, address: u64, size: u64) {
  @ring.protect([Stretch { address, size }]) catch e { panic("{e}") }
}

pub fn Machine.save(self) -> List<u8> { @ring.save(@held) }

// Restores a save beside a copy of this machine's guest.
pub fn Machine.restored(self, save: [u8], limits: Limits = Limits {}) -> Machine {
  (ring, held) = Ring.restore(@memory, save, limits) catch e { panic("{e}") }
  Machine { memory: @memory, driver: @driver, ring, held }
}

pub fn Machine.moved(take self) -> Machine {
  moved = @restored(@save())
  @close()
  moved
}

pub fn Machine.is_notified(edit self) -> Bool { @ring.take_notification(@memory) }

pub fn Machine.close(take self) {
  Machine { ring, held, .. } = take self
  ring.close(held)
}

// Tag 7 has read "hel" of "hello", and has written "abc". Its descriptors have been overwritten.
pub fn halfway() -> Machine {
  var machine = Machine.new()
  machine.memory[1000..1005].copy_from("hello")
  machine.accept(7, [readable(1000, 2), readable(1002, 3), writable(2000, 2), writable(3000, 8)])
  expect machine.read(3) == "hel"
  machine.write("abc")
  machine.memory[shape.descriptors_at()..shape.posts_at()].fill(255)
  machine
}

pub type Fate = completed | waiting | held | lost

// Accepts a request for each fate, with tags from 7 on, and then has each meet its fate.
pub fn after_fates(fates: [Fate]) -> Machine {
  var machine = Machine.new(), lost = List<u32>()
  for i in 0..fates.size { machine.accept(u32(7 + i), [writable(1000, 4)]) }
  for i, fate in fates {
    tag = u32(7 + i)
    match fate {
      :completed => machine.complete(tag)
      :waiting => machine.put_back(tag)
      :held => {}
      :lost => lost.push(tag)
    }
  }

  machine.lose(lost)
  machine
}

// Tag 7 was lost to a panic, tag 8 is held, and tag 9 is waiting.
pub fn after_a_panic() -> Machine { after_fates([:lost, :held, :waiting]) }
