// Saves and restores a ring as a host would.

import ../guest { Guest, readable, writable }
import ../guestring { Request, Ring, Stretch }
import ../layout { Completion, Descriptor, Layout }
import ./plain_save { PlainCursor, PlainRequest, PlainSave }

// It takes 448 bytes.
const shape = Layout { address: 0, slots: 8 }

unique type Machine { memory: List<u8>, driver: Guest, ring: Ring, held: List<Request> = [] }

fn Machine.new() -> Machine {
  var memory = List.filled(4096, u8(0))
  driver = Guest.new(edit memory, shape)
  ring = Ring.new(memory, 0, 8) catch e { panic("{e}") }
  Machine { memory, driver, ring }
}

// Takes a post, and returns its fault's code, or 0 if it was accepted.
fn Machine.next(edit self) -> Int? {
  arrival = @ring.next(edit @memory) catch e { panic("{e}") } else return none
  match take arrival {
    :accepted(request) => @held.push(request)
    :rejected(fault) => return fault.code
  }

  0
}

fn Machine.accept(edit self, tag: u32, buffers: [Descriptor]) {
  @driver.post(edit @memory, tag, 0, buffers)
  expect @next() == 0
}

fn Machine.read(edit self, count: Size) -> Text {
  var bytes = List.filled(count, u8(0))
  @held[0].reader.read(@memory, edit bytes) catch e { panic("{e}") }
  bytes.utf8_lossy()
}

fn Machine.write(edit self, text: Str) {
  @held[0].writer.write(edit @memory, text) catch e { panic("{e}") }
}

fn Machine.complete(edit self, tag: u32, status: u16 = 0) {
  at = @held.find_where(request => request.writer.tag == tag) else panic("it isn't held")
  @ring.complete(edit @memory, @held.remove(at), status)
}

fn Machine.collect(edit self) -> Completion? { @driver.collect(@memory) }

fn Machine.save(self) -> List<u8> { @ring.save(@held) }

fn Machine.close(take self) {
  Machine { ring, held, .. } = take self
  ring.close(held)
}

// Tag 7 has read "hel" of "hello", and has written "abc". Its descriptors have been overwritten.
fn halfway() -> Machine {
  var machine = Machine.new()
  machine.memory[1000..1005].copy_from("hello")
  machine.accept(7, [readable(1000, 2), readable(1002, 3), writable(2000, 2), writable(3000, 8)])
  expect machine.read(3) == "hel"
  machine.write("abc")
  machine.memory[shape.descriptors_at()..shape.posts_at()].fill(255)
  machine
}

test "a save is laid out as README says, and has no payloads, empty buffers or ring id" {
  var machine = Machine.new()
  machine.ring.protect([Stretch { address: 512, size: 448 }]) catch e { panic("{e}") }
  machine.driver.notify_after(edit machine.memory, 1)
  for tag in 0..3 {
    machine.accept(u32(tag), [readable(0, 0)])
    machine.complete(u32(tag))
    expect machine.ring.take_notification(machine.memory) == (tag == 0)
  }

  machine.accept(7, [writable(2000, 2), readable(1000, 5), writable(9, 0), writable(3000, 8)])
  _ = machine.read(4)
  machine.write("abc")
  request = PlainRequest {
    tag: 7,
    reader: PlainCursor { passed: 4, buffers: [(1000, 5)] },
    writer: PlainCursor { passed: 3, buffers: [(2000, 2), (3000, 8)] },
  }

  plain = PlainSave { completed: 3, announced: 1, protected: [(512, 448)], requests: [request] }
  expect machine.save() == plain.bytes()
  expect plain.numbers()
    == [1, 0, 8, 3, 1, 1, 512, 448, 1, 7, 4, 1, 1000, 5, 3, 2, 2000, 2, 3000, 8]
  machine.close()
}

test "a ring and its requests go on working after a save" {
  var machine = halfway()
  expect machine.save() == machine.save()
  expect machine.read(2) == "lo"
  machine.write("de")
  machine.complete(7)
  expect machine.collect() == Completion { tag: 7, written: 5 }
  machine.close()
}
