// Saves and restores a ring as a host would.

import ../guest { Guest, readable, writable }
import ../guestring { Limits, Ring }
import ../layout { Completion }
import ./helpers/machine { Machine, halfway, shape }
import ./helpers/plain_save { PlainCursor, PlainRequest, PlainSave, save_of }

test "a save is laid out as LAYOUT.md says, and has no payloads, empty buffers or ring id" {
  var machine = Machine.new()
  machine.protect(512, 448)
  machine.driver.notify_after(edit machine.memory, 1)
  for tag in 0..3 {
    machine.accept(u32(tag), [readable(0, 0)])
    machine.complete(u32(tag))
    expect machine.is_notified() == (tag == 0)
  }

  machine.accept(7, [writable(2000, 2), readable(1000, 5), writable(9, 0), writable(3000, 8)])
  _ = machine.read(4)
  machine.write("abc")
  request = PlainRequest {
    tag: 7,
    reader: PlainCursor { passed: 4, buffers: [(1000, 5)] },
    writer: PlainCursor { passed: 3, buffers: [(2000, 2), (3000, 8)] },
  }

  plain = PlainSave { completed: 3, announced: 1, protected: [(512, 448)], requests: [request] }
  expect machine.save() == plain.bytes()
  expect plain.numbers()
    == [1, 0, 8, 3, 1, 1, 512, 448, 1, 7, 4, 1, 1000, 5, 3, 2, 2000, 2, 3000, 8]
  machine.close()
}

test "a ring and its requests go on working after a save" {
  var machine = halfway()
  expect machine.save() == machine.save()
  expect machine.read(2) == "lo"
  machine.write("de")
  machine.complete(7)
  expect machine.collect() == Completion { tag: 7, written: 5 }
  machine.close()
}

test "a restored ring doesn't serve its old posts again" {
  var machine = Machine.new()
  for tag in 0..each(5, 20) {
    machine.accept(u32(tag), [writable(1000, 4)])
    machine.complete(u32(tag))
    expect machine.collect() == Completion { tag: u32(tag) }
  }

  var moved = machine.moved()
  expect moved.next() is none
  moved.close()
}

test "a restored request goes on from where both of its cursors were" {
  var machine = halfway().moved()
  expect machine.held[0].reader.remaining() == 2 and machine.read(2) == "lo"
  expect machine.held[0].writer.written() == 3 and machine.held[0].writer.remaining() == 7
  machine.write("de")
  machine.complete(7, status: 5)
  expect machine.collect() == Completion { tag: 7, fault: 0, status: 5, written: 5 }
  expect machine.memory[2000..2002].utf8() == "ab" and machine.memory[3000..3003].utf8() == "cde"
  machine.close()
}

test "requests come back in the order they were listed, and the counts go on" {
  var first = Machine.new()
  for tag in 1..=5 {
    buffer = if tag == 2 { writable(4096, 1) } else { writable(1000, 4) }
    first.driver.post(edit first.memory, u32(tag), u16(tag), [buffer])
  }

  for code in [0, 5, 0, 0] { expect first.next() == code }
  first.complete(3)
  first.held.reverse()
  save = first.save()
  var machine = first.moved()
  expect machine.held.map(request => request.writer.tag) == [4, 1]
  expect machine.ring.in_flight() == 2 and machine.save() == save
  expect machine.next() == 0 and machine.held[2].writer.tag == 5
  expect machine.next() is none
  for tag in [1, 5, 4] { machine.complete(u32(tag)) }
  expect machine.collect() == Completion { tag: 2, fault: 5 }
  for tag in [3, 1, 5, 4] { expect machine.collect() == Completion { tag: u32(tag) } }
  expect machine.collect() is none
  machine.close()
}

// The threshold is 2, and tags 1 to 3 were accepted. The first `count` of them are complete.
fn after_completions(count: Int) -> Machine {
  var machine = Machine.new()
  machine.driver.notify_after(edit machine.memory, 2)
  for tag in 1..=3 { machine.accept(u32(tag), [writable(1000, 4)]) }
  for tag in 1..=count { machine.complete(u32(tag)) }
  machine
}

test "a restored ring waits for the threshold" {
  var machine = after_completions(1).moved()
  expect not machine.is_notified()
  machine.complete(2)
  expect machine.is_notified()
  machine.close()
}

test "a notification that was owed is given once" {
  var machine = after_completions(2).moved()
  expect machine.is_notified()
  expect not machine.is_notified()
  machine.complete(3)
  expect not machine.is_notified()
  machine.close()
}

test "a notification that was given isn't repeated" {
  var first = after_completions(2)
  expect first.is_notified()
  var machine = first.moved()
  expect not machine.is_notified()
  machine.complete(3)
  expect not machine.is_notified()
  machine.close()
}

test "a restored request keeps a buffer that was protected later, and a new one doesn't get it" {
  var first = Machine.new()
  first.accept(7, [writable(1000, 4)])
  first.protect(1000, 100)
  var machine = first.moved()
  machine.write("abcd")
  machine.complete(7)
  expect machine.collect() == Completion { tag: 7, written: 4 }
  expect machine.memory[1000..1004].utf8() == "abcd"
  machine.driver.post(edit machine.memory, 7, 0, [writable(1000, 4)])
  expect machine.next() == 6
  machine.close()
}

fn halfway_save() -> List<u8> {
  machine = halfway()
  save = machine.save()
  machine.close()
  save
}

fn try_restore(save: [u8], memory_size: Size = 4096, limits: Limits = Limits {}) {
  (ring, held) = Ring.restore(List.filled(memory_size, u8(0xee)), save, limits)
  ring.close(held)
}

test "a save that's cut short, or has a byte added or changed, is damaged" {
  save = halfway_save()
  for size in 0..save.size { expect try_restore(save[..size]) fails :damaged }
  for byte in 0..256 {
    expect try_restore(concat([save, [u8(byte)]])) fails :damaged
  }

  for at in 0..save.size {
    for change in 1..256 {
      var changed = copy save
      changed[at] ^= u8(change)
      expect try_restore(changed) fails :damaged
    }
  }
}

test "the ring and every buffer, used or not, have to be in the memory that's given" {
  expect try_restore(halfway_save(), 3007) fails :outside_memory
  expect try_restore(halfway_save(), 3008) succeeds
  expect try_restore(PlainSave {}.bytes(), 447) fails :outside_memory
  expect try_restore(PlainSave {}.bytes(), 448) succeeds
  used = PlainCursor { passed: 4, buffers: [(3000, 4), (1000, 4)] }
  request = each(PlainRequest { reader: used }, PlainRequest { writer: used })
  expect try_restore(PlainSave { requests: [request] }.bytes(), 3003) fails :outside_memory
}

test "the host's limits count what was already read or written" {
  save = halfway_save()
  over = each(Limits { max_slots: 4 }, Limits { max_buffers: 3 }, Limits { max_bytes: 14 })
  expect try_restore(save, limits: over) fails :over_limits
  expect try_restore(save, limits: Limits { max_slots: 8, max_buffers: 4, max_bytes: 15 }) succeeds
}

test "a request that has another's reader is judged as one chain" {
  var machine = Machine.new(limits: Limits { max_bytes: 16 })
  machine.accept(7, [writable(2000, 9)])
  machine.accept(8, [readable(2100, 9)])
  machine.held[0].reader = machine.held[1].reader
  machine.complete(8)
  machine.put_back(7)
  save = machine.save()
  expect try_restore(save, limits: Limits { max_bytes: each(16, 17) }) fails :over_limits

  var restored = machine.restored(save, Limits { max_bytes: 18 })
  expect restored.next_tag() == 7
  expect restored.held[0].reader.remaining() == 9 and restored.held[0].writer.remaining() == 9
  restored.close()
  machine.close()
}

test "empty buffers count toward no limit, and needn't be in memory" {
  var machine = Machine.new()
  machine.accept(7, [readable(4096, 0), writable(1000, 4), writable(4000, 0)])
  expect try_restore(machine.save(), 1004, Limits { max_buffers: 1 }) succeeds
  machine.close()
}

test "restoring has a new ring's default limits" {
  (ring, held) = Ring.restore(List.filled(448, u8(0)), PlainSave {}.bytes())
  expect ring.limits == Limits {}
  ring.close(held)
}

test "forged saves are damaged, even if they're over a limit and outside memory too" {
  forged = each(
    List.filled(1, PlainRequest { writer: PlainCursor { buffers: [(444, 4)] } }),
    List.filled(9, PlainRequest {}),
    List.filled(1, PlainRequest { writer: PlainCursor { passed: 5, buffers: [(1000, 4)] } }),
  )

  expect try_restore(PlainSave { requests: forged }.bytes()) fails :damaged
  expect try_restore(PlainSave { requests: forged }.bytes(), 0, Limits {
    max_slots: 1,
  }) fails :damaged
}

test "a restored ring's counts wrap in the guest's memory" {
  count = each((1 << 32) - 1, (1 << 62) - 1)
  blank = Machine.new()
  var machine = blank.restored(PlainSave { completed: count, announced: each(0, count) }.bytes())
  blank.close()
  writable(1000, 4).store(edit machine.memory, shape.descriptors_at())
  machine.memory.store_le32(128 + 16 * 8 + 8 * 7, 9)
  machine.memory.store_le32(68, 0xffff_ffff)
  expect machine.next() == 0
  machine.complete(9)
  expect Completion.load(machine.memory, 128 + 24 * 8 + 16 * 7) == Completion { tag: 9 }
  expect machine.memory.load_le32(68) == 0 and machine.is_notified()
  expect machine.ring.taken == count + 1
  machine.close()
}

test "the old ring and each restored one finish their own requests" {
  var first = Machine.new()
  for tag in 7..=8 { first.accept(u32(tag), [writable(1000, 4)]) }
  save = first.save()
  second = first.restored(save)
  var third = first.restored(save)
  first.complete(7)
  third.complete(8)
  expect first.collect() == Completion { tag: 7 } and third.collect() == Completion { tag: 8 }
  expect second.held.size == 2
  second.close()
  third.close()
  first.close()
}

test "a save with waiting requests is version 2, and has them after those in flight" {
  var machine = Machine.new()
  for tag in 1..=3 { machine.accept(u32(tag), [writable(1000, 4)]) }
  machine.write("a")
  without_waiting = machine.save()
  machine.put_back(3)
  machine.put_back(1)
  expect machine.save() == save_of(
    [2, 0, 8, 0, 0, 0]
      + [1, 2, 0, 0, 0, 1, 1000, 4]
      + [2, 3, 0, 0, 0, 1, 1000, 4, 1, 0, 0, 1, 1, 1000, 4]
  )

  for tag in [1, 3] { expect machine.next_tag() == u32(tag) }
  machine.held.swap(0, 1)
  expect machine.save() == without_waiting and without_waiting.load_le64(0) == 1
  machine.close()
}

test "requests that were waiting still wait after a restore, in order and with their cursors" {
  var first = halfway()
  for tag in 8..=9 { first.accept(u32(tag), [writable(1000, 4)]) }
  first.driver.post(edit first.memory, 10, 0, [writable(1000, 4)])
  first.put_back(9)
  first.put_back(7)
  var machine = first.moved()
  expect machine.ring.in_flight() == 1 and machine.ring.waiting() == 2
  machine.complete(8)
  for tag in [7, 9, 10] { expect machine.next_tag() == u32(tag) }
  expect machine.next() is none and machine.read(2) == "lo"
  machine.write("de")
  machine.complete(7)
  expect machine.collect() == Completion { tag: 8 }
  expect machine.collect() == Completion { tag: 7, written: 5 }
  expect machine.memory[3000..3003].utf8() == "cde" and machine.memory.load_le32(64) == 4
  machine.close()
}

test "a waiting request has to be in memory and within the limits, as one in flight does" {
  var machine = halfway()
  machine.put_back(7)
  save = machine.save()
  machine.close()
  expect try_restore(save, 3007) fails :outside_memory
  over = each(Limits { max_buffers: 3 }, Limits { max_bytes: 14 })
  expect try_restore(save, limits: over) fails :over_limits
  expect try_restore(save, 3008, Limits { max_buffers: 4, max_bytes: 15 }) succeeds
}
