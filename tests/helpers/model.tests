// A slow and plain host, written from LAYOUT.md's description of the ring. It calls nothing in the
// package, and keeps a chain as one address for each of its bytes.

import ./plain_save { PlainCursor, PlainSave }

// `buffer` is the place in the chain of the buffer that the byte is in.
pub data Byte { address: Int, buffer: Int }
pub data Chain { readable: List<Byte> = [], writable: List<Byte> = [] }
pub data Rejected { code: Int }

pub data Host {
  address: Int,
  slots: Int,
  max_buffers: Int,
  max_bytes: Int,
  taken: Int,
  completed: Int,
  announced: Int,
  // Each is an address and a size.
  protected: List<(i128, i128)> = [],
}

const wrap = 1 << 32

pub fn number(memory: [u8], at: Int, size: Int) -> i128 {
  var value: i128 = 0
  for byte in reverse memory[at..at + size] { value = value * 256 + byte }
  value
}

pub fn put(edit memory: [u8], at: Int, size: Int, value: i128) {
  var rest = value
  for edit byte in memory[at..at + size] {
    byte = u8(rest % 256)
    rest /= 256
  }
}

// How many of the first bytes are in one buffer.
pub fn chunk_size(bytes: [Byte]) -> Size { bytes.count(byte => byte.buffer == bytes[0].buffer) }

// Removes the first `count` bytes, and returns what they hold.
pub fn load(memory: [u8], edit bytes: List<Byte>, count: Size) -> List<u8> {
  values = bytes[..count].map(byte => memory[byte.address])
  bytes.remove_range(0, count)
  values
}

// Gives the first bytes these values, in order, and removes them.
pub fn store(edit memory: [u8], edit bytes: List<Byte>, values: [u8]) {
  for i, value in values { memory[bytes[i].address] = value }
  bytes.remove_range(0, values.size)
}

// What a save says of a cursor that began with `whole`, and has `left` to go.
pub fn cursor_of(whole: [Byte], left: [Byte]) -> PlainCursor {
  var cursor = PlainCursor { passed: whole.size - left.size }
  for bytes in whole.chunks_by(byte => byte.buffer) {
    cursor.buffers.push((bytes[0].address, bytes.size))
  }

  cursor
}

// The bytes of a saved cursor's buffers, without the first `passed`.
pub fn bytes_left(cursor: PlainCursor, passed: i128) -> List<Byte> {
  var bytes = List<Byte>()
  for buffer, (start, size) in cursor.buffers {
    for address in Int(start)..Int(start + size) { bytes.push(Byte { address, buffer }) }
  }

  bytes.split_off(Int(passed))
}

// How far the guest's count of posts is ahead of those that were taken.
pub fn Host.untaken(self, memory: [u8]) -> Int {
  (Int(number(memory, @address, 4)) - @taken).floor_mod(wrap)
}

// Takes the next post, and returns its tag and its head.
pub fn Host.take_post(edit self, memory: [u8]) -> (Int, Int) {
  at = @address + 128 + 16 * @slots + 8 * (@taken % @slots)
  @taken += 1
  (Int(number(memory, at, 4)), Int(number(memory, at + 4, 4)))
}

pub fn Host.publish_taken(self, edit memory: [u8]) { put(edit memory, @address + 64, 4, @taken) }

// Returns false if it refuses the list.
pub fn Host.protect(edit self, stretches: [(i128, i128)]) -> Bool {
  for byte in @address..@address + 128 + 40 * @slots {
    if is_in(stretches, byte) { return false }
  }

  @protected = stretches
  true
}

// Whether any of the bytes that a chain has left to write is protected.
pub fn Host.can_write_protected(self, chain: Chain) -> Bool {
  chain.writable.any(byte => is_in(@protected, byte.address))
}

fn is_in(stretches: [(i128, i128)], byte: Int) -> Bool {
  stretches.any(((address, size)) => address <= byte < address + size)
}

pub fn Host.walk(self, memory: [u8], head: Int) -> Chain fails Rejected {
  var chain = Chain {}
  for buffer, (address, size, flags) in @buffers(memory, head) {
    if flags > 3 { fail Rejected { code: 7 } }
    if address + size > memory.size { fail Rejected { code: 5 } }
    if chain.readable.size + chain.writable.size + size > @max_bytes { fail Rejected { code: 4 } }
    for byte in Int(address)..Int(address + size) {
      if flags < 2 {
        chain.readable.push(Byte { address: byte, buffer })
      } else {
        if @address <= byte < @address + 128 + 40 * @slots { fail Rejected { code: 6 } }
        if is_in(@protected, byte) { fail Rejected { code: 6 } }
        chain.writable.push(Byte { address: byte, buffer })
      }
    }
  }

  chain
}

fn Host.buffers(self, memory: [u8], head: Int) -> List<(i128, i128, i128)> fails Rejected {
  var found = List<(i128, i128, i128)>(), seen = Set<Int>(), is_indirect = false
  var table = @address + 128, entries = @slots, index = head
  loop {
    if index >= entries { fail Rejected { code: 2 } }
    if seen.has(index) { fail Rejected { code: 1 } }
    if found.size == @max_buffers { fail Rejected { code: 3 } }
    seen.add(index)
    at = table + 16 * index
    address = number(memory, at, 8)
    size = number(memory, at + 8, 4)
    flags = number(memory, at + 12, 2)
    if flags == 4 and not is_indirect {
      if size == 0 or size % 16 != 0 { fail Rejected { code: 8 } }
      if address + size > memory.size { fail Rejected { code: 5 } }
      (table, entries, index, is_indirect) = (Int(address), Int(size / 16), 0, true)
      seen.clear()
    } else {
      found.push((address, size, flags))
      if flags % 2 == 0 { return found }
      index = Int(number(memory, at + 14, 2))
    }
  }
}

pub fn Host.answer(edit self, edit memory: [u8], tag: Int, fault: Int, status: Int, written: Int) {
  at = @address + 128 + 24 * @slots + 16 * (@completed % @slots)
  put(edit memory, at, 4, tag)
  put(edit memory, at + 4, 2, fault)
  put(edit memory, at + 6, 2, status)
  put(edit memory, at + 8, 8, written)
  @completed += 1
  put(edit memory, @address + 68, 4, @completed)
}

pub fn Host.is_cleared(self, memory: [u8]) -> Bool { number(memory, @address + 64, 8) == 0 }

// Starts again on a cleared ring. What was in flight is forgotten, and memory isn't touched.
pub fn Host.reset(edit self) {
  self = Host { ..self, taken: 0, completed: 0, announced: 0, protected: [] }
}

// Goes on from a save of a ring in the same place.
pub fn Host.resume(edit self, save: PlainSave) {
  @taken = Int(save.completed) + save.requests.size + save.waiting.size
  @completed = Int(save.completed)
  @announced = Int(save.announced)
  @protected = save.protected
}

// Only right for runs of fewer than 2^31 completions.
pub fn Host.take_notification(edit self, memory: [u8]) -> Bool {
  for count in @announced + 1..=@completed {
    if count % wrap == number(memory, @address + 4, 4) {
      @announced = @completed
      return true
    }
  }

  false
}
