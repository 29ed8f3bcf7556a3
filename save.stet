// What a save holds, and its bytes. README.md gives the layout: a run of 64-bit numbers, and then a
// checksum.

must only panic explicitly

import crc
import ./chain { Stretch }
import ./layout { Layout, SlotCount, max_entries }
import ./stream { Piece, SavedStream }

const version: u64 = 1

// At one post a nanosecond, a ring would take 146 years to get here. A count that was forged to be
// much higher would soon overflow.
const max_taken = 1 << 62

pub type RestoreError = unknown_version | damaged | over_limits | outside_memory

RestoreError is Shown {
  fn text(self) -> Text {
    match self {
      :unknown_version => "the save's version is unknown"
      :damaged => "the save is damaged"
      :over_limits => "the save is over Limits.max_slots, max_buffers or max_bytes"
      :outside_memory => "the save's ring or one of its buffers reaches outside guest memory"
    }
  }
}

// A ring and its requests in flight. The ring has taken `completed` posts, and one more for each
// request. Its id and its limits are left out, since a restored ring has its own.
pub data Save {
  layout: Layout,
  completed: Int,
  announced: Int,
  protected: List<Stretch>,
  requests: List<SavedRequest>,
} where 0 <= announced, 0 <= completed

pub data SavedRequest { tag: u32, reader: SavedStream, writer: SavedStream }

pub fn Save.encode(self) -> List<u8> {
  var bytes = List<u8>()
  for number in @numbers() { bytes.put_le64(number) }
  bytes.put_le32(crc.crc32(0, bytes))
  bytes
}

fn Save.numbers(self) -> List<u64> {
  [version, u64(@layout.address), u64(@layout.slots), u64(@completed), u64(@announced)]
    + [u64(@protected.size)]
    + @protected.flat_map(stretch => [stretch.address, stretch.size])
    + [u64(@requests.size)]
    + @requests.flat_map(request => request.numbers())
}

fn SavedRequest.numbers(self) -> List<u64> {
  [u64(@tag)] + stream_numbers(@reader) + stream_numbers(@writer)
}

fn stream_numbers(stream: SavedStream) -> List<u64> {
  [u64(stream.position), u64(stream.pieces.size)]
    + stream.pieces.flat_map(piece => [u64(piece.address), u64(piece.size)])
}

// Reads a save that some ring could have given. It may be over any limit, or outside any memory.
pub fn Save.decode(bytes: [u8]) -> Save fails RestoreError {
  claim never panics
  claim terminates
  claim if succeeds { result.is_possible() }

  // The checksum comes first, so that a changed byte is damage even if it's in the version.
  if bytes.size < 12 { fail :damaged }
  body = bytes[..bytes.size - 4]
  if crc.crc32(0, body) != bytes.load_le32(body.size) { fail :damaged }
  if body.load_le64(0) != version { fail :unknown_version }
  if body.size % 8 != 0 { fail :damaged }

  numbers = List.filled_by(body.size / 8, i => body.load_le64(8 * i))
  var input = Input { rest: numbers[1..] }
  save = input.save() else fail :damaged
  if not input.rest.is_empty() or not save.is_possible() { fail :damaged }
  save
}

// The numbers that haven't been read. Each method returns none if they run out, or if one doesn't
// fit its field. No count is trusted: a list only grows by an item that has been read.
type Input { rest: [u64] }

fn Input.save(edit self) -> Save? {
  address = try Size.of(try @number())
  slots = try SlotCount.of(try @number())
  completed = try Int.of(try @number())
  announced = try Int.of(try @number())
  protected = try @stretches()
  requests = try @requests()
  Save { layout: Layout { address, slots }, completed, announced, protected, requests }
}

fn Input.stretches(edit self) -> List<Stretch>? {
  count = try Size.of(try @number())
  var stretches = List<Stretch>()
  for _ in 0..count {
    address = try @number()
    size = try @number()
    stretches.push(Stretch { address, size })
  }

  stretches
}

fn Input.requests(edit self) -> List<SavedRequest>? {
  count = try Size.of(try @number())
  var requests = List<SavedRequest>()
  for _ in 0..count {
    tag = try u32.of(try @number())
    reader = try @stream()
    writer = try @stream()
    requests.push(SavedRequest { tag, reader, writer })
  }

  requests
}

fn Input.stream(edit self) -> SavedStream? {
  position = try Size.of(try @number())
  count = try Size.of(try @number())
  var pieces = List<Piece>()
  for _ in 0..count {
    address = try Size.of(try @number())
    size = try u32.of(try @number())
    pieces.push(Piece { address, size })
  }

  SavedStream { pieces, position }
}

fn Input.number(edit self) -> u64? {
  number = try @rest.first()
  @rest = @rest[1..]
  number
}

// Whether some ring could have given it. A writer's buffer may lie in a protected stretch, since it
// may have been accepted before that was protected.
pub fn Save.is_possible(self) -> Bool {
  @announced <= @completed <= max_taken - @requests.size
    and @requests.size <= @layout.slots
    and @protected.all(stretch => not stretch.overlaps(@layout.address, @layout.end()))
    and @requests.all(request => request.is_possible(@layout))
}

fn SavedRequest.is_possible(self, ring: Layout) -> Bool {
  // The longest chain fills the ring's table, whose last entry names a full indirect one.
  @buffer_count() <= ring.slots - 1 + max_entries
    and @reader.is_possible()
    and @writer.is_possible()
    and @writer.pieces.all(piece => piece.end() <= ring.address or ring.end() <= piece.address)
}

pub fn Save.lies_in(self, memory_size: Size) -> Bool {
  @layout.end() <= memory_size
    and @requests.all(each => each.reader.lies_in(memory_size) and each.writer.lies_in(memory_size))
}

pub fn SavedRequest.byte_count(self) -> i128 { @reader.size() + @writer.size() }

pub fn SavedRequest.buffer_count(self) -> Int { @reader.pieces.size + @writer.pieces.size }
