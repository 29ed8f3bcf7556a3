// What a save holds, and its bytes. LAYOUT.md gives the layout: a run of 64-bit numbers, and then a
// checksum.

must only panic explicitly

import crc
import ./layout { Layout, SlotCount, max_entries }
import ./stream { Piece, SavedStream }
import ./stretch { Stretch }

// A save has the second version only if a request is waiting, so older programs can read the rest.
const first_version: u64 = 1
const version_with_waiting: u64 = 2

// At one post a nanosecond, a ring would take 146 years to get here. A count that was forged to be
// much higher would soon overflow.
const max_taken = 1 << 62

pub type RestoreError = unknown_version | damaged | over_limits | outside_memory

RestoreError is Shown {
  fn text(self) -> Text {
    match self {
      :unknown_version => "the save's version is unknown"
      :damaged => "the save is damaged"
      :over_limits => "the save is over Limits.max_slots, max_buffers or max_bytes"
      :outside_memory => "the save's ring or one of its buffers reaches outside guest memory"
    }
  }
}

// A ring, its requests in flight and those that are waiting. The ring has taken `completed` posts,
// and one more for each of those. Its id and its limits are left out, since a restored ring has its
// own.
pub data Save {
  layout: Layout,
  completed: Int,
  announced: Int,
  protected: List<Stretch>,
  requests: List<SavedRequest>,
  waiting: List<SavedRequest>,
} where 0 <= announced, 0 <= completed

pub data SavedRequest { tag: u32, reader: SavedStream, writer: SavedStream }

pub fn Save.encode(self) -> List<u8> {
  claim is_save_of(result, self)

  numbers = @numbers()
  var bytes = List<u8>()
  for at, number in numbers {
    invariant bytes.size == 8 * at and every i in 0..at { bytes.load_le64(8 * i) == numbers[i] }

    bytes.put_le64(number)
  }

  bytes.put_le32(crc.crc32(0, bytes))
  bytes
}

fn Save.numbers(self) -> List<u64> {
  claim result == of_save(self)

  version = if @waiting.is_empty() { first_version } else { version_with_waiting }
  [version, u64(@layout.address), u64(@layout.slots), u64(@completed), u64(@announced)]
    + [u64(@protected.size)]
    + @protected.flat_map(stretch => [stretch.address, stretch.size])
    + request_numbers(@requests)
    + if @waiting.is_empty() { [] } else { request_numbers(@waiting) }
}

fn request_numbers(requests: [SavedRequest]) -> List<u64> {
  claim result == of_requests(requests)

  [u64(requests.size)] + requests.flat_map(request => request.numbers())
}

fn SavedRequest.numbers(self) -> List<u64> {
  claim result == of_request(self)

  [u64(@tag)] + stream_numbers(@reader) + stream_numbers(@writer)
}

fn stream_numbers(stream: SavedStream) -> List<u64> {
  claim result == of_stream(stream)

  [u64(stream.position), u64(stream.pieces.size)]
    + stream.pieces.flat_map(piece => [u64(piece.address), u64(piece.size)])
}

// Reads a save that some ring could have given. It may be over any limit, or outside any memory.
pub fn Save.decode(bytes: [u8]) -> Save fails RestoreError {
  claim never panics
  claim terminates
  claim if succeeds { result.is_possible() and is_save_of(bytes, result) }
  claim every save: Save {
    if is_save_of(bytes, save) and save.is_possible() { succeeds and result == save }
  }

  spec is_unknown = has_checksum(bytes) and not (1 <= bytes.load_le64(0) <= 2)
  claim if is_unknown { fails :unknown_version } else { succeeds or fails :damaged }

  // The checksum comes first, so that a changed byte is damage even if it's in the version.
  if bytes.size < 12 { fail :damaged }
  body = bytes[..bytes.size - 4]
  if crc.crc32(0, body) != bytes.load_le32(body.size) { fail :damaged }
  version = body.load_le64(0)
  if version != first_version and version != version_with_waiting { fail :unknown_version }
  if body.size % 8 != 0 { fail :damaged }

  numbers = List.filled_by(body.size / 8, i => body.load_le64(8 * i))
  var input = Input { rest: numbers[1..] }
  decoded = input.save(version) else fail :damaged
  if not input.rest.is_empty() or not decoded.is_possible() { fail :damaged }
  decoded
}

// The numbers that haven't been read. Each method returns none if they run out, or if one doesn't
// fit its field. No count is trusted: a list only grows by an item that has been read.
type Input { rest: [u64] }

fn Input.save(edit self, version: u64) -> Save? {
  proved require version == first_version or version == version_with_waiting
  claim if result is some(save) { [version] + old @rest == of_save(save) + @rest }
  claim every save: Save {
    if [version] + old @rest == of_save(save) { result == save and @rest.is_empty() }
  }

  address = try Size.of(try @number())
  slots = try SlotCount.of(try @number())
  completed = try Int.of(try @number())
  announced = try Int.of(try @number())
  protected = try @stretches()
  requests = try @requests()
  var waiting = List<SavedRequest>()
  if version == version_with_waiting {
    waiting = try @requests()
    if waiting.is_empty() { return none }
  }

  Save { layout: Layout { address, slots }, completed, announced, protected, requests, waiting }
}

fn Input.stretches(edit self) -> List<Stretch>? {
  claim if result is some(all) { old @rest == of_stretches(all) + @rest }
  claim every all: List<Stretch> {
    if begins(old @rest, of_stretches(all)) { result == all }
  }

  count = try Size.of(try @number())
  var stretches = List<Stretch>()
  for i in 0..count {
    invariant stretches.size == i
    invariant old @rest == [u64(count)] + stretches.flat_map(of_stretch) + @rest
    invariant every all: List<Stretch> {
      if begins(old @rest, of_stretches(all)) {
        all.size == count and stretches == all[..i] and begins(@rest, all[i..].flat_map(of_stretch))
      }
    }

    address = try @number()
    size = try @number()
    stretches.push(Stretch { address, size })
  }

  stretches
}

fn Input.requests(edit self) -> List<SavedRequest>? {
  claim if result is some(all) { old @rest == of_requests(all) + @rest }
  claim every all: List<SavedRequest> {
    if begins(old @rest, of_requests(all)) { result == all }
  }

  count = try Size.of(try @number())
  var requests = List<SavedRequest>()
  for i in 0..count {
    invariant old @rest == [u64(count)] + requests.flat_map(of_request) + @rest
    invariant every all: List<SavedRequest> {
      if begins(old @rest, of_requests(all)) {
        all.size == count and requests == all[..i] and begins(@rest, all[i..].flat_map(of_request))
      }
    }

    requests.push(try @request())
  }

  requests
}

fn Input.request(edit self) -> SavedRequest? {
  claim if result is some(request) { old @rest == of_request(request) + @rest }
  claim every request: SavedRequest {
    if begins(old @rest, of_request(request)) { result == request }
  }

  tag = try u32.of(try @number())
  reader = try @stream()
  writer = try @stream()
  SavedRequest { tag, reader, writer }
}

fn Input.stream(edit self) -> SavedStream? {
  claim if result is some(stream) { old @rest == of_stream(stream) + @rest }
  claim every stream: SavedStream {
    if begins(old @rest, of_stream(stream)) { result == stream }
  }

  position = try Size.of(try @number())
  pieces = try @pieces()
  SavedStream { pieces, position }
}

fn Input.pieces(edit self) -> List<Piece>? {
  claim if result is some(all) { old @rest == of_pieces(all) + @rest }
  claim every all: List<Piece> {
    if begins(old @rest, of_pieces(all)) { result == all }
  }

  count = try Size.of(try @number())
  var pieces = List<Piece>()
  for i in 0..count {
    invariant old @rest == [u64(count)] + pieces.flat_map(of_piece) + @rest
    invariant every all: List<Piece> {
      if begins(old @rest, of_pieces(all)) {
        all.size == count and pieces == all[..i] and begins(@rest, all[i..].flat_map(of_piece))
      }
    }

    address = try Size.of(try @number())
    size = try u32.of(try @number())
    pieces.push(Piece { address, size })
  }

  pieces
}

fn Input.number(edit self) -> u64? {
  number = try @rest.first()
  @rest = @rest[1..]
  number
}

// Whether some ring could have given it. A writer's buffer may lie in a protected stretch, since it
// may have been accepted before that was protected.
pub fn Save.is_possible(self) -> Bool {
  @announced <= @completed <= max_taken - @unanswered()
    and @unanswered() <= @layout.slots
    and @protected.all(stretch => not stretch.overlaps(@layout.address, @layout.end()))
    and @requests.all(request => request.is_possible(@layout))
    and @waiting.all(request => request.is_possible(@layout))
}

pub fn Save.unanswered(self) -> Int { @requests.size + @waiting.size }

fn SavedRequest.is_possible(self, ring: Layout) -> Bool {
  // The longest chain fills the ring's table, whose last entry names a full indirect one.
  @buffer_count() <= ring.slots - 1 + max_entries
    and @reader.is_possible()
    and @writer.is_possible()
    and @writer.pieces.all(piece => piece.end() <= ring.address or ring.end() <= piece.address)
}

pub fn Save.lies_in(self, memory_size: Size) -> Bool {
  @layout.end() <= memory_size
    and @requests.all(request => request.lies_in(memory_size))
    and @waiting.all(request => request.lies_in(memory_size))
}

fn SavedRequest.lies_in(self, memory_size: Size) -> Bool {
  @reader.lies_in(memory_size) and @writer.lies_in(memory_size)
}

pub fn SavedRequest.byte_count(self) -> i128 { @reader.size() + @writer.size() }

pub fn SavedRequest.buffer_count(self) -> Int { @reader.pieces.size + @writer.pieces.size }

// The claims above are written in these terms, which take their layout from LAYOUT.md.

pub spec fn is_save_of(bytes: [u8], save: Save) -> Bool {
  numbers = of_save(save)
  bytes.size == 8 * numbers.size + 4
    and (every i in 0..numbers.size { bytes.load_le64(8 * i) == numbers[i] })
    and has_checksum(bytes)
}

pub spec fn has_checksum(bytes: [u8]) -> Bool {
  bytes.size >= 12 and bytes.load_le32(bytes.size - 4) == crc.crc32_of(0, bytes[..bytes.size - 4])
}

pub proof fn a_changed_byte_shows(bytes: [u8], at: Int, byte: u8) {
  require has_checksum(bytes), 0 <= at < bytes.size, byte != bytes[at]
  claim not has_checksum(bytes.with_item_at(at, byte))

  if at < bytes.size - 4 { crc.crc32_shows_change(0, bytes[..bytes.size - 4], at, byte) }
}

spec fn of_save(save: Save) -> List<u64> {
  [if save.waiting.is_empty() { u64(1) } else { 2 }]
    + [u64(save.layout.address), u64(save.layout.slots), u64(save.completed), u64(save.announced)]
    + of_stretches(save.protected)
    + of_requests(save.requests)
    + if save.waiting.is_empty() { [] } else { of_requests(save.waiting) }
}

spec fn of_stretches(all: [Stretch]) -> List<u64> {
  [u64.wrap(all.size)] + all.flat_map(of_stretch)
}

spec fn of_stretch(stretch: Stretch) -> List<u64> { [stretch.address, stretch.size] }

spec fn of_requests(all: [SavedRequest]) -> List<u64> {
  [u64.wrap(all.size)] + all.flat_map(of_request)
}

spec fn of_request(request: SavedRequest) -> List<u64> {
  [u64(request.tag)] + of_stream(request.reader) + of_stream(request.writer)
}

spec fn of_stream(stream: SavedStream) -> List<u64> {
  [u64(stream.position)] + of_pieces(stream.pieces)
}

spec fn of_pieces(all: [Piece]) -> List<u64> { [u64.wrap(all.size)] + all.flat_map(of_piece) }
spec fn of_piece(piece: Piece) -> List<u64> { [u64(piece.address), u64(piece.size)] }

spec fn begins(numbers: [u64], first: [u64]) -> Bool {
  first.size <= numbers.size and numbers[..first.size] == first
}
