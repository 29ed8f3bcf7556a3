// A position in a list of checked buffers. A Reader and a Writer are each built on one.

must only panic explicitly

part proofs/stream

import ./stretch { Stretch, StretchIndex, misses_all }

// A buffer in guest memory, or a part of one. stretch.stet says how it differs from a Stretch.
pub data Piece { address: Size, size: u32 }

// The next byte is `offset` bytes into `pieces[index]`. No piece is empty, and the position moves
// on as soon as a piece is used up, so there's always a byte there unless the stream has ended.
pub type Stream {
  pub readonly pieces: List<Piece> = [],
  pub readonly memory_size: Size,
  index: Size = 0,
  offset: u32 = 0,
  pub readonly size: Size = 0,
  pub readonly position: Size = 0,
} where position <= size
  claim every piece in @pieces {
    piece.size > 0 and piece.address + piece.size <= @memory_size
  }
  claim @size == total_size(@pieces)
  claim @index <= @pieces.size and @position == total_size(@pieces[..@index]) + @offset
  claim if @index < @pieces.size { @offset < @pieces[@index].size } else { @offset == 0 }

spec fn total_size(pieces: [Piece]) -> Int { pieces.sum(piece => piece.size) }

// The address of byte number `n` of the pieces, when they're laid end to end.
pub spec fn address_of(pieces: [Piece], n: Int) -> Int {
  last = pieces.last() else return -1
  before = pieces[..pieces.size - 1]
  if n < total_size(before) { address_of(before, n) } else { last.address + n - total_size(before) }
}

// How many bytes there are from byte number `n` to the end of its piece.
pub spec fn left_in_piece(pieces: [Piece], n: Int) -> Int {
  if pieces.is_empty() { return 0 }
  before = pieces[..pieces.size - 1]
  if n < total_size(before) { left_in_piece(before, n) } else { total_size(pieces) - n }
}

// Whether none of the pieces' bytes, from number `start` up to `end`, is in one of the stretches.
pub spec fn bytes_miss(pieces: [Piece], start: Int, end: Int, stretches: [Stretch]) -> Bool {
  every n in start..end { misses_all(address_of(pieces, n), 1, stretches) }
}

// Makes an empty stream over a memory of this size, which reuses the room in `spare`.
pub inline fn Stream.new(memory_size: Size, take spare: List<Piece> = []) -> Stream {
  spare.clear()
  Stream { pieces: spare, memory_size }
}

pub inline fn Stream.into_pieces(take self) -> List<Piece> { @pieces }

pub fn Stream.remaining(self) -> Size { @size - @position }

pub inline fn Stream.push(edit self, piece: Piece) {
  require @size + piece.size <= 1 << 56
  proved require piece.address + piece.size <= @memory_size

  if piece.size == 0 { return }
  @pieces.push(piece)
  @size += piece.size
}

// How many of the next bytes lie in one piece.
pub inline fn Stream.contiguous(self) -> u32 {
  require @position < @size

  @pieces[@index].size - @offset
}

pub spec fn Stream.next_address(self) -> Int { (@pieces.get(@index)?.address else 0) + @offset }

// Finds as many of the next `limit` bytes as lie in one piece.
pub inline fn Stream.peek(self, limit: Size) -> Piece {
  require @position < @size

  Piece { address: @pieces[@index].address + @offset, size: u32(min(Int(@contiguous()), limit)) }
}

// Moves past the bytes that `peek` finds, and returns where they are.
pub inline fn Stream.advance(edit self, limit: Size) -> Piece {
  require @position < @size
  claim result.address + result.size <= @memory_size
  claim result.size <= limit and (result.size > 0 or limit == 0)
  claim @position == old @position + result.size
  claim @pieces == old @pieces and @size == old @size and @memory_size == old @memory_size
  claim result.address == (old self).next_address() and result.size <= (old self).contiguous()

  taken = @peek(limit)
  if taken.size == @contiguous() {
    @index += 1
    @offset = 0
  } else {
    @offset += taken.size
  }

  @position += taken.size
  taken
}

// Whether any byte that it hasn't passed is in one of the stretches.
pub fn Stream.rest_overlaps(self, protected: StretchIndex) -> Bool {
  claim result == not bytes_miss(@pieces, @position, @size, protected.stretches)

  for at in @index..@pieces.size {
    invariant bytes_miss(@pieces, @position, total_size(@pieces[..at]), protected.stretches)

    piece = @pieces[at]
    passed = if at == @index { @offset } else { 0 }
    proof rest_of_piece_misses(@pieces, at, passed, protected.stretches)
    if protected.overlaps(piece.address + passed, piece.end()) { return true }
  }

  false
}

// What a save keeps of a stream. `pieces` includes those that have been passed.
pub data SavedStream { pieces: List<Piece>, position: Size }

pub fn SavedStream.size(self) -> i128 { @pieces.sum(piece => i128(piece.size)) }

// Whether some stream could have given it.
pub fn SavedStream.is_possible(self) -> Bool {
  @pieces.all(piece => piece.size > 0) and @position <= @size()
}

pub fn SavedStream.lies_in(self, memory_size: Size) -> Bool {
  @pieces.all(piece => piece.end() <= memory_size)
}

pub fn Stream.saved(self) -> SavedStream { SavedStream { pieces: @pieces, position: @position } }

// Makes the stream that was saved, over a memory of this size.
pub fn Stream.restore(saved: SavedStream, memory_size: Size) -> Stream {
  proved require saved.is_possible(), saved.lies_in(memory_size), saved.size() <= 1 << 56
  claim result.saved() == saved and result.memory_size == memory_size
  claim terminates

  var stream = Stream.new(memory_size)
  for at, piece in saved.pieces {
    invariant stream.pieces == saved.pieces[..at] and stream.position == 0

    stream.push(piece)
  }

  while stream.position < saved.position { _ = stream.advance(saved.position - stream.position) }
  stream
}

pub fn Piece.end(self) -> Int { @address + @size }

// The guest's buffers have fewer bytes left than the device asked for. The cursor hasn't moved, and
// nothing was read or written.
pub data TooShort { wanted: Size, remaining: Size }

TooShort is Shown {
  fn text(self) -> Text {
    "the guest's buffers have {@remaining} bytes left, and not {@wanted}"
  }
}

pub inline fn Stream.need(self, wanted: Size) fails TooShort {
  if wanted > @remaining() { fail TooShort { wanted, remaining: @remaining() } }
}
