// A cursor over a request's readable buffers.
//
// It holds only their addresses, so each call takes the guest's memory. The bytes are still the
// guest's, and may change between calls, so read a field once and check your own copy of it.

must only panic explicitly

import ./stream { Piece, Stream, TooShort, address_of, left_in_piece }

pub type Reader { internal stream: Stream }

internal fn Reader.new(take stream: Stream) -> Reader { Reader { stream } }

pub fn Reader.remaining(self) -> Size {
  claim result == @pieces().sum(piece => piece.size) - @passed()

  @stream.remaining()
}

// The buffers that it reads, from first to last.
pub spec fn Reader.pieces(self) -> List<Piece> { @stream.pieces }

// How many of their bytes it has read or skipped.
pub spec fn Reader.passed(self) -> Int { @stream.position }

// Whether it's `count` bytes further on than `before`, in the same buffers.
pub spec fn Reader.has_moved(self, before: Reader, count: Int) -> Bool {
  @passed() == before.passed() + count
    and @pieces() == before.pieces()
    and @memory_size() == before.memory_size()
}

// Whether `bytes` are what it has to read next.
spec fn Reader.starts_with(self, memory: [u8], bytes: [u8]) -> Bool {
  every i in 0..bytes.size { memory.get(address_of(@pieces(), @passed() + i)) == bytes[i] }
}

// The size of the memory that the buffers were checked against. Each call requires at least this
// much.
pub fn Reader.memory_size(self) -> Size { @stream.memory_size }

// Returns the rest of the current buffer, or its next `limit` bytes, without copying them. Returns
// none at the end of the stream, or if `limit` is 0.
pub inline fn Reader.next_chunk(edit self, memory: [u8], limit: Size = 1 << 32) -> [u8]? {
  from memory
  require @memory_size() <= memory.size
  claim (result is none) == ((old self).remaining() == 0 or limit == 0)
  claim @has_moved(old self, result?.size else 0)
  claim if result is some(chunk) {
    chunk.size == min(limit, left_in_piece(@pieces(), (old self).passed()))
      and (old self).starts_with(memory, chunk)
  }

  if @remaining() == 0 or limit == 0 { return none }
  proof stream.next_bytes_are_contiguous(@stream)
  piece = @stream.advance(limit)
  memory[piece.address..piece.end()]
}

// Fills all of `out` with the next bytes.
pub inline fn Reader.read(edit self, memory: [u8], edit out: [u8]) fails TooShort {
  require @memory_size() <= memory.size
  claim terminates
  claim fails == (out.size > (old self).remaining())
  claim @remaining() == (old self).remaining() - if succeeds { out.size } else { 0 }
  claim if succeeds {
    every i in 0..out.size {
      out[i] == memory[address_of(@stream.pieces, old @stream.position + i)]
    }
  }

  claim @has_moved(old self, if succeeds { out.size } else { 0 })
  claim if fails { out == old out }

  @stream.need(out.size)
  var done = 0
  while done < out.size {
    invariant @stream.position == old @stream.position + done
    invariant every i in 0..done {
      out[i] == memory[address_of(@stream.pieces, old @stream.position + i)]
    }

    proof stream.next_bytes_are_contiguous(@stream)
    piece = @stream.advance(out.size - done)
    out[done..done + piece.size].copy_from(memory[piece.address..piece.end()])
    done += piece.size
  }
}

pub fn Reader.skip(edit self, count: Size) fails TooShort {
  claim terminates
  claim fails == (count > (old self).remaining())
  claim @has_moved(old self, if succeeds { count } else { 0 })

  @stream.need(count)
  var left = count
  while left > 0 { left -= @stream.advance(left).size }
}

pub inline fn Reader.byte(edit self, memory: [u8]) -> u8 fails TooShort {
  require @memory_size() <= memory.size
  claim fails == ((old self).remaining() < 1)
  claim @has_moved(old self, if succeeds { 1 } else { 0 })
  claim if succeeds { (old self).starts_with(memory, [result]) }

  var bytes = [u8(0); 1]
  @read(memory, edit bytes)
  bytes[0]
}

pub inline fn Reader.le16(edit self, memory: [u8]) -> u16 fails TooShort {
  require @memory_size() <= memory.size
  claim fails == ((old self).remaining() < 2)
  claim @has_moved(old self, if succeeds { 2 } else { 0 })
  claim if succeeds { (old self).starts_with(memory, result.le_bytes()) }

  var bytes = [u8(0); 2]
  @read(memory, edit bytes)
  bytes.load_le16(0)
}

pub inline fn Reader.le32(edit self, memory: [u8]) -> u32 fails TooShort {
  require @memory_size() <= memory.size
  claim fails == ((old self).remaining() < 4)
  claim @has_moved(old self, if succeeds { 4 } else { 0 })
  claim if succeeds { (old self).starts_with(memory, result.le_bytes()) }

  var bytes = [u8(0); 4]
  @read(memory, edit bytes)
  bytes.load_le32(0)
}

pub inline fn Reader.le64(edit self, memory: [u8]) -> u64 fails TooShort {
  require @memory_size() <= memory.size
  claim fails == ((old self).remaining() < 8)
  claim @has_moved(old self, if succeeds { 8 } else { 0 })
  claim if succeeds { (old self).starts_with(memory, result.le_bytes()) }

  var bytes = [u8(0); 8]
  @read(memory, edit bytes)
  bytes.load_le64(0)
}
