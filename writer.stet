// A cursor over a request's writable buffers.
//
// It can't skip or go back. So the bytes that it has written are always the first `written()` of
// the stream, and that one number tells the guest exactly which bytes are the answer.

must only panic explicitly

part proofs/writer

import ./reader { Reader }
import ./stream { Piece, Stream, TooShort, address_of }

// The guest's tag is kept with the count, so that neither can be swapped for another request's. A
// Writer can't be copied or dropped, so its request is completed or given up once, unless a panic
// loses it first.
pub unique type Writer {
  internal readonly stream: Stream,
  pub readonly tag: u32,
  pub readonly ring_id: Int,
} must finish
  // Nothing that's in guest memory can change which buffers it writes, or whose they are.
  claim every method {
    @pieces() == (old self).pieces() and @memory_size() == (old self).memory_size()
  }
  claim every method { @tag == old @tag and @ring_id == old @ring_id }

internal fn Writer.new(take stream: Stream, tag: u32, ring_id: Int) -> Writer {
  Writer { stream, tag, ring_id }
}

internal fn Writer.finish(take self) -> Stream {
  Writer { stream, .. } = take self
  stream
}

pub fn Writer.written(self) -> Size { @stream.position }

pub fn Writer.remaining(self) -> Size {
  claim result == @pieces().sum(piece => piece.size) - @written()

  @stream.remaining()
}

// The buffers that it writes, from first to last.
pub spec fn Writer.pieces(self) -> List<Piece> { @stream.pieces }

// The size of the memory that the buffers were checked against. Each call requires at least this
// much.
pub fn Writer.memory_size(self) -> Size { @stream.memory_size }

// Whether each byte that differs between two memories is one that was written since `start`.
internal spec fn Writer.accounts_for(self, before: [u8], after: [u8], start: Int) -> Bool {
  only_changed(before, after, @pieces(), start, @written())
}

// Whether each byte that differs is one of the stream's, from `start` to `end`.
spec fn only_changed(before: [u8], after: [u8], pieces: [Piece], start: Int, end: Int) -> Bool {
  before.size == after.size
    and every at in 0..after.size { after[at] == before[at] or is_among(pieces, start, end, at) }
}

// Whether one of the stream's bytes from `start` to `end` lies at this address.
spec fn is_among(pieces: [Piece], start: Int, end: Int, at: Int) -> Bool {
  any n in start..end { address_of(pieces, n) == at }
}

// The last of those bytes that lies at this address. There can be several, if the guest made its
// buffers overlap.
spec fn last_at(pieces: [Piece], start: Int, end: Int, at: Int) -> Int? {
  decreases end - start
  claim if result is some(n) { start <= n < end and address_of(pieces, n) == at }

  if end <= start { return none }
  if address_of(pieces, end - 1) == at { end - 1 } else { last_at(pieces, start, end - 1, at) }
}

// Whether `memory` holds `bytes`, as the stream's bytes from `start` on.
internal spec fn holds(memory: [u8], pieces: [Piece], start: Int, bytes: [u8]) -> Bool {
  every at in 0..memory.size {
    if last_at(pieces, start, start + bytes.size, at) is some(n) { memory[at] == bytes[n - start] }
  }
}

// Whether the bytes that were written since `start` have the values that the next bytes of `source`
// had before. That leaves out a byte whose source an earlier one had already overwritten.
spec fn Writer.has_copied(self, source: Reader, before: [u8], after: [u8], start: Int) -> Bool {
  every at in 0..after.size {
    if last_at(@pieces(), start, @written(), at) is some(n) {
      from = address_of(source.pieces(), source.passed() + n - start)
      before.get(from) == after[at] or is_among(@pieces(), start, n, from)
    }
  }
}

// Lends `fill` up to `count` of the guest's next bytes, a chunk at a time, along with each chunk's
// offset in those bytes. `fill` returns how many bytes it wrote at the start of the chunk, and only
// those are counted. If that isn't all of it, the call ends there. Returns the total.
//
// A `fill` that fails is taken to have written nothing, and the chunks before it stay counted.
pub inline fn Writer.write_in_place<E>(
  edit self,
  edit memory: [u8],
  count: Size,
  fill: fn(Size, edit [u8]) -> Size fails E,
) -> Size fails TooShort | E {
  require @memory_size() <= memory.size
  spec start = (old self).written()
  claim start <= @written() <= start + count
  claim if succeeds { @written() == start + result }
  claim only_changed(old memory, memory, @pieces(), start, start + count)

  @stream.need(count)
  var done = 0
  while done < count {
    invariant @written() == start + done

    proof stream.next_bytes_are_contiguous(@stream)
    lent = @stream.peek(count - done)
    proof piece_is_accounted_for(@stream.pieces, lent, start, @written() + lent.size)

    // A generic function's guards can't rely on claims. `write` proves that this never panics.
    if lent.end() > memory.size {
      panic("a piece is in the memory that it was checked against")
    }

    filled = fill(done, edit memory[lent.address..lent.end()])
    if filled > lent.size { panic("`fill` counted more bytes than its chunk has") }
    piece = @stream.advance(filled)
    proof piece_is_last(@stream.pieces, piece.address, piece.size, start, @written())
    done += filled
    if filled < lent.size { break }
  }

  done
}

pub inline fn Writer.write(edit self, edit memory: [u8], bytes: [u8]) fails TooShort {
  require @memory_size() <= memory.size
  claim never panics
  claim terminates
  claim fails == (bytes.size > (old self).remaining())
  claim @written() == (old self).written() + if succeeds { bytes.size } else { 0 }
  claim @accounts_for(old memory, memory, (old self).written())
  claim if succeeds { holds(memory, @pieces(), (old self).written(), bytes) }

  spec var filled = 0
  _ = @write_in_place(edit memory, bytes.size, (at, edit chunk) => {
    invariant holds(memory, (old self).pieces(), (old self).written(), bytes[..filled])

    prove at == filled
    chunk.copy_from(bytes[at..at + chunk.size])
    spec filled += chunk.size
    chunk.size
  })
}

// Moves `count` bytes from a reader's buffers straight to these. If the guest made the two overlap,
// a later chunk may read what an earlier one wrote.
pub fn Writer.copy_from(edit self, edit memory: [u8], edit reader: Reader, count: Size)
    fails TooShort {
  require @memory_size() <= memory.size, reader.memory_size() <= memory.size
  claim terminates
  claim fails == (count > min((old self).remaining(), (old reader).remaining()))
  claim @written() == (old self).written() + if succeeds { count } else { 0 }
  claim @accounts_for(old memory, memory, (old self).written())
  claim reader.has_moved(old reader, if succeeds { count } else { 0 })
  claim @has_copied(old reader, old memory, memory, (old self).written())

  reader.stream.need(count)
  @stream.need(count)
  var left = count
  while left > 0 {
    invariant @written() == (old self).written() + count - left
    invariant reader.passed() == (old reader).passed() + count - left
    invariant @accounts_for(old memory, memory, (old self).written())
    invariant @has_copied(old reader, old memory, memory, (old self).written())

    proof stream.next_bytes_are_contiguous(reader.stream)
    from = reader.stream.advance(min(left, @stream.contiguous()))
    proof stream.next_bytes_are_contiguous(@stream)
    to = @stream.advance(from.size)
    proof piece_is_last(@stream.pieces, to.address, to.size, (old self).written(), @written())
    memory.copy_items(from.address, to.address, to.size)
    left -= to.size
  }
}
