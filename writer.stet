// A cursor over a request's writable buffers.
//
// It can't skip or go back. So the bytes that it has written are always the first `written()` of
// the stream, and that one number tells the guest exactly which bytes are the answer.

must only panic explicitly

import ./reader { Reader }
import ./stream { Stream, TooShort }

// The guest's tag is kept with the count, so that neither can be swapped for another request's. A
// Writer can't be copied or dropped, which is why its request completes exactly once.
pub unique type Writer {
  stream: Stream,
  pub readonly tag: u32,
  pub readonly ring_address: Size,
} must finish

internal fn Writer.new(take stream: Stream, tag: u32, ring_address: Size) -> Writer {
  Writer { stream, tag, ring_address }
}

internal fn Writer.finish(take self) -> Stream {
  Writer { stream, .. } = take self
  stream
}

pub fn Writer.written(self) -> Size { @stream.position }
pub fn Writer.remaining(self) -> Size { @stream.remaining() }

// Lends `fill` the next `count` bytes of the guest's buffers, a chunk at a time, along with each
// chunk's offset in those bytes. A chunk counts as written once it's lent, even if `fill` fails.
pub inline fn Writer.write_in_place<E>(
  edit self,
  edit memory: [u8],
  count: Size,
  fill: fn(Size, edit [u8]) fails E,
) fails TooShort | E {
  require @stream.memory_size <= memory.size

  @stream.need(count)
  var done = 0
  while done < count {
    piece = @stream.advance(count - done)
    fill(done, edit memory[piece.address..piece.end()])
    done += piece.size
  }
}

pub inline fn Writer.write(edit self, edit memory: [u8], bytes: [u8]) fails TooShort {
  require @stream.memory_size <= memory.size
  claim terminates

  @write_in_place(edit memory, bytes.size, (at, edit chunk) => {
    chunk.copy_from(bytes[at..at + chunk.size])
  })
}

// Moves `count` bytes from a reader's buffers straight to these. If the guest made the two overlap,
// a later chunk may read what an earlier one wrote.
pub fn Writer.copy_from(edit self, edit memory: [u8], edit reader: Reader, count: Size)
    fails TooShort {
  require @stream.memory_size <= memory.size, reader.stream.memory_size <= memory.size
  claim terminates

  reader.stream.need(count)
  @stream.need(count)
  var left = count
  while left > 0 {
    from = reader.stream.advance(min(left, @stream.contiguous()))
    to = @stream.advance(from.size)
    memory.copy_items(from.address, to.address, to.size)
    left -= to.size
  }
}
