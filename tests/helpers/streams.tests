// Streams for the tests of the cursors, which need no ring.

import ../../stream { Piece, Stream }

// Makes a stream from pairs of an address and a size.
pub fn stream_of(buffers: [(Size, u32)]) -> Stream {
  var stream = Stream.new(buffers.map(((address, size)) => address + size).max() else 0)
  for (address, size) in buffers { stream.push(Piece { address, size }) }
  stream
}
