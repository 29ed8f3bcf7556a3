// Claims about a call as its caller writes it.

import ./reader { Reader }
import ./stream { left_in_piece }

// The default limit never cuts a buffer short, even one of 4 GiB, which is too large for a test.
pub fn default_chunk_size(edit reader: Reader, memory: [u8]) -> Size {
  require reader.memory_size() <= memory.size, reader.remaining() > 0
  claim result == left_in_piece(reader.pieces(), (old reader).passed())

  reader.next_chunk(memory)?.size else 0
}
