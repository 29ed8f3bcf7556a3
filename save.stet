// What a save holds, and its bytes. README.md gives the layout: a run of 64-bit numbers, and then a
// checksum.

must only panic explicitly

import crc
import ./chain { Stretch }
import ./layout { Layout }
import ./stream { SavedStream }

const version: u64 = 1

// A ring and its requests in flight. The ring has taken `completed` posts, and one more for each
// request. Its id and its limits are left out, since a restored ring has its own.
pub data Save {
  layout: Layout,
  completed: Int,
  announced: Int,
  protected: List<Stretch>,
  requests: List<SavedRequest>,
} where 0 <= announced, 0 <= completed

pub data SavedRequest { tag: u32, reader: SavedStream, writer: SavedStream }

pub fn Save.encode(self) -> List<u8> {
  var bytes = List<u8>()
  for number in @numbers() { bytes.put_le64(number) }
  bytes.put_le32(crc.crc32(0, bytes))
  bytes
}

fn Save.numbers(self) -> List<u64> {
  [version, u64(@layout.address), u64(@layout.slots), u64(@completed), u64(@announced)]
    + [u64(@protected.size)]
    + @protected.flat_map(stretch => [stretch.address, stretch.size])
    + [u64(@requests.size)]
    + @requests.flat_map(request => request.numbers())
}

fn SavedRequest.numbers(self) -> List<u64> {
  [u64(@tag)] + stream_numbers(@reader) + stream_numbers(@writer)
}

fn stream_numbers(stream: SavedStream) -> List<u64> {
  [u64(stream.position), u64(stream.pieces.size)]
    + stream.pieces.flat_map(piece => [u64(piece.address), u64(piece.size)])
}
