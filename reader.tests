import ./tests/helpers/streams { stream_of }

const letters: List<u8> = copy "abcdefghijklmnop".bytes

test "a read crosses buffers in the chain's order" {
  var reader = Reader.new(stream_of([(10, 2), (0, 0), (1, 3), (10, 1)])), out = [u8(0); 6]
  reader.read(letters, edit out)
  expect out.utf8() == "klbcdk" and reader.remaining() == 0
}

test "chunks end with their buffers, or at the limit" {
  var reader = Reader.new(stream_of([(10, 2), (1, 3)]))
  expect reader.next_chunk(letters) == "kl".bytes
  expect reader.next_chunk(letters, 2) == "bc".bytes
  expect reader.next_chunk(letters, 2) == "d".bytes
  expect reader.next_chunk(letters) is none
}

test "without a limit, a chunk is the whole rest of its buffer" {
  memory = List.filled(1 << 24, u8(0))
  var reader = Reader.new(stream_of([(0, 1 << 24)]))
  expect reader.next_chunk(memory)?.size == 1 << 24
}

test "a loop over chunks can count down a length that the guest chose, even 0" {
  var reader = Reader.new(stream_of([(10, 2), (1, 3)])), seen = List<u8>()
  length = each(0..=5)
  while reader.next_chunk(letters, length - seen.size) is some(chunk) { seen.extend(chunk) }
  expect seen == "klbcd".bytes[..length]
}

test "numbers are read wherever the buffers split them" {
  memory = List.filled_by(15, i => u8(i + 1))
  split = each(0..16)
  var reader = Reader.new(stream_of([(0, u32(split)), (split, u32(15 - split))]))
  expect reader.byte(memory) == 0x01
  expect reader.le16(memory) == 0x0302
  expect reader.le32(memory) == 0x0706_0504
  expect reader.le64(memory) == 0x0f0e_0d0c_0b0a_0908
  expect reader.byte(memory) fails TooShort { wanted: 1, remaining: 0 }
}

test "asking for too much leaves the reader where it was" {
  var reader = Reader.new(stream_of([(0, 2), (4, 2)])), out = [u8(0); 4]
  reader.skip(1)
  expect reader.read(letters, edit out) fails TooShort { wanted: 4, remaining: 3 }
  expect reader.skip(4) fails TooShort { wanted: 4, remaining: 3 }
  expect out == [0, 0, 0, 0]
  reader.skip(2)
  expect reader.byte(letters) == 'f'
}
