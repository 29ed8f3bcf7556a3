// A slow and plain save, written from README.md's layout. It calls nothing in the package, and can
// hold numbers that no ring would give.

// Each buffer and each stretch is an address and a size.
pub data PlainCursor { passed: i128 = 0, buffers: List<(i128, i128)> = [] }

pub data PlainRequest {
  tag: i128 = 0,
  reader: PlainCursor = PlainCursor {},
  writer: PlainCursor = PlainCursor {},
}

pub data PlainSave {
  version: i128 = 1,
  address: i128 = 0,
  slots: i128 = 8,
  completed: i128 = 0,
  announced: i128 = 0,
  protected: List<(i128, i128)> = [],
  requests: List<PlainRequest> = [],
}

pub fn PlainSave.numbers(self) -> List<i128> {
  var numbers: List<i128> = [@version, @address, @slots, @completed, @announced]
  add_pairs(edit numbers, @protected)
  numbers.push(@requests.size)
  for request in @requests {
    numbers.push(request.tag)
    for cursor in [request.reader, request.writer] {
      numbers.push(cursor.passed)
      add_pairs(edit numbers, cursor.buffers)
    }
  }

  numbers
}

fn add_pairs(edit numbers: List<i128>, pairs: [(i128, i128)]) {
  numbers.push(pairs.size)
  for (address, size) in pairs { numbers.extend([address, size]) }
}

pub fn PlainSave.bytes(self) -> List<u8> { save_of(@numbers()) }

pub fn save_of(numbers: [i128]) -> List<u8> {
  with_checksum(numbers.flat_map(number => u64(number).le_bytes()))
}

pub fn with_checksum(bytes: [u8]) -> List<u8> {
  var sum: u32 = 0xffff_ffff
  for byte in bytes {
    sum ^= byte
    for _ in 0..8 {
      sum = (sum >> 1) ^ if sum % 2 == 1 { 0xedb8_8320 } else { 0 }
    }
  }

  concat([bytes, (~sum).le_bytes()])
}

expect with_checksum("123456789").load_le32(9) == 0xcbf4_3926
