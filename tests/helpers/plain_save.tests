// A slow and plain save, written from LAYOUT.md's layout. It calls nothing in the package, and can
// hold numbers that no ring would give.

// Each buffer and each stretch is an address and a size.
pub data PlainCursor { passed: i128 = 0, buffers: List<(i128, i128)> = [] }

pub data PlainRequest {
  tag: i128 = 0,
  reader: PlainCursor = PlainCursor {},
  writer: PlainCursor = PlainCursor {},
}

pub data PlainSave {
  version: i128 = 1,
  address: i128 = 0,
  slots: i128 = 8,
  completed: i128 = 0,
  announced: i128 = 0,
  protected: List<(i128, i128)> = [],
  requests: List<PlainRequest> = [],
  // Only version 2 has these.
  waiting: List<PlainRequest> = [],
}

pub fn PlainSave.numbers(self) -> List<i128> {
  var numbers: List<i128> = [@version, @address, @slots, @completed, @announced]
  add_pairs(edit numbers, @protected)
  add_requests(edit numbers, @requests)
  if @version == 2 { add_requests(edit numbers, @waiting) }
  numbers
}

fn add_requests(edit numbers: List<i128>, requests: [PlainRequest]) {
  numbers.push(requests.size)
  for request in requests {
    numbers.push(request.tag)
    for cursor in [request.reader, request.writer] {
      numbers.push(cursor.passed)
      add_pairs(edit numbers, cursor.buffers)
    }
  }
}

fn add_pairs(edit numbers: List<i128>, pairs: [(i128, i128)]) {
  numbers.push(pairs.size)
  for (address, size) in pairs { numbers.extend([address, size]) }
}

pub fn PlainSave.bytes(self) -> List<u8> { save_of(@numbers()) }

pub fn save_of(numbers: [i128]) -> List<u8> {
  with_checksum(numbers.flat_map(number => u64(number).le_bytes()))
}

pub fn with_checksum(bytes: [u8]) -> List<u8> {
  var sum: u32 = 0xffff_ffff
  for byte in bytes {
    sum ^= byte
    for _ in 0..8 {
      sum = (sum >> 1) ^ if sum % 2 == 1 { 0xedb8_8320 } else { 0 }
    }
  }

  concat([bytes, (~sum).le_bytes()])
}

expect with_checksum("123456789").load_le32(9) == 0xcbf4_3926

// Returns the name of the fault that restoring it has to find, or "restored".
pub fn PlainSave.verdict(
  self,
  memory_size: Int,
  max_slots: Int,
  max_buffers: Int,
  max_bytes: Int,
) -> Text {
  if @version != 1 and @version != 2 { return "unknown_version" }
  if @is_damaged() { return "damaged" }
  chains = (@requests + @waiting).map(request => request.reader.buffers + request.writer.buffers)
  if @slots > max_slots { return "over_limits" }
  for buffers in chains {
    if buffers.size > max_buffers or total(buffers) > max_bytes { return "over_limits" }
  }

  for (address, size) in chains.join([]) + [(@address, 128 + 40 * @slots)] {
    if address + size > memory_size { return "outside_memory" }
  }

  "restored"
}

fn PlainSave.is_damaged(self) -> Bool {
  requests = @requests + @waiting
  if @version == 2 and @waiting.is_empty() { return true }
  if not List.filled_by(17, power => i128(1) << power).has(@slots) { return true }
  if requests.size > @slots or @address > 1 << 56 { return true }
  if @completed + requests.size > 1 << 62 or @announced > @completed { return true }
  for (address, size) in @protected + requests.flat_map(request => request.writer.buffers) {
    if max(address, @address) < min(address + size, @address + 128 + 40 * @slots) { return true }
  }

  requests.any(request => {
    request.tag >= 1 << 32
      or request.reader.buffers.size + request.writer.buffers.size > @slots + 65535
      or request.reader.is_damaged()
      or request.writer.is_damaged()
  })
}

fn PlainCursor.is_damaged(self) -> Bool {
  @passed > total(@buffers)
    or @buffers.any(((address, size)) => address > 1 << 56 or size == 0 or size >= 1 << 32)
}

fn total(buffers: [(i128, i128)]) -> i128 { buffers.sum(((_, size)) => size) }
