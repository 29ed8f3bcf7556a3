import ./layout { indirect, more, writable }

// The ring lies at 100..388, in 1000 bytes of memory.
const ring = Layout { address: 100, slots: 4 }

fn buffer(address: u64, size: u32, flags: u16 = 0) -> Descriptor {
  Descriptor { address, size, flags }
}

fn link(next: u16) -> Descriptor { Descriptor { address: 0, size: 10, flags: more, next } }

// Returns the pieces of the readable stream and of the writable one.
fn walk(
  table: [Descriptor],
  head: u32 = 0,
  at_400: [Descriptor] = [],
  max_buffers: Size = 100,
  max_bytes: Size = 2000,
) -> (List<(Int, Int)>, List<(Int, Int)>) {
  var memory = List.filled(1000, u8(0))
  for i, descriptor in table {
    descriptor.store(edit memory, ring.descriptors_at() + 16 * i)
  }

  for i, descriptor in at_400 { descriptor.store(edit memory, 400 + 16 * i) }
  var chain = List<Descriptor>(), reads = Stream.new(memory.size), writes = Stream.new(memory.size)
  copy_chain(memory, ring, head, max_buffers, edit chain)
  check_chain(chain, memory.size, ring, StretchIndex.empty(), max_bytes, edit reads, edit writes)
  (pairs(reads), pairs(writes))
}

fn pairs(stream: Stream) -> List<(Int, Int)> {
  stream.pieces.map(piece => (Int(piece.address), Int(piece.size)))
}

test "buffers are split by direction, in the order of their links" {
  table = [
    buffer(500, 1, writable),
    Descriptor { address: 600, size: 2, flags: more, next: 0 },
    Descriptor { address: 700, size: 3, flags: more, next: 3 },
    Descriptor { address: 800, size: 4, flags: more | writable, next: 1 },
  ]

  expect walk(table, head: 2) == ([(700, 3), (600, 2)], [(800, 4), (500, 1)])
}

test "a loop is rejected as one, however it closes" {
  expect walk([link(0)]) fails :loops
  expect walk([link(1), link(2), link(3), link(0)]) fails :loops
  expect walk([link(1), link(2), link(3), link(3)]) fails :loops
  expect walk([link(1), link(2), link(1)], max_buffers: 3, max_bytes: 0) fails :loops
}

test "a head or a link has to be in the table" {
  expect walk([], head: each(u32(4), 0x1_0000, 0xffff_ffff)) fails :bad_link
  expect walk([link(4)]) fails :bad_link
  expect walk([link(1), link(2), link(3), link(4)]) fails :bad_link
  expect walk([Descriptor { address: 0, size: 1, next: 999 }]) succeeds
}

test "a chain may reach each limit, but not pass it" {
  table = [link(1), link(2), buffer(0, 10, writable)]
  expect walk(table, max_buffers: 3, max_bytes: 30) succeeds
  expect walk(table, max_buffers: 2) fails :too_many_buffers
  expect walk(table, max_bytes: 29) fails :too_many_bytes
}

test "a buffer may reach the end of memory, but not pass it or wrap around" {
  expect walk([buffer(0, 1000)]) succeeds
  expect walk([buffer(1000, 0)]) == ([], [])
  expect walk([buffer(1, 1000)]) fails :outside_memory
  expect walk([buffer(1001, 0)]) fails :outside_memory
  expect walk([buffer(0, 0xffff_ffff)]) fails :outside_memory
  expect walk([buffer(0xffff_ffff_ffff_ffff, 2)]) fails :outside_memory
  expect walk([buffer(1 << 32, 1)]) fails :outside_memory
}

test "a writable buffer may lie next to the ring, but not on it" {
  expect walk([buffer(0, 100, writable)]) succeeds
  expect walk([buffer(388, 10, writable)]) succeeds
  expect walk([buffer(200, 0, writable)]) succeeds
  expect walk([buffer(0, 101, writable)]) fails :overwrites_ring
  expect walk([buffer(387, 10, writable)]) fails :overwrites_ring
  expect walk([buffer(0, 1000, writable)]) fails :overwrites_ring
}

test "an unknown flag is rejected" {
  expect walk([buffer(0, 1, 1 << each(3..16))]) fails :bad_flags
}

fn table_of(entries: u32) -> Descriptor { buffer(400, 16 * entries, indirect) }

test "a chain goes on in an indirect table, which may be larger than the ring's" {
  at_400 = [link(5), buffer(900, 7, writable), link(2), link(3), link(4), link(1)]
  expect walk([table_of(6)], at_400: at_400) == ([(0, 10), (0, 10)], [(900, 7)])
  expect walk([link(1), table_of(6)], at_400: at_400).0.size == 3
}

test "the limits cover both tables' buffers, and not the indirect table itself" {
  table = [link(1), table_of(2)]
  at_400 = [link(1), buffer(0, 10)]
  expect walk(table, at_400: at_400, max_buffers: 3, max_bytes: 30) succeeds
  expect walk(table, at_400: at_400, max_buffers: 2) fails :too_many_buffers
  expect walk(table, at_400: at_400, max_bytes: 29) fails :too_many_bytes
}

test "an indirect table's links stay inside it, and don't loop" {
  expect walk([table_of(1)], at_400: [link(1), buffer(0, 1)]) fails :bad_link
  expect walk([table_of(2)], at_400: [link(1), link(0)]) fails :loops
  expect walk([link(1), table_of(3)], at_400: [link(2), link(2), link(1)]) fails :loops
}

test "an indirect table has to be whole descriptors, in memory" {
  expect walk([buffer(400, each(u32(0), 15, 17), indirect)]) fails :bad_table
  expect walk([buffer(984, 16, indirect)]) succeeds
  expect walk([buffer(985, 16, indirect)]) fails :outside_memory
  expect walk([buffer(0xffff_ffff_ffff_fff0, 32, indirect)]) fails :outside_memory
}

test "an indirect table can't be nested, or have another flag" {
  expect walk([table_of(1)], at_400: [table_of(1)]) fails :bad_flags
  expect walk([buffer(400, 16, indirect | writable)]) fails :bad_flags
  expect walk([Descriptor { ..table_of(1), flags: indirect | more, next: 1 }]) fails :bad_flags
}
