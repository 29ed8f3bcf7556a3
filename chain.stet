// Turns a guest's chain of descriptors into two streams, in two steps. `copy_chain` follows the
// links and reads each descriptor once. `check_chain` then judges the copy, and isn't given the
// guest's memory, so nothing that it has approved can be changed.

must only panic explicitly

part proofs/chain

import ./layout { Descriptor, Layout, descriptor_size, max_entries }
import ./stream { Piece, Stream }
import ./stretch { Stretch, StretchIndex, misses_all }

// Why a chain was rejected. The guest finds the code in its completion.
pub table Fault    | code: u16 | message: Str {
  loops            | 1         | "the chain loops"
  bad_link         | 2         | "the chain names a descriptor that isn't in its table"
  too_many_buffers | 3         | "the chain has more buffers than Limits.max_buffers"
  too_many_bytes   | 4         | "the chain has more bytes than Limits.max_bytes"
  outside_memory   | 5         | "the chain reaches outside guest memory"
  overwrites_ring  | 6         | "a writable buffer overlaps the ring or a protected stretch"
  bad_flags        | 7         | "a descriptor's flags aren't allowed"
  bad_table        | 8         | "an indirect table is empty, or ends partway through a descriptor"
}

Fault is Shown {
  fn text(self) -> Text { @message }
}

// Replaces `chain` with a copy of the descriptors that start at `head`. If they end in an indirect
// table, the table's descriptors take the place of the one that names it.
pub inline fn copy_chain(
  memory: [u8],
  ring: Layout,
  head: u32,
  max_buffers: Size,
  edit chain: List<Descriptor>,
) fails Fault {
  require ring.end() <= memory.size
  claim succeeds == (buffers_of(memory, ring, head, max_buffers) is not none)
  claim if succeeds { buffers_of(memory, ring, head, max_buffers) == chain }

  // Whatever the limit, a bad chain costs no more room than the longest that links can make.
  claim chain.size <= min(max_buffers, ring.slots - 1 + 65536)

  chain.clear()
  copy_links(memory[ring.descriptors_at()..ring.posts_at()], head, max_buffers, edit chain)

  // Only this one table is followed. Any other descriptor with the flag, whether it's in that table
  // or has a second flag too, stays in the copy for `check_chain` to reject.
  last = chain[chain.size - 1]
  if last.flags != layout.indirect { return }
  if last.size == 0 or last.size % descriptor_size != 0 { fail :bad_table }
  table = piece_of(last, memory.size)
  chain.truncate(chain.size - 1)
  copy_links(memory[table.address..table.end()], 0, max_buffers, edit chain)
}

// Appends the descriptors that are linked from `first` in one table.
inline fn copy_links(table: [u8], first: u32, max_buffers: Size, edit chain: List<Descriptor>)
    fails Fault {
  proved require first < max_entries or table.size <= max_entries * descriptor_size
  spec room = max_buffers - old chain.size

  claim succeeds == ends_within(table, first, room)
  claim if succeeds { chain == old chain + links(table, first, room) }
  claim if succeeds { old chain.size < chain.size <= max_buffers }

  entries = min(table.size / descriptor_size, max_entries)
  start = chain.size
  var index = first

  // A chain with more descriptors than its links can reach must have used one twice.
  proof ends_within_its_reach(table, first, room, entries)
  for step in 0..min(entries, max_buffers - start) {
    invariant ends_within(table, first, room) == ends_within(table, index, room - step)
    invariant ends_within(table, first, entries) == ends_within(table, index, entries - step)
    invariant old chain + links(table, first, room) == chain + links(table, index, room - step)

    if index >= entries { fail :bad_link }
    descriptor = Descriptor.load(table, Int(index) * descriptor_size)
    chain.push(descriptor)
    if not descriptor.has(layout.more) { return }
    index = descriptor.next
  }

  // The chain is rejected, and the copied links say why, so good chains pay nothing to find loops.
  if index >= entries { fail :bad_link }
  fail if leads_back(first, chain[start..]) { Fault.loops } else { Fault.too_many_buffers }
}

// Whether the last of these linked descriptors links to one of them.
fn leads_back(first: u32, links: [Descriptor]) -> Bool {
  last = links.last() else return false
  last.next == first or links[..links.size - 1].any(earlier => earlier.next == last.next)
}

// Returns the buffer or table that a descriptor names, if all of it is in guest memory.
inline fn piece_of(descriptor: Descriptor, memory_size: Size) -> Piece fails Fault {
  if descriptor.size > memory_size or descriptor.address > u64(memory_size - descriptor.size) {
    fail :outside_memory
  }

  Piece { address: Int(descriptor.address), size: descriptor.size }
}

// Checks each buffer of a copied chain, and adds it to one of the streams.
pub inline fn check_chain(
  chain: [Descriptor],
  memory_size: Size,
  ring: Layout,
  protected: StretchIndex,
  max_bytes: Size,
  edit readable: Stream,
  edit writable: Stream,
) fails Fault {
  require readable.memory_size == memory_size, writable.memory_size == memory_size
  require readable.size == 0, writable.size == 0
  claim succeeds == are_allowed(chain, memory_size, ring, protected.stretches, max_bytes)
  claim if succeeds {
    readable.pieces == old readable.pieces + pieces_of(chain, is_writable: false)
      and writable.pieces == old writable.pieces + pieces_of(chain, is_writable: true)
  }

  claim if succeeds {
    readable.size + writable.size == chain.sum(each => each.size)
  }

  claim readable.pieces.size + writable.pieces.size <= chain.size
  claim every piece in writable.pieces {
    (piece.end() <= ring.address or ring.end() <= piece.address)
      and misses_all(piece.address, piece.size, protected.stretches)
  }

  for at, descriptor in chain {
    invariant readable.pieces.size + writable.pieces.size <= at
    invariant readable.size + writable.size == chain[..at].sum(each => each.size) <= max_bytes
    invariant chain[..at].all(each => is_good(each, memory_size, ring, protected.stretches))
    invariant readable.pieces == old readable.pieces + pieces_of(chain[..at], is_writable: false)
    invariant writable.pieces == old writable.pieces + pieces_of(chain[..at], is_writable: true)

    if descriptor.flags & ~(layout.more | layout.writable) != 0 { fail :bad_flags }
    piece = piece_of(descriptor, memory_size)
    if readable.size + writable.size + piece.size > max_bytes { fail :too_many_bytes }
    if descriptor.has(layout.writable) {
      // Otherwise a device's own writes could forge completions, or post requests without end,
      // on this ring or on another.
      if max(piece.address, ring.address) < min(piece.end(), ring.end()) { fail :overwrites_ring }
      if protected.overlaps(piece.address, piece.end()) { fail :overwrites_ring }
      writable.push(piece)
    } else {
      readable.push(piece)
    }
  }
}

// The claims above are written in these terms, which take their offsets and flags from LAYOUT.md.

// The buffers of the chain that starts at `head`, in order. It's none if the links leave their
// table or don't end within `max_buffers`, or if an indirect table is misshapen or leaves memory.
pub spec fn buffers_of(
  memory: [u8],
  ring: Layout,
  head: Int,
  max_buffers: Int,
) -> List<Descriptor>? {
  if ring.address + 128 + 16 * ring.slots > memory.size { return none }
  ring_table = memory[ring.address + 128..ring.address + 128 + 16 * ring.slots]
  if not ends_within(ring_table, head, max_buffers) { return none }
  direct = links(ring_table, head, max_buffers)
  last = try direct.last()
  if last.flags != 4 { return direct }

  if last.size == 0 or last.size % 16 != 0 or last.address + last.size > memory.size { return none }
  table = memory[Int(last.address)..Int(last.address) + last.size]
  room = max_buffers - (direct.size - 1)
  if not ends_within(table, 0, room) { return none }
  direct[..direct.size - 1] + links(table, 0, room)
}

// Whether the links from `index` stay in the table, and end after at most `steps` descriptors.
spec fn ends_within(table: [u8], index: Int, steps: Int) -> Bool {
  if steps <= 0 or index < 0 or 16 * index + 16 > table.size { return false }
  table.load_le16(16 * index + 12) % 2 == 0
    or ends_within(table, table.load_le16(16 * index + 14), steps - 1)
}

// Links that enter a set of entries, each of which links to one of the set, aren't taken to end.
pub proof fn a_loop_never_ends(table: [u8], entries: [Int], index: Int, steps: Int) {
  require entries.has(index)
  require every entry in entries {
    0 <= entry < table.size / 16
      and table.load_le16(16 * entry + 12) % 2 == 1
      and entries.has(table.load_le16(16 * entry + 14))
  }

  claim not ends_within(table, index, steps)

  if steps > 0 {
    a_loop_never_ends(table, entries, table.load_le16(16 * index + 14), steps - 1)
  }
}

// The descriptors that those links pass through.
spec fn links(table: [u8], index: Int, steps: Int) -> List<Descriptor> {
  if steps <= 0 or index < 0 or 16 * index + 16 > table.size { return [] }
  entry = Descriptor {
    address: table.load_le64(16 * index),
    size: table.load_le32(16 * index + 8),
    flags: table.load_le16(16 * index + 12),
    next: table.load_le16(16 * index + 14),
  }

  if entry.flags % 2 == 0 { [entry] } else { [entry] + links(table, entry.next, steps - 1) }
}

pub spec fn are_allowed(
  buffers: [Descriptor],
  memory_size: Int,
  ring: Layout,
  protected: [Stretch],
  max_bytes: Int,
) -> Bool {
  buffers.all(each => is_good(each, memory_size, ring, protected))
    and buffers.sum(each => each.size) <= max_bytes
}

// The buffers of one direction, in order, without the empty ones. It also leaves out any with an
// address that no memory reaches, since those aren't allowed.
pub spec fn pieces_of(buffers: [Descriptor], is_writable: Bool) -> List<Piece> {
  last = buffers.last() else return []
  earlier = pieces_of(buffers[..buffers.size - 1], is_writable)
  if (last.flags >= 2) != is_writable or last.size == 0 or last.address > 1 << 56 { return earlier }
  earlier + [Piece { address: Int(last.address), size: last.size }]
}

// Whether a buffer has only the two lowest flags, lies in memory, and can't write to the ring or to
// a protected stretch.
spec fn is_good(buffer: Descriptor, memory_size: Int, ring: Layout, protected: [Stretch]) -> Bool {
  end = buffer.address + buffer.size
  misses_ring = buffer.size == 0
    or end <= ring.address
    or buffer.address >= ring.address + 128 + 40 * ring.slots
  may_write = misses_ring and misses_all(buffer.address, buffer.size, protected)
  buffer.flags < 4 and end <= memory_size and (buffer.flags < 2 or may_write)
}
