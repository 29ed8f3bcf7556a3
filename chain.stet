// Turns a guest's chain of descriptors into two streams, in two steps. `copy_chain` follows the
// links and reads each descriptor once. `check_chain` then judges the copy, and isn't given the
// guest's memory, so nothing that it has approved can be changed.

must only panic explicitly

import ./layout { Descriptor, Layout, descriptor_size }
import ./stream { Piece, Stream }

// Why a chain was rejected. The guest finds the code in its completion.
pub table Fault    | code: u16 | message: Str {
  loops            | 1         | "the chain loops"
  bad_link         | 2         | "the chain names a descriptor that isn't in its table"
  too_many_buffers | 3         | "the chain has more buffers than Limits.max_buffers"
  too_many_bytes   | 4         | "the chain has more bytes than Limits.max_bytes"
  outside_memory   | 5         | "the chain reaches outside guest memory"
  overwrites_ring  | 6         | "a writable buffer overlaps the ring"
  bad_flags        | 7         | "a descriptor's flags aren't allowed"
  bad_table        | 8         | "an indirect table is empty, or ends partway through a descriptor"
}

Fault is Shown {
  fn text(self) -> Text { @message }
}

// Replaces `chain` with a copy of the descriptors that start at `head`. If they end in an indirect
// table, the table's descriptors take the place of the one that names it.
pub fn copy_chain(
  memory: [u8],
  ring: Layout,
  head: u32,
  max_buffers: Size,
  edit chain: List<Descriptor>,
) fails Fault {
  require ring.end() <= memory.size

  chain.clear()
  copy_links(memory[ring.descriptors_at()..ring.posts_at()], head, max_buffers, edit chain)

  // Only this one table is followed. Any other descriptor with the flag, whether it's in that table
  // or has a second flag too, stays in the copy for `check_chain` to reject.
  last = chain[chain.size - 1]
  if last.flags != layout.indirect { return }
  if last.size == 0 or last.size % descriptor_size != 0 { fail :bad_table }
  table = piece_of(last, memory.size)
  chain.truncate(chain.size - 1)
  copy_links(memory[table.address..table.end()], 0, max_buffers, edit chain)
}

// Appends the descriptors that are linked from `first` in one table.
inline fn copy_links(table: [u8], first: u32, max_buffers: Size, edit chain: List<Descriptor>)
    fails Fault {
  spec steps = min(table.size / 16, max_buffers - old chain.size)

  claim succeeds == ends_within(table, first, steps)
  claim if succeeds { old chain.size < chain.size <= max_buffers }

  entries = table.size / descriptor_size
  start = chain.size
  var index = first

  // A chain with more descriptors than its table has must have used one twice.
  for step in 0..min(entries, max_buffers - start) {
    invariant ends_within(table, first, steps) == ends_within(table, index, steps - step)

    if index >= entries { fail :bad_link }
    descriptor = Descriptor.load(table, Int(index) * descriptor_size)
    chain.push(descriptor)
    if not descriptor.has(layout.more) { return }
    index = descriptor.next
  }

  // The chain is rejected, and the copied links say why, so good chains pay nothing to find loops.
  if index >= entries { fail :bad_link }
  fail if leads_back(first, chain[start..]) { Fault.loops } else { Fault.too_many_buffers }
}

// Whether the links from `index` stay in the table, and end after at most `steps` descriptors. A
// loop never does.
spec fn ends_within(table: [u8], index: Int, steps: Int) -> Bool {
  if steps <= 0 or index < 0 or 16 * index + 16 > table.size { return false }
  table.load_le16(16 * index + 12) % 2 == 0
    or ends_within(table, table.load_le16(16 * index + 14), steps - 1)
}

// Whether the last of these linked descriptors links to one of them.
fn leads_back(first: u32, links: [Descriptor]) -> Bool {
  last = links.last() else return false
  last.next == first or links[..links.size - 1].any(earlier => earlier.next == last.next)
}

// Returns the stretch that a descriptor names, if all of it is in guest memory.
inline fn piece_of(descriptor: Descriptor, memory_size: Size) -> Piece fails Fault {
  if descriptor.size > memory_size or descriptor.address > u64(memory_size - descriptor.size) {
    fail :outside_memory
  }

  Piece { address: Int(descriptor.address), size: descriptor.size }
}

// Checks each buffer of a copied chain, and adds it to one of the streams.
pub fn check_chain(
  chain: [Descriptor],
  memory_size: Size,
  ring: Layout,
  max_bytes: Size,
  edit readable: Stream,
  edit writable: Stream,
) fails Fault {
  require readable.memory_size == memory_size, writable.memory_size == memory_size
  require readable.size == 0, writable.size == 0
  claim succeeds
    == (chain.all(each => is_good(each, memory_size, ring))
      and chain.sum(each => each.size) <= max_bytes)
  claim if succeeds {
    readable.size + writable.size == chain.sum(each => each.size)
  }

  for at, descriptor in chain {
    invariant readable.size + writable.size == chain[..at].sum(each => each.size) <= max_bytes
    invariant chain[..at].all(each => is_good(each, memory_size, ring))

    if descriptor.flags & ~(layout.more | layout.writable) != 0 { fail :bad_flags }
    piece = piece_of(descriptor, memory_size)
    if readable.size + writable.size + piece.size > max_bytes { fail :too_many_bytes }
    if descriptor.has(layout.writable) {
      // Otherwise a device's own writes could forge completions, or post requests without end.
      if max(piece.address, ring.address) < min(piece.end(), ring.end()) { fail :overwrites_ring }
      writable.push(piece)
    } else {
      readable.push(piece)
    }
  }
}

// Whether a buffer has only the two lowest flags, lies in memory, and can't write to the ring.
spec fn is_good(buffer: Descriptor, memory_size: Int, ring: Layout) -> Bool {
  end = buffer.address + buffer.size
  misses_ring = buffer.size == 0
    or end <= ring.address
    or buffer.address >= ring.address + 128 + 40 * ring.slots
  buffer.flags < 4 and end <= memory_size and (buffer.flags < 2 or misses_ring)
}
