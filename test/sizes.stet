// Moves chunks of many sizes through each cursor, since copying code tends to take a path of its
// own for each range of sizes. It tries every size up to 8192, and those around each larger power
// of two.

import guestring { Limits, Request, Ring }
import random
import guestring/guest { Guest, readable, writable }
import guestring/layout { Completion, Layout }

const shape = Layout { address: 0, slots: 4 }

type Transfer = write | write_in_place | copy_from | read | next_chunk

// Moves all of a request's readable bytes, which are `payload`, to its writable ones.
fn echo(edit request: Request, edit memory: [u8], payload: [u8], transfer: Transfer) {
  match transfer {
    :write => request.writer.write(edit memory, payload)
    :write_in_place => _ = request.writer.write_in_place(
      edit memory,
      payload.size,
      (at, edit chunk) => {
        chunk.copy_from(payload[at..at + chunk.size])
        chunk.size
      },
    )
    :copy_from => request.writer.copy_from(edit memory, edit request.reader, payload.size)
    :read => {
      var bytes = List.filled(payload.size, u8(0))
      request.reader.read(memory, edit bytes)
      request.writer.write(edit memory, bytes)
    }
    :next_chunk => while request.reader.next_chunk(memory) is some(chunk) {
      bytes = copy chunk
      request.writer.write(edit memory, bytes)
    }
  }
}

// Each stream has two buffers of `size` bytes. The second lies before the first, with a gap.
fn try_size(noise: [u8], size: Size, transfer: Transfer) {
  starts = List.filled_by(5, i => shape.end() + 1 + i * (size + 3))
  var memory = copy noise[..starts[4]], driver = Guest.new(edit memory, shape)
  var ring = Ring.new(memory, 0, 4, Limits { max_bytes: 4 * size })
  reads = [starts[1], starts[0]].map(start => readable(u64(start), u32(size)))
  writes = [starts[3], starts[2]].map(start => writable(u64(start), u32(size)))
  driver.post(edit memory, 1, 0, reads + writes)

  first = noise[starts[1]..starts[1] + size]
  second = noise[starts[0]..starts[0] + size]
  var expected = copy memory
  expected[starts[3]..starts[3] + size].copy_from(first)
  expected[starts[2]..starts[2] + size].copy_from(second)

  var request = match ring.next(edit memory) else panic("nothing was posted") {
    :accepted(accepted) => accepted
    :rejected(fault) => panic("{fault}")
  }

  echo(edit request, edit memory, first + second, transfer) catch e { panic("{e}") }
  ring.complete(edit memory, request)
  is_counted = driver.collect(memory) == Completion { tag: 1, written: u64(2 * size) }
  if not is_counted or memory[shape.end()..] != expected[shape.end()..] {
    panic("{transfer.name} is wrong for chunks of {size} bytes")
  }
}

fn main() {
  var rng = random.new(1), sizes = List.filled_by(8193, size => size)
  for power in 13..=23 {
    sizes.extend([(1 << power) - 1, 1 << power, (1 << power) + 1])
  }

  noise = rng.bytes(33 << 20)
  for size in sizes {
    for transfer in Transfer.all { try_size(noise, size, transfer) }
  }
}
