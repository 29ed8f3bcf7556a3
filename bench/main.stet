// Times the host's whole share of a request: taking and checking it, reading a header, filling its
// writable buffers, completing it and deciding whether to notify.

import guestring { Request, Ring }
import guestring/guest { Guest, indirect, readable, writable }
import guestring/layout { Descriptor, Layout }

const shape = Layout { address: 0, slots: 1024 }
const batch = 256
const table_at = 1 << 16
const buffers_at: u64 = 1 << 17

fn serve(edit request: Request, edit memory: [u8], payload: [u8]) -> u16 {
  kind = request.reader.le32(memory)
  sector = request.reader.le64(memory)
  request.writer.write(edit memory, payload[..request.writer.remaining()])
  u16.wrap(sector ^ kind)
}

// Every slot posts the chain that starts at descriptor 0, so the guest only has to raise its count.
fn time(name: Str, batches: Int, build: fn(edit [u8]) -> List<Descriptor>) {
  var memory = List.filled(1 << 20, u8(0)), driver = Guest.new(edit memory, shape)
  chain = build(edit memory)
  for tag in 0..shape.slots { driver.post(edit memory, u32(tag), 0, chain) }
  var ring = Ring.new(memory, 0, u32(shape.slots)), best = 1h
  payload = List.filled(1 << 16, u8(7))
  for _ in 0..20 {
    start = Clock.monotonic()
    for _ in 0..batches { run_batch(edit ring, edit memory, payload) }
    best = min(best, Clock.monotonic() - start)
  }

  nanoseconds = 1000.0 * F64(best.micros()) / F64(batches * batch)
  Console.print("{name.pad_end(44)}{nanoseconds.to_fixed(1).pad_start(8)} ns")
}

fn run_batch(edit ring: Ring, edit memory: [u8], payload: [u8]) {
  memory.store_le32(shape.posted_at(), u32.wrap(ring.taken + batch))
  while ring.next(edit memory) is some(arrival) {
    match take arrival {
      :accepted(accepted) => {
        var request = accepted
        status = serve(edit request, edit memory, payload) catch e { panic("{e}") }
        ring.complete(edit memory, request, status)
      }
      :rejected(_) => {}
    }
  }

  _ = ring.take_notification(memory)
}

// A header of 16 bytes, and then `count` writable buffers.
fn buffers(count: Size, size: u32) -> List<Descriptor> {
  [readable(buffers_at, 16)]
    + List.filled_by(count, i => writable(buffers_at + u64((i + 1) * 2 * size), size))
}

fn main() {
  time("a header and 2 buffers of 32 bytes", 1000, (edit _memory) => buffers(2, 32))
  time("a header and 16 of 32 bytes, indirect", 200, (edit memory) => {
    [indirect(edit memory, table_at, buffers(16, 32))]
  })

  time("a header and 16 of 4096 bytes, indirect", 20, (edit memory) => {
    [indirect(edit memory, table_at, buffers(16, 4096))]
  })

  time("a loop, which is rejected", 10, (edit _memory) => {
    [Descriptor { address: buffers_at, size: 1, flags: layout.more, next: 0 }]
  })
}
