// A read-only disk with sectors of 8 bytes. A request names a sector in its readable buffers, and
// gets the sector back in its writable ones.

import guestring { Request, Ring }
import guestring/guest { Guest, indirect, readable, writable }
import guestring/layout { Layout }

const disk = "sector 0sector 1sector 2"
const sector_size = 8

const ok: u16 = 0
const bad_request: u16 = 1

data NoSuchSector {}

fn read_sector(edit request: Request, edit memory: [u8]) {
  start = Int(request.reader.le32(memory)) * sector_size
  sector = disk.bytes.slice(start, start + sector_size) else fail NoSuchSector {}
  request.writer.write(edit memory, sector)
}

// This follows every answer, whether it's a completion or a rejection.
fn interrupt_if_due(edit ring: Ring, memory: [u8]) {
  if ring.take_notification(memory) { Console.print("host: interrupting the guest") }
}

// The host runs this when the guest says that it has posted. It fails if the ring is broken.
fn take_posts(edit ring: Ring, edit memory: [u8], edit queue: List<Request>) {
  // The guest may have lowered its threshold, and there may be nothing more to answer.
  interrupt_if_due(edit ring, memory)
  while ring.next(edit memory) is some(arrival) {
    match take arrival {
      :accepted(request) => queue.push(request)
      :rejected(fault) => {
        Console.print("host: rejected a post, since {fault}")
        interrupt_if_due(edit ring, memory)
      }
    }
  }
}

// Serves the newest request first, to show that the order is the device's choice.
fn serve(edit ring: Ring, edit memory: [u8], take queue: List<Request>) {
  while queue.pop() is some(popped) {
    var request = popped, status = ok
    read_sector(edit request, edit memory) catch _ { status = bad_request }
    Console.print("host: finished request {request.writer.tag}")
    ring.complete(edit memory, request, status)
    interrupt_if_due(edit ring, memory)
  }

  queue.drop_empty()
}

fn post_requests(edit driver: Guest, edit memory: [u8]) {
  for i, sector in [2, 0, 99] { memory.store_le32(1000 + 4 * i, u32(sector)) }
  driver.post(edit memory, 1, 0, [readable(1000, 4), writable(2000, 8)])

  // This one's answer is split in two, by an indirect table.
  table = indirect(edit memory, 1500, [readable(1004, 4), writable(2100, 3), writable(2200, 5)])
  driver.post(edit memory, 2, 2, [table])

  // The ring rejects the first of these, and the device refuses the second.
  driver.post(edit memory, 3, 3, [readable(1000, 4), writable(4090, 8)])
  driver.post(edit memory, 4, 5, [readable(1008, 4), writable(2300, 8)])
  driver.notify_after(edit memory, 4)
}

fn main() {
  var memory = List.filled(4096, u8(0))
  var driver = Guest.new(edit memory, Layout { address: 0, slots: 8 })
  var ring = Ring.new(memory, 0, 8)
  post_requests(edit driver, edit memory)

  var queue = List<Request>()
  take_posts(edit ring, edit memory, edit queue) catch e { Console.print("host: {e}") }
  serve(edit ring, edit memory, queue)

  while driver.collect(memory) is some(done) {
    Console.print(
      "guest: request {done.tag}: fault {done.fault}, status {done.status}, {done.written} bytes"
    )
  }

  answers = [memory[2000..2008], memory[2100..2103], memory[2200..2205]]
  Console.print("guest: my buffers hold {answers.map(bytes => bytes.utf8_lossy())}")
}
