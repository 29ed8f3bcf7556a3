// The examples of README.md and docs/GUIDE.md, for tests to run. One of those keeps them the same.

import guestring { Arrival, Limits, Request, Ring }
import guestring/guest { Guest, readable, writable }
import guestring/layout { Layout }

// Returns a status for the guest's driver. The guest chooses the sizes, so they may not fit.
fn echo(edit request: Request, edit memory: [u8]) -> u16 {
  size = request.reader.remaining()
  request.writer.copy_from(edit memory, edit request.reader, size) catch _ { return 1 }
  0
}

fn interrupt_if_due(edit ring: Ring, memory: [u8]) {
  if ring.take_notification(memory) { Console.print("interrupt") }
}

// A bad count of posts ends a poll, and the guest may still be owed an interrupt.
fn next_arrival(edit ring: Ring, edit memory: [u8]) -> Arrival? {
  ring.next(edit memory) catch bad_count {
    interrupt_if_due(edit ring, memory)
    fail bad_count
  }
}

// Run this when the guest says that it has posted. It fails if the guest has broken its ring.
fn poll(edit ring: Ring, edit memory: [u8]) {
  while next_arrival(edit ring, edit memory) is some(arrival) {
    match take arrival {
      :accepted(accepted) => {
        var request = accepted
        status = echo(edit request, edit memory)
        ring.complete(edit memory, request, status)
      }
      :rejected(fault) => Log.line("rejected: {fault}")
    }
  }

  interrupt_if_due(edit ring, memory)
}

fn main() {
  // Guest stands in for the virtual machine's driver.
  var memory = List.filled(4096, u8(0))
  var driver = Guest.new(edit memory, Layout { address: 0, slots: 8 })
  memory[1000..1005].copy_from("hello")
  driver.post(edit memory, 7, 0, [readable(1000, 5), writable(2000, 2), writable(3000, 64)])
  driver.notify_after(edit memory, 1)

  // This prints "interrupt", and then "5 bytes".
  var ring = Ring.new(memory, 0, 8)
  poll(edit ring, edit memory)
  Console.print("{driver.collect(memory)?.written else 0} bytes")
}

// It stands in for a socket that can take `room` more bytes.
data Socket { sent: List<u8> = [], room: Size = 0 }

// Run this when the guest says that it has posted, and when the socket has room again.
fn poll_console(edit ring: Ring, edit memory: [u8], edit socket: Socket) {
  while socket.room > 0 and next_arrival(edit ring, edit memory) is some(arrival) {
    match take arrival {
      :accepted(accepted) => {
        var request = accepted
        while request.reader.next_chunk(memory, socket.room) is some(chunk) {
          socket.sent.extend(chunk)
          socket.room -= chunk.size
        }

        // If any is left, the socket is full, and that ends the loop.
        if request.reader.remaining() > 0 {
          ring.put_back(request)
        } else {
          ring.complete(edit memory, request)
        }
      }
      :rejected(fault) => Log.line("rejected: {fault}")
    }
  }

  interrupt_if_due(edit ring, memory)
}

// The guest chose both addresses. This fails if the rings overlap, and then you mustn't serve them.
fn attach(memory: [u8], a_address: u64, b_address: u64) -> (Ring, Ring) {
  var a = Ring.new(memory, a_address, 8), b = Ring.new(memory, b_address, 8)
  a.protect([b.place()])
  b.protect([a.place()])
  (a, b)
}

data AimedAtRing {}

// `a` is already being served, and `held` has its requests in flight.
fn attach_later(edit a: Ring, held: [Request], memory: [u8], b_address: u64) -> Ring {
  var b = Ring.new(memory, b_address, 8, a.limits)
  a.protect([b.place()])
  b.protect([a.place()])

  // allow(slow-guard): asking goes through `held` anyway.
  if a.can_write_protected(held) { fail AimedAtRing {} }
  b
}

// First stop the device's tasks, and put in `held` each request in flight that you can get back.
fn reset(edit ring: Ring?, edit held: List<Request>) {
  closing = ring.take() else return

  // allow(slow-guard): abandoning goes through `held` anyway.
  missing = closing.abandon(replace(edit held, []))
  if missing > 0 { Log.line("requests missing at a reset: {missing}") }
}

data Snapshot { memory: List<u8>, save: List<u8> }
data RequestsMissing { count: Int }

// First get back any requests that you've handed out. This fails if `held` lacks one that's in
// flight, as it will from a device's panic until the next reset.
fn snapshot(ring: Ring, held: [Request], memory: [u8]) -> Snapshot {
  missing = ring.in_flight() - held.size
  if missing > 0 { fail RequestsMissing { count: missing } }

  // allow(slow-guard): saving goes through `held` anyway.
  Snapshot { memory: copy memory, save: ring.save(held) }
}

// This may run in another process. Each time, the new guest gets its own copy of the memory.
// `limits` are the receiving host's own. Never take them from a snapshot, which could be forged.
fn resume(snapshot: Snapshot, limits: Limits) -> (List<u8>, Ring, List<Request>) {
  (ring, held) = Ring.restore(snapshot.memory, snapshot.save, limits)
  (snapshot.memory, ring, held)
}

// `send` has the other host call `resume`, and says whether it took the guest. If you can't tell,
// stay paused until you can. After a failed move, just let the guest and your devices run again.
fn move_guest(
  edit ring: Ring?,
  edit held: List<Request>,
  memory: [u8],
  send: fn(Snapshot) -> Bool,
) {
  if ring is some(open) and send(snapshot(open, held, memory)) { reset(edit ring, edit held) }
}
