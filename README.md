# guestring
The host side of a request ring that's shared with a virtual machine you don't trust. The guest posts chains of descriptors, each naming a stretch of its memory. This package takes a private copy of a chain, checks it, and gives your device a reader and a writer that cross the pieces in place. Requests may finish in any order, and the guest is only notified once its threshold is reached.

Add it with `stet add DIR vm/guestring`, and write `may use Random` below its entry in package.stet. Each `Ring` draws one random number, to know its own requests by. This program is a device that echoes what it's sent:

```stet
import vm/guestring { Arrival, Limits, Request, Ring }
import vm/guestring/guest { Guest, readable, writable }
import vm/guestring/layout { Layout }

// Returns a status for the guest's driver. The guest chooses the sizes, so they may not fit.
fn echo(edit request: Request, edit memory: [u8]) -> u16 {
  size = request.reader.remaining()
  request.writer.copy_from(edit memory, edit request.reader, size) catch _ { return 1 }
  0
}

fn interrupt_if_due(edit ring: Ring, memory: [u8]) {
  if ring.take_notification(memory) { Console.print("interrupt") }
}

// A bad count of posts ends a poll, and the guest may still be owed an interrupt.
fn next_arrival(edit ring: Ring, edit memory: [u8]) -> Arrival? {
  ring.next(edit memory) catch bad_count {
    interrupt_if_due(edit ring, memory)
    fail bad_count
  }
}

// Run this when the guest says that it has posted. It fails if the guest has broken its ring.
fn poll(edit ring: Ring, edit memory: [u8]) {
  while next_arrival(edit ring, edit memory) is some(arrival) {
    match take arrival {
      :accepted(accepted) => {
        var request = accepted
        status = echo(edit request, edit memory)
        ring.complete(edit memory, request, status)
      }
      :rejected(fault) => Log.line("rejected: {fault}")
    }
  }

  interrupt_if_due(edit ring, memory)
}

fn main() {
  // Guest stands in for the virtual machine's driver.
  var memory = List.filled(4096, u8(0))
  var driver = Guest.new(edit memory, Layout { address: 0, slots: 8 })
  memory[1000..1005].copy_from("hello")
  driver.post(edit memory, 7, 0, [readable(1000, 5), writable(2000, 2), writable(3000, 64)])
  driver.notify_after(edit memory, 1)

  // This prints "interrupt", and then "5 bytes".
  var ring = Ring.new(memory, 0, 8)
  poll(edit ring, edit memory)
  Console.print("{driver.collect(memory)?.written else 0} bytes")
}
```

demo/main.stet is a small disk that keeps requests and finishes them out of order. Build it with `stet build demo/main.stet -o tmp/demo`.

## Four limits to know before you write a device
- **Passing the right guest's memory is your duty.** Nothing detects another guest's, so a call would read that guest's bytes or write into them, with no error. `copy_from` can't move bytes between two guests.
- **A copied reader may outlive its request.** It still works once the request is completed, put back or given up, and reads whatever the guest has put there since.
- **A lent chunk is the guest's memory, and never scratch space.** The guest sees every byte that a `fill` writes, even those that aren't counted.
- **A chain's readable and writable buffers may overlap.** What `copy_from` gives between them may then depend on how they're split: "abcd" can arrive as "abab". Only that guest's own data is affected.

## Where to read more
- [docs/CALLS.md](docs/CALLS.md) describes each call, and says how fast the package is.
- [docs/GUIDE.md](docs/GUIDE.md) has examples of putting a request back, serving several rings, resetting a device and moving a guest.
- [docs/LAYOUT.md](docs/LAYOUT.md) gives the bytes of a ring, for writing a guest's driver, and those of a save.
- [docs/PROOFS.md](docs/PROOFS.md) is the full account of what's proved and tested.
