# guestring
This package is for writing the devices of a virtual machine that you don't trust, such as its disk or its console. It's the host's side of a request ring that lies in the guest's memory.

The guest asks for work by posting a chain of descriptors, each of which names a buffer in its memory. The package takes a private copy of the chain and checks it. A bad chain is rejected before your device sees it. A good one becomes a request, whose reader and writer cross the buffers without copying them. Requests may finish in any order, and the guest is only notified once the count of completions reaches a threshold that it chose.

## Serving a ring
Add the package with `stet add DIR vm/guestring`, where DIR is this folder. Then write `may use Random` below its entry in package.stet, since each `Ring` draws one random number to know its own requests by.

1. Attach to the guest's ring with `Ring.new`. Guest memory is one slice, whose indexes are the guest's addresses.
2. When the guest says that it has posted, call `ring.next` until it returns none.
3. Use each request's reader and writer, and then pass it to `ring.complete`.
4. Ask `ring.take_notification` whether to interrupt the guest.

This whole program is a device that echoes what it's sent:

```stet
import vm/guestring { Arrival, Limits, Request, Ring }
import vm/guestring/guest { Guest, readable, writable }
import vm/guestring/layout { Layout }

// Returns a status for the guest's driver. The guest chooses the sizes, so they may not fit.
fn echo(edit request: Request, edit memory: [u8]) -> u16 {
  size = request.reader.remaining()
  request.writer.copy_from(edit memory, edit request.reader, size) catch _ { return 1 }
  0
}

fn interrupt_if_due(edit ring: Ring, memory: [u8]) {
  if ring.take_notification(memory) { Console.print("interrupt") }
}

// A bad count of posts ends a poll, and the guest may still be owed an interrupt.
fn next_arrival(edit ring: Ring, edit memory: [u8]) -> Arrival? {
  ring.next(edit memory) catch bad_count {
    interrupt_if_due(edit ring, memory)
    fail bad_count
  }
}

// Run this when the guest says that it has posted. It fails if the guest has broken its ring.
fn poll(edit ring: Ring, edit memory: [u8]) {
  while next_arrival(edit ring, edit memory) is some(arrival) {
    match take arrival {
      :accepted(accepted) => {
        var request = accepted
        status = echo(edit request, edit memory)
        ring.complete(edit memory, request, status)
      }
      :rejected(fault) => Log.line("rejected: {fault}")
    }
  }

  interrupt_if_due(edit ring, memory)
}

fn main() {
  // Guest stands in for the virtual machine's driver.
  var memory = List.filled(4096, u8(0))
  var driver = Guest.new(edit memory, Layout { address: 0, slots: 8 })
  memory[1000..1005].copy_from("hello")
  driver.post(edit memory, 7, 0, [readable(1000, 5), writable(2000, 2), writable(3000, 64)])
  driver.notify_after(edit memory, 1)

  // This prints "interrupt", and then "5 bytes".
  var ring = Ring.new(memory, 0, 8)
  poll(edit ring, edit memory)
  Console.print("{driver.collect(memory)?.written else 0} bytes")
}
```

demo/main.stet is a small disk that keeps requests and finishes them out of order. Build it with `stet build demo/main.stet -o tmp/demo`.

## Duties that nothing checks
1. **Pass the right guest's memory to every call,** and don't let the guest run during one. Another guest's would be read or written with no error.
2. **Check your own copy of what you read.** A payload is still the guest's, and can change between two reads.
3. **Never use a lent chunk as scratch space,** and count what you write in it. `write_in_place` lends you the guest's memory, so the guest sees even the bytes that aren't counted.
4. **Stop using a copied reader when you part with its request.** It would read whatever the guest has put there since.
5. **Ask for a notification after every batch,** even if `next` failed, and deliver it.
6. **After you put a request back, stop polling until you have room.** Then poll without being asked.
7. **Have each of a guest's rings protect all the others.** Before you serve a new, moved or restored ring, give every ring its list, and get a no from each one's `can_write_protected`.
8. **At a reset, end the device's tasks, and close or abandon its rings.** Don't complete what's in flight. At other times, don't drop a ring that has requests waiting, or they're never answered.
9. **Restore a save with the guest's memory from the same moment,** and with your own limits. Serve that memory from only one ring, whether it's the saved one or a restored one.

## What's proved, and what's only tested
**These are proved** of each call, whatever is in guest memory:
- The ring and its readers and writers stay inside the memory that you pass.
- A post is accepted exactly when its chain is good. One that loops, leaves memory, passes your limits or could write to the ring or a protected stretch is rejected, and nothing outside the ring is written.
- A request reads and writes its own buffers in order, and changing a descriptor later has no effect.
- A completion has the request's tag and the count of bytes written. Your own `fill` for `write_in_place` is taken at its word.
- `take_notification` says yes exactly when the guest's threshold has been newly reached.
- A request that's put back comes back as it was, and a restored one is just what its save holds.
- No save can make `restore` panic, or give a request that leaves memory or can write its own ring.

**The compiler refuses** a device that copies a request, drops one or completes one twice, though a panic can still lose one. Giving a request to the wrong ring is **checked at run time,** and panics.

**These are only tested:** whole runs of calls, which are compared with a plain model, which fault is named, the time and room that restoring takes, and the examples.

## Where to read more
- [docs/CALLS.md](docs/CALLS.md) describes each call, and says how fast the package is.
- [docs/GUIDE.md](docs/GUIDE.md) has examples of putting a request back, serving several rings, resetting a device and moving a guest.
- [docs/LAYOUT.md](docs/LAYOUT.md) gives the bytes of a ring, for writing a guest's driver, and those of a save.
- [docs/PROOFS.md](docs/PROOFS.md) is the full account of what's proved and tested.
