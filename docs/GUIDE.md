# Guides
These go on from the example in [README.md](../README.md), and use its imports and functions. They show how to carry out the last four of its [duties](../README.md#duties-that-nothing-checks), and why.

## Putting a request back
A device that can't finish a request yet can put it back, as often as it likes. `next` returns the waiting requests before any post, even if the guest's count has gone bad. So once you've put one back, stop polling until you have room, or you'll get it again at once, forever. Then poll without being asked, since the guest can't tell that anything is waiting. This console uses README.md's `next_arrival` and `interrupt_if_due`:

```stet
// It stands in for a socket that can take `room` more bytes.
data Socket { sent: List<u8> = [], room: Size = 0 }

// Run this when the guest says that it has posted, and when the socket has room again.
fn poll_console(edit ring: Ring, edit memory: [u8], edit socket: Socket) {
  while socket.room > 0 and next_arrival(edit ring, edit memory) is some(arrival) {
    match take arrival {
      :accepted(accepted) => {
        var request = accepted
        while request.reader.next_chunk(memory, socket.room) is some(chunk) {
          socket.sent.extend(chunk)
          socket.room -= chunk.size
        }

        // If any is left, the socket is full, and that ends the loop.
        if request.reader.remaining() > 0 {
          ring.put_back(request)
        } else {
          ring.complete(edit memory, request)
        }
      }
      :rejected(fault) => Log.line("rejected: {fault}")
    }
  }

  interrupt_if_due(edit ring, memory)
}
```

- The console only asks for a post while its socket has room, so it only reports a bad count then.
- A request comes back as `:accepted`, with its tag, both cursors and its count of bytes written. It isn't checked again, so it keeps a buffer that has been protected since.
- The one that was put back last comes first. To keep several in order, such as receive buffers that were too few for a packet, put the newest back first.
- A waiting request isn't in flight, but it still has its slot. To tell whether a ring owes the guest any answer, look at both `in_flight()` and `waiting()`.

## A guest with several rings
A ring only knows its own place. So have each ring protect all the others before you take a post. Otherwise the guest can aim a reply on one ring at another's count of posts, and keep you busy for as long as it likes.

```stet
// The guest chose both addresses. This fails if the rings overlap, and then you mustn't serve them.
fn attach(memory: [u8], a_address: u64, b_address: u64) -> (Ring, Ring) {
  var a = Ring.new(memory, a_address, 8), b = Ring.new(memory, b_address, 8)
  a.protect([b.place()])
  b.protect([a.place()])
  (a, b)
}
```

List the rings of the guest's other devices too, and anything else that no device should write. A ring starts with an empty list, and always protects its own place.

- You can give a new list at any time. Requests that were already accepted keep their buffers.
- Empty buffers, readable buffers and indirect tables may lie in a protected stretch.
- Stretches may overlap each other, or reach past the end of memory. An empty one protects nothing.

So an old request may be aimed at a ring that comes later. Before you serve a new, moved or restored ring, give each of the guest's rings its list, and ask each one `can_write_protected`. Don't let a device write until you have the answers.

```stet
data AimedAtRing {}

// `a` is already being served, and `held` has its requests in flight.
fn attach_later(edit a: Ring, held: [Request], memory: [u8], b_address: u64) -> Ring {
  var b = Ring.new(memory, b_address, 8, a.limits)
  a.protect([b.place()])
  b.protect([a.place()])

  // allow(slow-guard): asking goes through `held` anyway.
  if a.can_write_protected(held) { fail AimedAtRing {} }
  b
}
```

A no holds until you give that ring a new list. On a yes, don't serve the new ring. You can refuse it, as the example does, so that the guest has to clear it and set it up again. Or you can get rid of the requests on the ring that said yes:
- Complete them without writing any more, with a status that says they failed, and ask again. `next` returns those that are waiting. Don't let them finish as usual, since their replies would land in the new ring.
- If one is missing, the answer stays yes. Make sure that its task has ended, and then reset that device.

## Resetting a device
When the guest resets a device, reboots or is gone, close or abandon each of the device's rings, and don't complete what's in flight. The guest's new driver would take those answers for its own.

```stet
// First stop the device's tasks, and put in `held` each request in flight that you can get back.
fn reset(edit ring: Ring?, edit held: List<Request>) {
  closing = ring.take() else return

  // allow(slow-guard): abandoning goes through `held` anyway.
  missing = closing.abandon(replace(edit held, []))
  if missing > 0 { Log.line("requests missing at a reset: {missing}") }
}
```

Closing and abandoning are the only ways to give up a request in flight. They need no guest memory, write nothing, answer nothing and notify nobody. Bytes that a device had already written stay. They give up the waiting requests too, and so does dropping the ring, which is allowed.

A panic can lose a request. If a device's task panics while it holds one, and you contain the panic, the request is gone and the guest is never answered. It still counts as in flight, so `close` and `save` would panic, and only `abandon` can do without it.

A missing request that's still alive can go on writing its buffers, even once its ring is abandoned and the guest has reused them. No ring will take it back, so it can't be completed or given up. So make sure that the task which had it has ended.

Once the new driver has cleared its rings, attach to them as you did at first. `Ring.new` fails with `not_cleared` unless both of the host's counters in the ring are 0. Only those two counters are checked, so a guest may post and set its threshold before you attach, and any old posts that it still counts are served as new.

A new `Ring` protects nothing, so give it its list again. If a ring has moved, give the rings of the guest's other devices new lists too. The requests that they already have, in flight or waiting, keep their buffers, so ask those rings `can_write_protected`, as above, before you serve the ring in its new place.

## Snapshots, and moving a guest
A save has the ring's place, counts and protected stretches, and each request's tag, buffers and cursors, whether it's in flight or waiting. It has no payloads, and none of your device's own records, so keep those beside it, in the order in which you list the requests. A notification that's due is in it, but one that you've taken is yours to deliver.

A save may be restored many times, and nothing checks these two duties:
- Pair a save with the guest's memory from the same moment. Pause the guest and your devices while you take both.
- Serve that memory from only one of the rings, whether the saved one or a restored one. Otherwise the guest gets two answers to a request.

```stet
data Snapshot { memory: List<u8>, save: List<u8> }
data RequestsMissing { count: Int }

// First get back any requests that you've handed out. This fails if `held` lacks one that's in
// flight, as it will from a device's panic until the next reset.
fn snapshot(ring: Ring, held: [Request], memory: [u8]) -> Snapshot {
  missing = ring.in_flight() - held.size
  if missing > 0 { fail RequestsMissing { count: missing } }

  // allow(slow-guard): saving goes through `held` anyway.
  Snapshot { memory: copy memory, save: ring.save(held) }
}

// This may run in another process. Each time, the new guest gets its own copy of the memory.
// `limits` are the receiving host's own. Never take them from a snapshot, which could be forged.
fn resume(snapshot: Snapshot, limits: Limits) -> (List<u8>, Ring, List<Request>) {
  (ring, held) = Ring.restore(snapshot.memory, snapshot.save, limits)
  (snapshot.memory, ring, held)
}

// `send` has the other host call `resume`, and says whether it took the guest. If you can't tell,
// stay paused until you can. After a failed move, just let the guest and your devices run again.
fn move_guest(
  edit ring: Ring?,
  edit held: List<Request>,
  memory: [u8],
  send: fn(Snapshot) -> Bool,
) {
  if ring is some(open) and send(snapshot(open, held, memory)) { reset(edit ring, edit held) }
}
```

`reset` is the one above, which gives up the ring. On the new host, first ask the ring `can_write_protected`, and treat a yes as you would for a new ring. Then finish the restored requests and poll the ring, since a request, a post or a notification may be waiting. They belong to the new ring alone, and the old ring's to the old one.

If the guest has several rings, have each restored ring protect the others again, as `attach` does, before you take a post. The checksum only catches accidents, so a forged save may have left them off its list. Its requests keep their buffers, even in a protected stretch, and that includes the waiting ones that `next` will return. So give every ring its list before you ask any.

Restoring fails with the first of these that applies:

| `RestoreError` | Because |
|-|-|
| `unknown_version` | the save's checksum is right, and its version isn't 1 or 2 |
| `damaged` | it's cut short, followed by more bytes or changed, or no ring could have given it |
| `over_limits` | the ring or a request is over your `Limits`. What was already read or written counts, and empty buffers don't |
| `outside_memory` | the ring or a buffer, used or not, is outside the memory that you gave |
