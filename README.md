# guestring
The host side of a request ring that's shared with a virtual machine you don't trust. The guest posts chains of descriptors, each naming a stretch of its memory. This package takes a private copy of a chain, checks it, and gives your device a reader and a writer that cross the pieces in place. Requests may finish in any order, and the guest is only notified once its threshold is reached.

Add it with `stet add DIR vm/guestring`, and write `may use Random` below its entry in package.stet. Each `Ring` draws one random number, to know its own requests by. This program is a device that echoes what it's sent:

```stet
import vm/guestring { Arrival, Limits, Request, Ring }
import vm/guestring/guest { Guest, readable, writable }
import vm/guestring/layout { Layout }

// Returns a status for the guest's driver. The guest chooses the sizes, so they may not fit.
fn echo(edit request: Request, edit memory: [u8]) -> u16 {
  size = request.reader.remaining()
  request.writer.copy_from(edit memory, edit request.reader, size) catch _ { return 1 }
  0
}

fn interrupt_if_due(edit ring: Ring, memory: [u8]) {
  if ring.take_notification(memory) { Console.print("interrupt") }
}

// A bad count of posts ends a poll, and the guest may still be owed an interrupt.
fn next_arrival(edit ring: Ring, edit memory: [u8]) -> Arrival? {
  ring.next(edit memory) catch bad_count {
    interrupt_if_due(edit ring, memory)
    fail bad_count
  }
}

// Run this when the guest says that it has posted. It fails if the guest has broken its ring.
fn poll(edit ring: Ring, edit memory: [u8]) {
  while next_arrival(edit ring, edit memory) is some(arrival) {
    match take arrival {
      :accepted(accepted) => {
        var request = accepted
        status = echo(edit request, edit memory)
        ring.complete(edit memory, request, status)
      }
      :rejected(fault) => Log.line("rejected: {fault}")
    }
  }

  interrupt_if_due(edit ring, memory)
}

fn main() {
  // Guest stands in for the virtual machine's driver.
  var memory = List.filled(4096, u8(0))
  var driver = Guest.new(edit memory, Layout { address: 0, slots: 8 })
  memory[1000..1005].copy_from("hello")
  driver.post(edit memory, 7, 0, [readable(1000, 5), writable(2000, 2), writable(3000, 64)])
  driver.notify_after(edit memory, 1)

  // This prints "interrupt", and then "5 bytes".
  var ring = Ring.new(memory, 0, 8)
  poll(edit ring, edit memory)
  Console.print("{driver.collect(memory)?.written else 0} bytes")
}
```

demo/main.stet is a small disk that keeps requests and finishes them out of order. Build it with `stet build demo/main.stet -o tmp/demo`.

## Calls
Guest memory is one slice, whose indexes are the guest's addresses, with no holes and no memory barriers. Pass the same guest's memory to every call. It may grow, but not shrink. The guest may change it between calls, but not during one, so this doesn't suit a guest that's running on another core.

| Call | What it does |
|-|-|
| `Ring.new(memory, address, slots, limits)` | Attaches to a ring, or fails with a `SetupError`: the first of `bad_slot_count`, `too_many_slots`, `outside_memory` and `not_cleared`. By default, `Limits` allows a ring 1024 slots, and a chain 1024 buffers and 16 MiB. |
| `ring.protect(stretches)` | Replaces the list of stretches that no writable buffer may overlap. It fails with `OverlapsRing`, and keeps the old list, if one overlaps this ring. |
| `ring.can_write_protected(requests)` | Says whether any of its requests, in flight or waiting, has a byte left to write that the ring now protects, and changes nothing. You list those in flight, in any order. It says yes if one is missing, and panics if one is another ring's. |
| `ring.place()` | Returns the `Stretch { address, size }` that the ring takes up. |
| `ring.next(edit memory)` | Takes the oldest post, and returns `:accepted(request)`, `:rejected(fault)` or none. A rejected post has already been answered. It fails with `BadPostCount` if the guest's count is impossible. While any request is waiting, it returns one of those instead. |
| `ring.complete(edit memory, request, status)` | Answers a request, with the count that its writer kept. |
| `ring.take_notification(memory)` | Says whether to interrupt the guest. Call it after each batch of the two above, even if `next` failed. |
| `ring.put_back(request)` | Hands a request in flight back to the ring, where it waits for `next`. It panics if the request is another ring's. |
| `ring.close(requests)` | Uses up the ring, and gives up its requests. You list those in flight, in any order, and not those that are waiting. It panics if one is missing, or is another ring's. |
| `ring.abandon(requests)` | Does the same with whichever requests in flight you still have, and returns how many were missing. It panics if one is another ring's. |
| `ring.save(requests)` | Returns the ring and its requests as bytes, and changes nothing. It takes the same list as `close`, and panics as that does. |
| `Ring.restore(memory, save, limits)` | Returns a new ring and its requests in flight, in the order they were listed, or fails with a `RestoreError`. Those that were waiting still are. `limits` has the same defaults as in `Ring.new`. |
| `ring.in_flight()` | Counts the requests that you were given, and haven't completed or put back. That includes any that a panic has lost. |
| `ring.waiting()` | Counts the requests that were put back, and haven't come back yet. |
| `reader.next_chunk(memory, limit)` | Borrows the next contiguous bytes, without copying them. |
| `reader.read`, `byte`, `le16`, `le32`, `le64`, `skip` | Copy out or pass over the next bytes, wherever the buffers split them. |
| `writer.write_in_place(edit memory, count, fill)` | Lends you up to `count` bytes to fill, a chunk at a time, and returns how many you wrote. `fill(offset, edit chunk)` returns how many it wrote at the chunk's start, and a short count ends the call. If it fails, none of that chunk counts, so report a partial write by its count. |
| `writer.write`, `copy_from` | Write your bytes, or move some straight from a reader. |
| `remaining()`, `writer.written()`, `writer.tag`, `writer.ring_id` | Say where a cursor is, which post it's for, and the `id` of the ring that it came from. |

A cursor that's asked for more than it has left fails with `TooShort`, and changes nothing. Only descriptors are copied, so a payload can change between two reads: check your own copy of a field.

## Four limits to know before you write a device
- **Passing the right guest's memory is your duty.** Nothing detects another guest's, so a call would read that guest's bytes or write into them, with no error. `copy_from` can't move bytes between two guests.
- **A copied reader may outlive its request.** It still works once the request is completed, put back or given up, and reads whatever the guest has put there since.
- **A lent chunk is the guest's memory, and never scratch space.** The guest sees every byte that a `fill` writes, even those that aren't counted.
- **A chain's readable and writable buffers may overlap.** What `copy_from` gives between them may then depend on how they're split: "abcd" can arrive as "abab". Only that guest's own data is affected.

## Putting a request back
A device that can't finish a request yet can put it back, as often as it likes. `next` returns the waiting requests before any post, even if the guest's count has gone bad. So **once you've put one back, stop polling until you have room,** or you'll get it again at once, forever. Then poll without being asked, since the guest can't tell that anything is waiting. This console uses the first example's `next_arrival` and `interrupt_if_due`:

```stet
// It stands in for a socket that can take `room` more bytes.
data Socket { sent: List<u8> = [], room: Size = 0 }

// Run this when the guest says that it has posted, and when the socket has room again.
fn poll_console(edit ring: Ring, edit memory: [u8], edit socket: Socket) {
  while socket.room > 0 and next_arrival(edit ring, edit memory) is some(arrival) {
    match take arrival {
      :accepted(accepted) => {
        var request = accepted
        while request.reader.next_chunk(memory, socket.room) is some(chunk) {
          socket.sent.extend(chunk)
          socket.room -= chunk.size
        }

        // If any is left, the socket is full, and that ends the loop.
        if request.reader.remaining() > 0 {
          ring.put_back(request)
        } else {
          ring.complete(edit memory, request)
        }
      }
      :rejected(fault) => Log.line("rejected: {fault}")
    }
  }

  interrupt_if_due(edit ring, memory)
}
```

- A request comes back as `:accepted`, with its tag, both cursors and its count of bytes written. It isn't checked again, so it keeps a buffer that has been protected since.
- The one that was put back last comes first. To keep several in order, such as receive buffers that were too few for a packet, put the newest back first.
- A waiting request isn't in flight, but it still has its slot. To tell whether a ring owes the guest any answer, look at both `in_flight()` and `waiting()`.

## A guest with several rings
A ring only knows its own place. So **have each ring protect all the others before you take a post.** Otherwise the guest can aim a reply on one ring at another's count of posts, and keep you busy for as long as it likes.

```stet
// The guest chose both addresses. This fails if the rings overlap, and then you mustn't serve them.
fn attach(memory: [u8], a_address: u64, b_address: u64) -> (Ring, Ring) {
  var a = Ring.new(memory, a_address, 8), b = Ring.new(memory, b_address, 8)
  a.protect([b.place()])
  b.protect([a.place()])
  (a, b)
}
```

List the rings of the guest's other devices too, and anything else that no device should write. A ring starts with an empty list, and always protects its own place.

- You can give a new list at any time. Requests that were already accepted keep their buffers.
- Empty buffers, readable buffers and indirect tables may lie in a protected stretch.
- Stretches may overlap each other, or reach past the end of memory. An empty one protects nothing.

So an old request may be aimed at a ring that comes later. **Before you serve a new, moved or restored ring, give each of the guest's rings its list, and ask each one `can_write_protected`.** Don't let a device write until you have the answers.

```stet
data AimedAtRing {}

// `a` is already being served, and `held` has its requests in flight.
fn attach_later(edit a: Ring, held: [Request], memory: [u8], b_address: u64) -> Ring {
  var b = Ring.new(memory, b_address, 8, a.limits)
  a.protect([b.place()])
  b.protect([a.place()])

  // allow(slow-guard): asking goes through `held` anyway.
  if a.can_write_protected(held) { fail AimedAtRing {} }
  b
}
```

A no holds until you give that ring a new list. **On a yes, don't serve the new ring.** You can refuse it, as the example does, so that the guest has to clear it and set it up again. Or you can get rid of the requests on the ring that said yes:
- Complete them without writing any more, with a status that says they failed, and ask again. `next` returns those that are waiting. Don't let them finish as usual, since their replies would land in the new ring.
- If one is missing, the answer stays yes. Make sure that its task has ended, and then reset that device.

## Resetting a device
When the guest resets a device, reboots or is gone, **close or abandon each of the device's rings, and don't complete what's in flight.** The guest's new driver would take those answers for its own.

```stet
// First stop the device's tasks, and put in `held` each request in flight that you can get back.
fn reset(edit ring: Ring?, edit held: List<Request>) {
  closing = ring.take() else return

  // allow(slow-guard): abandoning goes through `held` anyway.
  missing = closing.abandon(replace(edit held, []))
  if missing > 0 { Log.line("requests missing at a reset: {missing}") }
}
```

Closing and abandoning are the only ways to give up a request in flight. They need no guest memory, write nothing, answer nothing and notify nobody. Bytes that a device had already written stay. They give up the waiting requests too, **and so does dropping the ring,** which is allowed.

**A panic can lose a request.** If a device's task panics while it holds one, and you contain the panic, the request is gone and the guest is never answered. It still counts as in flight, so `close` and `save` would panic, and only `abandon` can do without it.

**A missing request that's still alive can go on writing its buffers,** even once its ring is abandoned and the guest has reused them. No ring will take it back. So make sure that the task which had it has ended.

Once the new driver has cleared its rings, attach to them as you did at first. `Ring.new` fails with `not_cleared` unless both of the host's counters in the ring are 0. **Only those two counters are checked,** so a guest may post and set its threshold before you attach, and any old posts that it still counts are served as new.

A new `Ring` protects nothing, so give it its list again. If a ring has moved, give the rings of the guest's other devices new lists too. The requests that they already have, in flight or waiting, keep their buffers, so ask those rings `can_write_protected`, as above, before you serve the ring in its new place.

## Snapshots, and moving a guest
A save has the ring's place, counts and protected stretches, and each request's tag, buffers and cursors, whether it's in flight or waiting. It has no payloads, and none of your device's own records, so keep those beside it, in the order in which you list the requests. A notification that's due is in it, but one that you've taken is yours to deliver.

A save may be restored many times, and nothing checks these two duties:
- **Pair a save with the guest's memory from the same moment.** Pause the guest and your devices while you take both.
- **Serve that memory from only one of the rings,** whether the saved one or a restored one. Otherwise the guest gets two answers to a request.

```stet
data Snapshot { memory: List<u8>, save: List<u8> }
data RequestsMissing { count: Int }

// First get back any requests that you've handed out. This fails if `held` lacks one that's in
// flight, as it will from a device's panic until the next reset.
fn snapshot(ring: Ring, held: [Request], memory: [u8]) -> Snapshot {
  missing = ring.in_flight() - held.size
  if missing > 0 { fail RequestsMissing { count: missing } }

  // allow(slow-guard): saving goes through `held` anyway.
  Snapshot { memory: copy memory, save: ring.save(held) }
}

// This may run in another process. Each time, the new guest gets its own copy of the memory.
// `limits` are the receiving host's own. Never take them from a snapshot, which could be forged.
fn resume(snapshot: Snapshot, limits: Limits) -> (List<u8>, Ring, List<Request>) {
  (ring, held) = Ring.restore(snapshot.memory, snapshot.save, limits)
  (snapshot.memory, ring, held)
}

// `send` has the other host call `resume`, and says whether it took the guest. If you can't tell,
// stay paused until you can. After a failed move, just let the guest and your devices run again.
fn move_guest(
  edit ring: Ring?,
  edit held: List<Request>,
  memory: [u8],
  send: fn(Snapshot) -> Bool,
) {
  if ring is some(open) and send(snapshot(open, held, memory)) { reset(edit ring, edit held) }
}
```

`reset` is the one above, which gives up the ring. On the new host, first ask the ring `can_write_protected`, and treat a yes as you would for a new ring. Then finish the restored requests and poll the ring, since a request, a post or a notification may be waiting. They belong to the new ring alone, and the old ring's to the old one.

**If the guest has several rings, have each restored ring protect the others again,** as `attach` does, before you take a post. The checksum only catches accidents, so a forged save may have left them off its list. Its requests keep their buffers, even in a protected stretch, and that includes the waiting ones that `next` will return. So give every ring its list before you ask any.

Restoring fails with the first of these that applies:

| `RestoreError` | Because |
|-|-|
| `unknown_version` | the save's checksum is right, and its version isn't 1 or 2 |
| `damaged` | it's cut short, followed by more bytes or changed, or no ring could have given it |
| `over_limits` | the ring or a request is over your `Limits`. What was already read or written counts, and empty buffers don't |
| `outside_memory` | the ring or a buffer, used or not, is outside the memory that you gave |

## The ring
A ring of N slots takes 128 + 40N bytes, where N is a power of two up to 65536. The guest clears it before use. Numbers are little-endian, and the counters wrap at 2^32. Post number n and completion number n are each in slot n % N.

| Offset | Written by | Holds |
|-|-|-|
| 0 | guest | u32: how many posts it has made |
| 4 | guest | u32: the threshold, which is the count of completions at which to notify it |
| 64 | host | u32: how many posts it has taken. Their descriptors may be reused |
| 68 | host | u32: how many completions it has written |
| 128 | guest | N descriptors: u64 address, u32 size, u16 flags, u16 next |
| 128 + 16N | guest | N posts: u32 tag, u32 index of the first descriptor |
| 128 + 24N | host | N completions: u32 tag, u16 fault, u16 status, u64 bytes written |

Flag 1 means that the chain goes on at `next`, and flag 2 that the buffer is writable. Flag 4, alone, means that the descriptor names an indirect table, and the chain goes on at that table's entry 0. A guest may have at most N posts whose completions it hasn't read. After it sets a threshold, it has to read the count of completions again before it sleeps, since one that has already been reached may get no new notification.

| Fault | The chain was rejected because |
|-|-|
| 1 `loops` | it uses a descriptor twice |
| 2 `bad_link` | its head or a link is outside its table |
| 3 `too_many_buffers`, 4 `too_many_bytes` | it's over a limit |
| 5 `outside_memory` | a buffer or an indirect table leaves guest memory |
| 6 `overwrites_ring` | a writable buffer overlaps this ring, or a stretch that it protects |
| 7 `bad_flags` | a flag is unknown, or flag 4 isn't alone, or is in an indirect table |
| 8 `bad_table` | an indirect table's size is 0, or isn't a multiple of 16 |

## A save
A save is a run of little-endian u64s, and then a little-endian u32, which is the CRC-32 of all the bytes before it, as gzip and zlib compute it. Any later version will also start with its number and end with that checksum. A save is version 2 if any request is waiting, and otherwise version 1. It has these numbers, with nothing between them:

| Numbers | Hold |
|-|-|
| 1 | the version |
| 2 | the ring's address, and its slots |
| 1 | how many completions it has written. This count doesn't wrap |
| 1 | what that count was at the last notification, or 0 if there hasn't been one |
| 1 | S, how many stretches it protects |
| 2S | each stretch's address and size, as `protect` was given them |
| 1 | R, how many requests are in flight |
| varies | the R requests, in the order in which they were listed. Version 1 ends here |
| 1 | W, how many requests are waiting |
| the rest | the W requests, in the order in which they were put back, so the last comes back first |

The ring has taken one more post than it has completed for each request, whether in flight or waiting. Each request is its tag, then its reader, and then its writer. Both of those cursors are saved like this:

| Numbers | Hold |
|-|-|
| 1 | how many bytes it has passed, which for a writer is the count of bytes written |
| 1 | B, how many buffers it has. That includes those it has passed, and leaves out empty ones |
| 2B | each buffer's address and size, in the chain's order |

No ring could give a save in which any of these is so, and it's damaged whatever its checksum:
- Its slots aren't a power of two up to 65536, or it has more requests than slots, counting those that are waiting.
- It's version 2, and W is 0.
- It has taken more than 2^62 posts, or its last notification came after more completions than it has written.
- A tag or a buffer's size is over 32 bits, or the address of the ring or a buffer is over 2^56.
- A stretch or a writable buffer overlaps the ring.
- A buffer is empty, or a cursor has passed more bytes than its buffers have.
- A request has more buffers than the longest chain, which is the ring's slots plus 65535.

## What's proved
These hold whatever is in guest memory. Each is about one call, unless it names several. They have two gaps in common:
- "Guest memory" is whatever slice you pass. Nothing shows that it's the right guest's.
- Protected stretches only bind new posts. A request that's in flight or waiting may write to one that was protected after it was accepted, and a request from a forged save may write to any. `can_write_protected` tells you whether one can.

**Safety**
- The ring and its cursors stay inside guest memory, and their arithmetic doesn't overflow, short of 2^63 posts. `next`, `read`, `skip`, `write` and `copy_from` always end.
- The private copy of a chain, good or bad, has at most `max_buffers` descriptors, and fewer than 2^17.
- `Ring.new` succeeds exactly when the ring's size is allowed, it lies in memory, and both of the host's counters in it are 0.
- `next` and `complete` write only the host's counters and the one completion that they add. No writer that `next` makes for a post has a buffer that overlaps its ring, or a stretch that the ring protects at the time.
- `protect` succeeds exactly when no stretch overlaps the ring. It then replaces the list, and changes nothing else. No other call changes the list. `place()` covers exactly the ring's bytes.
- Taking a new post, writing a reply with `write` and completing it changes no protected byte.

**Chains,** when no request is waiting
- `next` returns none exactly when there's no new post, and fails exactly when the guest's count doesn't fit the ring. Otherwise it takes the oldest post.
- It accepts that post exactly when the chain is good: its links stay in their table and end within `max_buffers`, any indirect table is whole descriptors in memory, and its buffers are in memory, have known flags, can't write to the ring or a protected stretch, and fit `max_bytes`. Links that loop never count as ending.
- An accepted request has the post's tag. Its reader and its writer start at the first of the chain's readable and writable buffers, and have all that aren't empty, in order.
- A rejected post is answered at once, with its tag, the code of the fault that `next` returns, which isn't 0, and a count of 0.

**Cursors**
- No call changes which buffers a cursor has, or a writer's tag. So changing a descriptor later has no effect.
- `remaining()` is the size of a cursor's buffers, less what it has passed.
- `read`, `byte`, `le16`, `le32` and `le64` return the stream's next bytes, and move past just those, as `skip` does. `next_chunk` returns all that's left of the current buffer, up to any limit that you give it.
- `write` stores your bytes in the stream's next bytes, and `copy_from` stores the reader's. They change no other byte, and count exactly as many as they were asked to write. Where writable buffers overlap, the later byte wins. The proof leaves out the value of a copied byte whose source the same call had already overwritten.
- All of those reads, skips and writes, apart from `next_chunk`, fail exactly when a cursor has too little left. They then move nothing and write nothing.
- `write_in_place` counts exactly the bytes that were written, and changes no others. That's proved for the sample `fill` in proved.stet, which may run out at any byte, and only fails before it has touched a chunk. Your own `fill` is taken at its word, so if it writes part of a chunk and then fails, the guest's count leaves those bytes out.

**Answers**
- `complete` adds one completion, with the request's tag, your status and its writer's count, at the offsets above.
- Taking a post, writing a reply and completing it straight away never panics. Nor does it with a waiting request that still has the buffers that it was accepted or restored with. With other calls in between, that's only tested.
- Taking a post on an idle ring and closing the ring with that request never panics.
- `abandon` returns how many requests are in flight, less those that you listed. It never panics if they're the ring's own, and no more than it has in flight.
- `take_notification` returns true exactly when the count of completions has reached the guest's current threshold, and was still short of it at the last notification. `next` and `complete` don't use a notification up. Asking for it is your job, even after `next` has failed.

**Putting back**
- `put_back` keeps the request, with its tag, buffers and cursors. One more is then waiting and one fewer is in flight, and nothing else in the ring changes. It can't write to memory.
- While any is waiting, `next` succeeds, and returns the one that was put back last, just as it was. It changes no byte of memory, and nothing else in the ring.
- `complete`, `protect` and `take_notification` leave the waiting requests alone, and taking a post adds none.
- Putting back one of the ring's own requests in flight and then calling `next` never panics, and leaves the ring, the request and memory as they were.

**Asking about old requests**
- `can_write_protected` says yes exactly when you listed fewer requests than are in flight, or one that's listed or waiting has a byte left to write in a protected stretch. It always ends, and never panics for the ring's own requests.
- After a no, `next`, `write`, `put_back` and `complete` each change no protected byte, and the answer is still no. `copy_from` and `write_in_place` are only proved to stay within the bytes that their writer has left.

**Saves**
- `save` returns the layout above, of the ring, its requests in flight in the order you listed them and its waiting ones, and nothing else.
- No bytes make `restore` panic, and reading them always ends. It can't write to memory.
- A restored ring lies in memory, is within your limits, has taken at most 2^62 posts, and has in flight just the requests that come with it. Each of those, and each that's waiting, is its own, is within your limits, stays in memory, and can't write to the ring.
- `restore` gives just what the bytes hold, so saving its result gives the same bytes again. A save with a wrong checksum, or with any one byte changed, fails with `damaged`. One that was changed and given a new checksum may restore.
- Saving a ring and restoring it with the same memory and limits succeeds, and keeps its place, its counts, any notification that's due, its stretches, and each request's tag, buffers and cursors. Those that were waiting still are, in the same order. That's for a ring that has taken at most 2^62 posts, and whose requests still have the buffers that `next` or `restore` gave them.

**Refused by the compiler:** a program that copies a request, drops one, completes one twice, or makes or retags a writer, and one that uses a closed or abandoned ring, uses a request that it gave up or put back, gives up one that it completed, or lists one twice in a save. test/misuse.sh tries each of those. The compiler does let you drop a ring, with the requests that wait on it, and keep a copy of a request's reader.

**Only tested**
- Whole runs of calls. That includes closing with several requests, abandoning after a panic, this page's examples, that two rings which protect each other go idle, and that a guest gets the same answers after a restore, or when a request waits through other calls.
- Which fault is named in a chain or a save, and the faults' numbers.
- That a save which is cut short, padded or impossible is refused, and that restoring takes time and room in proportion to the save's size.
- The default `Limits`, the values that the proof of `copy_from` leaves out, and the stand-in guest.

Besides examples, the tests in tests/ compare the package with a plain host, while a guest scribbles on its ring and reboots, and saves are restored or forged. test/sizes.stet moves chunks of up to 8 MiB through the built code, and test/largest.stet runs the largest ring, chains and saves.

**Checked at run time,** with a panic: that the memory still holds the ring, and hasn't shrunk since a cursor's request was accepted, that each chunk `write_in_place` lends is in it, that `fill` counts no more than its chunk, that `close` and `save` are given every request in flight, and that a request is completed, put back, saved, asked about or given up on the `Ring` that it came from, and not on one that replaced it, on one that was restored from it, or on another guest's. A ring knows its own requests by a random 63-bit id.

## Speed
Once its lists have grown, a ring doesn't allocate. bench/main.stet times the host's whole share of a request, with the data in the cache. These are from one x86-64 core:

| Request | Time |
|-|-|
| A header and 2 buffers of 32 bytes | 42 ns |
| A header and 16 of 32 bytes, indirect | 200 ns |
| A header and 16 of 4096 bytes, indirect | 2.4 µs |
| A loop, rejected at the default limit | 3.1 µs |

Those rings protect nothing. One that does looks each writable buffer up in a sorted index of its stretches, which `protect` and `restore` build.

`can_write_protected` looks up each buffer that a writer has left in that same index.

Putting a request back and getting it again copies nothing of its chain, so it takes the same time however long that is. Allowing for it costs every request about 2 ns, which only shows in the table's first row.

The largest requests that the default limits allow, 1024 of 1024 buffers each, make a save of 17 MB. Saving takes about 80 ms, and restoring 15 ms. Restoring reads the save in a few passes, and sorts its stretches.
