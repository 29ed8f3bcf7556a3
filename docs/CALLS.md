# Calls
Guest memory is one slice, whose indexes are the guest's addresses, with no holes and no memory barriers. It may grow, but not shrink. The guest may change it between calls, but not during one, so this doesn't suit a guest that's running on another core.

| Call | What it does |
|-|-|
| `Ring.new(memory, address, slots, limits)` | Attaches to a ring, or fails with a `SetupError`: the first of `bad_slot_count`, `too_many_slots`, `outside_memory` and `not_cleared`. By default, `Limits` allows a ring 1024 slots, and a chain 1024 buffers and 16 MiB. |
| `ring.protect(stretches)` | Replaces the list of stretches that no writable buffer may overlap. It fails with `OverlapsRing`, and keeps the old list, if one overlaps this ring. |
| `ring.can_write_protected(requests)` | Says whether any of its requests, in flight or waiting, has a byte left to write that the ring now protects, and changes nothing. You list those in flight, in any order. It says yes if one is missing, and panics if one is another ring's. |
| `ring.place()` | Returns the `Stretch { address, size }` that the ring takes up. |
| `ring.next(edit memory)` | Takes the oldest post, and returns `:accepted(request)`, `:rejected(fault)` or none. A rejected post has already been answered. It fails with `BadPostCount` if the guest's count is impossible. While any request is waiting, it returns one of those instead. |
| `ring.complete(edit memory, request, status)` | Answers a request, with the count that its writer kept. |
| `ring.take_notification(memory)` | Says whether to interrupt the guest. A notification may be due after either of the two calls above, even if `next` failed. |
| `ring.put_back(request)` | Hands a request in flight back to the ring, where it waits for `next`. It panics if the request is another ring's. |
| `ring.close(requests)` | Uses up the ring, and gives up its requests. You list those in flight, in any order, and not those that are waiting. It panics if one is missing, or is another ring's. |
| `ring.abandon(requests)` | Does the same with whichever requests in flight you still have, and returns how many were missing. It panics if one is another ring's. |
| `ring.save(requests)` | Returns the ring and its requests as bytes, and changes nothing. It takes the same list as `close`, and panics as that does. |
| `Ring.restore(memory, save, limits)` | Returns a new ring and its requests in flight, in the order they were listed, or fails with a `RestoreError`. Those that were waiting still are. `limits` has the same defaults as in `Ring.new`. |
| `ring.in_flight()` | Counts the requests that you were given, and haven't completed or put back. That includes any that a panic has lost. |
| `ring.waiting()` | Counts the requests that were put back, and haven't come back yet. |
| `reader.next_chunk(memory, limit)` | Borrows the next contiguous bytes, without copying them. |
| `reader.read`, `byte`, `le16`, `le32`, `le64`, `skip` | Copy out or pass over the next bytes, wherever the buffers split them. |
| `writer.write_in_place(edit memory, count, fill)` | Lends you up to `count` bytes to fill, a chunk at a time, and returns how many you wrote. `fill(offset, edit chunk)` returns how many it wrote at the chunk's start, and a short count ends the call. If it fails, none of that chunk counts, so report a partial write by its count. |
| `writer.write`, `copy_from` | Write your bytes, or move some straight from a reader. |
| `remaining()`, `writer.written()`, `writer.tag`, `writer.ring_id` | Say where a cursor is, which post it's for, and the `id` of the ring that it came from. |

A cursor that's asked for more than it has left fails with `TooShort`, and changes nothing. Only descriptors are copied, and not payloads.

- A reader can be copied. The copy still works once its request is completed, put back or given up.
- A chain's readable and writable buffers may overlap. What `copy_from` gives between them may then depend on how they're split: "abcd" can arrive as "abab". Only that guest's own data is affected.
- `copy_from` takes one memory, so it can't move bytes between two guests.

## Speed
Once its lists have grown, a ring doesn't allocate. bench/main.stet times the host's whole share of a request, with the data in the cache. These are from one x86-64 core:

| Request | Time |
|-|-|
| A header and 2 buffers of 32 bytes | 42 ns |
| A header and 16 of 32 bytes, indirect | 200 ns |
| A header and 16 of 4096 bytes, indirect | 2.4 µs |
| A loop, rejected at the default limit | 3.1 µs |

Those rings protect nothing. One that does looks each writable buffer up in a sorted index of its stretches, which `protect` and `restore` build.

`can_write_protected` looks up each buffer that a writer has left in that same index.

Putting a request back and getting it again copies nothing of its chain, so it takes the same time however long that is. Allowing for it costs every request about 2 ns, which only shows in the table's first row. Apart from that, protecting, closing, saving and putting back cost nothing to a host that doesn't use them.

The largest requests that the default limits allow, 1024 of 1024 buffers each, make a save of 17 MB. Saving takes about 80 ms, and restoring 15 ms. Restoring reads the save in a few passes, and sorts its stretches.
