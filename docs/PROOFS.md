# What's proved, in full
These hold whatever is in guest memory. Each is about one call, unless it names several. They have two gaps in common:
- "Guest memory" is whatever slice you pass. Nothing shows that it's the right guest's.
- Protected stretches only bind new posts. A request that's in flight or waiting may write to one that was protected after it was accepted, and a request from a forged save may write to any. `can_write_protected` tells you whether one can.

**Safety**
- The ring and its cursors stay inside guest memory, and their arithmetic doesn't overflow, short of 2^63 posts. `next`, `read`, `skip`, `write` and `copy_from` always end.
- The private copy of a chain, good or bad, has at most `max_buffers` descriptors, and fewer than 2^17.
- `Ring.new` succeeds exactly when the ring's size is allowed, it lies in memory, and both of the host's counters in it are 0.
- `next` and `complete` write only the host's counters and the one completion that they add. No writer that `next` makes for a post has a buffer that overlaps its ring, or a stretch that the ring protects at the time.
- `protect` succeeds exactly when no stretch overlaps the ring. It then replaces the list, and changes nothing else. No other call changes the list. `place()` covers exactly the ring's bytes.
- Taking a new post, writing a reply with `write` and completing it changes no protected byte.

**Chains,** when no request is waiting
- `next` returns none exactly when there's no new post, and fails exactly when the guest's count doesn't fit the ring. Otherwise it takes the oldest post.
- It accepts that post exactly when the chain is good: its links stay in their table and end within `max_buffers`, any indirect table is whole descriptors in memory, and its buffers are in memory, have known flags, can't write to the ring or a protected stretch, and fit `max_bytes`. Links that loop never count as ending.
- An accepted request has the post's tag. Its reader and its writer start at the first of the chain's readable and writable buffers, and have all that aren't empty, in order.
- A rejected post is answered at once, with its tag, the code of the fault that `next` returns, which isn't 0, and a count of 0.

**Cursors**
- No call changes which buffers a cursor has, or a writer's tag. So changing a descriptor later has no effect.
- `remaining()` is the size of a cursor's buffers, less what it has passed.
- `read`, `byte`, `le16`, `le32` and `le64` return the stream's next bytes, and move past just those, as `skip` does. `next_chunk` returns all that's left of the current buffer, up to any limit that you give it.
- `write` stores your bytes in the stream's next bytes, and `copy_from` stores the reader's. They change no other byte, and count exactly as many as they were asked to write. Where writable buffers overlap, the later byte wins. The proof leaves out the value of a copied byte whose source the same call had already overwritten.
- All of those reads, skips and writes, apart from `next_chunk`, fail exactly when a cursor has too little left. They then move nothing and write nothing.
- `write_in_place` counts exactly the bytes that were written, and changes no others. That's proved for the sample `fill` in proved.stet, which may run out at any byte, and only fails before it has touched a chunk. Your own `fill` is taken at its word, so if it writes part of a chunk and then fails, the guest's count leaves those bytes out.

**Answers**
- `complete` adds one completion, with the request's tag, your status and its writer's count, at the offsets in [LAYOUT.md](LAYOUT.md).
- Taking a post, writing a reply and completing it straight away never panics. Nor does it with a waiting request that still has the buffers that it was accepted or restored with. With other calls in between, that's only tested.
- Taking a post on an idle ring and closing the ring with that request never panics.
- `abandon` returns how many requests are in flight, less those that you listed. It never panics if they're the ring's own, and no more than it has in flight.
- `take_notification` returns true exactly when the count of completions has reached the guest's current threshold, and was still short of it at the last notification. `next` and `complete` don't use a notification up. Asking for it is your job, even after `next` has failed.

**Putting back**
- `put_back` keeps the request, with its tag, buffers and cursors. One more is then waiting and one fewer is in flight, and nothing else in the ring changes. It can't write to memory.
- While any is waiting, `next` succeeds, and returns the one that was put back last, just as it was. It changes no byte of memory, and nothing else in the ring.
- `complete`, `protect` and `take_notification` leave the waiting requests alone, and taking a post adds none.
- Putting back one of the ring's own requests in flight and then calling `next` never panics, and leaves the ring, the request and memory as they were.

**Asking about old requests**
- `can_write_protected` says yes exactly when you listed fewer requests than are in flight, or one that's listed or waiting has a byte left to write in a protected stretch. It always ends, and never panics for the ring's own requests.
- After a no, `next`, `write`, `put_back` and `complete` each change no protected byte, and the answer is still no. `copy_from` and `write_in_place` are only proved to stay within the bytes that their writer has left.

**Saves**
- `save` returns the layout in [LAYOUT.md](LAYOUT.md), of the ring, its requests in flight in the order you listed them and its waiting ones, and nothing else.
- No bytes make `restore` panic, and reading them always ends. It can't write to memory.
- A restored ring lies in memory, is within your limits, has taken at most 2^62 posts, and has in flight just the requests that come with it. Each of those, and each that's waiting, is its own, is within your limits, stays in memory, and can't write to the ring.
- `restore` gives just what the bytes hold, so saving its result gives the same bytes again. A save with a wrong checksum, or with any one byte changed, fails with `damaged`. One that was changed and given a new checksum may restore.
- Saving a ring and restoring it with the same memory and limits succeeds, and keeps its place, its counts, any notification that's due, its stretches, and each request's tag, buffers and cursors. Those that were waiting still are, in the same order. That's for a ring that has taken at most 2^62 posts, and whose requests still have the buffers that `next` or `restore` gave them.

**Refused by the compiler:** a program that copies a request, drops one, completes one twice, or makes or retags a writer, and one that uses a closed or abandoned ring, uses a request that it gave up or put back, gives up one that it completed, or lists one twice in a save. test/misuse.sh tries each of those. The compiler does let you drop a ring, with the requests that wait on it, and keep a copy of a request's reader.

**Only tested**
- Whole runs of calls. That includes closing with several requests, abandoning after a panic, the examples in README.md and GUIDE.md, that two rings which protect each other go idle, and that a guest gets the same answers after a restore, or when a request waits through other calls.
- Which fault is named in a chain or a save, the faults' numbers, and the words for some errors.
- That a save which is cut short, padded or impossible is refused, and that restoring takes time and room in proportion to the save's size.
- The default `Limits`, the values that the proof of `copy_from` leaves out, and the stand-in guest.

Besides examples, the tests in tests/ compare the package with a plain host, while a guest scribbles on its ring and reboots, and saves are restored or forged. test/sizes.stet moves chunks of up to 8 MiB through the built code, and test/largest.stet runs the largest ring, chains and saves. test/new_project.sh tries the examples in a new project.

**Checked at run time,** with a panic: that the memory still holds the ring, and hasn't shrunk since a cursor's request was accepted, that each chunk `write_in_place` lends is in it, that `fill` counts no more than its chunk, that `close` and `save` are given every request in flight, and that a request is completed, put back, saved, asked about or given up on the `Ring` that it came from, and not on one that replaced it, on one that was restored from it, or on another guest's. A ring knows its own requests by a random 63-bit id.
