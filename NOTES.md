# Notes

## Open questions about the spec
None.

## Rules that must always hold
1. Nothing that a guest puts in its memory, and no save, however it was made, can crash the host, hang it, make it reach outside that memory, or give it a request that can write its own ring. Where a guest has several rings, that relies on the host having each ring, new or restored, protect the others.
2. A chain that loops, leaves guest memory or is too long is rejected, and none of its buffers is written. A good chain is accepted.
3. Once a request is accepted, changing its descriptors has no effect on it.
4. A device reads the readable buffers and writes the writable ones, in the chain's order, and touches nothing else.
5. Each accepted request completes once, on the `Ring` that accepted it, in whatever order the device likes, with the exact count of bytes written. The exceptions are a request that's lost to a panic, and one that's given up when its ring is closed or abandoned. A ring may also be dropped, which gives up its waiting requests. No request is two of completed, given up and lost. A restored ring is a new `Ring` with requests of its own, and this holds for it and for the saved one, each by itself.
6. The guest isn't notified before its threshold is reached, and is notified once it is, even if its count of posts is bad.
7. No request that's taken while a stretch is protected can write a byte of that stretch. A request is taken once, when it's accepted, and not again when it comes back.
8. Once a ring says that none of its requests can write a protected byte, none does, until it's given a new list. Asking changes nothing.
9. A guest can't tell a request that was put back from one that the device held all along. So a waiting request keeps its slot, and neither putting it back nor getting it again writes, answers or notifies.
10. A guest can't tell that its ring was saved and restored. With the same memory, limits and calls, every later answer and byte is the same, so requests that were waiting still wait, in the same order. Saving changes nothing, and restoring writes nothing.
11. Restoring takes time and room in proportion to the save's real size, whatever the save claims to hold.
12. Saves outlive the program that made them, so a version's layout never changes.
13. A host never attaches to a ring whose counters say that posts were taken or completed, since it would serve them again. Restoring makes no such check.

## Other rules
These are the ones that SPEC.md, README.md and the pages that it links to don't give.

- SPEC.md's "length limit" is both `max_buffers` and `max_bytes`. Its "rejected before any byte is written" is about the chain's buffers, and not the completion that answers it.
- A chain's readable and writable buffers may come in any order.
- An empty buffer counts toward `max_buffers`, and its address can't be past the end of memory. An indirect table counts toward neither limit.
- If a chain has several faults, one in its links or its indirect table is named before one in a buffer, and an earlier buffer's before a later one's. Within a buffer, the order is its flags, leaving memory, passing `max_bytes`, and overlapping the ring or a protected stretch. A loop that doesn't close within `max_buffers` is named `too_many_buffers`.
- A protected stretch that reaches past the end of memory covers what's added there later. One that reaches past 2^64 doesn't wrap around.
- The host never looks at a tag, so two posts may share one.
- A threshold counts completions, including those of rejections. It stands for the count nearest to the host's, so it can be up to 2^31 ahead. One that's set after it was passed still gets a notification, unless one has been given since. A cleared ring's threshold of 0 asks for none until the count wraps.
- `BadPostCount` doesn't disable the ring. Requests in flight can still complete or be put back, and `next` takes posts again if the guest mends its count.
- Closing or abandoning a ring leaves posts that weren't taken unanswered, and drops a notification that was due but not taken.
- A save has no empty buffers, so one that lay past the end of a smaller memory doesn't stop a restore.
- A request is saved or put back with the reader that it has at the time. If a device has put another request's there, restoring judges that reader and the writer as one chain.
- A restored ring has at least 2^62 posts to go before a count overflows. One that was forged to start just below 2^62 posts still works past that line, but its saves no longer restore.
