# Notes

## Open questions about the spec
- **What is "the length limit"?** It could count bytes or descriptors. Both are limited, and the host chooses both numbers.
- **Does a rejected chain get an answer?** "Rejected before any byte is written" is taken to be about the chain's buffers. After the rejection, the ring gets a completion that says why, with a count of 0, since otherwise the guest would wait forever.
- **May the guest run during a call?** Guest memory is one slice of bytes that starts at address 0, and Stet lends a slice to one caller at a time. So the guest may change anything between two calls, but not during one, and there are no memory barriers. Memory with holes in it isn't supported.
- **May the package ask for a grant?** A request can only be told from one that was held across a reset if each `Ring` has an id of its own, and a library has no global counter. So `Ring.new` draws one, and importers have to write `may use Random`. The alternative is for every caller to pass an id, and be trusted never to repeat one.
- **Should a ring be tied to its guest's memory?** Each call takes a plain slice, so a host with several guests can pass the wrong one, and then writes one guest's answer into another's memory with no error. `copy_from` can't move bytes between two guests either. The alternative is a memory type with an id, which every call would take and check.
- **May a reader outlive its request?** A `Reader` can be copied, so that a device can look ahead. A copy still works after `complete`, and reads whatever the guest has put there since. The alternative is a reader that can't be copied or taken out of its request.
- **Should a chain whose readable and writable buffers overlap be rejected?** It's accepted, so that a guest can work in place. If the writable bytes start partway through the readable ones, what `copy_from` gives depends on how they're split: "abcd" may arrive as "abab". Only that guest's own data is affected.

## Rules that must always hold
1. Nothing that a guest puts in its memory can crash the host, hang it, or make it reach outside that memory. Where a guest has several rings, that relies on the host having each ring protect the others.
2. A chain that loops, leaves guest memory or is too long is rejected, and none of its buffers is written. A good chain is accepted.
3. Once a request is accepted, changing its descriptors has no effect on it.
4. A device reads the readable buffers and writes the writable ones, in the chain's order, and touches nothing else.
5. Each accepted request completes once, on the `Ring` that accepted it, in whatever order the device likes, with the exact count of bytes written. The one exception is a request that's given up when its ring is closed. No request is both completed and given up.
6. The guest isn't notified before its threshold is reached, and is notified once it is.
7. No request that's taken while a stretch is protected can write a byte of that stretch. A ring always protects its own place.
8. Protecting and closing cost nothing to a host that does neither: they don't change its answers, or slow it down.

## Other rules
- Readable and writable buffers may come in any order, and may overlap each other.
- An empty buffer counts toward `max_buffers`, and its address can't be past the end of memory. An indirect table counts toward neither limit.
- If a chain has several faults, one in its links or its indirect table is named before one in a buffer, and an earlier buffer's before a later one's. A loop that doesn't close within `max_buffers` is named `too_many_buffers`.
- A buffer with several faults is named for the first of its flags, leaving memory, passing `max_bytes`, and overlapping the ring or a protected stretch.
- A protected stretch that reaches past the end of memory covers what's added there later. One that reaches past 2^64 doesn't wrap around.
- The host never looks at a tag, so two posts may share one.
- A rejection's completion counts toward the threshold.
- A threshold stands for the count nearest to the host's, so it can be up to 2^31 ahead. One that's set after it was passed still gets a notification, unless one has been given since. A cleared ring's threshold of 0 asks for none until the count wraps.
- `BadPostCount` doesn't disable the ring. Requests in flight can still complete, and `next` works again if the guest mends its count.
- Closing a ring leaves posts that weren't taken unanswered, and drops a notification that was due but not taken.
