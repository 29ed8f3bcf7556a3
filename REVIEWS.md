# Reviews

## 2027-01-07, at 89e51ba
**No bug found.**

### What I tried
- A built importer against a new model in Python, for 5 million steps. They agreed on every answer, and on memory after each step. The steps had all eight faults, bad counts, thresholds, addresses at each edge, growing memory, every cursor call, putting back, and saves that were restored, cut, padded or forged, with counts near 2^31, 2^32 and 2^62.
- A guest of 10 GiB with buffers of 4 GiB less a byte, whose request was half served, put back, saved, restored and finished. Its count was right.
- Putting back chains of 1 and 65536 buffers, which take the same time, and restoring 4 million stretches in four orders, which takes at most 0.11 s.
- 19 more ways to drop, copy or forge a request, or to alter a ring or a cursor. The compiler refused them all.
- README's examples, in a new project after `stet add`. They all compile.

### For the owner to decide
I saw each of these. README.md or NOTES.md names all but the first.

1. **README's console skips an interrupt once the count of posts is bad.** Post "hello" with a threshold of 1, and poll with room for 3 bytes. Set the count of posts to 100, and poll with room for 100. The request completes, but `poll_console` fails with `BadPostCount` and doesn't interrupt, nor does it on the next poll. The ring still has the notification due. Only a guest that broke its ring is affected, so I don't count it as a bug, but hosts will copy that example. Should rule 6 hold for such a guest?
2. **Another guest's memory isn't detected.** A request's writer, given a second guest's memory, wrote "secret" there with no error. One slip in a host leaks data between guests.
3. **Rings don't protect each other unless the host asks.** Without the two calls of `protect` in tests/two_rings.tests, one post made the host serve 501.
4. **A forged save can write to a protected stretch.** I moved a waiting request's buffer into one, and mended the checksum. It restored, and the device wrote there, even after `protect` was called again. A host can't list a request's buffers to check for that.
5. **A save can be served twice.** With the saved ring and the restored one on the same memory, tag 7 completed on both, and the guest's count of completions went from 2 back to 1.
6. **A `fill` that writes and then fails is undercounted.** One that wrote "abc" and failed left those bytes in the guest's buffer, and the completion said 0. SPEC.md asks for the exact count.
7. **Dropping a ring loses its waiting requests.** It compiles, `in_flight()` is 0 beforehand, and the guest is never answered. This is an open question in NOTES.md.
8. **`save` can succeed with bytes that won't restore.** Give a request with 9 MiB to write another's reader of 9 MiB, and restoring with the same limits fails with `over_limits`. A ring that was forged to start at 2^62 posts, and takes one more, gives a save that's `damaged`.
9. **A copied reader outlives its request.** After the completion, it read what the guest had put there since.
10. **Overlapping buffers depend on their split.** Copying "abcd" from (1000, 4) gave "abcd" in (1002, 4), and "abab" in (1002, 2) and (1004, 2).
11. **A host that never puts back is a little slower,** though the ticket says "as fast". The benchmark's smallest request went from 29 to 31 ns, and the others are within the noise. This is an open question in NOTES.md.

## 2027-01-07, a second review, at 24ec535
**No bug found.** I looked where the review above didn't.

### What I tried
- One importer, for a million hostile steps, as a plain build, a development build, a release, a JavaScript program, and JavaScript and Wasm libraries. All six gave the same counts of each outcome, and the same checksum of their reads, memory and saves.
- A real run past 2^32 posts, with no forged save. After each batch of 1000, the counters, the last tag and the notification were right.
- 64 tasks that each served a request a byte at a time, until a deadline cut most of them short. Every count and byte was right.
- 3 million rounds of putting back, saving, restoring and closing, which stayed under 2 MB. A warm ring that accepts, rejects and puts back allocated nothing.
- A guest of 80 KiB that has README's echo copy 8 GiB in one poll, which took 0.06 s. A forged save of 144 MB with 2 million requests was refused within 0.4 s, and the process peaked at about 630 MB.
- Losing a request through a map, a deque, a queue, a box, a port, racing tasks or a failing argument, and passing guest memory to a cursor twice. The compiler refused them all.

### For the owner to decide
I saw each of these. They're numbered on from the list above. README.md names the duty behind 13 to 17, but not 12 or 18.

12. **After a device's panic, a reset ends the whole host.** A task under `tasks.isolated` took tag 7 and panicked. The host carried on, with 1 in flight and no request to list. README's `reset` then panicked, and so did `save`, each ending the process. The tickets ask for those panics, so I don't count it as a bug. But the guest is never answered, and the only way out is to drop the ring. README.md doesn't say that a panic can lose a request.
13. **A ring that wasn't cleared is served again.** Serve 5 posts, close the ring, and call `Ring.new` on the same memory. It succeeds, and echo ran all 5 again, overwriting a buffer that the guest had reused. The guest found no new completion. A host that attaches before the new driver has cleared its ring would repeat old disk writes in that way.
14. **A save that's older than its memory does the same.** One from before those 5 posts restored with the memory from after them, and served all 5 again with no error.
15. **README's `resume` forgets the host's limits.** A ring with `max_bytes` of 16 rejected a chain of 200 bytes. Restored as `resume` does it, with the defaults, it accepted that chain.
16. **A waiting request can post on a ring that's attached later.** A accepted writable (512, 4) and put it back. B was then attached at 512, and each protected the other. The reply made B serve 8 requests that its driver never posted, and then both went idle.
17. **A `fill` that writes more than it counts isn't noticed.** One that wrote "okSECRET" and returned 2 left all 8 bytes with the guest, and the completion said 2. So a device that uses its chunk as scratch space can leak host data.
18. **The comment on `Limits` understates a ring's room when `max_buffers` is tiny.** For 65536 slots and 1 buffer it gives 2 MiB, and the copies took about 6 MiB, as they do with 4 buffers. With the defaults, they stayed within its 32 MiB.
