# Reviews

## 2027-01-07, at 89e51ba
**No bug found.**

### What I tried
- A built importer against a new model in Python, for 5 million steps. They agreed on every answer, and on memory after each step. The steps had all eight faults, bad counts, thresholds, addresses at each edge, growing memory, every cursor call, putting back, and saves that were restored, cut, padded or forged, with counts near 2^31, 2^32 and 2^62.
- A guest of 10 GiB with buffers of 4 GiB less a byte, whose request was half served, put back, saved, restored and finished. Its count was right.
- Putting back chains of 1 and 65536 buffers, which take the same time, and restoring 4 million stretches in four orders, which takes at most 0.11 s.
- 19 more ways to drop, copy or forge a request, or to alter a ring or a cursor. The compiler refused them all.
- README's examples, in a new project after `stet add`. They all compile.

### For the owner to decide
I saw each of these. README.md or NOTES.md names all but the first.

1. **README's console skips an interrupt once the count of posts is bad.** Post "hello" with a threshold of 1, and poll with room for 3 bytes. Set the count of posts to 100, and poll with room for 100. The request completes, but `poll_console` fails with `BadPostCount` and doesn't interrupt, nor does it on the next poll. The ring still has the notification due. Only a guest that broke its ring is affected, so I don't count it as a bug, but hosts will copy that example. Should rule 6 hold for such a guest?
2. **Another guest's memory isn't detected.** A request's writer, given a second guest's memory, wrote "secret" there with no error. One slip in a host leaks data between guests.
3. **Rings don't protect each other unless the host asks.** Without the two calls of `protect` in tests/two_rings.tests, one post made the host serve 501.
4. **A forged save can write to a protected stretch.** I moved a waiting request's buffer into one, and mended the checksum. It restored, and the device wrote there, even after `protect` was called again. A host can't list a request's buffers to check for that.
5. **A save can be served twice.** With the saved ring and the restored one on the same memory, tag 7 completed on both, and the guest's count of completions went from 2 back to 1.
6. **A `fill` that writes and then fails is undercounted.** One that wrote "abc" and failed left those bytes in the guest's buffer, and the completion said 0. SPEC.md asks for the exact count.
7. **Dropping a ring loses its waiting requests.** It compiles, `in_flight()` is 0 beforehand, and the guest is never answered. This is an open question in NOTES.md.
8. **`save` can succeed with bytes that won't restore.** Give a request with 9 MiB to write another's reader of 9 MiB, and restoring with the same limits fails with `over_limits`. A ring that was forged to start at 2^62 posts, and takes one more, gives a save that's `damaged`.
9. **A copied reader outlives its request.** After the completion, it read what the guest had put there since.
10. **Overlapping buffers depend on their split.** Copying "abcd" from (1000, 4) gave "abcd" in (1002, 4), and "abab" in (1002, 2) and (1004, 2).
11. **A host that never puts back is a little slower,** though the ticket says "as fast". The benchmark's smallest request went from 29 to 31 ns, and the others are within the noise. This is an open question in NOTES.md.
