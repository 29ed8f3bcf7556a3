# Byte layouts

## The ring
A ring of N slots takes 128 + 40N bytes, where N is a power of two up to 65536. The guest clears it before use. Numbers are little-endian, and the counters wrap at 2^32. Post number n and completion number n are each in slot n % N.

| Offset | Written by | Holds |
|-|-|-|
| 0 | guest | u32: how many posts it has made |
| 4 | guest | u32: the threshold, which is the count of completions at which to notify it |
| 64 | host | u32: how many posts it has taken. Their descriptors may be reused |
| 68 | host | u32: how many completions it has written |
| 128 | guest | N descriptors: u64 address, u32 size, u16 flags, u16 next |
| 128 + 16N | guest | N posts: u32 tag, u32 index of the first descriptor |
| 128 + 24N | host | N completions: u32 tag, u16 fault, u16 status, u64 bytes written |

Flag 1 means that the chain goes on at `next`, and flag 2 that the buffer is writable. Flag 4, alone, means that the descriptor names an indirect table, and the chain goes on at that table's entry 0. A guest may have at most N posts whose completions it hasn't read. After it sets a threshold, it has to read the count of completions again before it sleeps, since one that has already been reached may get no new notification.

| Fault | The chain was rejected because |
|-|-|
| 1 `loops` | it uses a descriptor twice |
| 2 `bad_link` | its head or a link is outside its table |
| 3 `too_many_buffers`, 4 `too_many_bytes` | it's over a limit |
| 5 `outside_memory` | a buffer or an indirect table leaves guest memory |
| 6 `overwrites_ring` | a writable buffer overlaps this ring, or a stretch that it protects |
| 7 `bad_flags` | a flag is unknown, or flag 4 isn't alone, or is in an indirect table |
| 8 `bad_table` | an indirect table's size is 0, or isn't a multiple of 16 |

## A save
A save is a run of little-endian u64s, and then a little-endian u32, which is the CRC-32 of all the bytes before it, as gzip and zlib compute it. Any later version will also start with its number and end with that checksum. A save is version 2 if any request is waiting, and otherwise version 1. It has these numbers, with nothing between them:

| Numbers | Hold |
|-|-|
| 1 | the version |
| 2 | the ring's address, and its slots |
| 1 | how many completions it has written. This count doesn't wrap |
| 1 | what that count was at the last notification, or 0 if there hasn't been one |
| 1 | S, how many stretches it protects |
| 2S | each stretch's address and size, as `protect` was given them |
| 1 | R, how many requests are in flight |
| varies | the R requests, in the order in which they were listed. Version 1 ends here |
| 1 | W, how many requests are waiting |
| the rest | the W requests, in the order in which they were put back, so the last comes back first |

The ring has taken one more post than it has completed for each request, whether in flight or waiting. Each request is its tag, then its reader, and then its writer. Both of those cursors are saved like this:

| Numbers | Hold |
|-|-|
| 1 | how many bytes it has passed, which for a writer is the count of bytes written |
| 1 | B, how many buffers it has. That includes those it has passed, and leaves out empty ones |
| 2B | each buffer's address and size, in the chain's order |

No ring could give a save in which any of these is so, and it's damaged whatever its checksum:
- Its slots aren't a power of two up to 65536, or it has more requests than slots, counting those that are waiting.
- It's version 2, and W is 0.
- It has taken more than 2^62 posts, or its last notification came after more completions than it has written.
- A tag or a buffer's size is over 32 bits, or the address of the ring or a buffer is over 2^56.
- A stretch or a writable buffer overlaps the ring.
- A buffer is empty, or a cursor has passed more bytes than its buffers have.
- A request has more buffers than the longest chain, which is the ring's slots plus 65535.
