# Notes

## Open questions about the spec
- **What is "the length limit"?** It could count bytes or descriptors. Both are limited, and the host chooses both numbers.
- **Does a rejected chain get an answer?** "Rejected before any byte is written" is taken to be about the chain's buffers. After the rejection, the ring gets a completion that says why, with a count of 0, since otherwise the guest would wait forever.
- **May the guest run during a call?** Guest memory is one slice of bytes that starts at address 0, and Stet lends a slice to one caller at a time. So the guest may change anything between two calls, but not during one, and there are no memory barriers. Memory with holes in it isn't supported.

## Rules that must always hold
1. Nothing that a guest puts in its memory can crash the host, hang it, or make it reach outside that memory.
2. A chain that loops, leaves guest memory or is too long is rejected, and none of its buffers is written. A good chain is accepted.
3. Once a request is accepted, changing its descriptors has no effect on it.
4. A device reads the readable buffers and writes the writable ones, in the chain's order, and touches nothing else.
5. Each accepted request completes once, in whatever order the device likes, with the exact count of bytes written.
6. The guest isn't notified before its threshold is reached, and is notified once it is.
