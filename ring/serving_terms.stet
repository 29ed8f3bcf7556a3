// The terms of serving.stet's claims. They take their offsets from LAYOUT.md, and not from
// layout.stet, so that a slip there can't change both the code and what it's proved to do.

part of guestring

// Whether memory is as it was `before`, and so is the ring, apart from which requests are waiting.
spec fn Ring.took_nothing(self, was: Ring, before: [u8], after: [u8]) -> Bool {
  after == before and identical(self, Ring { ..was, waiting_requests: @waiting_requests })
}

// Whether it took the oldest post, and accepted it exactly if its chain was good.
spec fn Ring.took_post(self, was: Ring, before: [u8], after: [u8], arrival: Arrival) -> Bool {
  is_good = was.next_buffers(before) is some(buffers)
    and chain.are_allowed(buffers, after.size, @layout, @protected, @limits.max_bytes)
  @taken == was.taken + 1
    and after.load_le32(@layout.address + 64) == @taken % (1 << 32)
    and match arrival {
      :accepted(request) => is_good and @has_accepted(was, before, after, request)
      :rejected(fault) => not is_good and @has_rejected(was, before, after, fault)
    }
}

// A rejected post is answered at once.
spec fn Ring.has_rejected(self, was: Ring, before: [u8], after: [u8], fault: Fault) -> Bool {
  answer = Completion { tag: was.next_tag(before), fault: fault.code }
  fault.code != 0
    and @has_answered(after, was.completed, answer)
    and same_except(before, after, @layout.address + 64, 8, @answer_at(was.completed), 16)
}

// An accepted post isn't answered yet. Its request has its tag, and is at the start of its buffers.
spec fn Ring.has_accepted(self, was: Ring, before: [u8], after: [u8], request: Request) -> Bool {
  @completed == was.completed
    and same_except(before, after, @layout.address + 64, 4, 0, 0)
    and request.writer.tag == was.next_tag(before)
    and request.writer.ring_id == @id
    and request.reader.passed() == 0
    and request.writer.written() == 0
    and was.next_buffers(before) is some(buffers)
    and request.reader.pieces() == chain.pieces_of(buffers, is_writable: false)
    and request.writer.pieces() == chain.pieces_of(buffers, is_writable: true)
    and @confines(request, after.size)
}

// Whatever the guest posted, no cursor passes the limit or leaves its memory, and no device can
// write to the ring or to a protected stretch. This doesn't rely on what counts as a good chain.
spec fn Ring.confines(self, request: Request, memory_size: Int) -> Bool {
  request.reader.remaining() + request.writer.remaining() <= @limits.max_bytes
    and request.reader.memory_size() == memory_size
    and request.writer.memory_size() == memory_size
    and request.reader.pieces().all(piece => piece.address + piece.size <= memory_size)
    and request.writer.pieces().all(piece => piece.address + piece.size <= memory_size)
    and request.writer.pieces().all(piece => misses(piece, @layout))
    and request.writer.pieces().all(piece => misses_all(piece.address, piece.size, @protected))
}

spec fn Ring.keeps_setup(self, before: Ring) -> Bool {
  @id == before.id
    and @layout == before.layout
    and @limits == before.limits
    and @protected == before.protected
}

spec fn only_ring_changed(before: [u8], after: [u8], ring: Layout) -> Bool {
  before.size == after.size and every at in 0..after.size {
    after[at] == before[at] or ring.address <= at < ring.address + 128 + 40 * ring.slots
  }
}

// Whether two memories are the same, outside two ranges of addresses.
spec fn same_except(before: [u8], after: [u8], a: Int, a_size: Int, b: Int, b_size: Int) -> Bool {
  before.size == after.size and every at in 0..after.size {
    after[at] == before[at] or a <= at < a + a_size or b <= at < b + b_size
  }
}

spec fn Ring.next_tag(self, memory: [u8]) -> u32 {
  memory.load_le32(
    @layout.address + 128 + 16 * @layout.slots + 8 * (u32.wrap(@taken) % @layout.slots)
  )
}

spec fn Ring.next_buffers(self, memory: [u8]) -> List<Descriptor>? {
  at = @layout.address + 128 + 16 * @layout.slots + 8 * (u32.wrap(@taken) % @layout.slots)
  chain.buffers_of(memory, @layout, memory.load_le32(at + 4), @limits.max_buffers)
}

spec fn Ring.answer_at(self, number: Int) -> Int {
  @layout.address + 128 + 24 * @layout.slots + 16 * (u32.wrap(number) % @layout.slots)
}

// Whether completion `number` is the last one, and the guest can see it.
spec fn Ring.has_answered(self, memory: [u8], number: Int, answer: Completion) -> Bool {
  at = @answer_at(number)
  @completed == number + 1
    and memory.load_le32(@layout.address + 68) == @completed % (1 << 32)
    and memory.load_le32(at) == answer.tag
    and memory.load_le16(at + 4) == answer.fault
    and memory.load_le16(at + 6) == answer.status
    and memory.load_le64(at + 8) == answer.written
}
