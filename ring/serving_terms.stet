// The terms of serving.stet's claims. They take their offsets from README.md, and not from
// layout.stet, so that a slip there can't change both the code and what it's proved to do.

part of guestring

spec fn Ring.keeps_setup(self, before: Ring) -> Bool {
  @id == before.id
    and @layout == before.layout
    and @limits == before.limits
    and @protected == before.protected
}

spec fn only_ring_changed(before: [u8], after: [u8], ring: Layout) -> Bool {
  before.size == after.size and every at in 0..after.size {
    after[at] == before[at] or ring.address <= at < ring.address + 128 + 40 * ring.slots
  }
}

// Whether two memories are the same, outside two ranges of addresses.
spec fn same_except(before: [u8], after: [u8], a: Int, a_size: Int, b: Int, b_size: Int) -> Bool {
  before.size == after.size and every at in 0..after.size {
    after[at] == before[at] or a <= at < a + a_size or b <= at < b + b_size
  }
}

spec fn Ring.next_tag(self, memory: [u8]) -> u32 {
  memory.load_le32(
    @layout.address + 128 + 16 * @layout.slots + 8 * (u32.wrap(@taken) % @layout.slots)
  )
}

spec fn Ring.next_buffers(self, memory: [u8]) -> List<Descriptor>? {
  at = @layout.address + 128 + 16 * @layout.slots + 8 * (u32.wrap(@taken) % @layout.slots)
  chain.buffers_of(memory, @layout, memory.load_le32(at + 4), @limits.max_buffers)
}

spec fn Ring.answer_at(self, number: Int) -> Int {
  @layout.address + 128 + 24 * @layout.slots + 16 * (u32.wrap(number) % @layout.slots)
}

// Whether completion `number` is the last one, and the guest can see it.
spec fn Ring.has_answered(self, memory: [u8], number: Int, answer: Completion) -> Bool {
  at = @answer_at(number)
  @completed == number + 1
    and memory.load_le32(@layout.address + 68) == @completed % (1 << 32)
    and memory.load_le32(at) == answer.tag
    and memory.load_le16(at + 4) == answer.fault
    and memory.load_le16(at + 6) == answer.status
    and memory.load_le64(at + 8) == answer.written
}
