// Makes a Ring for a place that the guest has chosen.

part of guestring

pub type SetupError = bad_slot_count | too_many_slots | outside_memory | not_cleared

SetupError is Shown {
  fn text(self) -> Text {
    match self {
      :bad_slot_count => "a ring's slots must be a power of two, up to 65536"
      :too_many_slots => "the ring has more slots than Limits.max_slots"
      :outside_memory => "the ring reaches outside guest memory"
      :not_cleared => "the guest hasn't cleared the host's counters in the ring"
    }
  }
}

// Attaches to a ring that the guest has cleared. `address` and `slots` may come from the guest.
// Only the host's two counters have to be 0, since the guest may have posted already.
pub fn Ring.new(memory: [u8], address: u64, slots: u32, limits: Limits = Limits {}) -> Ring
    fails SetupError uses Random {
  claim succeeds
    == (1 <= slots <= min(65536, limits.max_slots)
      and slots.is_power_of_two()
      and address + 128 + 40 * slots <= memory.size
      and memory.load_le64(Int(address) + 64) == 0)
  claim if succeeds {
    result.layout.address == address
      and result.layout.slots == slots
      and result.limits == limits
      and result.protected.is_empty()
      and result.taken == 0
      and result.waiting() == 0
  }

  // It starts from the counts that the guest can see, so it repeats no post and no completion.
  claim if succeeds {
    memory.load_le32(result.layout.address + 64) == result.taken
      and memory.load_le32(result.layout.address + 68) == result.completed
  }

  slot_count = SlotCount.of(slots) else fail :bad_slot_count
  if slot_count > limits.max_slots { fail :too_many_slots }
  if address > u64(memory.size) { fail :outside_memory }
  layout = Layout { address: Int(address), slots: slot_count }
  if layout.end() > memory.size { fail :outside_memory }
  if memory.load_le32(layout.taken_at()) != 0 or memory.load_le32(layout.completed_at()) != 0 {
    fail :not_cleared
  }

  Ring { id: new_id(), layout, limits }
}
