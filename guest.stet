// A guest's driver for one ring, to stand in for a virtual machine in tests and demos. It follows
// the ring's rules, but it posts whatever descriptors it's given.

pub module

import ./layout { Completion, Descriptor, Layout, Post, descriptor_size }

pub type Guest { pub readonly layout: Layout, posted: u32 = 0, collected: u32 = 0 }

// Clears the ring, as a guest does before it tells the host where it is.
pub fn Guest.new(edit memory: [u8], layout: Layout) -> Guest {
  require layout.end() <= memory.size

  memory[layout.address..layout.end()].fill(0)
  Guest { layout }
}

pub fn readable(address: u64, size: u32) -> Descriptor { Descriptor { address, size } }

pub fn writable(address: u64, size: u32) -> Descriptor {
  Descriptor { address, size, flags: layout.writable }
}

// Stores `buffers` as an indirect table at `address`, and returns the descriptor that names it.
pub fn indirect(edit memory: [u8], address: Size, buffers: [Descriptor]) -> Descriptor {
  require address + buffers.size * descriptor_size <= memory.size

  store_linked(edit memory, address, 0, buffers)
  Descriptor {
    address: u64(address),
    size: u32(buffers.size * descriptor_size),
    flags: layout.indirect,
  }
}

// Links `buffers` together in the ring's table, from entry `head` on, and posts them.
pub fn Guest.post(edit self, edit memory: [u8], tag: u32, head: u16, buffers: [Descriptor]) {
  require @layout.end() <= memory.size
  require 1 <= buffers.size <= @layout.slots - head

  store_linked(edit memory, @layout.descriptors_at(), head, buffers)
  @post_head(edit memory, tag, head)
}

// Posts whatever chain starts at entry `head`.
pub fn Guest.post_head(edit self, edit memory: [u8], tag: u32, head: u32) {
  require @layout.end() <= memory.size
  require @has_room()

  Post { tag, head }.store(edit memory, @layout.post_at(@posted))
  @posted = @posted +% 1
  memory.store_le32(@layout.posted_at(), @posted)
}

// A post keeps its slot until its completion is collected, so that no completion is overwritten.
pub fn Guest.has_room(self) -> Bool { @posted -% @collected < @layout.slots }

// Returns the oldest completion that hasn't been collected.
pub fn Guest.collect(edit self, memory: [u8]) -> Completion? {
  require @layout.end() <= memory.size

  if memory.load_le32(@layout.completed_at()) == @collected { return none }
  completion = Completion.load(memory, @layout.completion_at(@collected))
  @collected = @collected +% 1
  completion
}

// Asks to be notified once `count` completions are waiting to be collected.
pub fn Guest.notify_after(self, edit memory: [u8], count: u32) {
  require @layout.end() <= memory.size

  memory.store_le32(@layout.threshold_at(), @collected +% count)
}

fn store_linked(edit memory: [u8], table_at: Int, first: u16, buffers: [Descriptor]) {
  for i, buffer in buffers {
    var linked = buffer
    if i < buffers.size - 1 {
      linked.flags |= layout.more
      linked.next = u16(first + i + 1)
    }

    linked.store(edit memory, table_at + (first + i) * descriptor_size)
  }
}
