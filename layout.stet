// Where each part of a ring lies in guest memory, and what its bytes mean. Every number is
// little-endian.
//
// The counters have 32 bits and wrap around. Post number n and completion number n are each in slot
// `n % slots` of their array.

pub module

must only panic explicitly

// A descriptor's link has 16 bits, so it can only reach this many entries of a table.
internal const max_entries = 1 << 16

pub type SlotCount = Int where 1 <= it <= max_entries and it.is_power_of_two()

pub const descriptor_size = 16
const post_size = 8
const completion_size = 16

// The guest's counters and the host's each have a cache line of their own.
const header_size = 128

// A ring is a header followed by three arrays of `slots` items: descriptors, posts and completions.
pub data Layout { address: Size, slots: SlotCount }

// The guest counts the chains that it has posted here.
pub fn Layout.posted_at(self) -> Int { @address }

// The guest asks to be notified when the count of completions reaches the number that's here.
pub fn Layout.threshold_at(self) -> Int { @address + 4 }

// The host counts the posts that it has taken here. The guest may reuse their descriptors.
pub fn Layout.taken_at(self) -> Int { @address + 64 }

// The host counts the completions that it has written here.
pub fn Layout.completed_at(self) -> Int { @address + 68 }

pub fn Layout.descriptors_at(self) -> Int { @address + header_size }
pub fn Layout.posts_at(self) -> Int { @descriptors_at() + @slots * descriptor_size }
pub fn Layout.completions_at(self) -> Int { @posts_at() + @slots * post_size }

// The first address after the ring.
pub fn Layout.end(self) -> Int { @completions_at() + @slots * completion_size }

pub fn Layout.post_at(self, number: u32) -> Int { @posts_at() + @slot(number) * post_size }

pub fn Layout.completion_at(self, number: u32) -> Int {
  @completions_at() + @slot(number) * completion_size
}

fn Layout.slot(self, number: u32) -> Int { Int(number) & (@slots - 1) }

// The chain goes on at the descriptor that `next` names, in the same table.
pub const more: u16 = 1

// The device writes this buffer. Without the flag, the device reads it.
pub const writable: u16 = 2

// This isn't a buffer but a table of descriptors, and the chain goes on at its first entry.
pub const indirect: u16 = 4

// A buffer or an indirect table, as the guest describes it. Nothing about it has been checked.
pub data Descriptor { address: u64, size: u32, flags: u16 = 0, next: u16 = 0 }

pub fn Descriptor.has(self, flag: u16) -> Bool { @flags & flag != 0 }

pub inline fn Descriptor.load(memory: [u8], at: Int) -> Descriptor {
  require 0 <= at <= memory.size - descriptor_size

  Descriptor {
    address: memory.load_le64(at),
    size: memory.load_le32(at + 8),
    flags: memory.load_le16(at + 12),
    next: memory.load_le16(at + 14),
  }
}

pub inline fn Descriptor.store(self, edit memory: [u8], at: Int) {
  require 0 <= at <= memory.size - descriptor_size

  memory.store_le64(at, @address)
  memory.store_le32(at + 8, @size)
  memory.store_le16(at + 12, @flags)
  memory.store_le16(at + 14, @next)
}

// Asks for the chain that starts at descriptor `head`. The host only hands the tag back.
pub data Post { tag: u32, head: u32 }

pub inline fn Post.load(memory: [u8], at: Int) -> Post {
  require 0 <= at <= memory.size - post_size

  Post { tag: memory.load_le32(at), head: memory.load_le32(at + 4) }
}

pub inline fn Post.store(self, edit memory: [u8], at: Int) {
  require 0 <= at <= memory.size - post_size

  memory.store_le32(at, @tag)
  memory.store_le32(at + 4, @head)
}

// Answers a post. `fault` is 0 unless the chain was rejected, and `status` is the device's to
// define.
pub data Completion { tag: u32, fault: u16 = 0, status: u16 = 0, written: u64 = 0 }

pub inline fn Completion.load(memory: [u8], at: Int) -> Completion {
  require 0 <= at <= memory.size - completion_size

  Completion {
    tag: memory.load_le32(at),
    fault: memory.load_le16(at + 4),
    status: memory.load_le16(at + 6),
    written: memory.load_le64(at + 8),
  }
}

pub inline fn Completion.store(self, edit memory: [u8], at: Int) {
  require 0 <= at <= memory.size - completion_size

  memory.store_le32(at, @tag)
  memory.store_le16(at + 4, @fault)
  memory.store_le16(at + 6, @status)
  memory.store_le64(at + 8, @written)
}
