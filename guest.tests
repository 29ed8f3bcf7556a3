const ring = Layout { address: 8, slots: 2 }

test "a posted chain is linked in the table, and counted" {
  var memory = List.filled(300, u8(0xff)), guest = Guest.new(edit memory, ring)
  guest.post(edit memory, 77, 0, [readable(1, 2), writable(3, 4)])
  expect Descriptor.load(memory, 136) == Descriptor { address: 1, size: 2, flags: 1, next: 1 }
  expect Descriptor.load(memory, 152) == Descriptor { address: 3, size: 4, flags: 2 }
  expect Post.load(memory, 168) == Post { tag: 77, head: 0 } and memory.load_le32(8) == 1
}

test "an indirect table is linked from its first entry" {
  var memory = List.filled(40, u8(0))
  table = indirect(edit memory, 8, [readable(1, 2), readable(3, 4)])
  expect table == Descriptor { address: 8, size: 32, flags: 4 }
  expect Descriptor.load(memory, 8) == Descriptor { address: 1, size: 2, flags: 1, next: 1 }
}

test "a full ring has room again once a completion is collected" {
  var memory = List.filled(300, u8(0xff)), guest = Guest.new(edit memory, ring)
  for _ in 0..2 { guest.post_head(edit memory, 5, 0) }
  expect guest.collect(memory) is none and not guest.has_room()
  Completion { tag: 5 }.store(edit memory, ring.completion_at(0))
  memory.store_le32(ring.completed_at(), 1)
  expect guest.collect(memory) == Completion { tag: 5 } and guest.has_room()
}
