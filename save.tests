import ./tests/helpers/plain_save { PlainCursor, PlainRequest, PlainSave, save_of, with_checksum }

const most: i128 = (1 << 64) - 1

// The ring lies at 0..448.
fn sample() -> PlainSave {
  request = PlainRequest {
    tag: 7,
    reader: PlainCursor { passed: 3, buffers: [(1000, 2), (1002, 3)] },
    writer: PlainCursor { passed: 3, buffers: [(2000, 2), (3000, 8)] },
  }

  PlainSave { completed: 5, announced: 2, protected: [(512, 448)], requests: [request] }
}

fn with_waiting(waiting: [PlainRequest]) -> PlainSave {
  PlainSave { ..sample(), version: 2, waiting }
}

fn with_writer(passed: i128, buffers: [(i128, i128)]) -> PlainSave {
  PlainSave { requests: [PlainRequest { writer: PlainCursor { passed, buffers } }] }
}

fn with_reader(passed: i128, buffers: [(i128, i128)]) -> PlainSave {
  PlainSave { requests: [PlainRequest { reader: PlainCursor { passed, buffers } }] }
}

// `possible` is as near to `damaged` as a save can be.
fn expect_edge(possible: PlainSave, damaged: PlainSave) {
  expect Save.decode(possible.bytes()).encode() == possible.bytes()
  expect Save.decode(damaged.bytes()) fails :damaged
}

test "a save reads back as it was written" {
  reader = SavedStream {
    pieces: [Piece { address: 1000, size: 2 }, Piece { address: 1002, size: 3 }],
    position: 3,
  }

  save = Save.decode(sample().bytes())
  expect save.completed == 5 and save.announced == 2 and save.requests[0].reader == reader
  expect save.encode() == sample().bytes()
}

test "another version is unknown if its checksum is right, whatever follows its number" {
  version_number = each(u64(0), 3, (1 << 32) + 1, (1 << 32) + 2)
  expect Save.decode(
    PlainSave { ..sample(), version: version_number }.bytes()
  ) fails :unknown_version
  expect Save.decode(with_checksum(concat([
    version_number.le_bytes(),
    each("", "odd"),
  ]))) fails :unknown_version
}

test "a save that's cut short or padded is damaged, even with a new checksum" {
  bytes = each(sample(), with_waiting(sample().requests)).bytes()
  body = bytes[..bytes.size - 4]
  for size in 0..body.size {
    expect Save.decode(with_checksum(body[..size])) fails :damaged
  }

  for more in 1..=16 {
    expect Save.decode(with_checksum(concat([body, List.filled(more, u8(0))]))) fails :damaged
  }
}

test "a huge count of stretches, requests or buffers is damage, and isn't given room" {
  var numbers = sample().numbers()
  numbers[each(5, 8, 11, 17)] = each(1 << 32, 1 << 47, 1 << 56, 1 << 63, most)
  expect Save.decode(save_of(numbers)) fails :damaged
}

test "a ring that couldn't exist is damage" {
  expect_edge(PlainSave { slots: each(1, 1 << 16) }, PlainSave { slots: each(0, 3, 1 << 17, most) })
  expect_edge(PlainSave { address: 1 << 56 }, PlainSave { address: (1 << 56) + 1 })
  expect_edge(PlainSave { protected: [(448, most), (9, 0)] }, PlainSave { protected: [(447, 1)] })
}

test "counts that no ring could reach are damage" {
  idle = PlainSave { completed: 1 << 62, announced: 1 << 62 }
  expect_edge(idle, PlainSave { ..idle, completed: each((1 << 62) + 1, (1 << 63) - 1, most) })
  expect_edge(idle, PlainSave { ..idle, announced: each((1 << 62) + 1, most) })
  expect_edge(idle, PlainSave { ..idle, requests: [PlainRequest {}] })
  expect_edge(
    PlainSave { requests: List.filled(8, PlainRequest { tag: 0xffff_ffff }) },
    PlainSave { requests: List.filled(9, PlainRequest {}) },
  )

  expect_edge(PlainSave {}, PlainSave { requests: [PlainRequest { tag: 1 << 32 }] })
}

test "a buffer that no chain could have is damage" {
  expect_edge(with_writer(0, [(448, 4)]), with_writer(each(0, 4), [(444, 4)]))
  expect_edge(with_reader(0, [(444, 4)]), with_reader(0, [(1000, 0)]))
  expect_edge(
    with_writer(0, [(1000, 0xffff_ffff)]),
    with_writer(0, [(1000, each(0, (1 << 32) + 1))]),
  )
  expect_edge(with_reader(0, [(1 << 55, 1)]), with_reader(0, [(most, 1)]))
  expect_edge(
    PlainSave { ..with_writer(0, [(996, 4)]), address: 1000 },
    PlainSave { ..with_writer(0, [(997, each(4, 2000))]), address: 1000 },
  )
}

test "a cursor that's past its end is damage" {
  expect_edge(with_writer(4, [(1000, 4)]), with_writer(each(5, most), [(1000, 4)]))
  expect_edge(with_reader(4, [(1000, 1), (0, 3)]), with_reader(5, [(1000, 1), (0, 3)]))
  expect_edge(with_reader(0, []), with_reader(1, []))
}

test "more buffers than the longest chain has is damage" {
  var longest = with_writer(0, List.filled(8 + 65535, (1000, 1)))
  possible = copy longest
  longest.requests[0].reader.buffers.push((1000, 1))
  expect_edge(possible, longest)
}

test "a save is version 2 exactly when a request is waiting" {
  one_waiting = with_waiting([PlainRequest {}])
  expect_edge(one_waiting, with_waiting([]))
  var numbers = each(sample(), one_waiting).numbers()
  numbers[0] = 3 - numbers[0]
  expect Save.decode(save_of(numbers)) fails :damaged
}

test "a huge count of waiting requests is damage, and isn't given room" {
  var numbers = with_waiting([PlainRequest {}]).numbers()
  numbers[sample().numbers().size] = each(1 << 32, 1 << 47, 1 << 56, 1 << 63, most)
  expect Save.decode(save_of(numbers)) fails :damaged
}

test "a waiting request takes up a slot, and counts as a post that was taken" {
  expect_edge(
    with_waiting(List.filled(7, PlainRequest {})),
    with_waiting(List.filled(8, PlainRequest {})),
  )

  latest = PlainSave { ..with_waiting([PlainRequest {}]), completed: (1 << 62) - 2 }
  expect_edge(latest, PlainSave { ..latest, completed: (1 << 62) - 1 })
}

test "a waiting request that no chain could have given is damage" {
  impossible =
    each(with_writer(0, [(444, 4)]), with_reader(5, [(1000, 4)]), with_reader(0, [(9, 0)]))
  expect_edge(with_waiting(with_writer(4, [(448, 4)]).requests), with_waiting(impossible.requests))
}
