const most: u64 = 0xffff_ffff_ffff_ffff

test "the index agrees with a look at every byte" (pairs: List<(u8, u8)>) {
  stretches = pairs.map(((at, size)) => Stretch { address: at % 64, size: size % 12 })
  index = StretchIndex.new(stretches)
  for start in 0..80 {
    var has_met = false
    for end in start..start + 8 {
      expect index.overlaps(start, end) == has_met
      has_met =
        has_met or stretches.any(each => each.address <= u64(end) < each.address + each.size)
    }
  }
}

test "a stretch may reach past any memory, and doesn't wrap around" {
  index =
    StretchIndex.new([Stretch { address: most, size: most }, Stretch { address: 9, size: most }])
  expect not index.overlaps(0, 9) and index.overlaps(0, 10) and index.overlaps(top - 1, top)
}
