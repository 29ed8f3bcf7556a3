part of chain

// Links that end never use an entry twice, so stopping at the number of entries that they can reach
// refuses no good chain.
proof fn ends_within_its_reach(table: [u8], index: Int, steps: Int, reach: Int) {
  require reach == min(table.size / 16, 65536), index < 65536 or reach == table.size / 16
  claim if ends_within(table, index, steps) { ends_within(table, index, reach) }

  if ends_within(table, index, steps) {
    path_is_distinct(table, index, steps)
    pigeonhole_in_range(path(table, index, steps), entry => entry, 0, reach)
    same_path(table, index, steps, reach)
  }
}

// The indexes of the entries that `links` passes through.
spec fn path(table: [u8], index: Int, steps: Int) -> List<Int> {
  claim every entry in result { 0 <= entry < table.size / 16 }
  claim if index < 65536 {
    every entry in result { entry < 65536 }
  }

  claim result.size <= max(steps, 0)

  if steps <= 0 or index < 0 or 16 * index + 16 > table.size { return [] }
  if table.load_le16(16 * index + 12) % 2 == 0 { return [index] }
  [index] + path(table, table.load_le16(16 * index + 14), steps - 1)
}

// Links that end take the same path under any limit that has room for it.
proof fn same_path(table: [u8], index: Int, steps: Int, other: Int) {
  require ends_within(table, index, steps), path(table, index, steps).size <= other
  claim ends_within(table, index, other) and path(table, index, other) == path(table, index, steps)

  if table.load_le16(16 * index + 12) % 2 != 0 {
    same_path(table, table.load_le16(16 * index + 14), steps - 1, other - 1)
  }
}

// Each entry of a path is nearer to the end than those before it.
proof fn path_counts_down(table: [u8], index: Int, steps: Int, limit: Int) {
  require ends_within(table, index, steps), steps <= limit
  claim every i, entry in path(table, index, steps) {
    path(table, entry, limit).size == path(table, index, steps).size - i
  }

  if table.load_le16(16 * index + 12) % 2 != 0 {
    path_counts_down(table, table.load_le16(16 * index + 14), steps - 1, limit)
  }
}

proof fn path_is_distinct(table: [u8], index: Int, steps: Int) {
  require ends_within(table, index, steps)
  claim path(table, index, steps).all_distinct(entry => entry)

  path_counts_down(table, index, steps, steps)
}
