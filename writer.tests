import sim
import tasks
import ./tests/helpers/streams { stream_of }

fn dots(count: Size) -> List<u8> { List.filled(count, u8('.')) }

// Lends `use` a writer over these buffers, and returns its final count.
fn written_by<E>(buffers: [(Size, u32)], use: fn(edit Writer) fails E) -> Size fails E {
  var writer = Writer.new(stream_of(buffers), 0, 0)
  use(edit writer) catch e {
    _ = writer.finish()
    fail e
  }

  writer.finish().position
}

test "writes cross buffers in the chain's order, and touch nothing else" {
  var memory = dots(12)
  written = written_by([(8, 3), (0, 0), (1, 5)], (edit writer) => {
    for text in ["ab", "", "cdef"] { writer.write(edit memory, text) }
    expect writer.written() == 6 and writer.remaining() == 2
  })

  expect memory.utf8() == ".def....abc." and written == 6
}

test "a write that doesn't fit writes nothing" {
  var memory = dots(6)
  written = written_by([(0, 2), (4, 1)], (edit writer) => {
    expect writer.write(edit memory, "abcd") fails TooShort { wanted: 4, remaining: 3 }
  })

  expect memory == dots(6) and written == 0
}

data DiskError {}

test "if filling fails, the count covers the chunks before that one" {
  var memory = dots(9)
  written = written_by([(0, 2), (3, 2), (6, 2)], (edit writer) => {
    expect writer.write_in_place(edit memory, 6, (at, edit chunk) => {
      if at > 2 { fail DiskError {} }
      chunk.fill('0' + u8(at))
      chunk.size
    }) fails DiskError {}
  })

  expect memory.utf8() == "00.22...." and written == 4
}

test "a short fill ends the call, and the next write carries on after it" {
  var memory = dots(9)
  written = written_by([(0, 2), (3, 2), (6, 2)], (edit writer) => {
    total = writer.write_in_place(edit memory, 6, (at, edit chunk) => {
      size = if at == 0 { 2 } else { 1 }
      chunk[..size].fill('0' + u8(at))
      size
    })

    expect total == 3
    writer.write(edit memory, "ab")
  })

  expect memory.utf8() == "00.2a.b.." and written == 5
}

test "a fill can't count more bytes than it was lent" {
  sim.allow_panics(1)
  expect tasks.isolated(() => {
    var memory = dots(9)
    written_by([(0, 4)], (edit writer) => {
      _ = writer.write_in_place(edit memory, 2, (_, edit _chunk) => 3)
    })
  }) fails tasks.StopReport { .. }
}

test "a copy crosses the buffers on both sides" {
  var memory = copy "abcde.......".bytes, reader = Reader.new(stream_of([(3, 2), (0, 3)]))
  written = written_by([(11, 1), (6, 4)], (edit writer) => {
    writer.copy_from(edit memory, edit reader, 4)
  })

  expect memory.utf8() == "abcde.eab..d" and reader.remaining() == 1 and written == 4
}

test "a copy that's too long for either side moves neither" {
  (readable, writable) = each((u32(2), u32(3)), (u32(3), u32(2)))
  var memory = copy "abc...".bytes, reader = Reader.new(stream_of([(0, readable)]))
  written = written_by([(3, writable)], (edit writer) => {
    expect writer.copy_from(edit memory, edit reader, 3) fails TooShort { wanted: 3, remaining: 2 }
  })

  expect memory.utf8() == "abc..." and reader.remaining() == readable and written == 0
}
