import ./tests/helpers/streams { stream_of }

test "a stream stops at each piece's end, and leaves out empty pieces" {
  var stream = stream_of([(5, 0), (10, 3), (7, 0), (2, 4)])
  expect stream.advance(2) == Piece { address: 10, size: 2 }
  expect stream.advance(9) == Piece { address: 12, size: 1 }
  expect stream.advance(4) == Piece { address: 2, size: 4 }
  expect stream.position == 7 and stream.remaining() == 0
}
