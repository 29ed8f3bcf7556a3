part of writer

// Once the piece that ends at `end` is counted, so is each of its addresses, and no earlier one is
// lost.
proof fn piece_is_accounted_for(pieces: [Piece], piece: Piece, start: Int, end: Int) {
  require start <= end - piece.size
  require every n in end - piece.size..end {
    address_of(pieces, n) == piece.address + n - (end - piece.size)
  }

  claim every at in piece.address..piece.address + piece.size { is_among(pieces, start, end, at) }
  claim every at: Int {
    if is_among(pieces, start, end - piece.size, at) { is_among(pieces, start, end, at) }
  }

  prove every at in piece.address..piece.address + piece.size {
    is_among(pieces, start, end, at)
  } by {
    prove address_of(pieces, end - piece.size + at - piece.address) == at
  }
}

// The piece that ends at `end` has the last byte at each of its addresses, and at no others.
proof fn piece_is_last(pieces: [Piece], address: Int, size: Int, start: Int, end: Int) {
  require 0 <= size, start <= end - size
  require every n in end - size..end { address_of(pieces, n) == address + n - (end - size) }
  claim every at: Int {
    last_at(pieces, start, end, at)
      == if address <= at < address + size {
        some(end - size + at - address)
      } else {
        last_at(pieces, start, end - size, at)
      }
  }

  if size > 0 { piece_is_last(pieces, address, size - 1, start, end - 1) }
}
