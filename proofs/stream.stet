part of stream

// What is left of the current piece holds the stream's next bytes.
pub proof fn next_bytes_are_contiguous(stream: Stream) {
  require stream.position < stream.size
  claim every n in stream.position..stream.position + stream.contiguous() {
    address_of(stream.pieces, n) == stream.next_address() + n - stream.position
  }

  claim stream.contiguous() == left_in_piece(stream.pieces, stream.position)

  addresses_in_piece(stream.pieces, stream.index)
}

proof fn addresses_in_piece(pieces: [Piece], index: Int) {
  require 0 <= index < pieces.size
  claim every n in total_size(pieces[..index])..total_size(pieces[..index + 1]) {
    address_of(pieces, n) == pieces[index].address + n - total_size(pieces[..index])
      and left_in_piece(pieces, n) == total_size(pieces[..index + 1]) - n
  }

  if index < pieces.size - 1 { addresses_in_piece(pieces[..pieces.size - 1], index) }
}

// Each of a stream's bytes lies in one of its pieces.
pub proof fn bytes_are_in_pieces(pieces: [Piece]) {
  claim every n in 0..pieces.sum(piece => piece.size) {
    any piece in pieces {
      piece.address <= address_of(pieces, n) < piece.address + piece.size
    }
  }

  if pieces.size > 0 { bytes_are_in_pieces(pieces[..pieces.size - 1]) }
}

// What is left of a piece misses the stretches exactly when each of its bytes does.
proof fn rest_of_piece_misses(pieces: [Piece], index: Int, passed: Int, stretches: [Stretch]) {
  require 0 <= index < pieces.size, 0 <= passed <= pieces[index].size

  spec piece = pieces[index]
  spec first = total_size(pieces[..index])
  claim misses_all(piece.address + passed, piece.size - passed, stretches)
    == bytes_miss(pieces, first + passed, first + piece.size, stretches)

  addresses_in_piece(pieces, index)
  prove every stretch in stretches {
    at = max(piece.address + passed, Int(stretch.address))
    if at < piece.address + piece.size { address_of(pieces, first + at - piece.address) == at }
  }
}
