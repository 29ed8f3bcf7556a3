// A request, whose it is, and what makes one safe to serve.

part of guestring

// A chain that was accepted. It can't be copied or dropped, and only `Ring.complete`,
// `Ring.put_back`, `Ring.close` or `Ring.abandon` uses it up. A panic can still lose it.
pub unique type Request { pub reader: Reader, pub writer: Writer }

// A request without its ring's id, or the duty to finish it. A waiting request is kept like this,
// or no host could ever drop a Ring. Restoring makes every request from one, and claims describe
// both kinds through it.
type BareRequest { tag: u32, readable: Stream, writable: Stream }

fn BareRequest.into_request(take self, ring_id: Int) -> Request {
  Request { reader: Reader.new(@readable), writer: Writer.new(@writable, @tag, ring_id) }
}

fn Ring.owns(self, request: Request) -> Bool { request.writer.ring_id == @id }

fn Ring.owns_all(self, requests: [Request]) -> Bool { requests.all(request => @owns(request)) }

// Claims about requests are written in these terms.

spec fn Request.bare(self) -> BareRequest {
  BareRequest { tag: @writer.tag, readable: @reader.stream, writable: @writer.stream }
}

// Whether it's within the ring's limits, stays in memory, and can't write the ring.
spec fn BareRequest.is_safe_on(self, ring: Layout, limits: Limits, memory_size: Int) -> Bool {
  pieces = @readable.pieces + @writable.pieces
  @readable.memory_size <= memory_size
    and @writable.memory_size <= memory_size
    and pieces.size <= min(limits.max_buffers, ring.slots + 65535)
    and pieces.sum(piece => piece.size) <= limits.max_bytes
    and pieces.all(piece => piece.address + piece.size <= memory_size)
    and @writable.pieces.all(piece => misses(piece, ring))
}

spec fn misses(piece: Piece, ring: Layout) -> Bool {
  piece.address + piece.size <= ring.address
    or piece.address >= ring.address + 128 + 40 * ring.slots
}

// Whether a request in flight is the ring's own, and is safe on it.
internal spec fn Ring.can_serve(self, request: Request, memory_size: Int) -> Bool {
  request.writer.ring_id == @id and request.bare().is_safe_on(@layout, @limits, memory_size)
}

// Whether each waiting request will be safe when it comes back.
internal spec fn Ring.waiting_are_safe(self, memory_size: Int) -> Bool {
  every request in @waiting_requests { request.is_safe_on(@layout, @limits, memory_size) }
}
