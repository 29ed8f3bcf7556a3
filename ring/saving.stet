// Carries a ring and its requests to another process. save.stet has the bytes of a save.

part of guestring

// Returns the ring, its waiting requests and all of those in flight as bytes, which LAYOUT.md lays
// out. Those in flight may be listed in any order, and go on working, as the ring does.
pub fn Ring.save(self, requests: [Request]) -> List<u8> {
  require requests.size == @in_flight(), @owns_all(requests)
  claim save.is_save_of(result, @state(requests))

  Save {
    layout: @layout,
    completed: @completed,
    announced: @announced,
    protected: @protected,
    requests: requests.map(
      held => to_saved(held.writer.tag, held.reader.stream, held.writer.stream)
    ),
    waiting: @waiting_requests.map(bare => to_saved(bare.tag, bare.readable, bare.writable)),
  }.encode()
}

// This borrows a request's parts, since making a BareRequest of them would copy its buffers twice.
fn to_saved(tag: u32, readable: Stream, writable: Stream) -> SavedRequest {
  SavedRequest { tag, reader: readable.saved(), writer: writable.saved() }
}

// Makes a new ring from a save, with its requests in flight in the order in which they were listed.
// Those that were waiting still are. The save isn't trusted. `memory` has to be the guest's from
// the same moment, but only its size is read.
pub fn Ring.restore(memory: [u8], bytes: [u8], limits: Limits = Limits {}) -> (Ring, List<Request>)
    fails RestoreError uses Random {
  claim never panics

  // Whatever the save holds, the ring has what its other calls require, and room for its counts.
  claim if succeeds {
    (ring, requests) = result
    ring.layout.end() <= memory.size
      and ring.layout.slots <= limits.max_slots
      and ring.limits == limits
      and ring.taken <= 1 << 62
      and ring.in_flight() == requests.size
      and ring.waiting_are_safe(memory.size)
      and every request in requests { ring.can_serve(request, memory.size) }
  }

  // It gives just what the save holds, and refuses no save that a ring could give and that fits.
  claim if succeeds { save.is_save_of(bytes, result.0.state(result.1)) }
  claim if not save.has_checksum(bytes) { fails :damaged }
  claim every state: Save {
    if save.is_save_of(bytes, state) and state.is_possible() {
      if not limits.allows(state) {
        fails :over_limits
      } else if not state.lies_in(memory.size) {
        fails :outside_memory
      } else {
        succeeds and result.0.state(result.1) == state
      }
    }
  }

  saved = Save.decode(bytes)
  spec listed = saved.requests
  if not limits.allows(saved) { fail :over_limits }
  if not saved.lies_in(memory.size) { fail :outside_memory }
  ring = Ring {
    id: new_id(),
    layout: saved.layout,
    limits,
    protected: saved.protected,
    index: StretchIndex.new(saved.protected),
    taken: saved.completed + saved.unanswered(),
    completed: saved.completed,
    announced: saved.announced,
    waiting_requests: saved.waiting.map(request => BareRequest.restore(request, memory.size)),
  }

  var requests = List<Request>()
  for at, request in saved.requests {
    invariant requests.map(each => each.bare().state()) == listed[..at]
    invariant every each in requests { ring.can_serve(each, memory.size) }

    requests.push(BareRequest.restore(request, memory.size).into_request(ring.id))
  }

  (ring, requests)
}

fn Limits.allows(self, saved: Save) -> Bool {
  saved.layout.slots <= @max_slots
    and saved.requests.all(request => @allows_request(request))
    and saved.waiting.all(request => @allows_request(request))
}

fn Limits.allows_request(self, saved: SavedRequest) -> Bool {
  saved.buffer_count() <= @max_buffers and saved.byte_count() <= @max_bytes
}

fn BareRequest.restore(saved: SavedRequest, memory_size: Size) -> BareRequest {
  proved require saved.reader.is_possible(), saved.reader.lies_in(memory_size)
  proved require saved.writer.is_possible(), saved.writer.lies_in(memory_size)
  proved require saved.byte_count() <= 1 << 56

  BareRequest {
    tag: saved.tag,
    readable: Stream.restore(saved.reader, memory_size),
    writable: Stream.restore(saved.writer, memory_size),
  }
}

// The claims above are written in these terms.

// All that a save has to keep. `Ring.save` is proved against this, so the two mustn't share code.
internal spec fn Ring.state(self, requests: [Request]) -> Save {
  Save {
    layout: @layout,
    completed: @completed,
    announced: @announced,
    protected: @protected,
    requests: requests.map(request => request.bare().state()),
    waiting: @waiting_requests.map(request => request.state()),
  }
}

spec fn BareRequest.state(self) -> SavedRequest {
  SavedRequest {
    tag: @tag,
    reader: SavedStream { pieces: @readable.pieces, position: @readable.position },
    writer: SavedStream { pieces: @writable.pieces, position: @writable.position },
  }
}
