// Keeps devices from writing where they shouldn't, such as on the guest's other rings.

part of guestring

// A ring can't protect a stretch that it has to write itself.
pub data OverlapsRing { stretch: Stretch }

OverlapsRing is Shown {
  fn text(self) -> Text {
    "the {@stretch.size} bytes at {@stretch.address} can't be protected, since they overlap the ring"
  }
}

// The stretch that the ring takes up, for the guest's other rings to protect.
pub fn Ring.place(self) -> Stretch {
  claim result.address == @layout.address and result.size == 128 + 40 * @layout.slots

  Stretch { address: u64(@layout.address), size: u64(@layout.end() - @layout.address) }
}

// Replaces the list of stretches that no writable buffer may overlap. Requests that were already
// accepted keep their buffers. The stretches may come from the guest, and a failure changes
// nothing.
pub fn Ring.protect(edit self, stretches: [Stretch]) fails OverlapsRing {
  claim succeeds == misses_all(@layout.address, 128 + 40 * @layout.slots, stretches)
  claim @protected == if succeeds { stretches } else { old @protected }
  claim identical(self, Ring { ..old self, protected: @protected, index: @index })

  for stretch in stretches {
    if stretch.overlaps(@layout.address, @layout.end()) { fail OverlapsRing { stretch } }
  }

  @protected = stretches
  @index = StretchIndex.new(stretches)
}

// Whether any of its requests, in flight or waiting, has a byte left to write that it now protects.
// Those in flight may be listed in any order. One that's missing might, so then the answer is yes.
pub fn Ring.can_write_protected(self, requests: [Request]) -> Bool {
  require @owns_all(requests)
  claim never panics
  claim terminates
  claim result
    == not (requests.size >= @in_flight()
      and requests.all(request => request.bare().rest_misses(@protected))
      and @waiting_requests.all(request => request.rest_misses(@protected)))

  requests.size < @in_flight()
    or requests.any(request => request.writer.stream.rest_overlaps(@index))
    or @waiting_requests.any(request => request.writable.rest_overlaps(@index))
}

// Whether none of the bytes that it has left to write is in one of the stretches.
spec fn BareRequest.rest_misses(self, stretches: [Stretch]) -> Bool {
  stream.bytes_miss(@writable.pieces, @writable.position, @writable.size, stretches)
}
