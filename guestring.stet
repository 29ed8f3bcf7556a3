// The host side of a request ring that's shared with an untrusted guest.
//
// `Ring.next` takes a posted chain, and checks a private copy of it. The device uses the request's
// reader and writer, and passes it to `Ring.complete`, at once or after later ones. If it can't
// finish yet, `Ring.put_back` keeps the request for the next call of `next`. On a reset,
// `Ring.close` gives up the requests that are left, as does `Ring.abandon` if some may be missing.
// `Ring.save` and `Ring.restore` carry a ring and its requests to another process. The calls are in
// ring/, with a file for each job.
//
// Guest memory is one slice, whose indexes are the guest's addresses. Pass the same guest's memory
// to every call. It may grow, but not shrink.

pub module

must only panic explicitly

part ring/request, ring/attaching, ring/serving, ring/serving_terms, ring/notifying
part ring/protecting, ring/closing, ring/saving, proofs/guestring

import ./chain
import ./layout { Completion, Descriptor, Layout, Post, SlotCount }
import ./reader
import ./save { Save, SavedRequest }
import ./stream { SavedStream, Stream }
import ./stretch { StretchIndex, misses_all }
import ./writer

pub type Fault = chain.Fault
pub type Reader = reader.Reader
pub type Writer = writer.Writer
pub type TooShort = stream.TooShort
pub type Piece = stream.Piece
pub type Stretch = stretch.Stretch
pub type RestoreError = save.RestoreError

// What one guest may ask of the host. `max_buffers` and `max_bytes` are for each chain, and count
// both directions together. A ring may come to hold 32 * max_slots * max_buffers bytes of copies,
// with `max_buffers` rounded up to a power of two, and to at least 4. Each slot also has a small
// record of a fixed size.
pub data Limits { max_slots: Size = 1024, max_buffers: Size = 1024, max_bytes: Size = 1 << 24 }

// The guest can overwrite the counters in its memory, so the host keeps its own, which don't wrap.
// `announced` is what `completed` was at the last notification.
//
// `id` ties a request to its ring. The address wouldn't do, since a ring that's made after a reset,
// or for another guest, may have the same one.
pub unique type Ring {
  pub readonly id: Int,
  pub readonly layout: Layout,
  pub readonly limits: Limits,
  pub readonly protected: List<Stretch> = [],
  pub readonly taken: Int = 0,
  pub readonly completed: Int = 0,
  pub readonly announced: Int = 0,
  index: StretchIndex = StretchIndex.empty(),

  // In the order in which they were put back. Each has been taken, and still has its slot.
  waiting_requests: List<BareRequest> = [],

  // These only keep their room, so that a ring that has warmed up doesn't allocate.
  copied: List<Descriptor> = [],
  spare: List<List<Piece>> = [],
}
  where 0 <= announced <= completed <= taken,
    waiting_requests.size <= taken - completed <= layout.slots
  // So the ring's own counters and completions never land in a protected stretch.
  claim misses_all(@layout.address, 128 + 40 * @layout.slots, @protected)
  claim @index.stretches == @protected

// How many requests have been accepted, and are neither completed nor waiting.
pub fn Ring.in_flight(self) -> Size { @taken - @completed - @waiting() }

// How many requests have been put back, and haven't come back yet.
pub fn Ring.waiting(self) -> Size { @waiting_requests.size }

fn new_id() -> Int uses Random { Random.below(Int.max_value()) }
