// The host side of a request ring that's shared with an untrusted guest.
//
// `Ring.next` takes a posted chain, and checks a private copy of it. The device uses the request's
// reader and writer, and passes it to `Ring.complete`, at once or after later ones. If it can't
// finish yet, `Ring.put_back` keeps the request for the next call of `next`. On a reset,
// `Ring.close` gives up the requests that are left, as does `Ring.abandon` if some may be missing.
// `Ring.save` and `Ring.restore` carry a ring and its requests to another process.
//
// Guest memory is one slice, whose indexes are the guest's addresses. Pass the same guest's memory
// to every call. It may grow, but not shrink.

pub module

must only panic explicitly

part ring/attaching, ring/protecting, ring/closing, ring/saving, proofs/guestring

import ./chain
import ./layout { Completion, Descriptor, Layout, Post, SlotCount }
import ./reader
import ./save { Save, SavedRequest }
import ./stream { SavedStream, Stream }
import ./stretch { StretchIndex, misses_all }
import ./writer

pub type Fault = chain.Fault
pub type Reader = reader.Reader
pub type Writer = writer.Writer
pub type TooShort = stream.TooShort
pub type Piece = stream.Piece
pub type Stretch = stretch.Stretch
pub type RestoreError = save.RestoreError

// What one guest may ask of the host. `max_buffers` and `max_bytes` are for each chain, and count
// both directions together. A ring may come to hold 32 * max_slots * max_buffers bytes of copies,
// with `max_buffers` rounded up to a power of two.
pub data Limits { max_slots: Size = 1024, max_buffers: Size = 1024, max_bytes: Size = 1 << 24 }

// A chain that was accepted. It can't be copied or dropped, and only `Ring.complete`,
// `Ring.put_back`, `Ring.close` or `Ring.abandon` uses it up. A panic can still lose it.
pub unique type Request { pub reader: Reader, pub writer: Writer }

// A request without its ring's id, or the duty to finish it. A waiting request is kept like this,
// or no host could ever drop a Ring. Restoring makes every request from one, and claims describe
// both kinds through it.
type BareRequest { tag: u32, readable: Stream, writable: Stream }

// A rejected chain has already been answered, so it's only reported for the host's log.
pub type Arrival = accepted(Request) | rejected(Fault)

// The guest can overwrite the counters in its memory, so the host keeps its own, which don't wrap.
// `announced` is what `completed` was at the last notification.
//
// `id` ties a request to its ring. The address wouldn't do, since a ring that's made after a reset,
// or for another guest, may have the same one.
pub unique type Ring {
  pub readonly id: Int,
  pub readonly layout: Layout,
  pub readonly limits: Limits,
  pub readonly protected: List<Stretch> = [],
  pub readonly taken: Int = 0,
  pub readonly completed: Int = 0,
  pub readonly announced: Int = 0,
  index: StretchIndex = StretchIndex.empty(),

  // In the order in which they were put back. Each has been taken, and still has its slot.
  waiting_requests: List<BareRequest> = [],

  // These only keep their room, so that a ring that has warmed up doesn't allocate.
  copied: List<Descriptor> = [],
  spare: List<List<Piece>> = [],
}
  where 0 <= announced <= completed <= taken,
    waiting_requests.size <= taken - completed <= layout.slots
  // So the ring's own counters and completions never land in a protected stretch.
  claim misses_all(@layout.address, 128 + 40 * @layout.slots, @protected)
  claim @index.stretches == @protected

// The guest's count of posts went backward, or it has more posts unanswered than the ring has
// slots.
pub data BadPostCount { posted: u32 }

BadPostCount is Shown {
  fn text(self) -> Text {
    "the guest's count of posts, {@posted}, doesn't fit its ring"
  }
}

// How many requests have been accepted, and are neither completed nor waiting.
pub fn Ring.in_flight(self) -> Size { @taken - @completed - @waiting() }

// How many requests have been put back, and haven't come back yet.
pub fn Ring.waiting(self) -> Size { @waiting_requests.size }

fn Ring.owns(self, request: Request) -> Bool { request.writer.ring_id == @id }

fn Ring.owns_all(self, requests: [Request]) -> Bool { requests.all(request => @owns(request)) }

// Returns the waiting request that was put back last. If there's none, it takes the oldest post, or
// returns none if there isn't one. A failure changes nothing.
pub inline fn Ring.next(edit self, edit memory: [u8]) -> Arrival? fails BadPostCount {
  require @layout.end() <= memory.size
  claim terminates
  claim @keeps_setup(old self) and @announced == old @announced
  claim only_ring_changed(old memory, memory, @layout)

  // A waiting request comes back as it was put back, whatever memory holds, and nothing else
  // changes.
  spec was_waiting = old @waiting_requests
  claim identical(@waiting_requests, was_waiting[..max(was_waiting.size - 1, 0)])
  claim if was_waiting.last() is some(last) {
    succeeds
      and result is some(:accepted(request))
      and identical(request.bare(), last)
      and request.writer.ring_id == @id
      and memory == old memory
      and identical(self, Ring { ..old self, waiting_requests: @waiting_requests })
  }

  // No post is passed over, and none is taken unless the guest has made it and has a slot for it.
  spec ahead = ((old memory).load_le32(old @layout.address) - old @taken).floor_mod(1 << 32)
  spec asks_guest = was_waiting.is_empty()
  claim fails == (asks_guest and ahead + old @taken - old @completed > @layout.slots)
  claim if succeeds { (result is none) == (asks_guest and ahead == 0) }
  claim if asks_guest and succeeds and result is not none {
    @taken == old @taken + 1 and memory.load_le32(@layout.address + 64) == @taken % (1 << 32)
  } else {
    memory == old memory and @taken == old @taken and @completed == old @completed
  }

  // A rejected post is answered at once, and an accepted one isn't yet.
  spec tag = (old self).next_tag(old memory)
  claim if succeeds and result is some(:rejected(fault)) {
    fault.code != 0
      and @has_answered(memory, old @completed, Completion { tag, fault: fault.code })
      and same_except(old memory, memory, @layout.address + 64, 8, @answer_at(old @completed), 16)
  }

  claim if asks_guest and succeeds and result is some(:accepted(request)) {
    @completed == old @completed
      and same_except(old memory, memory, @layout.address + 64, 4, 0, 0)
      and request.writer.tag == tag
      and request.writer.ring_id == @id
      and request.writer.written() == 0
      and request.reader.passed() == 0
      and request.reader.remaining() + request.writer.remaining() <= @limits.max_bytes
  }

  // A post is accepted exactly when its chain is good, and then the cursors have its buffers.
  spec buffers = (old self).next_buffers(old memory)
  claim if asks_guest and succeeds and result is some(arrival) {
    (arrival is :accepted(_))
      == (buffers is some(all)
        and chain.are_allowed(all, memory.size, @layout, @protected, @limits.max_bytes))
  }

  claim if asks_guest and succeeds and result is some(:accepted(request)) {
    buffers is some(all)
      and request.reader.pieces() == chain.pieces_of(all, is_writable: false)
      and request.writer.pieces() == chain.pieces_of(all, is_writable: true)
  }

  // Whatever the guest posts, no cursor leaves its memory, and no device can write to the ring or
  // to a protected stretch.
  claim if asks_guest and succeeds and result is some(:accepted(request)) {
    request.reader.memory_size() == memory.size
      and request.writer.memory_size() == memory.size
      and request.reader.pieces().all(piece => piece.address + piece.size <= memory.size)
      and request.writer.pieces().all(piece => piece.address + piece.size <= memory.size)
      and request.writer.pieces().all(piece => misses(piece, @layout))
      and request.writer.pieces().all(piece => misses_all(piece.address, piece.size, @protected))
  }

  // So a save that holds it will restore.
  claim if (old self).waiting_are_safe(memory.size)
      and succeeds
      and result is some(:accepted(request)) {
    @can_serve(request, memory.size)
  }

  if @waiting_requests.pop() is some(waiting) { return :accepted(waiting.into_request(@id)) }

  posted = memory.load_le32(@layout.posted_at())
  untaken = posted -% u32.wrap(@taken)
  if untaken == 0 { return none }
  if untaken > @layout.slots - (@taken - @completed) { fail BadPostCount { posted } }

  post = Post.load(memory, @layout.post_at(u32.wrap(@taken)))
  prove post.tag == @next_tag(memory)
  var readable = @new_stream(memory.size), writable = @new_stream(memory.size)
  @load_chain(memory, post.head, edit readable, edit writable) catch fault {
    @recycle(readable, writable)
    @mark_taken(edit memory)
    @answer(edit memory, Completion { tag: post.tag, fault: fault.code })
    return :rejected(fault)
  }

  @mark_taken(edit memory)
  :accepted(Request { reader: Reader.new(readable), writer: Writer.new(writable, post.tag, @id) })
}

// Tells the guest that a request from this ring is done, and how many bytes its writer wrote.
// `status` is passed on as it is, for the device and its driver to give a meaning to.
pub fn Ring.complete(edit self, edit memory: [u8], take request: Request, status: u16 = 0) {
  require @layout.end() <= memory.size
  require @owns(request), @in_flight() > 0
  claim @keeps_setup(old self) and @announced == old @announced and @taken == old @taken
  claim identical(@waiting_requests, old @waiting_requests)
  claim only_ring_changed(old memory, memory, @layout)
  claim same_except(old memory, memory, @layout.address + 68, 4, @answer_at(old @completed), 16)
  claim @has_answered(memory, old @completed, Completion {
    tag: old request.writer.tag,
    status,
    written: u64((old request).writer.written()),
  })

  Request { reader, writer } = take request
  @answer(edit memory, Completion { tag: writer.tag, status, written: u64(writer.written()) })
  @recycle(reader.stream, writer.finish())
}

// Keeps a request from this ring, as it is, for `next` to return before any post. It isn't given
// the guest's memory, so the guest can't tell.
pub fn Ring.put_back(edit self, take request: Request) {
  require @owns(request), @in_flight() > 0
  claim identical(self, Ring { ..old self, waiting_requests: @waiting_requests })
  claim @waiting() == (old self).waiting() + 1 and @in_flight() == (old self).in_flight() - 1
  claim identical(@waiting_requests[..@waiting() - 1], old @waiting_requests)
  claim identical(@waiting_requests[@waiting() - 1], (old request).bare())
  claim every size: Size {
    if (old self).waiting_are_safe(size) and (old self).can_serve(old request, size) {
      @waiting_are_safe(size)
    }
  }

  Request { reader, writer } = take request
  tag = writer.tag
  @waiting_requests.push(BareRequest { tag, readable: reader.stream, writable: writer.finish() })
}

fn BareRequest.into_request(take self, ring_id: Int) -> Request {
  Request { reader: Reader.new(@readable), writer: Writer.new(@writable, @tag, ring_id) }
}

// Says whether to interrupt the guest now: its threshold has been reached, and hadn't been at the
// last notification. Call it after each batch of `next` and `complete` calls, since a rejection
// counts too, and even if `next` failed.
pub fn Ring.take_notification(edit self, memory: [u8]) -> Bool {
  require @layout.end() <= memory.size

  // The latest count, up to `completed`, that has the threshold's 32 bits.
  spec reached =
    old @completed - (old @completed - memory.load_le32(old @layout.address + 4)).floor_mod(1 << 32)

  claim result == (old @announced < reached and @completed - reached < 1 << 31)
  claim @announced == if result { @completed } else { old @announced }
  claim @keeps_setup(old self) and @taken == old @taken and @completed == old @completed
  claim identical(@waiting_requests, old @waiting_requests)

  // The threshold wraps, so it stands for whichever count is nearest to `completed`.
  passed_by = i32.wrap(u32.wrap(@completed) -% memory.load_le32(@layout.threshold_at()))
  is_due = 0 <= passed_by < @completed - @announced
  if is_due { @announced = @completed }
  is_due
}

fn new_id() -> Int uses Random { Random.below(Int.max_value()) }

inline fn Ring.new_stream(edit self, memory_size: Size) -> Stream {
  Stream.new(memory_size, @spare.pop() else [])
}

inline fn Ring.recycle(edit self, take readable: Stream, take writable: Stream) {
  @spare.push(writable.into_pieces())
  @spare.push(readable.into_pieces())
}

inline fn Ring.load_chain(
  edit self,
  memory: [u8],
  head: u32,
  edit readable: Stream,
  edit writable: Stream,
) fails Fault {
  chain.copy_chain(memory, @layout, head, @limits.max_buffers, edit @copied)

  // The empty index gives a ring that protects nothing a loop of its own, with no test of the list.
  // That test would cost a chain of small buffers about 8%.
  (size, max_bytes) = (memory.size, @limits.max_bytes)
  if @protected.is_empty() {
    empty = StretchIndex.empty()
    chain.check_chain(@copied, size, @layout, empty, max_bytes, edit readable, edit writable)
  } else {
    chain.check_chain(@copied, size, @layout, @index, max_bytes, edit readable, edit writable)
  }
}

inline fn Ring.mark_taken(edit self, edit memory: [u8]) {
  @taken += 1
  memory.store_le32(@layout.taken_at(), u32.wrap(@taken))
}

inline fn Ring.answer(edit self, edit memory: [u8], completion: Completion) {
  completion.store(edit memory, @layout.completion_at(u32.wrap(@completed)))
  @completed += 1
  memory.store_le32(@layout.completed_at(), u32.wrap(@completed))
}

// The claims above are written in these terms, which take their offsets from README.md.

spec fn only_ring_changed(before: [u8], after: [u8], ring: Layout) -> Bool {
  before.size == after.size and every at in 0..after.size {
    after[at] == before[at] or ring.address <= at < ring.address + 128 + 40 * ring.slots
  }
}

// Whether two memories are the same, outside two ranges of addresses.
spec fn same_except(before: [u8], after: [u8], a: Int, a_size: Int, b: Int, b_size: Int) -> Bool {
  before.size == after.size and every at in 0..after.size {
    after[at] == before[at] or a <= at < a + a_size or b <= at < b + b_size
  }
}

spec fn Ring.keeps_setup(self, before: Ring) -> Bool {
  @id == before.id
    and @layout == before.layout
    and @limits == before.limits
    and @protected == before.protected
}

spec fn misses(piece: Piece, ring: Layout) -> Bool {
  piece.address + piece.size <= ring.address
    or piece.address >= ring.address + 128 + 40 * ring.slots
}

spec fn Request.bare(self) -> BareRequest {
  BareRequest { tag: @writer.tag, readable: @reader.stream, writable: @writer.stream }
}

// Whether it's within the ring's limits, stays in memory, and can't write the ring.
spec fn BareRequest.is_safe_on(self, ring: Layout, limits: Limits, memory_size: Int) -> Bool {
  pieces = @readable.pieces + @writable.pieces
  @readable.memory_size <= memory_size
    and @writable.memory_size <= memory_size
    and pieces.size <= min(limits.max_buffers, ring.slots + 65535)
    and pieces.sum(piece => piece.size) <= limits.max_bytes
    and pieces.all(piece => piece.address + piece.size <= memory_size)
    and @writable.pieces.all(piece => misses(piece, ring))
}

// Whether a request in flight is the ring's own, and is safe on it.
internal spec fn Ring.can_serve(self, request: Request, memory_size: Int) -> Bool {
  request.writer.ring_id == @id and request.bare().is_safe_on(@layout, @limits, memory_size)
}

// Whether each waiting request will be safe when it comes back.
internal spec fn Ring.waiting_are_safe(self, memory_size: Int) -> Bool {
  every request in @waiting_requests { request.is_safe_on(@layout, @limits, memory_size) }
}

spec fn Ring.next_tag(self, memory: [u8]) -> u32 {
  memory.load_le32(
    @layout.address + 128 + 16 * @layout.slots + 8 * (u32.wrap(@taken) % @layout.slots)
  )
}

spec fn Ring.next_buffers(self, memory: [u8]) -> List<Descriptor>? {
  at = @layout.address + 128 + 16 * @layout.slots + 8 * (u32.wrap(@taken) % @layout.slots)
  chain.buffers_of(memory, @layout, memory.load_le32(at + 4), @limits.max_buffers)
}

spec fn Ring.answer_at(self, number: Int) -> Int {
  @layout.address + 128 + 24 * @layout.slots + 16 * (u32.wrap(number) % @layout.slots)
}

// Whether completion `number` is the last one, and the guest can see it.
spec fn Ring.has_answered(self, memory: [u8], number: Int, answer: Completion) -> Bool {
  at = @answer_at(number)
  @completed == number + 1
    and memory.load_le32(@layout.address + 68) == @completed % (1 << 32)
    and memory.load_le32(at) == answer.tag
    and memory.load_le16(at + 4) == answer.fault
    and memory.load_le16(at + 6) == answer.status
    and memory.load_le64(at + 8) == answer.written
}
