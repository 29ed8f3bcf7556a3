// Takes posts, and completes requests or puts them back. serving_terms.stet has the claims' terms.

part of guestring

// A rejected chain has already been answered, so it's only reported for the host's log.
pub type Arrival = accepted(Request) | rejected(Fault)

// The guest's count of posts went backward, or it has more posts unanswered than the ring has
// slots.
pub data BadPostCount { posted: u32 }

BadPostCount is Shown {
  fn text(self) -> Text {
    "the guest's count of posts, {@posted}, doesn't fit its ring"
  }
}

// Returns the waiting request that was put back last. If there's none, it takes the oldest post, or
// returns none if there isn't one. A failure changes nothing.
pub inline fn Ring.next(edit self, edit memory: [u8]) -> Arrival? fails BadPostCount {
  require @layout.end() <= memory.size
  claim terminates
  claim @keeps_setup(old self) and @announced == old @announced
  claim only_ring_changed(old memory, memory, @layout)

  // A waiting request comes back as it was put back, whatever memory holds. Otherwise no post is
  // passed over, and none is taken unless the guest has made it and has a slot for it.
  spec was_waiting = old @waiting_requests
  spec ahead = ((old memory).load_le32(old @layout.address) - old @taken).floor_mod(1 << 32)
  claim identical(@waiting_requests, was_waiting[..max(was_waiting.size - 1, 0)])
  claim if was_waiting.last() is some(last) {
    succeeds
      and result is some(:accepted(request))
      and identical(request.bare(), last)
      and request.writer.ring_id == @id
      and @took_nothing(old self, old memory, memory)
  } else if ahead + old @taken - old @completed > @layout.slots {
    fails and @took_nothing(old self, old memory, memory)
  } else if ahead == 0 {
    succeeds and result is none and @took_nothing(old self, old memory, memory)
  } else {
    succeeds and result is some(arrival) and @took_post(old self, old memory, memory, arrival)
  }

  // A save that holds the request will restore.
  claim if (old self).waiting_are_safe(memory.size)
      and succeeds
      and result is some(:accepted(request)) {
    @can_serve(request, memory.size)
  }

  if @waiting_requests.pop() is some(waiting) { return :accepted(waiting.into_request(@id)) }

  posted = memory.load_le32(@layout.posted_at())
  untaken = posted -% u32.wrap(@taken)
  if untaken == 0 { return none }
  if untaken > @layout.slots - (@taken - @completed) { fail BadPostCount { posted } }

  post = Post.load(memory, @layout.post_at(u32.wrap(@taken)))
  prove post.tag == @next_tag(memory)
  var readable = @new_stream(memory.size), writable = @new_stream(memory.size)
  @load_chain(memory, post.head, edit readable, edit writable) catch fault {
    @recycle(readable, writable)
    @mark_taken(edit memory)
    @answer(edit memory, Completion { tag: post.tag, fault: fault.code })
    return :rejected(fault)
  }

  @mark_taken(edit memory)
  :accepted(Request { reader: Reader.new(readable), writer: Writer.new(writable, post.tag, @id) })
}

// Tells the guest that a request from this ring is done, and how many bytes its writer wrote.
// `status` is passed on as it is, for the device and its driver to give a meaning to.
pub fn Ring.complete(edit self, edit memory: [u8], take request: Request, status: u16 = 0) {
  require @layout.end() <= memory.size
  require @owns(request), @in_flight() > 0
  claim @keeps_setup(old self) and @announced == old @announced and @taken == old @taken
  claim identical(@waiting_requests, old @waiting_requests)
  claim only_ring_changed(old memory, memory, @layout)
  claim same_except(old memory, memory, @layout.address + 68, 4, @answer_at(old @completed), 16)
  claim @has_answered(memory, old @completed, Completion {
    tag: old request.writer.tag,
    status,
    written: u64((old request).writer.written()),
  })

  Request { reader, writer } = take request
  @answer(edit memory, Completion { tag: writer.tag, status, written: u64(writer.written()) })
  @recycle(reader.stream, writer.finish())
}

// Keeps a request from this ring, as it is, for `next` to return before any post. It isn't given
// the guest's memory, so the guest can't tell.
pub fn Ring.put_back(edit self, take request: Request) {
  require @owns(request), @in_flight() > 0
  claim identical(self, Ring { ..old self, waiting_requests: @waiting_requests })
  claim @waiting() == (old self).waiting() + 1 and @in_flight() == (old self).in_flight() - 1
  claim identical(@waiting_requests[..@waiting() - 1], old @waiting_requests)
  claim identical(@waiting_requests[@waiting() - 1], (old request).bare())
  claim every size: Size {
    if (old self).waiting_are_safe(size) and (old self).can_serve(old request, size) {
      @waiting_are_safe(size)
    }
  }

  Request { reader, writer } = take request
  tag = writer.tag
  @waiting_requests.push(BareRequest { tag, readable: reader.stream, writable: writer.finish() })
}

inline fn Ring.new_stream(edit self, memory_size: Size) -> Stream {
  Stream.new(memory_size, @spare.pop() else [])
}

inline fn Ring.recycle(edit self, take readable: Stream, take writable: Stream) {
  @spare.push(writable.into_pieces())
  @spare.push(readable.into_pieces())
}

inline fn Ring.load_chain(
  edit self,
  memory: [u8],
  head: u32,
  edit readable: Stream,
  edit writable: Stream,
) fails Fault {
  chain.copy_chain(memory, @layout, head, @limits.max_buffers, edit @copied)

  // The empty index gives a ring that protects nothing a loop of its own, with no test of the list.
  // That test would cost a chain of small buffers about 8%.
  (size, max_bytes) = (memory.size, @limits.max_bytes)
  if @protected.is_empty() {
    empty = StretchIndex.empty()
    chain.check_chain(@copied, size, @layout, empty, max_bytes, edit readable, edit writable)
  } else {
    chain.check_chain(@copied, size, @layout, @index, max_bytes, edit readable, edit writable)
  }
}

inline fn Ring.mark_taken(edit self, edit memory: [u8]) {
  @taken += 1
  memory.store_le32(@layout.taken_at(), u32.wrap(@taken))
}

inline fn Ring.answer(edit self, edit memory: [u8], completion: Completion) {
  completion.store(edit memory, @layout.completion_at(u32.wrap(@completed)))
  @completed += 1
  memory.store_le32(@layout.completed_at(), u32.wrap(@completed))
}
