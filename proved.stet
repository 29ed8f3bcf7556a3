// Claims about calls as their caller writes them.

import ./guestring { BadPostCount, Request, RestoreError, Ring }
import ./reader { Reader }
import ./stream { left_in_piece }
import ./writer { Writer, holds }

// The default limit never cuts a buffer short, even one of 4 GiB, which is too large for a test.
pub fn default_chunk_size(edit reader: Reader, memory: [u8]) -> Size {
  require reader.memory_size() <= memory.size, reader.remaining() > 0
  claim result == left_in_piece(reader.pieces(), (old reader).passed())

  reader.next_chunk(memory)?.size else 0
}

data SourceFailed {}

// A device's source of bytes may give out anywhere, as a disk or a socket does, and then either
// fail or come up short. The guest is told of just the bytes that it was given.
pub fn fill_from(
  edit writer: Writer,
  edit memory: [u8],
  count: Size,
  source: [u8],
  may_fail: Bool,
) {
  require writer.memory_size() <= memory.size, count <= writer.remaining()
  spec start = (old writer).written()
  claim writer.written() == start + min(count, source.size)
  claim holds(memory, writer.pieces(), start, source[..min(count, source.size)])
  claim writer.accounts_for(old memory, memory, start)

  spec var filled = 0
  _ = writer.write_in_place(edit memory, count, (at, edit chunk) => {
    invariant holds(memory, (old writer).pieces(), start, source[..filled])

    prove at == filled
    size = min(chunk.size, source.size - at)
    if size == 0 and may_fail { fail SourceFailed {} }
    chunk[..size].copy_from(source[at..at + size])
    spec filled += size
    size
  }) catch _ {
    0
  }
}

// A device takes a post, writes a reply if there's room, and completes it. No post can make that
// panic, so neither later call requires anything of a request that `next` doesn't give it.
pub fn serve_one(edit ring: Ring, edit memory: [u8], reply: [u8], status: u16) fails BadPostCount {
  require ring.layout.end() <= memory.size, ring.taken < Int.max_value()
  proved require ring.waiting_are_safe(memory.size)
  claim never panics
  claim ring.in_flight() == (old ring).in_flight()

  // Nor can any post make it change a protected byte, such as one of another ring's. A request
  // that was waiting may, since it keeps a buffer that has been protected since.
  claim if (old ring).waiting() == 0 {
    every stretch in old ring.protected {
      every at in 0..memory.size {
        if stretch.address <= at < stretch.address + stretch.size { memory[at] == (old memory)[at] }
      }
    }
  }

  arrival = ring.next(edit memory) else return
  match take arrival {
    :accepted(accepted) => {
      var request = accepted
      proof stream.bytes_are_in_pieces(request.writer.pieces())
      request.writer.write(edit memory, reply) catch _ {}
      ring.complete(edit memory, request, status)
    }
    :rejected(_) => {}
  }
}

// A device puts a request back, and asks for the next post. Whatever the guest's memory holds by
// then, all is as if the device had held the request.
pub fn put_back_and_ask(edit ring: Ring, edit memory: [u8], take request: Request) -> Request {
  require ring.layout.end() <= memory.size
  require request.writer.ring_id == ring.id, ring.in_flight() > 0
  claim never panics
  claim identical(ring, old ring) and memory == old memory
  claim result.writer.tag == old request.writer.tag
    and result.writer.ring_id == ring.id
    and result.writer.pieces() == (old request).writer.pieces()
    and result.writer.written() == (old request).writer.written()
    and result.writer.memory_size() == (old request).writer.memory_size()
    and result.reader.has_moved(old request.reader, 0)

  ring.put_back(request)
  arrival = ring.next(edit memory) catch _ { panic("it can't fail") } else panic("one is waiting")
  match take arrival {
    :accepted(returned) => returned
    :rejected(_) => panic("it isn't checked again")
  }
}

// A host takes a post on an idle ring, and then closes it. No post can make that panic.
pub fn give_up_one(take ring: Ring, edit memory: [u8]) fails BadPostCount {
  require ring.layout.end() <= memory.size, ring.taken < Int.max_value(), ring.in_flight() == 0
  claim never panics

  arrival = ring.next(edit memory) else return
  match take arrival {
    :accepted(request) => ring.close([request])
    :rejected(_) => ring.close([])
  }
}

pub type DeviceCall = next | write(List<u8>) | put_back | complete

// A ring has said no, and a device makes a call, on any of its requests. That changes no protected
// byte, and the answer is still no. So the same goes for any run of such calls.
pub fn call_after_a_no(
  edit ring: Ring,
  edit memory: [u8],
  edit held: List<Request>,
  call: DeviceCall,
  which: Size,
) {
  require ring.layout.end() <= memory.size, held.size == ring.in_flight()
  require held.all(request => request.writer.ring_id == ring.id)
  require not ring.can_write_protected(held), call is :next or which < held.size
  claim held.size == ring.in_flight() and held.all(request => request.writer.ring_id == ring.id)
  claim not ring.can_write_protected(held)
  claim every stretch in ring.protected {
    every at in 0..memory.size {
      if stretch.address <= at < stretch.address + stretch.size { memory[at] == (old memory)[at] }
    }
  }

  match call {
    :next => {
      arrival = ring.next(edit memory) catch _ { return } else return
      match take arrival {
        :accepted(request) => {
          proof stream.bytes_are_in_pieces(request.writer.pieces())
          held.push(request)
        }
        :rejected(_) => {}
      }
    }
    :write(reply) => held[which].writer.write(edit memory, reply) catch _ {}
    :put_back => ring.put_back(held.remove(which))
    :complete => ring.complete(edit memory, held.remove(which))
  }
}

// A host saves a ring and restores it with the same limits. That works, and changes nothing but the
// ring's id, so long as each request is as `next` gives it, wherever its cursors have moved since.
pub fn save_and_restore(ring: Ring, requests: [Request], memory: [u8]) -> (Ring, List<Request>)
    fails RestoreError {
  require ring.layout.end() <= memory.size, ring.layout.slots <= ring.limits.max_slots
  require requests.size == ring.in_flight(), ring.taken <= 1 << 62
  proved require every request in requests { ring.can_serve(request, memory.size) }
  proved require ring.waiting_are_safe(memory.size)
  claim never panics
  claim succeeds
  claim if succeeds {
    (restored, twins) = result
    restored.layout == ring.layout
      and restored.limits == ring.limits
      and restored.protected == ring.protected
      and restored.taken == ring.taken
      and restored.completed == ring.completed
      and restored.announced == ring.announced
      and restored.state(twins).waiting == ring.state(requests).waiting
      and twins.size == requests.size
      and every i, twin in twins {
        twin.writer.tag == requests[i].writer.tag
          and twin.reader.pieces() == requests[i].reader.pieces()
          and twin.reader.passed() == requests[i].reader.passed()
          and twin.writer.pieces() == requests[i].writer.pieces()
          and twin.writer.written() == requests[i].writer.written()
      }
  }

  proof guestring.own_save_is_good(ring, requests, memory.size)
  Ring.restore(memory, ring.save(requests), ring.limits)
}
