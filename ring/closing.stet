// Gives up a ring and its requests, as a host does when the guest resets a device.

part of guestring

// Gives up a ring, its waiting requests, and all of those in flight, which may be listed in any
// order. It isn't given the guest's memory, so it can't answer any of them.
// allow(slow-guard): giving the requests up goes through the same list.
pub fn Ring.close(take self, take requests: List<Request>) {
  // Requests can't be copied, so this many of its own are all of them.
  require requests.size == @in_flight(), @owns_all(requests)

  _ = @abandon(requests)
}

// Closes a ring with whichever of its requests in flight the host still has, and returns how many
// were missing. A missing one that's still alive can go on writing its buffers.
pub fn Ring.abandon(take self, take requests: List<Request>) -> Size {
  require requests.size <= @in_flight(), @owns_all(requests)
  claim never panics
  claim result + old requests.size == (old self).in_flight()

  missing = @in_flight() - requests.size
  for request in take requests {
    Request { writer, .. } = take request
    _ = writer.finish()
  }

  missing
}
