part of guestring

// A ring whose requests are safe gives a save that no check of `restore` refuses.
internal proof fn own_save_is_good(ring: Ring, requests: [Request], memory_size: Size) {
  require ring.layout.end() <= memory_size, ring.layout.slots <= ring.limits.max_slots
  require requests.size == ring.in_flight(), ring.taken <= 1 << 62
  require every request in requests { ring.can_serve(request, memory_size) }
  require ring.waiting_are_safe(memory_size)

  spec state = ring.state(requests)
  claim state.is_possible()
  claim ring.limits.allows(state)
  claim state.lies_in(memory_size)
}
