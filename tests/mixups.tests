// A request that's given to the wrong ring is the host's own bug. It has to stop there, before the
// guest is told that a request it never posted is done.

import runtime
import sim
import tasks
import ../guest { Guest, writable }
import ../guestring { Request, Ring }
import ../layout { Layout }

// Clears the ring at `address`, as a reset does, and accepts one request on a new Ring.
fn one_in_flight(edit memory: [u8], address: Size, tag: u32) -> (Ring, Request) {
  var driver = Guest.new(edit memory, Layout { address, slots: 4 })
  var ring = Ring.new(memory, u64(address), 4) catch e { panic("{e}") }
  driver.post(edit memory, tag, 0, [writable(900, 8)])
  arrival = ring.next(edit memory) catch e { panic("{e}") } else panic("nothing was posted")
  match take arrival {
    :accepted(request) => (ring, request)
    :rejected(fault) => panic("{fault}")
  }
}

// Completes a request with tag 7, from a ring at address 0, on a ring that was made after it.
fn complete_on_later_ring(address: Size, tag: u32) {
  var memory = List.filled(1000, u8(0))
  (_earlier_ring, stray) = one_in_flight(edit memory, 0, 7)
  var (ring, _own) = one_in_flight(edit memory, address, tag)
  ring.complete(edit memory, stray)
  panic("the stray request was completed")
}

fn expect_refusal(address: Size, tag: u32) {
  sim.allow_panics(1)
  expect tasks.isolated(() => complete_on_later_ring(address, tag)) fails tasks.StopReport { .. }
  expect runtime.last_stop()?.kind == "Requires"
}

test "a request can't be completed on a ring at another address" { expect_refusal(400, 99) }

test "a request from before a reset can't be completed on the new ring, even if the tags match" {
  expect_refusal(0, each(u32(99), 7))
}

test "rings get ids that differ, from the whole range" {
  memory = List.filled(1000, u8(0))
  var ids = Set<Int>()
  for _ in 0..1000 { ids.add(Ring.new(memory, 0, 4).id) }
  expect ids.size == 1000 and ids.any(id => id >= 1 << 62)
}
