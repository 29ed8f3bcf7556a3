// A request that's given to the wrong ring is the host's own bug. It has to stop there, before the
// guest is told that a request it never posted is done. So does one that's left out of a close
// or a save.

import runtime
import sim
import tasks
import ../guest { Guest, writable }
import ../guestring { Request, Ring }
import ../layout { Layout }
import ./helpers/machine { Fate, Machine, after_a_panic, after_fates }

// Clears the ring at `address`, as a reset does, and accepts one request on a new Ring.
fn one_in_flight(edit memory: [u8], address: Size, tag: u32) -> (Ring, Request) {
  var driver = Guest.new(edit memory, Layout { address, slots: 4 })
  var ring = Ring.new(memory, u64(address), 4) catch e { panic("{e}") }
  request = accept(edit ring, edit memory, edit driver, tag)
  (ring, request)
}

fn accept(edit ring: Ring, edit memory: [u8], edit driver: Guest, tag: u32) -> Request {
  driver.post(edit memory, tag, 0, [writable(900, 8)])
  arrival = ring.next(edit memory) catch e { panic("{e}") } else panic("nothing was posted")
  match take arrival {
    :accepted(request) => request
    :rejected(fault) => panic("{fault}")
  }
}

// Completes a request with tag 7, from a ring at address 0, on a ring that was made after it.
fn complete_on_later_ring(address: Size, tag: u32) {
  var memory = List.filled(1000, u8(0))
  (_earlier_ring, stray) = one_in_flight(edit memory, 0, 7)
  var (ring, _own) = one_in_flight(edit memory, address, tag)
  ring.complete(edit memory, stray)
  panic("the stray request was completed")
}

fn expect_refusal(mistake: fn()) {
  sim.allow_panics(1)
  expect tasks.isolated(() => mistake()) fails tasks.StopReport { .. }
  expect runtime.last_stop()?.kind == "Requires"
}

test "a request can't be completed on a ring at another address" {
  expect_refusal(() => complete_on_later_ring(400, 99))
}

test "a request from before a reset can't be completed on the new ring, even if the tags match" {
  tag = each(u32(99), 7)
  expect_refusal(() => complete_on_later_ring(0, tag))
}

// A ring has tags 7 and 8 in flight, and another has tag 8. This closes or saves the first ring
// with the requests that are chosen from those three.
fn list_requests(is_save: Bool, has_seventh: Bool, has_eighth: Bool, has_stray: Bool) {
  var memory = List.filled(1000, u8(0))
  var driver = Guest.new(edit memory, Layout { address: 0, slots: 8 })
  var ring = Ring.new(memory, 0, 8) catch e { panic("{e}") }
  var given = List<Request>(), kept = List<Request>()
  for (tag, is_given) in [(u32(7), has_seventh), (u32(8), has_eighth)] {
    request = accept(edit ring, edit memory, edit driver, tag)
    if is_given { given.push(request) } else { kept.push(request) }
  }

  (_other_ring, stray) = one_in_flight(edit memory, 512, 8)
  if has_stray { given.push(stray) } else { kept.push(stray) }
  if is_save { _ = ring.save(given) } else { ring.close(given) }
  panic("the list was accepted")
}

test "a ring can't be closed or saved without one of its requests, or with another ring's" {
  is_save = each(false, true)
  (has_seventh, has_eighth, has_stray) = (each(false, true), each(false, true), each(false, true))
  if has_seventh and has_eighth and not has_stray { return }
  expect_refusal(() => list_requests(is_save, has_seventh, has_eighth, has_stray))
}

test "a ring can't be closed or saved once a panic has lost a request" {
  is_save = each(false, true)
  expect_refusal(() => {
    Machine { ring, held, .. } = after_a_panic()
    sim.allow_panics(2)
    if is_save { _ = ring.save(held) } else { ring.close(held) }
    panic("the list was accepted")
  })
}

test "a ring can't be abandoned with another ring's request, even in place of a missing one" {
  has_own = each(false, true)
  expect_refusal(() => {
    var memory = List.filled(1000, u8(0))
    (ring, own) = one_in_flight(edit memory, 0, 7)
    (_other_ring, stray) = one_in_flight(edit memory, 512, 7)
    _ = if has_own { ring.abandon([own, stray]) } else { ring.abandon([stray]) }
    panic("the list was accepted")
  })
}

test "a ring can't be asked about another ring's request, even if more of its own are missing" {
  own = each(0..=2)
  expect_refusal(() => {
    machine = after_fates(List.filled(own, Fate.held))
    other = after_fates([:held])
    _ = machine.ring.can_write_protected(other.held)
    panic("the list was accepted")
  })
}

// A ring has tag 8 in flight, and tag 7 waiting. Another has its own tag 8 in flight.
fn with_one_waiting(mistake: fn(take Ring, take Request, take Ring)) {
  var memory = List.filled(1000, u8(0))
  var driver = Guest.new(edit memory, Layout { address: 0, slots: 8 })
  var ring = Ring.new(memory, 0, 8) catch e { panic("{e}") }
  seventh = accept(edit ring, edit memory, edit driver, 7)
  eighth = accept(edit ring, edit memory, edit driver, 8)
  ring.put_back(seventh)
  (other_ring, _own) = one_in_flight(edit memory, 512, 8)
  mistake(ring, eighth, other_ring)
  panic("the mistake was let through")
}

test "a waiting request doesn't stand in for one that's left out of a close or a save" {
  is_save = each(false, true)
  expect_refusal(() => with_one_waiting((take ring, take _eighth, take _other_ring) => {
    if is_save { _ = ring.save([]) } else { ring.close([]) }
    panic("the list was accepted")
  }))
}

test "a request can't be put back on another ring" {
  expect_refusal(() => with_one_waiting((take _ring, take eighth, take other_ring) => {
    other_ring.put_back(eighth)
  }))
}

// Gives a ring the twin of its own request, from the ring that it was saved from or restored as.
fn use_twin(is_on_restored: Bool, is_close: Bool) {
  var memory = List.filled(1000, u8(0))
  var (ring, request) = one_in_flight(edit memory, 0, 8)
  var held: List<Request> = [request]
  var (restored, twins) = Ring.restore(memory, ring.save(held)) catch e { panic("{e}") }
  if is_on_restored {
    swap(edit ring, edit restored)
    swap(edit held, edit twins)
  }

  if is_close { ring.close(twins) } else { ring.complete(edit memory, twins.remove(0)) }
  panic("the twin was accepted")
}

test "a saved ring and a restored one can't complete or give up each other's requests" {
  (is_on_restored, is_close) = (each(false, true), each(false, true))
  expect_refusal(() => use_twin(is_on_restored, is_close))
}

test "rings get ids that differ, from the whole range" {
  memory = List.filled(1000, u8(0))
  var ids = Set<Int>()
  for _ in 0..1000 { ids.add(Ring.new(memory, 0, 4).id) }
  expect ids.size == 1000 and ids.any(id => id >= 1 << 62)
}
