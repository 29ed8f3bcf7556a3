// A request that's given to the wrong ring is the host's own bug. It has to stop there, before the
// guest is told that a request it never posted is done. So does one that's left out of a close
// or a save, and a call that's given too little memory.

import runtime
import sim
import tasks
import ../guest { readable, writable }
import ../guestring { Request, Ring }
import ../layout { Completion }
import ./helpers/machine { Fate, Machine, after_a_panic, after_fates }

// Only a broken `require` counts, so a mistake can end with a `panic` of its own, which saves it
// from finishing its requests.
fn expect_refusal(mistake: fn()) {
  sim.allow_panics(1)
  expect tasks.isolated(() => mistake()) fails tasks.StopReport { .. }
  expect runtime.last_stop()?.kind == "Requires"
}

type Call = complete | put_back | close | abandon | save | can_write_protected

// Gives the ring these requests, or the first of them if the call takes only one.
fn Machine.give(take self, call: Call, take requests: List<Request>) {
  var Machine { memory, ring, held: _unlisted, .. } = take self
  match call {
    :complete => ring.complete(edit memory, requests.remove(0))
    :put_back => ring.put_back(requests.remove(0))
    :close => ring.close(requests)
    :abandon => _ = ring.abandon(requests)
    :save => _ = ring.save(requests)
    :can_write_protected => _ = ring.can_write_protected(requests)
  }

  panic("the mistake was let through")
}

// Completes a request with tag 7, from a ring at address 0, on a ring that was made after it.
fn complete_on_later_ring(address: Size, tag: u32) {
  earlier = after_fates([:held])
  var later = Machine.new(address: address, memory: earlier.memory)
  later.accept(tag, [writable(1000, 4)])
  later.give(:complete, take earlier.held)
}

test "a request can't be completed on a ring at another address" {
  expect_refusal(() => complete_on_later_ring(512, 99))
}

test "a request from before a reset can't be completed on the new ring, even if the tags match" {
  tag = each(u32(99), 7)
  expect_refusal(() => complete_on_later_ring(0, tag))
}

// Returns a request that's in flight on another guest's ring, at the same address.
fn stray(tag: u32) -> Request {
  var other = Machine.new()
  other.accept(tag, [writable(1000, 4)])
  request = other.release(tag)
  other.held.drop_empty()
  request
}

test "a ring can't be closed or saved without one of its requests, or with another ring's" {
  call = each(Call.close, :save)
  own_tags = each(List<u32>(), [7], [8], [7, 8])
  has_stray = own_tags.size == 2 or each(false, true)
  expect_refusal(() => {
    var machine = after_fates([:held, :held]), listed = List<Request>()
    for tag in own_tags { listed.push(machine.release(tag)) }
    if has_stray { listed.push(stray(8)) }
    machine.give(call, listed)
  })
}

test "a ring can't be closed or saved once a panic has lost a request" {
  call = each(Call.close, :save)
  expect_refusal(() => {
    var machine = after_a_panic()
    eighth = machine.release(8)
    sim.allow_panics(2)
    machine.give(call, [eighth])
  })
}

test "a ring can't be abandoned with another ring's request, even in place of a missing one" {
  has_own = each(false, true)
  expect_refusal(() => {
    var machine = after_fates([:held]), listed = List<Request>()
    if has_own { listed.push(machine.release(7)) }
    listed.push(stray(7))
    machine.give(:abandon, listed)
  })
}

test "a ring can't be asked about another ring's request, even if more of its own are missing" {
  own = List.filled(each(0..=2), Fate.held)
  expect_refusal(() => after_fates(own).give(:can_write_protected, [stray(7)]))
}

test "a waiting request doesn't stand in for one that's left out of a close or a save" {
  call = each(Call.close, :save)
  expect_refusal(() => after_fates([:waiting, :held]).give(call, []))
}

test "a request can't be put back on another ring" {
  seventh = each(Fate.completed, :waiting)
  expect_refusal(() => after_fates([seventh, :held]).give(:put_back, [stray(8)]))
}

test "a saved ring and a restored one can't complete or give up each other's requests" {
  (call, is_on_restored) = (each(Call.complete, :close), each(false, true))
  expect_refusal(() => {
    var machine = after_fates([:held]), twin = machine.restored(machine.save())
    if is_on_restored { swap(edit machine, edit twin) }
    machine.give(call, take twin.held)
  })
}

// Two rings that were restored from one save, which had tag 7 in flight.
fn restored_twice() -> (Machine, Machine) {
  saved = after_fates([:held])
  save = saved.save()
  both = (saved.restored(save), saved.restored(save))
  saved.close()
  both
}

test "of two rings that were restored from one save, only a request's own will take it" {
  var (own, other) = restored_twice()
  own.complete(7)
  expect own.collect() == Completion { tag: 7 }
  own.close()
  other.close()

  call = each(Call.all)
  expect_refusal(() => {
    (a, b) = restored_twice()
    b.give(call, take a.held)
  })
}

test "rings get ids that differ, from the whole range" {
  memory = List.filled(1000, u8(0))
  var ids = Set<Int>()
  for _ in 0..1000 { ids.add(Ring.new(memory, 0, 4).id) }
  expect ids.size == 1000 and ids.any(id => id >= 1 << 62)
}

type MemoryUse = read | write | complete | next | take_notification

// Accepts a request in 4096 bytes of memory, and then gives one call only the first `size` of them.
fn use_first_bytes(size: Size, use: MemoryUse) {
  var machine = Machine.new()
  machine.accept(7, [readable(1000, 4), writable(2000, 4)])
  machine.memory.truncate(size)
  match use {
    :read => _ = machine.read(1)
    :write => machine.write("x")
    :complete => machine.complete(7)
    :next => expect machine.next() is none
    :take_notification => expect not machine.is_notified()
  }

  machine.close()
}

test "a cursor needs all of the memory that its request was accepted in" {
  use = each(MemoryUse.read, :write)
  use_first_bytes(4096, use)
  expect_refusal(() => use_first_bytes(4095, use))
}

test "a ring's own calls need only the memory that holds the ring" {
  use = each(MemoryUse.complete, :next, :take_notification)
  use_first_bytes(448, use)
  expect_refusal(() => use_first_bytes(447, use))
}
