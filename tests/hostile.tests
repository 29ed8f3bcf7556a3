// Runs the package and the plain host side by side, each on its own copy of a guest's memory. The
// guest keeps rewriting its descriptors and counters, and the two must agree on every byte. Now and
// then the ring is saved and restored, or a request is put back, which to the plain host is nothing
// at all.

import random { Rng }
import ../guestring { Limits, Request, Ring, Stretch, TooShort, ring_after }
import ../layout { Layout }
import ./helpers/model { Chain, Host, bytes_left, chunk_size, cursor_of, load, put, store }
import ./helpers/plain_save { PlainCursor, PlainRequest, PlainSave }

const memory_size = 900
const ring_at = 200

// Indirect tables usually start at one of the eight descriptors that lie here.
const tables_at = 40

// An accepted request, in the plain host. `chain` is what's left of its streams.
data Expected { tag: Int, whole: Chain, chain: Chain, written: Int = 0 }

unique type World {
  rng: Rng,
  ring: Ring,
  memory: List<u8>,
  requests: List<Request> = [],
  host: Host,
  expected_memory: List<u8>,
  expected: List<Expected> = [],
  // The plain host's device keeps these on a side list, where the package's puts them back.
  set_aside: List<Expected> = [],
  // Which fault codes have come up, with 0 for acceptance.
  outcomes: Set<Int> = Set(),
  // How restoring a forged save has ended.
  verdicts: Set<Text> = Set(),
}

fn World.new(seed: Int) -> World {
  var rng = random.new(seed)
  slots = 1 << rng.below(4)
  limits = Limits { max_buffers: rng.below(8), max_bytes: rng.below(100) }
  count = [0, (1 << 31) - 5, (1 << 32) - 5][rng.below(3)]
  var memory = rng.bytes(memory_size)
  put(edit memory, ring_at, 4, count)
  host = Host {
    address: ring_at,
    slots,
    max_buffers: limits.max_buffers,
    max_bytes: limits.max_bytes,
    taken: count,
    completed: count,
    announced: count,
  }

  ring = ring_after(count, Layout { address: ring_at, slots }, limits)
  World { rng, ring, memory, host, expected_memory: memory }
}

fn World.poke(edit self, at: Int, size: Int, value: i128) {
  put(edit @memory, at, size, value)
  put(edit @expected_memory, at, size, value)
}

// Returns `usual`, or now and then one of the others.
fn World.mostly(edit self, usual: Int, others: [i128]) -> i128 {
  if @rng.chance(0.93) { usual } else { others[@rng.below(others.size)] }
}

fn World.scribble_descriptor(edit self, at: Int, entries: Int) {
  flags = @mostly([0, 1, 1, 2, 3, 3, 4][@rng.below(7)], [5, 6, 8, 0x8001])
  (address, size) = if flags == 4 {
    (tables_at + 16 * @rng.below(2), 16 * @rng.between(1, 6))
  } else {
    (if @rng.chance(0.7) { @rng.between(650, 890) } else { @rng.below(700) }, @rng.below(20))
  }

  @poke(at, 8, @mostly(address, [memory_size - size, memory_size - size + 1, (1 << 64) - 1]))
  @poke(at + 8, 4, @mostly(size, [0, 17, 0xffff_fff0]))
  @poke(at + 12, 2, flags)
  @poke(at + 14, 2, @mostly(@rng.below(entries), [entries, 0xffff]))
}

fn World.scribble(edit self) {
  slots = @host.slots
  for i in 0..8 { @scribble_descriptor(tables_at + 16 * i, 3) }
  for i in 0..slots {
    @scribble_descriptor(ring_at + 128 + 16 * i, slots)
    post_at = ring_at + 128 + 16 * slots + 8 * i
    @poke(post_at, 4, @rng.below(1 << 32))
    @poke(post_at + 4, 4, @mostly(@rng.below(slots), [slots, 0x1_0000]))
  }

  @poke(ring_at, 4, @mostly(@host.taken + @rng.below(slots + 1), [0, 1 << 31]))
  @poke(ring_at + 4, 4, max(@host.completed + @rng.between(-3, 4), 0))
  @poke(ring_at + 64, 8, @rng.next())
}

// Most stretches are small, and lie where the buffers do.
fn World.protect(edit self) {
  var stretches = List<(i128, i128)>()
  for _ in 0..@rng.below(4) {
    usual = if @rng.chance(0.7) { @rng.between(650, 910) } else { @rng.below(700) }
    address = @mostly(usual, [0, 1 << 32, (1 << 64) - 1])
    stretches.push((address, @mostly(@rng.below(30), [0, 1 << 32, (1 << 64) - 1])))
  }

  is_allowed = @host.protect(stretches)
  given = stretches.map(((address, size)) => Stretch { address: u64(address), size: u64(size) })
  @ring.protect(given) catch _ {
    expect not is_allowed
    return
  }

  expect is_allowed
}

fn World.ask(self) {
  is_yes = @expected.any(each => @host.can_write_protected(each.chain))
    or @set_aside.any(each => @host.can_write_protected(each.chain))
  expect @ring.can_write_protected(@requests) == is_yes
  if @requests.size > 0 { expect @ring.can_write_protected(@requests[1..]) }
}

fn World.put_back(edit self, which: Int) {
  @ring.put_back(@requests.remove(which))
  @set_aside.push(@expected.remove(which))
}

fn World.get_back(edit self, take expected: Expected) {
  arrival = @ring.next(edit @memory) catch e { panic("{e}") } else panic("nothing came back")
  match take arrival {
    :accepted(request) => @requests.push(request)
    :rejected(fault) => panic("{fault}")
  }

  @expected.push(expected)
}

fn World.next(edit self) {
  if @set_aside.pop() is some(expected) { return @get_back(expected) }
  untaken = @host.untaken(@expected_memory)
  is_overfull = untaken + @expected.size > @host.slots
  arrival = @ring.next(edit @memory) catch _ {
    expect is_overfull
    return
  } else {
    expect untaken == 0
    return
  }

  expect untaken > 0 and not is_overfull
  var code = 0
  match take arrival {
    :accepted(request) => @requests.push(request)
    :rejected(fault) => code = fault.code
  }

  @outcomes.add(code)
  (tag, head) = @host.take_post(@expected_memory)
  {
    chain = @host.walk(@expected_memory, head)
    @expected.push(Expected { tag, whole: chain, chain })
    expect code == 0
  } catch rejected {
    expect code == rejected.code
    @host.answer(edit @expected_memory, tag, code, 0, 0)
  }

  @host.publish_taken(edit @expected_memory)
}

fn World.read(edit self, which: Int, count: Size) {
  edit bytes = @expected[which].chain.readable
  var out = List.filled(count, u8(0))
  @requests[which].reader.read(@memory, edit out) catch _ {
    expect count > bytes.size
    return
  }

  expect out == load(@expected_memory, edit bytes, count)
}

fn World.skip(edit self, which: Int, count: Size) {
  edit bytes = @expected[which].chain.readable
  @requests[which].reader.skip(count) catch _ {
    expect count > bytes.size
    return
  }

  bytes.remove_range(0, count)
}

fn World.next_chunk(edit self, which: Int, limit: Size) {
  edit bytes = @expected[which].chain.readable
  values = load(@expected_memory, edit bytes, min(chunk_size(bytes), limit))
  match @requests[which].reader.next_chunk(@memory, limit) {
    some(chunk) => expect chunk == values and not chunk.is_empty()
    none => expect values.is_empty()
  }
}

fn World.write(edit self, which: Int, count: Size) {
  edit expected = @expected[which]
  values = @rng.bytes(count)
  @requests[which].writer.write(edit @memory, values) catch _ {
    expect count > expected.chain.writable.size
    return
  }

  store(edit @expected_memory, edit expected.chain.writable, values)
  expected.written += count
}

data SourceFailed {}

// The device's source may give out before it has `count` bytes, and then fails or comes up short.
fn World.write_in_place(edit self, which: Int, count: Size) {
  edit expected = @expected[which]
  source = @rng.bytes(@rng.below(count + 4))
  may_fail = @rng.chance(0.5)
  given = min(count, source.size)
  total = @requests[which].writer.write_in_place(edit @memory, count, (at, edit chunk) => {
    size = min(chunk.size, source.size - at)
    if size == 0 and may_fail { fail SourceFailed {} }
    chunk[..size].copy_from(source[at..at + size])
    size
  }) catch e {
    expect (e is TooShort(_)) == (count > expected.chain.writable.size)
    if e is TooShort(_) { return }
    given
  }

  expect total == given and count <= expected.chain.writable.size
  store(edit @expected_memory, edit expected.chain.writable, source[..given])
  expected.written += given
}

// The reader may be another request's, and its buffers may overlap the writer's.
fn World.copy_from(edit self, from: Int, to: Int, count: Size) {
  var reader = @requests[from].reader, sources = @expected[from].chain.readable
  edit expected = @expected[to]
  @requests[to].writer.copy_from(edit @memory, edit reader, count) catch _ {
    expect count > min(sources.size, expected.chain.writable.size)
    @requests[from].reader = reader
    return
  }

  var left = count
  while left > 0 {
    size = min(left, min(chunk_size(sources), chunk_size(expected.chain.writable)))
    values = load(@expected_memory, edit sources, size)
    store(edit @expected_memory, edit expected.chain.writable, values)
    left -= size
  }

  expected.written += count
  @requests[from].reader = reader
  @expected[from].chain.readable = sources
}

fn World.complete(edit self, which: Int) {
  status = u16(@rng.below(1 << 16))
  @ring.complete(edit @memory, @requests.remove(which), status)
  expected = @expected.remove(which)
  @host.answer(edit @expected_memory, expected.tag, 0, status, expected.written)
}

// The guest reboots and clears its ring, with any number of requests at any stage.
fn World.reboot(edit self) {
  for at in ring_at..ring_at + 128 + 40 * @host.slots {
    if not @host.is_cleared(@expected_memory) {
      expect Ring.new(@memory, ring_at, u32(@host.slots)) fails :not_cleared
    }

    @poke(at, 1, 0)
  }

  fresh = Ring.new(@memory, ring_at, u32(@host.slots), @ring.limits) catch e { panic("{e}") }
  var held = List<Request>()
  while @requests.size > 0 { held.push(@requests.remove(@rng.below(@requests.size))) }
  replace(edit @ring, fresh).close(held)
  @host.reset()
  @expected.clear()
  @set_aside.clear()
}

fn World.plain_save(self) -> PlainSave {
  PlainSave {
    version: if @set_aside.is_empty() { 1 } else { 2 },
    address: @host.address,
    slots: @host.slots,
    completed: @host.completed,
    announced: @host.announced,
    protected: @host.protected,
    requests: @expected.map(plain_request),
    waiting: @set_aside.map(plain_request),
  }
}

fn plain_request(expected: Expected) -> PlainRequest {
  PlainRequest {
    tag: expected.tag,
    reader: cursor_of(expected.whole.readable, expected.chain.readable),
    writer: cursor_of(expected.whole.writable, expected.chain.writable),
  }
}

// Closes the ring, and goes on with one that's restored from `save`.
fn World.restore(edit self, save: [u8]) {
  (ring, requests) = Ring.restore(@memory, save, @ring.limits)
  expect ring.save(requests) == save
  replace(edit @ring, ring).close(replace(edit @requests, requests))
}

// Lists the requests in a new order, saves them, and mostly goes on from that save.
fn World.save(edit self) {
  for i in 0..@requests.size {
    other = @rng.below(i + 1)
    @requests.swap(i, other)
    @expected.swap(i, other)
  }

  save = @ring.save(@requests)
  expect save == @plain_save().bytes()
  if @rng.chance(0.8) {
    @restore(save) catch e { panic("{e}") }
  }
}

fn World.forge_cursor(edit self) -> PlainCursor {
  var buffers = List<(i128, i128)>()
  for _ in 0..@rng.below(3) {
    size = @rng.between(1, 20)
    usual = if @rng.chance(0.7) { @rng.between(650, 890) } else { @rng.below(700) }
    address = @mostly(usual, [memory_size - size, memory_size - size + 1, 1 << 56, (1 << 64) - 1])
    buffers.push((address, @mostly(size, [0, 0xffff_ffff, 1 << 32])))
  }

  size = buffers.sum(buffer => buffer.1)
  PlainCursor { passed: @mostly(@rng.below(Int(size) + 1), [size, size + 1, 1 << 63]), buffers }
}

// Restores a save that has been tampered with, and has a right checksum. If it's accepted, the run
// goes on from what it says.
fn World.forge(edit self) {
  var forged = @plain_save()
  forged.slots = @mostly(@host.slots, [0, 3, 2048, 1 << 17])
  forged.address = @mostly(ring_at, [memory_size - 100, 1 << 56, (1 << 64) - 1])
  forged.announced = @mostly(@host.announced, [@host.completed, @host.completed + 1])
  forged.completed = @mostly(@host.completed, [@host.completed + 1, (1 << 63) - 1])
  if @rng.chance(0.2) {
    forged.protected.push((@rng.below(memory_size), @rng.below(30)))
  }

  if forged.requests.size > 0 and @rng.chance(0.7) { _ = forged.requests.remove(0) }
  tag = @mostly(@rng.below(1 << 32), [1 << 32])
  request = PlainRequest { tag, reader: @forge_cursor(), writer: @forge_cursor() }
  if @rng.chance(0.3) { forged.waiting.push(request) } else { forged.requests.push(request) }
  forged.version = @mostly(if forged.waiting.is_empty() { 1 } else { 2 }, [0, 2, 3])

  verdict = forged.verdict(memory_size, 1024, @host.max_buffers, @host.max_bytes)
  @verdicts.add(verdict)
  @restore(forged.bytes()) catch e {
    expect e.name == verdict
    return
  }

  expect verdict == "restored"
  @host.resume(forged)
  @expected = forged.requests.map(expected_of)
  @set_aside = forged.waiting.map(expected_of)
}

fn expected_of(request: PlainRequest) -> Expected {
  (reader, writer) = (request.reader, request.writer)
  Expected {
    tag: Int(request.tag),
    whole: Chain { readable: bytes_left(reader, 0), writable: bytes_left(writer, 0) },
    chain: Chain {
      readable: bytes_left(reader, reader.passed),
      writable: bytes_left(writer, writer.passed),
    },
    written: Int(writer.passed),
  }
}

fn World.step(edit self) {
  held = @requests.size
  match @rng.below(24) {
    0 | 1 => @scribble()
    2 => expect @ring.take_notification(@memory) == @host.take_notification(@expected_memory)
    3 if held > 0 => @complete(@rng.below(held))
    4 | 5 if held > 0 => @read(@rng.below(held), @rng.below(16))
    6 | 7 | 8 if held > 0 => @write(@rng.below(held), @rng.below(16))
    9 if held > 0 => @skip(@rng.below(held), @rng.below(4))
    10 if held > 0 => @next_chunk(@rng.below(held), @rng.below(16))
    11 | 12 if held > 0 => @copy_from(@rng.below(held), @rng.below(held), @rng.below(16))
    13 | 14 if held > 0 => @write_in_place(@rng.below(held), @rng.below(16))
    18 => @protect()
    19 => @save()
    20 => @forge()
    21 | 22 if held > 0 => @put_back(@rng.below(held))
    else => @next()
  }
}

// Returns the outcomes that the run's posts had, and the verdicts on its forged saves.
fn run(seed: Int) -> (Set<Int>, Set<Text>) {
  var world = World.new(seed)
  for step in 0..500 {
    // This comes late, since a new ring's counters are far from wrapping.
    if step == 400 { world.reboot() } else { world.step() }
    expect world.memory == world.expected_memory and world.ring.in_flight() == world.expected.size
    expect world.ring.waiting() == world.set_aside.size
    world.ask()
    for i, expected in world.expected {
      expect world.requests[i].reader.remaining() == expected.chain.readable.size
      expect world.requests[i].writer.remaining() == expected.chain.writable.size
    }
  }

  while world.set_aside.size > 0 { world.next() }
  while world.requests.size > 0 { world.complete(0) }
  expect world.memory == world.expected_memory
  World { requests, outcomes, verdicts, .. } = take world
  requests.drop_empty()
  (outcomes, verdicts)
}

test "the package agrees with the plain host, whatever the guest does" (seed: Int) { _ = run(seed) }

test "those runs reach acceptance and every fault, of a chain and of a save" {
  runs = List.filled_by(40, seed => run(seed))
  expect Set.of(runs.flat_map(seen => seen.0.keys())) == Set.of([0, 1, 2, 3, 4, 5, 6, 7, 8])
  expect Set.of(runs.flat_map(seen => seen.1.keys())).keys().sorted()
    == ["damaged", "outside_memory", "over_limits", "restored", "unknown_version"]
}
