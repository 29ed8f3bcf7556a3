// A guest for any example that polls a ring.

import random
import ../../guest { readable, writable }
import ../../guestring { Ring }
import ./machine { Machine }

// Before each poll the guest may post, move its threshold, and break or mend its count of posts. It
// expects an interrupt from just the polls after which its threshold is newly reached. `poll` is
// told whether the count is bad, and returns how many interrupts there have been so far.
pub fn expect_timely_interrupts(seed: Int, poll: fn(edit Ring, edit [u8], Bool) -> Size) {
  var rng = random.new(seed), machine = Machine.new()
  var posted = 0, announced = 0, interrupts = 0
  for _ in 0..40 {
    while machine.driver.has_room() and rng.chance(0.5) {
      answer = writable(if rng.chance(0.8) { 2000 } else { 4096 }, 8)
      machine.driver.post(edit machine.memory, 7, 0, [readable(1000, 4), answer])
      posted += 1
    }

    is_bad = rng.chance(0.3)
    threshold = max(machine.ring.completed + rng.between(-1, 3), 0)
    machine.memory.store_le32(0, u32(if is_bad { posted + 100 } else { posted }))
    machine.memory.store_le32(4, u32(threshold))
    given = poll(edit machine.ring, edit machine.memory, is_bad)
    if announced < threshold <= machine.ring.completed { interrupts += 1 }
    expect given == interrupts
    announced = machine.ring.announced
    while machine.collect() is not none {}
  }

  machine.close()
}
