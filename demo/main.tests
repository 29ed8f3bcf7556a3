import system { FakeLog, FakeStdout }
import ../tests/helpers/machine { Machine }
import ../tests/helpers/polling { expect_timely_interrupts }

test "the demo answers all four posts, and interrupts the guest once" {
  var stdout = FakeStdout.new()
  code = with Console = edit stdout, Log = FakeLog.new() { main() }
  expect code == 0
  expect stdout.out.utf8_lossy().lines() == [
    "host: rejected a post, since the chain reaches outside guest memory",
    "host: finished request 4",
    "host: finished request 2",
    "host: finished request 1",
    "host: interrupting the guest",
    "guest: request 3: fault 5, status 0, 0 bytes",
    "guest: request 4: fault 0, status 1, 0 bytes",
    "guest: request 2: fault 0, status 0, 8 bytes",
    "guest: request 1: fault 0, status 0, 8 bytes",
    `guest: my buffers hold ["sector 2", "sec", "tor 0"]`,
  ]
}

// Has the host answer a batch of posts, which are each good or not, and counts its interrupts.
fn interrupts_for(are_good: [Bool], threshold: u32) -> Size {
  var Machine { memory, driver, ring, held } = Machine.new()
  var stdout = FakeStdout.new()
  for i, is_good in are_good {
    answer = writable(if is_good { 2000 } else { 4090 }, 8)
    driver.post(edit memory, u32(i), u16(2 * i), [readable(1000, 4), answer])
  }

  driver.notify_after(edit memory, threshold)
  with Console = edit stdout {
    take_posts(edit ring, edit memory, edit held) catch e { panic("{e}") }
    serve(edit ring, edit memory, held)
  }

  stdout.out.utf8_lossy().count("interrupting")
}

test "a guest that's waiting for a rejected post is interrupted" {
  expect interrupts_for([false], 1) == 1
}

test "any mix of good and bad posts gives one interrupt if it reaches the threshold, or else none" {
  count = each(0..=4)
  good_bits = each(0..(1 << count))
  threshold = each(1..=5)
  are_good = List.filled_by(count, i => (good_bits >> i) % 2 == 1)
  expect interrupts_for(are_good, u32(threshold)) == if threshold <= count { 1 } else { 0 }
}

test "the demo gives each interrupt that's due, and reports each bad count" (seed: Int) {
  var stdout = FakeStdout.new()
  expect_timely_interrupts(seed, (edit ring, edit memory, is_bad) => {
    with Console = edit stdout {
      var queue = List<Request>(), is_reported = false
      take_posts(edit ring, edit memory, edit queue) catch _ { is_reported = true }
      serve(edit ring, edit memory, queue)
      expect is_reported == is_bad
    }

    stdout.out.utf8_lossy().count("interrupting")
  })
}
