import system { FakeLog, FakeStdout }

test "the demo answers all four posts, and interrupts the guest once" {
  var stdout = FakeStdout.new()
  code = with Console = edit stdout, Log = FakeLog.new() { main() }
  expect code == 0
  expect stdout.out.utf8_lossy().lines() == [
    "host: rejected a post, since the chain reaches outside guest memory",
    "host: finished request 4",
    "host: finished request 2",
    "host: finished request 1",
    "host: interrupting the guest",
    "guest: request 3: fault 5, status 0, 0 bytes",
    "guest: request 4: fault 0, status 1, 0 bytes",
    "guest: request 2: fault 0, status 0, 8 bytes",
    "guest: request 1: fault 0, status 0, 8 bytes",
    `guest: my buffers hold ["sector 2", "sec", "tor 0"]`,
  ]
}
