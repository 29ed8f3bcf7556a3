// README.md's console, whose socket keeps filling up.

import ../guest { readable }
import ../guestring { Ring }
import ../layout { Completion }
import ./machine { Machine }

// It stands in for a socket that can take `room` more bytes.
data Socket { sent: List<u8> = [], room: Size = 0 }

// Run this when the guest says that it has posted, and when the socket has room again.
fn poll_console(edit ring: Ring, edit memory: [u8], edit socket: Socket) {
  while socket.room > 0 and ring.next(edit memory) is some(arrival) {
    match take arrival {
      :accepted(accepted) => {
        var request = accepted
        while request.reader.next_chunk(memory, socket.room) is some(chunk) {
          socket.sent.extend(chunk)
          socket.room -= chunk.size
        }

        // If any is left, the socket is full, and that ends the loop.
        if request.reader.remaining() > 0 {
          ring.put_back(request)
        } else {
          ring.complete(edit memory, request)
        }
      }
      :rejected(_) => {}
    }
  }
}

test "a console sends every byte once and in order, however little room it gets at a time" {
  room = each(1..=12)
  var machine = Machine.new(), socket = Socket {}
  machine.memory[1000..1011].copy_from("hello world")
  machine.driver.post(edit machine.memory, 1, 0, [readable(1000, 2), readable(1002, 3)])
  machine.driver.post(edit machine.memory, 2, 2, [readable(1005, 6)])
  for turn in 1..=11.ceil_div(room) {
    socket.room = room
    poll_console(edit machine.ring, edit machine.memory, edit socket) catch e { panic("{e}") }
    expect socket.sent.size == min(turn * room, 11) and machine.ring.in_flight() == 0
    expect machine.ring.waiting() == if socket.sent.size is 5 | 11 { 0 } else { 1 }
  }

  expect socket.sent.utf8() == "hello world"
  for tag in 1..=2 { expect machine.collect() == Completion { tag: u32(tag) } }
  expect machine.collect() is none
  machine.close()
}
