#!/bin/sh
# Checks that the compiler refuses a device that could complete a request twice, or never, or that
# uses a ring or a request that it has given up, or a request that it has put back.

folder=$(mkdir -p tmp && mktemp -d tmp/misuse_XXXXXX) || exit 1
trap 'rm -rf "$folder"' EXIT
status=0

# Checks a program whose device has the body on standard input.
check_device() {
  cat > "$folder/device.stet" <<END
import guestring { Request, Ring, Writer }

pub fn serve(take ring: Ring, edit memory: [u8], take request: Request) {
$(cat)
}
END
  stet check "$folder/device.stet" > "$folder/report" 2>&1
}

complain() {
  echo "not so: $1"
  cat "$folder/report"
  status=1
}

# The error's code is named, so that a typo in a case can't pass for a refusal.
refused() {
  if check_device || ! grep -q "error: $2:" "$folder/report"; then
    complain "$1 is refused with $2"
  fi
}

check_device <<END || complain "completing a request once is allowed"
  ring.complete(edit memory, request)
END

refused "completing a request twice" use-after-move <<END
  ring.complete(edit memory, request)
  ring.complete(edit memory, request)
END

refused "copying a request" unmet-trait <<END
  ring.complete(edit memory, copy request)
  ring.complete(edit memory, request)
END

refused "copying a writer into a second request" unmet-trait <<END
  twin = Request { reader: request.reader, writer: copy request.writer }
  ring.complete(edit memory, twin)
  ring.complete(edit memory, request)
END

refused "dropping a request" not-finished <<END
  _ = take request
END

refused "dropping a request when a write fails" not-finished <<END
  request.writer.write(edit memory, "hello")
  ring.complete(edit memory, request)
END

refused "dropping a list of requests" not-finished <<END
  var queue = List<Request>()
  queue.push(request)
END

refused "dropping what next returned" not-finished <<END
  ring.complete(edit memory, request)
  _ = ring.next(edit memory)
END

refused "taking a writer apart" not-yours <<END
  Writer { .. } = take request.writer
END

refused "finishing a writer without its ring" not-public <<END
  _ = request.writer.finish()
END

refused "making a writer" not-public <<END
  writer = Writer.new(request.reader.stream, 7, ring.id)
  ring.complete(edit memory, Request { reader: request.reader, writer })
  ring.complete(edit memory, request)
END

refused "changing a writer's tag" private-field <<END
  request.writer.tag = 7
  ring.complete(edit memory, request)
END

refused "moving a writer to another ring" private-field <<END
  request.writer.ring_id = ring.id
  ring.complete(edit memory, request)
END

refused "copying a ring" unmet-trait <<END
  var twin = copy ring
  twin.complete(edit memory, request)
END

check_device <<END || complain "closing a ring with its request is allowed"
  ring.close([request])
END

refused "taking a post from a closed ring" use-after-move <<END
  ring.close([request])
  if ring.next(edit memory) is some(_arrival) { panic("it took a post") }
END

refused "closing a ring twice" use-after-move <<END
  ring.close([request])
  ring.close([])
END

refused "writing a request that was given up" use-after-move <<END
  ring.close([request])
  request.writer.write(edit memory, "hello")
END

refused "completing a request that was given up" use-after-move <<END
  var fresh = Ring.new(memory, 0, 8) catch e { panic("{e}") }
  ring.close([request])
  fresh.complete(edit memory, request)
END

refused "giving up a request that was completed" use-after-move <<END
  ring.complete(edit memory, request)
  ring.close([request])
END

refused "giving up a request twice" borrow-conflict <<END
  ring.close([request, request])
END

check_device <<END || complain "abandoning a ring with its request is allowed"
  _ = ring.abandon([request])
END

refused "completing a request on an abandoned ring" use-after-move <<END
  _ = ring.abandon([])
  ring.complete(edit memory, request)
END

refused "writing a request that was abandoned with its ring" use-after-move <<END
  _ = ring.abandon([request])
  request.writer.write(edit memory, "hello")
END

check_device <<END || complain "completing a request after a save is allowed"
  var held: List<Request> = [request]
  _ = ring.save(held)
  ring.complete(edit memory, held.remove(0))
  held.drop_empty()
END

refused "listing a request twice in a save" borrow-conflict <<END
  _ = ring.save([request, request])
END

refused "dropping a request that was saved" not-finished <<END
  held: List<Request> = [request]
  _ = ring.save(held)
END

check_device <<END || complain "putting a request back is allowed"
  ring.put_back(request)
END

refused "putting a request back twice" use-after-move <<END
  ring.put_back(request)
  ring.put_back(request)
END

refused "completing a request that's waiting" use-after-move <<END
  ring.put_back(request)
  ring.complete(edit memory, request)
END

refused "listing a request that's waiting in a close" use-after-move <<END
  ring.put_back(request)
  ring.close([request])
END

exit $status
