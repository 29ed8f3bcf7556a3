// The stretches of addresses that a ring protects, and whether a buffer overlaps one.
//
// Three types name a range of the guest's addresses:
// - A `Stretch` is one to protect, just as the host gave it. Nothing bounds its numbers.
// - A `Span` is a stretch as the index keeps it, cut down so that its end is a number that fits.
// - A `Piece`, in stream.stet, is a buffer or a part of one, for a cursor to read or write.

must only panic explicitly

// Some of the guest's addresses. It may be empty, or reach past the end of memory.
pub data Stretch { address: u64, size: u64 }

// Whether it has any of the addresses from `start` up to `end`. Its own end may not fit in 64 bits.
internal inline fn Stretch.overlaps(self, start: Int, end: Int) -> Bool {
  require 0 <= start <= end

  first = max(@address, u64(start))
  first < u64(end) and first - @address < @size
}

// Whether none of the `size` bytes at `address` is in one of the stretches.
pub spec fn misses_all(address: Int, size: Int, stretches: [Stretch]) -> Bool {
  every stretch in stretches {
    size == 0
      or stretch.size == 0
      or address + size <= stretch.address
      or address >= stretch.address + stretch.size
  }
}

// No memory reaches past this address.
const top = 1 << 56

// The addresses of a stretch that some memory could have.
data Span { start: Size, end: Size }

// Says whether a buffer overlaps any of a ring's protected stretches, by a binary search. A save
// may list millions of them, so comparing each with every buffer would let it hang the host.
//
// Empty stretches are left out, as are those inside an earlier one, so the spans' ends are in order
// as well as their starts.
pub type StretchIndex { pub readonly stretches: ProofOnly<List<Stretch>>, spans: List<Span> }
  claim is_ascending(@spans)
  claim every at in 0..top { covers(@spans, at) == protects(@stretches, at) }

pub inline fn StretchIndex.empty() -> StretchIndex {
  StretchIndex { stretches: proof_only([]), spans: [] }
}

pub fn StretchIndex.new(stretches: [Stretch]) -> StretchIndex {
  claim result.stretches == stretches

  var sorted = stretches.map(span_of)
  sorted.sort_by_int(span => span.start)
  var spans = List<Span>(), reach = 0
  for i, span in sorted {
    invariant every kept in spans {
      every later in sorted[i..] { kept.start <= later.start }
    }

    invariant reach == (spans.last()?.end else 0)
    invariant every at in 0..top { covers(spans, at) == covers(sorted[..i], at) }

    if span.end > max(span.start, reach) {
      spans.push(span)
      reach = span.end
    }
  }

  StretchIndex { stretches: proof_only(stretches), spans }
}

fn span_of(stretch: Stretch) -> Span {
  start = Int(min(stretch.address, top))
  Span { start, end: start + Int(min(stretch.size, u64(top - start))) }
}

// Whether any stretch has one of the addresses from `start` up to `end`.
pub inline fn StretchIndex.overlaps(self, start: Int, end: Int) -> Bool {
  proved require 0 <= start <= end <= top
  claim result == not misses_all(start, end - start, @stretches)

  proof shares_an_address(@spans, @stretches, start, end)

  // Most lists are this short, and a search would cost them about 3% of a request.
  if @spans.size <= 4 {
    return @spans.any(span => start < span.end and span.start < end) and start < end
  }

  count = @spans.partition_point(span => span.start < end)
  count > 0 and start < min(end, @spans[count - 1].end)
}

spec fn is_ascending(spans: [Span]) -> Bool {
  every j in 0..spans.size {
    spans[j].start < spans[j].end and every i in 0..j {
      spans[i].start <= spans[j].start and spans[i].end <= spans[j].end
    }
  }
}

spec fn covers(spans: [Span], at: Int) -> Bool {
  any span in spans { span.start <= at < span.end }
}

spec fn protects(stretches: [Stretch], at: Int) -> Bool {
  any stretch in stretches { stretch.address <= at < stretch.address + stretch.size }
}

// Two ranges overlap exactly when the later start is in both.
proof fn shares_an_address(spans: [Span], stretches: [Stretch], start: Int, end: Int) {
  require 0 <= start <= end <= top
  require every at in 0..top { covers(spans, at) == protects(stretches, at) }
  claim misses_all(start, end - start, stretches)
    == every span in spans { min(end, span.end) <= max(start, span.start) }

  prove every span in spans {
    at = max(start, span.start)
    if at < min(end, span.end) { covers(spans, at) and protects(stretches, at) }
  }

  prove every stretch in stretches {
    at = max(start, Int(stretch.address))
    if at < min(end, stretch.address + stretch.size) {
      protects(stretches, at) and covers(spans, at)
    }
  }
}
