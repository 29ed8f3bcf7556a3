// Says whether a buffer overlaps any of a ring's protected stretches, by a binary search. A save
// may list millions of them, so comparing each with every buffer would let it hang the host.

must only panic explicitly

import ./chain { Stretch, misses_all }

// No memory reaches past this address.
const top = 1 << 56

// The addresses of a stretch that some memory could have.
data Span { start: Size, end: Size }

// Empty stretches are left out, as are those inside an earlier one, so the spans' ends are in order
// as well as their starts.
pub type StretchIndex { pub readonly stretches: ProofOnly<List<Stretch>>, spans: List<Span> }

pub inline fn StretchIndex.empty() -> StretchIndex {
  StretchIndex { stretches: proof_only([]), spans: [] }
}

pub fn StretchIndex.new(stretches: [Stretch]) -> StretchIndex {
  var sorted = stretches.map(span_of)
  sorted.sort_by_int(span => span.start)
  var spans = List<Span>(), reach = 0
  for span in sorted {
    if span.end > max(span.start, reach) {
      spans.push(span)
      reach = span.end
    }
  }

  StretchIndex { stretches: proof_only(stretches), spans }
}

fn span_of(stretch: Stretch) -> Span {
  start = Int(min(stretch.address, top))
  Span { start, end: start + Int(min(stretch.size, u64(top - start))) }
}

// Whether any stretch has one of the addresses from `start` up to `end`.
pub inline fn StretchIndex.overlaps(self, start: Int, end: Int) -> Bool {
  // Most lists are this short, and a search would cost them about 3% of a request.
  if @spans.size <= 4 {
    return @spans.any(span => start < span.end and span.start < end) and start < end
  }

  count = @spans.partition_point(span => span.start < end)
  count > 0 and start < min(end, @spans[count - 1].end)
}
