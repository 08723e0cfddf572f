// Lists of spans, and the moments that they cover.
import ./units { Span }

pub spec fn covers(spans: [Span], time: Int) -> Bool {
  any span in spans { span.start <= time < span.end }
}

// The spans are in order, with a gap between each and the next.
pub spec fn are_apart(spans: [Span]) -> Bool {
  every later in 0..spans.size {
    every earlier in 0..later { spans[earlier].end < spans[later].start }
  }
}

// Joins the spans that touch or overlap.
pub fn merged(spans: [Span]) -> List<Span> {
  claim are_apart(result)
  claim every time: Int { covers(result, time) == covers(spans, time) }
  claim every span in spans {
    any whole in result { whole.contains(span) }
  }

  sorted = spans.sorted_by(span => span.start)
  var joined = List<Span>()
  for at, span in sorted {
    invariant every time: Int { covers(joined, time) == covers(sorted[..at], time) }
    invariant every whole in joined { at > 0 and whole.start <= sorted[at - 1].start }

    if edit joined.last() is some(last) and span.start <= last.end {
      last.end = max(last.end, span.end)
    } else {
      joined.push(span)
    }
  }

  joined
}

// Whether any of the spans has a part between these times.
pub fn any_overlaps(spans: [Span], start: Int, end: Int) -> Bool {
  proved require are_apart(spans)
  claim result == any span in spans { span.overlaps(start, end) }

  next = spans.partition_point(span => span.end <= start)
  next < spans.size and spans[next].start < end
}

// Spans that cover the same moments overlap the same stretches.
pub proof fn overlap_alike(one: [Span], other: [Span], start: Int, end: Int) {
  require start < end and every time: Int { covers(one, time) == covers(other, time) }
  claim (any span in one { span.overlaps(start, end) })
    == any span in other { span.overlaps(start, end) }

  if one.first_where(span => span.overlaps(start, end)) is some(span) {
    prove covers(one, max(start, span.start))
  }

  if other.first_where(span => span.overlaps(start, end)) is some(span) {
    prove covers(other, max(start, span.start))
  }
}

// There's only one way to cover some moments with spans that are apart.
pub proof fn cover_is_unique(one: [Span], other: [Span]) {
  require are_apart(one) and are_apart(other)
  require every time: Int { covers(one, time) == covers(other, time) }
  claim one == other

  // The first spans both start at the first moment that's covered, and end at the next that isn't.
  if one.size > 0 { prove covers(one, one[0].start) }
  if other.size > 0 { prove covers(other, other[0].start) }
  if one.size > 0 and other.size > 0 {
    prove not covers(one, one[0].end) and not covers(other, other[0].end)
    cover_is_unique(one[1..], other[1..])
  }
}
