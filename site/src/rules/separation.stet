// How close one curve comes to another.
import ./curve { Point, is_in_order, level_at }
import ./curve_lemmas { is_straight, keeps_its_separation, next_after }
import ./units { Span, Time, tolerance }

spec fn separation_at(upper: [Point], lower: [Point], time: Time) -> Int {
  level_at(upper, time) - level_at(lower, time)
}

pub fn least_separation(upper: [Point], lower: [Point], span: Span) -> Int {
  claim any time: Time {
    span.start <= time <= span.end and separation_at(upper, lower, time) == result
  }

  claim every time: Time {
    if is_in_order(upper) and is_in_order(lower) and span.has(time) {
      separation_at(upper, lower, time) >= result - tolerance
    }
  }

  // Both curves are straight between their points, so they're closest at one of those or at an end.
  times = [span.start, span.end] + times_within(upper, span) + times_within(lower, span)
  least = times.map(time => level_at(upper, time) - level_at(lower, time)).min()
    else panic("both ends are there")
  prove every time: Time {
    if is_in_order(upper) and is_in_order(lower) and span.has(time) {
      separation_at(upper, lower, time) >= least - tolerance
    }
  } by {
    points_are_enough(upper, lower, span, time, least)
  }

  least
}

fn times_within(curve: [Point], span: Span) -> List<Time> {
  claim every time in result { span.has(time) }
  claim if is_in_order(curve) {
    every point in curve { not span.has(point.time) or result.has(point.time) }
  }

  var times = List<Time>()
  for at in curve.partition_point(point => point.time < span.start)..curve.size {
    if not span.has(curve[at].time) { break }
    times.push(curve[at].time)
  }

  times
}

proof fn points_are_enough(
  upper: [Point],
  lower: [Point],
  span: Span,
  time: Time,
  separation: Int,
) {
  require is_in_order(upper) and is_in_order(lower) and span.has(time)
  require separation_at(upper, lower, span.start) >= separation
    and separation_at(upper, lower, span.end) >= separation
  require every point in upper {
    not span.has(point.time) or separation_at(upper, lower, point.time) >= separation
  }

  require every point in lower {
    not span.has(point.time) or separation_at(upper, lower, point.time) >= separation
  }

  claim separation_at(upper, lower, time) >= separation - tolerance

  piece = straight_part(upper, straight_part(lower, span, time), time)
  keeps_its_separation(upper, lower, piece.start, time, piece.end, separation)
}

// The part of `span` around `time` that has none of the curve's points inside it.
spec fn straight_part(curve: [Point], span: Span, time: Time) -> Span {
  require is_in_order(curve) and span.has(time)
  claim result.has(time) and span.contains(result) and is_straight(curve, result.start, result.end)

  next = next_after(curve, time)
  Span {
    start: if next > 0 { max(span.start, curve[next - 1].time) } else { span.start },
    end: if next < curve.size { min(span.end, curve[next].time) } else { span.end },
  }
}
