import ./curve { Point, has_point_at, is_in_order, is_on_line, level_at, never_rises }
import ./curve_lemmas { errors_add, next_after, point_on }
import ./slopes { Slopes, narrowed, rounding_error }
import ./units { Time }

// Leaves out the points that lie along a straight line, apart from those that were placed by hand.
pub fn simplified(points: [Point], by_hand: [Point]) -> List<Point> {
  proved require is_in_order(points)
  claim is_in_order(result)
  claim every point in result { points.has(point) }
  claim every point in points {
    if has_point_at(by_hand, point.time) { has_point_at(result, point.time) }
  }

  claim every start: Int {
    every end: Int {
      if start < end and never_rises(points, start, end) { never_rises(result, start, end) }
    }
  }

  // No real corner is dropped, and neither is an end.
  claim passes_through(result, points)
  claim result.first() == points.first() and result.last() == points.last()
  claim every time: Time {
    (level_at(result, time) - level_at(points, time)).abs() <= rounding_error + 2
  }

  var kept = List<Point>()

  // The slopes that the last line may have, if it's to pass all the points that it has replaced.
  var allowed: Slopes? = none
  for at, point in points {
    invariant is_in_order(kept) and kept.last() == points[..at].last()
    invariant if kept is [.., first, last] {
      every dropped in points {
        if first.time < dropped.time < last.time {
          allowed is some(range) and range.all_pass(first, dropped)
        }
      }
    }

    if kept is [.., first, middle] {
      narrower = narrowed(allowed, first, middle)
      if narrower.reach(first, point)
          and climbs_alike(first, middle, point)
          and not has_point_at(by_hand, middle.time) {
        kept[kept.size - 1] = point
        allowed = narrower
        continue
      }
    }

    kept.push(point)
    allowed = none
  }

  prove every time: Time {
    (level_at(kept, time) - level_at(points, time)).abs() <= rounding_error + 2
  } by {
    stays_close(kept, points, time)
  }

  kept
}

// Each line of the curve passes all the points between its ends, give or take rounding.
pub spec fn passes_through(curve: [Point], points: [Point]) -> Bool {
  every i in 1..curve.size {
    every point in points {
      if curve[i - 1].time < point.time < curve[i].time {
        is_on_line(curve[i - 1], point, curve[i], rounding_error)
      }
    }
  }
}

// Joining a level line to one that climbs, however gently, could put a rise into a pause.
fn climbs_alike(first: Point, middle: Point, last: Point) -> Bool {
  (middle.level > first.level) == (last.level > middle.level)
}

proof fn stays_close(kept: [Point], points: [Point], time: Time) {
  require is_in_order(kept) and is_in_order(points) and passes_through(kept, points)
  require kept.first() == points.first() and kept.last() == points.last()
  require every point in kept { points.has(point) }
  claim (level_at(kept, time) - level_at(points, time)).abs() <= rounding_error + 2

  (long, short) = (next_after(kept, time), next_after(points, time))
  if 0 < short < points.size {
    (from, to, first, last) = (kept[long - 1], kept[long], points[short - 1], points[short])

    // The short line lies within the long one that replaced it.
    prove from.time <= first.time and last.time <= to.time
    errors_add(from, first, point_on(points, time), last, to, rounding_error)
    prove is_on_line(from, point_on(points, time), to, rounding_error + 1)
    prove is_on_line(from, point_on(kept, time), to, 1)
  }
}
