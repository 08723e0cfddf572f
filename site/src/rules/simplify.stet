import ./curve { Point, between, has_point_at, is_in_order, never_rises }

// How far from a straight line rounding alone can put a point, in thousandths of a decibel.
const rounding_error = 3

// Leaves out the points that lie along a straight line, apart from those that were placed by hand.
pub fn simplified(points: [Point], by_hand: [Point]) -> List<Point> {
  proved require is_in_order(points)
  claim is_in_order(result)
  claim every point in result { points.has(point) }
  claim every point in points {
    if has_point_at(by_hand, point.time) { has_point_at(result, point.time) }
  }

  claim every start: Int {
    every end: Int {
      if start < end and never_rises(points, start, end) { never_rises(result, start, end) }
    }
  }

  var kept = List<Point>()
  for at, point in points {
    invariant is_in_order(kept) and kept.last() == points[..at].last()

    if kept is [.., first, middle]
        and is_straight(first, middle, point)
        and not has_point_at(by_hand, middle.time) {
      kept[kept.size - 1] = point
    } else {
      kept.push(point)
    }
  }

  kept
}

fn is_straight(first: Point, middle: Point, last: Point) -> Bool {
  // Joining a level line to one that climbs, however gently, could put a rise into a pause.
  (middle.level > first.level) == (last.level > middle.level)
    and (between(first, last, middle.time) - middle.level).abs() <= rounding_error
}
