// A curve is a list of points in order of time, joined by straight lines. It's level before its
// first point and after its last.
import ./units { Level, Time }

pub data Point { time: Time, level: Level }

pub spec fn is_in_order(points: [Point]) -> Bool {
  every later in 0..points.size {
    every earlier in 0..later { points[earlier].time < points[later].time }
  }
}

// No line of the curve that has any part between `start` and `end` goes up.
pub spec fn never_rises(points: [Point], start: Int, end: Int) -> Bool {
  every i in 1..points.size {
    if points[i - 1].time < end and start < points[i].time {
      points[i].level <= points[i - 1].level
    }
  }
}

// Whether `point` is within `slack` of the exact, unrounded line from one point to another.
pub spec fn is_on_line(from: Point, point: Point, to: Point, slack: Int) -> Bool {
  opaque

  -slack * (to.time - from.time) <= bulge(from, point, to) <= slack * (to.time - from.time)
}

// How far `point` is above that line, times the line's length, which makes it a whole number.
pub spec fn bulge(from: Point, point: Point, to: Point) -> Int {
  (point.level - from.level) * (to.time - from.time)
    - (to.level - from.level) * (point.time - from.time)
}

pub fn has_point_at(points: [Point], time: Time) -> Bool {
  claim result == any point in points { point.time == time }

  points.any(point => point.time == time)
}

// The level at `time` on the line from one point to another.
pub fn between(from: Point, to: Point, time: Time) -> Level {
  require from.time <= time <= to.time and from.time < to.time
  claim min(from.level, to.level) <= result <= max(from.level, to.level)
  claim is_on_line(from, Point { time, level: result }, to, 1)
  claim if time == from.time { result == from.level }
  claim if time == to.time { result == to.level }

  from.level + (to.level - from.level) * (time - from.time) / (to.time - from.time)
}

// A curve with no points leaves the volume as it is.
pub fn level_at(points: [Point], time: Time) -> Level {
  claim if points.is_empty() { result == 0 }
  claim if is_in_order(points) and points.first() is some(first) and time <= first.time {
    result == first.level
  }

  claim if is_in_order(points) and points.last() is some(last) and time >= last.time {
    result == last.level
  }

  claim if is_in_order(points) {
    every i in 1..points.size {
      if points[i - 1].time <= time <= points[i].time {
        result == between(points[i - 1], points[i], time)
      }
    }
  }

  next = points.partition_point(point => point.time <= time)
  if next == 0 { return points.first()?.level else 0 }
  if next == points.size { return points[next - 1].level }
  between(points[next - 1], points[next], time)
}

test "a curve is straight between its points, and level beyond them" {
  points = [Point { time: 1000, level: -4000 }, Point { time: 3000, level: 2000 }]
  times: List<Time> = [0, 1000, 1500, 3000, 9000]
  expect times.map(time => level_at(points, time)) == [-4000, -4000, -2500, 2000, 2000]
  expect level_at([], 500) == 0
}
