// Lemmas that carry a fact about a curve's points to every moment between them.
import ./curve { Point, bulge, is_in_order, is_on_line, level_at }
import ./units { Time }

// How far rounding can take a curve from a straight line between two of its moments, and so how far
// it can change the separation of two curves. Like all levels, these are thousandths of a decibel.
const line_error = 2
pub const separation_error = 2 * line_error

// A fade is rounded too. This makes half of `tolerance`, and simplifying may use the other half.
pub const fade_error = separation_error + 1

pub spec fn point_on(curve: [Point], time: Time) -> Point {
  Point { time, level: level_at(curve, time) }
}

// The curve has no point between these times.
pub spec fn is_straight(curve: [Point], start: Int, end: Int) -> Bool {
  is_in_order(curve) and every point in curve { point.time <= start or end <= point.time }
}

// The position of the first point that's later than `time`, or else the curve's size.
pub spec fn next_after(curve: [Point], time: Int) -> Int {
  opaque

  claim 0 <= result <= curve.size
  claim result == 0 or curve[result - 1].time <= time
  claim result == curve.size or time < curve[result].time

  curve.find_where(point => point.time > time) else curve.size
}

// If a short line's ends are near a long one, then a point that's near either is near the other.
pub proof fn errors_add(
  from: Point,
  first: Point,
  point: Point,
  last: Point,
  to: Point,
  slack: Int,
) {
  require from.time < to.time and first.time < last.time and first.time <= point.time <= last.time
  require is_on_line(from, first, to, slack) and is_on_line(from, last, to, slack)
  claim if is_on_line(first, point, last, 1) { is_on_line(from, point, to, slack + 1) }
  claim if is_on_line(from, point, to, 1) { is_on_line(first, point, last, slack + 1) }

  (long, short) = (to.time - from.time, last.time - first.time)

  // A blend of two errors is no worse than the limit on each.
  blend_is_bounded(
    bulge(from, first, to),
    last.time - point.time,
    bulge(from, last, to),
    point.time - first.time,
    slack * long,
  )

  // The short line's own error, at the point's time, is a blend of those at its ends.
  prove bulge(from, point, to) * short - bulge(first, point, last) * long
    == bulge(from, first, to) * (last.time - point.time)
      + bulge(from, last, to) * (point.time - first.time)
  fractions_are_close(bulge(from, point, to), long, bulge(first, point, last), short, slack)
}

proof fn blend_is_bounded(one: Int, weight: Int, other: Int, other_weight: Int, limit: Int) {
  require -limit <= one <= limit and -limit <= other <= limit and weight >= 0 and other_weight >= 0
  claim -limit * (weight + other_weight)
    <= one * weight + other * other_weight
    <= limit * (weight + other_weight)
}

// If a / b is within `slack` of c / d, and that's within 1 of 0, it's within `slack` + 1 of 0.
proof fn fractions_are_close(a: Int, b: Int, c: Int, d: Int, slack: Int) {
  require b > 0 and d > 0 and -slack * b * d <= a * d - c * b <= slack * b * d
  claim if -d <= c <= d { -(slack + 1) * b <= a <= (slack + 1) * b }
}

proof fn follows_a_line(curve: [Point], start: Time, time: Time, end: Time) {
  require is_straight(curve, start, end) and start <= time <= end and start < end
  claim is_on_line(point_on(curve, start), point_on(curve, time), point_on(curve, end), line_error)

  next = next_after(curve, start)
  if 0 < next < curve.size {
    errors_add(
      curve[next - 1],
      point_on(curve, start),
      point_on(curve, time),
      point_on(curve, end),
      curve[next],
      1,
    )
  }
}

// Two curves that are straight for a stretch are closest at one of its ends, give or take rounding.
pub proof fn keeps_its_separation(
  upper: [Point],
  lower: [Point],
  start: Time,
  time: Time,
  end: Time,
  separation: Int,
) {
  require is_straight(upper, start, end)
    and is_straight(lower, start, end)
    and start <= time <= end
    and start < end
  claim if level_at(upper, start) - level_at(lower, start) >= separation
      and level_at(upper, end) - level_at(lower, end) >= separation {
    level_at(upper, time) - level_at(lower, time) >= separation - separation_error
  }

  follows_a_line(upper, start, time, end)
  follows_a_line(lower, start, time, end)
}

// The same, where the separation follows a line of its own, as it does in a fade.
pub proof fn keeps_its_fade(
  upper: [Point],
  lower: [Point],
  first: Point,
  point: Point,
  last: Point,
) {
  require is_straight(upper, first.time, last.time) and is_straight(lower, first.time, last.time)
  require first.time <= point.time < last.time and is_on_line(first, point, last, 1)
  require level_at(lower, first.time) <= level_at(upper, first.time) + first.level
  require level_at(lower, last.time) <= level_at(upper, last.time) + last.level
  claim level_at(lower, point.time) <= level_at(upper, point.time) + point.level + fade_error

  follows_a_line(upper, first.time, point.time, last.time)
  follows_a_line(lower, first.time, point.time, last.time)
}
