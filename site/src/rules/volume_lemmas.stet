// Why a curve that's right at its points is right between them: it has a point wherever the
// hand-drawn line or a dip bends, so all three are straight from each point to the next.
import ./curve { Point, bulge, has_point_at, is_in_order, is_on_line, level_at }
import ./curve_lemmas {
  fade_error, keeps_its_fade, keeps_its_separation, next_after, separation_error,
}
import ./dips { Dip, Timing, are_no_deeper, bridged, short_pauses }
import ./plan { Plan }
import ./units { Depth, Span, Time, latest_time }
import ./waits { follows, is_free, is_near, is_one_wait, keeps_up }

// There's a point wherever one is needed, and each is at the level that's wanted.
pub spec fn is_wanted(points: [Point], plan: Plan) -> Bool {
  rides_on(points, plan.by_hand)
    and (every dip in plan.all_dips { has_bends_of(points, dip, plan.timing) })
    and (every pause in plan.pauses { has_edges_of(points, pause, plan.timing) })
    and (every point in points { point.level == plan.wanted_at(point.time) })
}

// `points` are those that the plan wants, once its pauses have held their rises back.
spec fn carries_out(points: [Point], wanted: [Point], plan: Plan) -> Bool {
  is_in_order(plan.by_hand)
    and is_wanted(wanted, plan)
    and points.size == wanted.size
    and follows(points, wanted, plan.pauses, plan.timing.fade_up)
}

// What `combine` claims of every moment is true before the curve is simplified, with room to spare.
pub proof fn fills_in(points: [Point], wanted: [Point], plan: Plan) {
  require carries_out(points, wanted, plan)
  claim every time: Time {
    level_at(points, time) <= level_at(plan.by_hand, time) + fade_error
  } by {
    prove every moment: Time {
      if has_point_at(wanted, moment) { has_point_at(points, moment) }
    }

    follows_neighbors(points, plan.by_hand, time, 0)
  }

  claim every dip in plan.all_dips {
    every time: Time {
      level_at(points, time)
        <= level_at(plan.by_hand, time) - dip.depth_at(plan.timing, time) + fade_error
    }
  } by {
    stays_under(points, plan.by_hand, dip, plan.timing, time)
  }

  claim every time: Time {
    every limit: Depth {
      if not plan.waits_at(time) and are_no_deeper(plan.all_dips, plan.timing, time, limit) {
        level_at(points, time) >= level_at(plan.by_hand, time) - limit - fade_error
      }
    }
  } by {
    dips_no_further(points, wanted, plan, time, limit)
  }

  claim every time: Time {
    every floor: Int {
      if plan.is_floor_of_wait(time, floor) { level_at(points, time) >= floor }
    }
  } by {
    waits_above(points, wanted, plan, time, floor)
  }
}

pub proof fn lags_only_in_pauses(points: [Point], wanted: [Point], plan: Plan) {
  require carries_out(points, wanted, plan) and keeps_up(points, wanted, plan.pauses)
  claim every earlier in points {
    every later in points {
      if earlier.time < later.time and is_free(plan.pauses, earlier.time, later.time) {
        plan.lag_of(later) <= plan.lag_of(earlier)
      }
    }
  }
}

spec fn rides_on(points: [Point], by_hand: [Point]) -> Bool {
  is_in_order(points)
    and has_point_at(points, 0)
    and every placed in by_hand { has_point_at(points, placed.time) }
}

spec fn has_edges_of(points: [Point], pause: Span, timing: Timing) -> Bool {
  has_point_at(points, pause.start)
    and has_point_at(points, pause.end)
    and has_point_at(points, min(pause.end + timing.fade_up, latest_time))
}

spec fn has_bends_of(points: [Point], dip: Dip, timing: Timing) -> Bool {
  has_point_at(points, max(dip.span.start - timing.fade_down, 0))
    and has_point_at(points, dip.span.start)
    and has_point_at(points, dip.span.end)
    and has_point_at(points, min(dip.span.end + timing.fade_up, latest_time))
}

spec fn dip_point(dip: Dip, timing: Timing, time: Time) -> Point {
  Point { time, level: -dip.depth_at(timing, time) }
}

proof fn dip_is_straight(dip: Dip, timing: Timing, start: Time, time: Time, end: Time) {
  require start <= time < end
  require not (start < dip.span.start - timing.fade_down < end)
    and not (start < dip.span.start < end)
  require not (start < dip.span.end < end) and not (start < dip.span.end + timing.fade_up < end)
  claim is_on_line(
    dip_point(dip, timing, start),
    dip_point(dip, timing, time),
    dip_point(dip, timing, end),
    1,
  )

  (first, point, last) =
    (dip_point(dip, timing, start), dip_point(dip, timing, time), dip_point(dip, timing, end))
  (begins, ends) = (dip.span.start - timing.fade_down, dip.span.end + timing.fade_up)
  if begins <= start and end <= dip.span.start {
    rounded_line(first, point, last, -dip.depth * begins, dip.depth, timing.fade_down)
  } else if dip.span.end <= start and end <= ends {
    rounded_line(first, point, last, dip.depth * ends, -dip.depth, timing.fade_up)
  }
}

// Each point's depth is (base + slope * time) / length, rounded down.
proof fn rounded_line(first: Point, point: Point, last: Point, base: Int, slope: Int, length: Int) {
  require first.time <= point.time < last.time
  require 0 <= left_over(first, base, slope, length) < length
  require 0 <= left_over(point, base, slope, length) < length
  require 0 <= left_over(last, base, slope, length) < length
  claim is_on_line(first, point, last, 1)

  (before, after) = (point.time - first.time, last.time - point.time)
  at_first = left_over(first, base, slope, length) * after
  at_point = left_over(point, base, slope, length) * (before + after)
  at_last = left_over(last, base, slope, length) * before

  // Rounding leaves over at most one step at the ends.
  prove 0 <= at_first <= length * after and 0 <= at_last <= length * before

  // It leaves over at most one at the point too.
  prove 0 <= at_point <= length * (before + after)

  // The exact line has no bulge, so all of it comes from what the rounding left over.
  prove bulge(first, point, last) * length == at_point - at_first - at_last
}

spec fn left_over(point: Point, base: Int, slope: Int, length: Int) -> Int {
  base + slope * point.time + point.level * length
}

// Whether the curve's level at `time` depends on this point, since no other comes between them.
spec fn is_neighbor(points: [Point], point: Point, time: Time) -> Bool {
  every other in points {
    not (point.time < other.time <= time) and not (time <= other.time < point.time)
  }
}

// A moment is about as far below the hand-drawn line as the points on either side of it are.
proof fn follows_neighbors(points: [Point], by_hand: [Point], time: Time, separation: Int) {
  require is_in_order(by_hand) and rides_on(points, by_hand)
  claim if (every point in points {
    if is_neighbor(points, point, time) {
      point.level <= level_at(by_hand, point.time) - separation
    }
  }) {
    level_at(points, time) <= level_at(by_hand, time) - separation + separation_error
  }

  claim if (every point in points {
    if is_neighbor(points, point, time) {
      point.level >= level_at(by_hand, point.time) - separation
    }
  }) {
    level_at(points, time) >= level_at(by_hand, time) - separation - separation_error
  }

  next = next_after(points, time)
  start = points[next - 1].time
  if next < points.size and start < time {
    end = points[next].time
    keeps_its_separation(by_hand, points, start, time, end, separation)
    keeps_its_separation(points, by_hand, start, time, end, -separation)
  }
}

proof fn stays_under(points: [Point], by_hand: [Point], dip: Dip, timing: Timing, time: Time) {
  require is_in_order(by_hand) and rides_on(points, by_hand) and has_bends_of(points, dip, timing)
  require every point in points {
    point.level <= level_at(by_hand, point.time) - dip.depth_at(timing, point.time)
  }

  claim level_at(points, time) <= level_at(by_hand, time) - dip.depth_at(timing, time) + fade_error

  next = next_after(points, time)
  start = points[next - 1].time
  if next < points.size {
    end = points[next].time
    dip_is_straight(dip, timing, start, time, end)
    keeps_its_fade(
      by_hand,
      points,
      dip_point(dip, timing, start),
      dip_point(dip, timing, time),
      dip_point(dip, timing, end),
    )
  }
}

// Bridging deepens nothing but the short pauses and the fades after them.
pub proof fn bridges_are_near(passage_dips: [Dip], timing: Timing, time: Time, limit: Depth) {
  require short_pauses(passage_dips, timing.hold) returns _
    and bridged(passage_dips, timing.hold) returns _
  require not is_near(short_pauses(passage_dips, timing.hold), timing.fade_up, time)
  require are_no_deeper(passage_dips, timing, time, limit)
  claim are_no_deeper(bridged(passage_dips, timing.hold), timing, time, limit)
}

proof fn dips_no_further(points: [Point], wanted: [Point], plan: Plan, time: Time, limit: Depth) {
  require carries_out(points, wanted, plan)
  require not plan.waits_at(time) and are_no_deeper(plan.all_dips, plan.timing, time, limit)
  claim level_at(points, time) >= level_at(plan.by_hand, time) - limit - fade_error

  prove every point in points {
    if is_neighbor(points, point, time) {
      point.level >= level_at(plan.by_hand, point.time) - limit
    }
  } by {
    prove not plan.waits_at(point.time)
  }

  follows_neighbors(points, plan.by_hand, time, limit)
}

proof fn waits_above(points: [Point], wanted: [Point], plan: Plan, time: Time, floor: Int) {
  require carries_out(points, wanted, plan) and plan.is_floor_of_wait(time, floor)
  claim level_at(points, time) >= floor

  never_sinks(points, wanted, plan, next_after(wanted, time) - 1, time, floor)
}

// A point that's held back is no lower than the one before it, which is in the same wait.
proof fn never_sinks(
  points: [Point],
  wanted: [Point],
  plan: Plan,
  at: Int,
  time: Time,
  floor: Int,
) {
  require points.size == wanted.size and follows(points, wanted, plan.pauses, plan.timing.fade_up)
  require is_in_order(wanted) and every pause in plan.pauses { has_point_at(wanted, pause.start) }
  require every point in wanted {
    if is_one_wait(plan.pauses, plan.timing.fade_up, point.time, time) { point.level >= floor }
  }

  require 0 <= at < points.size
    and wanted[at].time <= time
    and is_one_wait(plan.pauses, plan.timing.fade_up, wanted[at].time, time)
  claim points[at].level >= floor
  decreases at

  if points[at].level != wanted[at].level { never_sinks(points, wanted, plan, at - 1, time, floor) }
}
