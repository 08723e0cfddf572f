// Combines a track's dips with the points that were placed by hand. The result is the one curve
// that the page draws, plays and exports.
import ./corners { corners }
import ./curve { Point, has_point_at, is_in_order, level_at, never_rises }
import ./dips { Dip, Timing, are_no_deeper, bridged, depth_at, is_short_pause }
import ./nearby { Nearby, nearby_is_enough }
import ./plan { Plan }
import ./simplify { simplified }
import ./units { Depth, Time, tolerance }
import ./volume_lemmas { bridges_are_near, fills_in, is_wanted, lags_only_in_pauses }
import ./waits { edges, is_free, without_rises }

pub fn combine(
  passage_dips: [Dip],
  extra_dips: [Dip],
  timing: Timing,
  by_hand: [Point],
) -> List<Point> {
  proved require is_in_order(by_hand)
  spec planned = Plan(passage_dips, extra_dips, timing, by_hand)
  claim is_in_order(result)

  // The track never rises during a short pause, whatever has been drawn by hand.
  claim every before in passage_dips {
    every after in passage_dips {
      if is_short_pause(before, after, passage_dips, timing.hold) {
        never_rises(result, before.span.end, after.span.start)
      }
    }
  }

  // Each point that was placed by hand has a point at the very same time.
  claim every placed in by_hand { has_point_at(result, placed.time) }

  // Each point is the hand-drawn level less the deepest dip, unless a short pause keeps it lower.
  claim every point in result {
    wanted = planned.wanted_at(point.time)
    point.level == wanted or (planned.waits_at(point.time) and point.level < wanted)
  }

  // Only a short pause can leave the track further below that than it was.
  claim every earlier in result {
    every later in result {
      if earlier.time < later.time and is_free(planned.pauses, earlier.time, later.time) {
        planned.lag_of(later) <= planned.lag_of(earlier)
      }
    }
  }

  // However many dips pile up, they take the track no lower than one of them would alone.
  claim every point in result {
    if by_hand.is_empty() and point.level < 0 {
      (any dip in passage_dips { point.level >= -dip.depth })
        or any extra in extra_dips { point.level >= -extra.depth }
    }
  }

  // At every moment it's down by all that each dip asks for, in its fades and its bridge too.
  claim every dip in bridged(passage_dips, timing.hold) {
    every time: Time {
      level_at(result, time) <= level_at(by_hand, time) - dip.depth_at(timing, time) + tolerance
    }
  }

  claim every extra in extra_dips {
    every time: Time {
      level_at(result, time) <= level_at(by_hand, time) - extra.depth_at(timing, time) + tolerance
    }
  }

  // The dips never lift the track above the hand-drawn line.
  claim every time: Time {
    level_at(result, time) <= level_at(by_hand, time) + tolerance
  }

  // Unless a rise may be waiting, it's down by no more than the deepest dip that's under way.
  claim every time: Time {
    every limit: Depth {
      if not planned.waits_at(time)
          and are_no_deeper(passage_dips, timing, time, limit)
          and are_no_deeper(extra_dips, timing, time, limit) {
        level_at(result, time) >= level_at(by_hand, time) - limit - tolerance
      }
    }
  }

  // While a rise waits, the track goes no lower than it's wanted at some moment of that wait.
  claim every time: Time {
    every floor: Int {
      if planned.is_floor_of_wait(time, floor) { level_at(result, time) >= floor - tolerance }
    }
  }

  plan = Plan(passage_dips, extra_dips, timing, by_hand)

  // The claim about the deepest dip names the passages' own, and the plan has them bridged.
  prove every time: Time {
    every limit: Depth {
      if not plan.waits_at(time)
          and are_no_deeper(passage_dips, timing, time, limit)
          and are_no_deeper(extra_dips, timing, time, limit) {
        are_no_deeper(plan.all_dips, timing, time, limit)
      }
    }
  } by {
    // A bridge deepens nothing outside a wait.
    bridges_are_near(passage_dips, timing, time, limit)
  }

  wanted = with_meetings(wanted_points(plan), plan)
  points = without_rises(wanted, plan.pauses, timing.fade_up).points
  proof fills_in(points, wanted, plan)
  proof lags_only_in_pauses(points, wanted, plan)
  simplified(points, by_hand)
}

// The curve as it would be if no rise had to wait.
fn wanted_points(plan: Plan) -> List<Point> {
  claim is_wanted(result, plan)

  Plan { all_dips, pauses, timing, by_hand } = plan
  placed_times = by_hand.map(point => point.time)
  times = in_order(corners(all_dips, timing) + edges(pauses, timing.fade_up) + placed_times)
  nearby = Nearby(all_dips, timing)
  wanted = times.map(time => wanted_point(plan, nearby, time))
  prove every time in times { has_point_at(wanted, time) }
  wanted
}

// Adds a point wherever a track that's been held back meets that curve again.
fn with_meetings(wanted: [Point], plan: Plan) -> List<Point> {
  proved require is_wanted(wanted, plan)
  claim is_wanted(result, plan)

  nearby = Nearby(plan.all_dips, plan.timing)
  var points: List<Point> = wanted
  for time in without_rises(wanted, plan.pauses, plan.timing.fade_up).meetings {
    invariant every i in 0..points.size {
      every j in 0..points.size { i == j or points[i].time != points[j].time }
    }

    if not has_point_at(points, time) { points.push(wanted_point(plan, nearby, time)) }
  }

  sorted = points.sorted_by(point => point.time)
  prove every time: Time {
    if has_point_at(wanted, time) { has_point_at(sorted, time) }
  }

  sorted
}

fn wanted_point(plan: Plan, nearby: Nearby, time: Time) -> Point {
  proved require nearby.lists(plan.all_dips, plan.timing)
  claim result.time == time and result.level == plan.wanted_at(time)

  // The dips that aren't nearby have no depth at this time.
  proof nearby_is_enough(nearby, plan.all_dips, plan.timing, time)
  Point { time, level: level_at(plan.by_hand, time) - depth_at(nearby.at(time), plan.timing, time) }
}

// Sorts the times, drops any repeats, and starts them at 0.
fn in_order(times: [Time]) -> List<Time> {
  claim is_increasing(result) and result.has(0)
  claim every time in times { result.has(time) }

  sorted = times.sorted()
  var ordered: List<Time> = [0]
  for at, time in sorted {
    invariant ordered[ordered.size - 1] == (if at == 0 { 0 } else { sorted[at - 1] })
    invariant every earlier in sorted[..at] { ordered.has(earlier) }

    if time > ordered[ordered.size - 1] { ordered.push(time) }
  }

  ordered
}

spec fn is_increasing(times: [Time]) -> Bool {
  every later in 0..times.size {
    every earlier in 0..later { times[earlier] < times[later] }
  }
}
