// Combines a track's dips with the points that were placed by hand. The result is the one curve
// that the page draws, plays and exports.
import ./corners { corners }
import ./curve { Point, has_point_at, is_in_order, level_at, never_rises }
import ./dips {
  Dip, Timing, all_dips, are_no_deeper, bridged, depth_at, is_short_pause, short_pauses,
}
import ./nearby { Nearby, nearby_is_enough }
import ./simplify { simplified }
import ./units { Depth, Level, Span, Time, tolerance }
import ./volume_lemmas {
  bridges_are_near, dips_no_further, fills_in, is_floor_of_wait, is_wanted, waits_above,
}
import ./waits { edges, is_free, is_near, without_rises }

// `dips` are the passages' own, and the pauses lie between them. `extras` only go deeper.
pub fn combine(dips: [Dip], timing: Timing, by_hand: [Point], extras: [Dip] = []) -> List<Point> {
  proved require is_in_order(by_hand)
  claim is_in_order(result)

  // The track never rises during a short pause, whatever has been drawn by hand.
  claim every before in dips {
    every after in dips {
      if is_short_pause(before, after, dips, timing.hold) {
        never_rises(result, before.span.end, after.span.start)
      }
    }
  }

  // Each point that was placed by hand has a point at the very same time.
  claim every placed in by_hand { has_point_at(result, placed.time) }

  // Each point is the hand-drawn level less the deepest dip, unless a short pause keeps it lower.
  claim every point in result {
    wanted = level_at(by_hand, point.time)
      - depth_at(all_dips(dips, extras, timing.hold), timing, point.time)
    is_held = is_near(short_pauses(dips, timing.hold), timing.fade_up, point.time)
    point.level == wanted or (is_held and point.level < wanted)
  }

  // Only a short pause can leave the track further below that than it was.
  claim every earlier in result {
    every later in result {
      if earlier.time < later.time
          and is_free(short_pauses(dips, timing.hold), earlier.time, later.time) {
        lag(later, all_dips(dips, extras, timing.hold), timing, by_hand)
          <= lag(earlier, all_dips(dips, extras, timing.hold), timing, by_hand)
      }
    }
  }

  // However many dips pile up, they take the track no lower than one of them would alone.
  claim every point in result {
    if by_hand.is_empty() and point.level < 0 {
      (any dip in dips { point.level >= -dip.depth })
        or any extra in extras { point.level >= -extra.depth }
    }
  }

  // A point that falls within a passage is down by at least that passage's depth.
  claim every point in result {
    every dip in dips {
      if dip.span.has(point.time) { point.level <= level_at(by_hand, point.time) - dip.depth }
    }
  }

  // At every moment it's down by all that each dip asks for, in its fades and its bridge too.
  claim every dip in bridged(dips, timing.hold) {
    every time: Time {
      level_at(result, time) <= level_at(by_hand, time) - dip.depth_at(timing, time) + tolerance
    }
  }

  claim every extra in extras {
    every time: Time {
      level_at(result, time) <= level_at(by_hand, time) - extra.depth_at(timing, time) + tolerance
    }
  }

  // The dips never lift the track above the hand-drawn line.
  claim every time: Time {
    level_at(result, time) <= level_at(by_hand, time) + tolerance
  }

  // Unless a rise may be waiting, it's down by no more than the deepest dip that's under way.
  claim every time: Time {
    every limit: Depth {
      if not is_near(short_pauses(dips, timing.hold), timing.fade_up, time)
          and are_no_deeper(dips, timing, time, limit)
          and are_no_deeper(extras, timing, time, limit) {
        level_at(result, time) >= level_at(by_hand, time) - limit - tolerance
      }
    }
  }

  // While a rise waits, the track goes no lower than it's wanted at some moment of that wait.
  claim every time: Time {
    every floor: Int {
      if is_floor_of_wait(
        all_dips(dips, extras, timing.hold),
        short_pauses(dips, timing.hold),
        timing,
        by_hand,
        time,
        floor,
      ) {
        level_at(result, time) >= floor - tolerance
      }
    }
  }

  held = all_dips(dips, extras, timing.hold)
  pauses = short_pauses(dips, timing.hold)
  wanted =
    with_meetings(wanted_points(held, pauses, timing, by_hand), held, pauses, timing, by_hand)
  points = without_rises(wanted, pauses, timing.fade_up).points
  proof fills_in(points, wanted, held, pauses, timing, by_hand)
  prove every time: Time {
    every limit: Depth {
      if not is_near(pauses, timing.fade_up, time)
          and are_no_deeper(dips, timing, time, limit)
          and are_no_deeper(extras, timing, time, limit) {
        level_at(points, time) >= level_at(by_hand, time) - limit - 5
      }
    }
  } by {
    // The claim is about the passages, and the curve is made from their bridged dips.
    bridges_are_near(dips, timing, time, limit)
    dips_no_further(points, wanted, held, pauses, timing, by_hand, time, limit)
  }

  prove every time: Time {
    every floor: Int {
      if is_floor_of_wait(held, pauses, timing, by_hand, time, floor) {
        level_at(points, time) >= floor
      }
    }
  } by {
    waits_above(points, wanted, held, pauses, timing, by_hand, time, floor)
  }

  simplified(points, by_hand)
}

// How far a point is below the hand-drawn line less the deepest dip.
spec fn lag(point: Point, dips: [Dip], timing: Timing, by_hand: [Point]) -> Int {
  level_at(by_hand, point.time) - depth_at(dips, timing, point.time) - point.level
}

// The curve as it would be if no rise had to wait.
fn wanted_points(dips: [Dip], pauses: [Span], timing: Timing, by_hand: [Point]) -> List<Point> {
  claim is_wanted(result, dips, pauses, timing, by_hand)

  placed_times = by_hand.map(point => point.time)
  times = in_order(corners(dips, timing) + edges(pauses, timing.fade_up) + placed_times)
  nearby = Nearby(dips, timing)
  wanted = times.map(time => Point { time, level: wanted_level(nearby, timing, by_hand, time) })
  prove every time: Time {
    depth_at(nearby.at(time), timing, time) == depth_at(dips, timing, time)
  } by {
    nearby_is_enough(nearby, dips, timing, time)
  }

  prove every time in times { has_point_at(wanted, time) }
  wanted
}

// Adds a point wherever a track that's been held back meets that curve again.
fn with_meetings(
  wanted: [Point],
  dips: [Dip],
  pauses: [Span],
  timing: Timing,
  by_hand: [Point],
) -> List<Point> {
  proved require is_wanted(wanted, dips, pauses, timing, by_hand)
  claim is_wanted(result, dips, pauses, timing, by_hand)

  nearby = Nearby(dips, timing)
  var points: List<Point> = wanted
  for time in without_rises(wanted, pauses, timing.fade_up).meetings {
    invariant every i in 0..points.size {
      every j in 0..points.size { i == j or points[i].time != points[j].time }
    }

    if not has_point_at(points, time) {
      proof nearby_is_enough(nearby, dips, timing, time)
      points.push(Point { time, level: wanted_level(nearby, timing, by_hand, time) })
    }
  }

  sorted = points.sorted_by(point => point.time)
  prove every time: Time {
    if has_point_at(wanted, time) { has_point_at(sorted, time) }
  }

  sorted
}

fn wanted_level(nearby: Nearby, timing: Timing, by_hand: [Point], time: Time) -> Level {
  level_at(by_hand, time) - depth_at(nearby.at(time), timing, time)
}

// Sorts the times, drops any repeats, and starts them at 0.
fn in_order(times: [Time]) -> List<Time> {
  claim is_increasing(result) and result.has(0)
  claim every time in times { result.has(time) }

  sorted = times.sorted()
  var ordered: List<Time> = [0]
  for at, time in sorted {
    invariant ordered[ordered.size - 1] == (if at == 0 { 0 } else { sorted[at - 1] })
    invariant every earlier in sorted[..at] { ordered.has(earlier) }

    if time > ordered[ordered.size - 1] { ordered.push(time) }
  }

  ordered
}

spec fn is_increasing(times: [Time]) -> Bool {
  every later in 0..times.size {
    every earlier in 0..later { times[earlier] < times[later] }
  }
}
