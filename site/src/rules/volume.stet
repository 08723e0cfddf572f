// Combines a track's dips with the points that were placed by hand. The result is the one curve
// that the page draws, plays and exports.
import ./corners { corners }
import ./curve { Point, has_point_at, is_in_order, level_at, never_rises }
import ./dips { Dip, Timing, bridged, depth_at, is_short_pause, short_pauses }
import ./pauses { edges, is_near, without_rises }
import ./simplify { simplified }
import ./units { Level, Time }

pub fn combine(dips: [Dip], timing: Timing, by_hand: [Point]) -> List<Point> {
  claim is_in_order(result)

  // The track never rises during a short pause, whatever has been drawn by hand.
  claim every before in dips {
    every after in dips {
      if is_short_pause(before.span, after.span, timing.hold) {
        never_rises(result, before.span.end, after.span.start)
      }
    }
  }

  // Each point that was placed by hand has a point at the very same time.
  claim every placed in by_hand { has_point_at(result, placed.time) }

  // Each point is the hand-drawn level less the deepest dip, unless a short pause keeps it lower.
  claim every point in result {
    wanted =
      level_at(by_hand, point.time) - depth_at(bridged(dips, timing.hold), timing, point.time)
    is_held = is_near(short_pauses(dips, timing.hold), timing.fade_up, point.time)
    point.level == wanted or (is_held and point.level < wanted)
  }

  // However many dips pile up, they take the track no lower than one of them would alone.
  claim every point in result {
    if by_hand.is_empty() and point.level < 0 {
      any dip in dips { point.level >= -dip.depth }
    }
  }

  // A point that falls within a passage is down by at least that passage's depth.
  claim every point in result {
    every dip in dips {
      if dip.span.has(point.time) { point.level <= level_at(by_hand, point.time) - dip.depth }
    }
  }

  held = bridged(dips, timing.hold)
  pauses = short_pauses(dips, timing.hold)
  placed_times = by_hand.map(point => point.time)
  times = in_order(corners(held, timing) + edges(pauses, timing.fade_up) + placed_times)
  wanted = times.map(time => Point { time, level: wanted_level(held, timing, by_hand, time) })
  simplified(without_rises(wanted, pauses, timing.fade_up), by_hand)
}

fn wanted_level(dips: [Dip], timing: Timing, by_hand: [Point], time: Time) -> Level {
  level_at(by_hand, time) - depth_at(dips, timing, time)
}

// Sorts the times, drops any repeats, and starts them at 0.
fn in_order(times: [Time]) -> List<Time> {
  claim is_increasing(result)
  claim every time in times { result.has(time) }

  sorted = times.sorted()
  var ordered: List<Time> = [0]
  for at, time in sorted {
    invariant ordered[ordered.size - 1] == (if at == 0 { 0 } else { sorted[at - 1] })
    invariant every earlier in sorted[..at] { ordered.has(earlier) }

    if time > ordered[ordered.size - 1] { ordered.push(time) }
  }

  ordered
}

spec fn is_increasing(times: [Time]) -> Bool {
  every later in 0..times.size {
    every earlier in 0..later { times[earlier] < times[later] }
  }
}
