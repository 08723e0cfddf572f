// Makes a rise wait for a short pause to end.
//
// Bridging isn't enough to keep a track down. An earlier, deeper dip may still be fading up during
// a short pause, or the hand-drawn line may climb there. Such a rise waits until the pause is over,
// and then takes one fade to catch up. Whatever climbs after the pause doesn't wait.
import ./curve { Point, is_in_order, never_rises }
import ./dips { Fade }
import ./slopes { rounding_error }
import ./spans { any_overlaps, merged, overlap_alike }
import ./units { Span, Time, latest_time }

// A rise that has had to wait until `start`.
data Rise { start: Time, height: Int } where height >= 0

// `meetings` are the times between two points at which the track gets back to the level that's
// wanted. It bends there, so the curve is right only once it has points at those times too.
pub data HeldBack { points: List<Point>, meetings: List<Time> }

// Whether `time` is in one of the pauses, or in the fade that follows it.
pub spec fn is_near(pauses: [Span], fade_up: Fade, time: Int) -> Bool {
  any pause in pauses { pause.start < time < pause.end + fade_up }
}

// Whether a rise could wait all the way from one of these times to the other.
pub spec fn is_one_wait(pauses: [Span], fade_up: Fade, one: Int, other: Int) -> Bool {
  every time: Time {
    if min(one, other) < time < max(one, other) { is_near(pauses, fade_up, time) }
  }
}

// None of the pauses has any part between these times.
pub spec fn is_free(pauses: [Span], start: Int, end: Int) -> Bool {
  every pause in pauses { pause.end <= start or end <= pause.start }
}

// The times at which a curve needs points, so that a rise waits no longer than it has to.
pub fn edges(pauses: [Span], fade_up: Fade) -> List<Time> {
  claim every pause in pauses {
    result.has(pause.start)
      and result.has(pause.end)
      and result.has(min(pause.end + fade_up, latest_time))
  }

  var times = List<Time>()
  for pause in pauses {
    times.push(pause.start)
    times.push(pause.end)
    times.push(min(pause.end + fade_up, latest_time))
  }

  times
}

pub fn without_rises(wanted: [Point], pauses: [Span], fade_up: Fade) -> HeldBack {
  proved require is_in_order(wanted)
  proved require every pause in pauses {
    any point in wanted { point.time == pause.end }
  }

  claim result.points.size == wanted.size and follows(result.points, wanted, pauses, fade_up)
  claim every pause in pauses { never_rises(result.points, pause.start, pause.end) }
  claim is_never_below(result.points, wanted) and keeps_up(result.points, wanted, pauses)

  paused = merged(pauses)
  var points = List<Point>(), meetings = List<Time>()
  var waiting: Rise? = none
  for at, point in wanted {
    invariant points.size == at and follows(points, wanted, pauses, fade_up)
    invariant if waiting is some(rise) {
      at > 0
        and rise.start <= wanted[at - 1].time
        and any pause in pauses { pause.start < rise.start <= pause.end }
    }

    // The last point is no further behind than the part of the rise that's still to be made.
    invariant if waiting is some(rise) and points[at - 1].level < wanted[at - 1].level {
      wanted[at - 1].level - points[at - 1].level
        <= rise.height - rise.height * (wanted[at - 1].time - rise.start) / fade_up
    }

    var ceiling: Int = point.level
    if points.last() is some(previous) and max(wanted[at - 1].level, point.level) > previous.level {
      proof overlap_alike(paused, pauses, previous.time, point.time)
      if any_overlaps(paused, previous.time, point.time) {
        ceiling = previous.level
        waiting = Rise { start: point.time, height: max(point.level - ceiling, 0) }
      } else if waiting is some(rise) and point.time <= rise.start + fade_up {
        new_climb = max(point.level - wanted[at - 1].level, 0)
        ceiling = previous.level + new_climb + rise.made_between(previous.time, point.time, fade_up)
      }

      // They meet if the ceiling goes from below what's wanted to above it, by more than rounding.
      (below, above) = (wanted[at - 1].level - previous.level, ceiling - point.level)
      if min(below, above) > rounding_error {
        meetings.push(previous.time + (point.time - previous.time) * below / (below + above))
      }
    }

    points.push(Point { time: point.time, level: min(point.level, ceiling) })
  }

  HeldBack { points, meetings }
}

// Both ends are measured from the rise's start, so rounding can't add up over many close points.
fn Rise.made_between(self, from: Time, to: Time, fade_up: Fade) -> Int {
  require @start <= from <= to
  claim result >= 0

  @height * (to - @start) / fade_up - @height * (from - @start) / fade_up
}

// Between pauses, the points fall no further behind those that were wanted.
pub spec fn keeps_up(points: [Point], wanted: [Point], pauses: [Span]) -> Bool {
  points.size <= wanted.size and every later in 0..points.size {
    every earlier in 0..later {
      if is_free(pauses, wanted[earlier].time, wanted[later].time) {
        wanted[later].level - points[later].level <= wanted[earlier].level - points[earlier].level
      }
    }
  }
}

// Each point is where it's wanted, or else a pause has stopped it from rising that far.
pub spec fn follows(points: [Point], wanted: [Point], pauses: [Span], fade_up: Fade) -> Bool {
  points.size <= wanted.size and every i in 0..points.size {
    points[i].time == wanted[i].time
      and if points[i].level != wanted[i].level {
        i > 0
          and points[i - 1].level <= points[i].level < wanted[i].level
          and is_near(pauses, fade_up, points[i].time)
      }
  }
}

// No point is lower than all of those that were wanted.
pub spec fn is_never_below(points: [Point], wanted: [Point]) -> Bool {
  every point in points {
    any low in wanted { low.level <= point.level }
  }
}
