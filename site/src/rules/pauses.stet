// Bridging isn't enough to keep a track down. An earlier, deeper dip may still be fading up during
// a short pause, or the hand-drawn line may climb there. Such a rise waits until the pause is over,
// and then takes one fade to catch up.
import ./curve { Point, is_in_order, is_on_line, never_rises }
import ./dips { Fade }
import ./units { Level, Span, Time, latest_time }

// Whether `time` is in one of the pauses, or in the fade that follows it.
pub spec fn is_near(pauses: [Span], fade_up: Fade, time: Int) -> Bool {
  any pause in pauses { pause.start < time < pause.end + fade_up }
}

// Whether a rise could wait all the way from one of these times to the other.
pub spec fn is_one_wait(pauses: [Span], fade_up: Fade, one: Int, other: Int) -> Bool {
  every time: Time {
    if min(one, other) < time < max(one, other) { is_near(pauses, fade_up, time) }
  }
}

// None of the pauses has any part between these times.
pub spec fn is_free(pauses: [Span], start: Int, end: Int) -> Bool {
  every pause in pauses { pause.end <= start or end <= pause.start }
}

// The times at which a curve needs points, so that a rise waits no longer than it has to.
pub fn edges(pauses: [Span], fade_up: Fade) -> List<Time> {
  claim every pause in pauses {
    result.has(pause.start)
      and result.has(pause.end)
      and result.has(min(pause.end + fade_up, latest_time))
  }

  var times = List<Time>()
  for pause in pauses {
    times.push(pause.start)
    times.push(pause.end)
    times.push(min(pause.end + fade_up, latest_time))
  }

  times
}

pub fn without_rises(wanted: [Point], pauses: [Span], fade_up: Fade) -> List<Point> {
  proved require is_in_order(wanted)
  proved require every pause in pauses {
    any point in wanted { point.time == pause.end }
  }

  claim result.size == wanted.size and follows(result, wanted, pauses, fade_up)
  claim every pause in pauses { never_rises(result, pause.start, pause.end) }
  claim is_never_below(result, wanted)

  var points = List<Point>()
  var caught_up: Time = 0
  for at, point in wanted {
    invariant points.size == at and follows(points, wanted, pauses, fade_up)
    invariant caught_up == 0
      or (at > 0 and any pause in pauses {
        pause.start < wanted[at - 1].time and caught_up <= pause.end + fade_up
      })

    var level = point.level
    if points.last() is some(previous) and level > previous.level {
      if pauses.any(pause => pause.overlaps(previous.time, point.time)) {
        level = previous.level
        caught_up = min(point.time + fade_up, latest_time)
      } else if point.time < caught_up {
        level = climbed(previous, Point { time: caught_up, level }, point.time)
      }
    }

    points.push(Point { time: point.time, level })
  }

  points
}

// Each step of a rise starts from the last, so rounding down could stall it among close points.
fn climbed(from: Point, to: Point, time: Time) -> Level {
  require from.time < time < to.time and from.level < to.level
  claim from.level < result <= to.level
  claim is_on_line(from, Point { time, level: result }, to, 1)

  from.level + ((to.level - from.level) * (time - from.time)).ceil_div(to.time - from.time)
}

// Each point is where it's wanted, or else a pause has stopped it from rising that far.
pub spec fn follows(points: [Point], wanted: [Point], pauses: [Span], fade_up: Fade) -> Bool {
  points.size <= wanted.size and every i in 0..points.size {
    points[i].time == wanted[i].time
      and if points[i].level != wanted[i].level {
        i > 0
          and points[i - 1].level <= points[i].level < wanted[i].level
          and is_near(pauses, fade_up, points[i].time)
      }
  }
}

// No point is lower than all of those that were wanted.
pub spec fn is_never_below(points: [Point], wanted: [Point]) -> Bool {
  every point in points {
    any low in wanted { low.level <= point.level }
  }
}
