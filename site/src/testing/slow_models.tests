// Slow, plain models of a track's curve. They share no code with the rules that they check.
import ../rules/curve { Point }
import ../rules/dips { Dip, Timing }
import ../rules/units { Span, Time }
import ./plain_values { dip }
import ./scenes { Scene }

// How deep the deepest dip is, once the passages' own have been bridged.
fn modeled_depth(dips: [Dip], extras: [Dip], chosen: Timing, time: Int) -> F64 {
  var deepest = 0.0
  for each in dips {
    deepest = max(deepest, modeled_fade(modeled_bridge(each, dips, chosen.hold), chosen, time))
  }

  for each in extras { deepest = max(deepest, modeled_fade(each, chosen, time)) }
  deepest
}

fn modeled_bridge(each: Dip, dips: [Dip], hold: Int) -> Dip {
  Span { start, end } = each.span
  limit = modeled_limit(each, dips, hold)
  held = dips.map(next => next.span.start).filter(next => next <= limit).max() else 0
  dip(start, max(end, held), each.depth)
}

// A short pause ends before the hold is over, and at the latest when its own track sounds again.
fn modeled_limit(each: Dip, dips: [Dip], hold: Int) -> Int {
  var limit = each.span.end + hold - 1
  for own in dips {
    if own.leader == each.leader and own.span.start >= each.span.end {
      limit = min(limit, own.span.start)
    }
  }

  limit
}

fn modeled_fade(each: Dip, chosen: Timing, time: Int) -> F64 {
  down = 1.0 - F64(each.span.start - time) / F64(chosen.fade_down)
  up = 1.0 - F64(time - each.span.end) / F64(chosen.fade_up)
  F64(each.depth) * min(1.0, min(down, up))
}

// Whether `time` is in a short pause, or no more than `margin` after one.
pub fn is_paused(dips: [Dip], hold: Int, time: Int, margin: Int) -> Bool {
  dips.any(each => dips.any(next => {
    (end, start) = (each.span.end, next.span.start)
    end < start and end < time <= start + margin and start <= modeled_limit(each, dips, hold)
  }))
}

// The height of a curve, unrounded, and without the code's `level_at`.
pub fn modeled_level(points: [Point], time: Int) -> F64 {
  before =
    points.last_where(point => point.time <= time) else return F64(points.first()?.level else 0)
  after = points.first_where(point => point.time > time) else return F64(before.level)
  share = F64(time - before.time) / F64(after.time - before.time)
  F64(before.level) + F64(after.level - before.level) * share
}

pub fn compare_with_model(
  points: [Point],
  dips: [Dip],
  extras: [Dip],
  chosen: Timing,
  by_hand: [Point],
) {
  // Where two fades cross, their corner is moved to a whole millisecond.
  deepest = (dips + extras).map(each => each.depth).max() else 0
  leeway = F64(deepest / chosen.fade_down + deepest / chosen.fade_up + 20)
  for time in 25..16_000 by 25 {
    level = modeled_level(points, time)
    error = level - modeled_level(by_hand, time) + modeled_depth(dips, extras, chosen, time)
    expect error <= 20.0
    expect error >= -leeway or is_paused(dips, chosen.hold, time, chosen.fade_up)
    expect level <= modeled_level(points, time - 25) or not is_paused(dips, chosen.hold, time, 0)
  }

  for pause in modeled_pauses(dips, chosen.hold) {
    check_wait(points, dips, extras, chosen, by_hand, pause)
  }
}

// Short pauses that touch or overlap are one.
fn modeled_pauses(dips: [Dip], hold: Int) -> List<Span> {
  var pauses = List<Span>(), since = 0
  for now in 100..16_000 by 100 {
    if is_paused(dips, hold, now, 0) { continue }
    if since < now - 100 { pauses.push(Span { start: since, end: now - 100 }) }
    since = now
  }

  pauses
}

// In a short pause the track falls only as far as it's asked to, and afterward it catches up at
// least as fast as one straight fade would.
fn check_wait(
  points: [Point],
  dips: [Dip],
  extras: [Dip],
  chosen: Timing,
  by_hand: [Point],
  pause: Span,
) {
  Span { start, end } = pause
  floor =
    min(modeled_level(points, start), lowest_wanted(dips, extras, chosen, by_hand, start, end))
  for time in start..=end by 25 { expect modeled_level(points, time) >= floor - 20.0 }

  goal = lowest_wanted(dips, extras, chosen, by_hand, end, end + chosen.fade_up)
  held = min(modeled_level(points, end), goal)
  for time in end + 25..=end + chosen.fade_up by 25 {
    if is_paused(dips, chosen.hold, time, 0) { break }
    expect modeled_level(points, time)
      >= held + (goal - held) * F64(time - end) / F64(chosen.fade_up) - 20.0
  }
}

// It's lowest at an end, at a hand-placed point, or where some dip starts or ends.
fn lowest_wanted(
  dips: [Dip],
  extras: [Dip],
  chosen: Timing,
  by_hand: [Point],
  start: Time,
  end: Time,
) -> F64 {
  var times: List<Time> = [start, end]
  for point in by_hand { times.push(point.time) }
  for each in dips + extras { times.extend([each.span.start, each.span.end]) }
  levels = times
    .filter(time => start <= time <= end)
    .map(time => modeled_level(by_hand, time) - modeled_depth(dips, extras, chosen, time))
  levels.min() else panic("both ends are there")
}

// The level at each millisecond, as someone at a fader would set it. They never raise it in a short
// pause, and afterward they make up what they held back at a steady rate.
pub fn modeled_fader(dips: [Dip], chosen: Timing, by_hand: [Point]) -> List<F64> {
  wanted = List.filled_by(
    16_000,
    time => modeled_level(by_hand, time) - modeled_depth(dips, [], chosen, time),
  )
  var levels: List<F64> = [wanted[0]], held_back = 0.0
  for time in 1..wanted.size {
    if is_paused(dips, chosen.hold, time, 0) {
      levels.push(min(wanted[time], levels[time - 1]))
      held_back = wanted[time] - levels[time]
    } else {
      rise = max(wanted[time] - wanted[time - 1], 0.0) + held_back / F64(chosen.fade_up)
      levels.push(min(wanted[time], levels[time - 1] + rise))
    }
  }

  levels
}

// Finds the passages by listening to each voice, a tenth of a second at a time.
pub fn modeled_dips(scene: Scene) -> List<Dip> {
  var dips = List<Dip>()
  for (voice, ticked) in [
    (1, some(scene.depths.0)),
    (2, some(scene.depths.1)),
    (3, scene.depths.2),
  ] {
    depth = ticked else continue
    var since = 0
    for now in 0..=130 {
      if scene.takes.any(
        each => each.voice == voice and each.start <= now < each.start + each.length
      ) {
        continue
      }

      if since < now { dips.push(dip(since * 100, now * 100, depth, leader: voice)) }
      since = now + 1
    }
  }

  dips
}

// Each clip dips by its track's depth plus its extra. It's bridged only if its voice then stops.
pub fn modeled_extras(scene: Scene) -> List<Dip> {
  var extras = List<Dip>()
  for each in scene.takes {
    depth =
      [some(scene.depths.0), some(scene.depths.1), scene.depths.2][each.voice - 1] else continue
    end = each.start + each.length
    own = dip(
      each.start * 100,
      end * 100,
      min(depth + (each.extra else 0), 40_000),
      leader: each.voice,
    )
    carries_on = scene.takes.any(
      other => other.voice == each.voice and other.start <= end < other.start + other.length
    )
    extras.push(
      if carries_on { own } else { modeled_bridge(own, modeled_dips(scene), scene.chosen.hold) }
    )
  }

  extras
}
