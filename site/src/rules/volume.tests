import ../testing/plain_values { dip, timing }
import ../testing/scenes { Boost, Length, Scene, Tenths, Voice, drawn, music }
import ./arrange { shortest_clip, split_clip }
import ./mix { lanes }
import ./project { HandPoint }
import ./report { rows }
import ./units { latest_time }

fn curve(pairs: [(Time, Level)]) -> List<Point> {
  pairs.map(((time, level)) => Point { time, level })
}

test "a track with no dips and no points stays as it is" {
  expect combine([], timing, []) == curve([(0, 0)])
}

test "a short pause is bridged, and the track comes up in a long one" {
  dips = [dip(1000, 2000, 12_000), dip(2900, 4000, 12_000), dip(6000, 7000, 12_000)]
  expect combine(dips, timing, []) == curve([
    (0, 0), (600, 0), (1000, -12_000), (4000, -12_000), (4800, 0),
    (5600, 0), (6000, -12_000), (7000, -12_000), (7800, 0),
  ])
}

test "speech at the very start has the track down already" {
  expect combine([dip(100, 900, 8000)], timing, [])
    == curve([(0, -6000), (100, -8000), (900, -8000), (1700, 0)])
}

test "a deeper voice takes over from a shallower one, and hands back" {
  expect combine([dip(1000, 9000, 6000), dip(3000, 5000, 12_000, leader: 2)], timing, []) == curve([
    (0, 0), (600, 0), (1000, -6000), (2800, -6000), (3000, -12_000),
    (5000, -12_000), (5400, -6000), (9000, -6000), (9800, 0),
  ])
}

test "a change to a quieter dip waits for the next speaker" {
  expect combine([dip(1000, 2000, 12_000), dip(2900, 5000, 6000, leader: 2)], timing, []) == curve([
    (0, 0), (600, 0), (1000, -12_000), (2900, -12_000), (3300, -6000), (5000, -6000), (5800, 0),
  ])
}

test "a deeper dip that's still fading up doesn't lift the track in a pause" {
  slow = Timing { fade_down: 400, hold: 600, fade_up: 3000 }
  dips = [dip(0, 1000, 30_000), dip(0, 2000, 3000, leader: 2), dip(2500, 9000, 3000, leader: 2)]
  points = combine(dips, slow, [])
  expect level_at(points, 2000) == -20_000 and level_at(points, 2500) == -20_000
}

test "a rise that's drawn by hand waits for a short pause to end" {
  dips = [dip(0, 2000, 12_000), dip(2900, 6000, 12_000)]
  expect combine(dips, timing, curve([(2200, 0), (2600, 5000)])) == curve([
    (0, -12_000), (2200, -12_000), (2600, -12_000), (2900, -12_000),
    (3700, -7000), (6000, -7000), (6800, 5000),
  ])
}

test "a rise that's drawn after a short pause doesn't wait, whatever was drawn in the pause" {
  dips = [dip(0, 2000, 12_000), dip(2900, 6000, 12_000)]
  line = curve([(2000, 0), (2700, 1000), (2800, 0), (3000, 0), (3100, 10_000)])
  expect level_at(combine(dips, timing, line), 3100) == -2000
}

// The line climbs 0.009 dB in the pause, and is at 0.039 dB when the first voice's fade is over.
test "a line that barely climbs doesn't slow the change to a quieter dip" {
  dips = [dip(0, 2000, 15_000), dip(2900, 9000, 10_000)]
  points = combine(dips, Timing { ..timing, fade_up: 3000 }, curve([(0, 0), (50_000, 500)]))
  expect level_at(points, 3900) == -10_000 + 39 - 6
}

test "a line that climbs and then dives in a pause lowers the track only once it's below it" {
  dips = [dip(0, 2000, 12_000), dip(2900, 6000, 12_000)]
  line = curve([(2000, -24_000), (2100, 12_000), (2500, -60_000)])
  expect combine(dips, timing, line).filter(point => 2000 <= point.time <= 2900)
    == curve([(2000, -36_000), (2100, -36_000), (2300, -36_000), (2500, -72_000)])
}

// The rise catches up at 15 dB a second, and the line comes down to meet it at 45.
test "a line that dives while a rise is catching up doesn't take the track down early" {
  dips = [dip(0, 2000, 12_000), dip(2900, 6000, 12_000)]
  line = curve([(2000, 0), (2900, 12_000), (3700, -24_000)])
  expect combine(dips, timing, line).filter(point => 2900 <= point.time <= 3700)
    == curve([(2900, -12_000), (3100, -9000), (3700, -36_000)])
}

test "a dip at the latest time is cut off there" {
  points = combine([dip(latest_time - 1000, latest_time, 5000)], timing, [])
  expect points.last() == Point { time: latest_time, level: -5000 }
}

// Each of these corners is within rounding of the line to the next, but the errors mustn't add up.
test "fades that start close together don't tilt the quiet minute before them" {
  crowd = List.filled_by(60, i => dip(63_000 + 9 * i, 70_000, 1000))
  points = combine(crowd, Timing { ..timing, fade_down: 3000 }, [])
  expect level_at(points, 60_000) >= -3
}

data Line { leader: Voice, start: Tenths, length: Length, depth: Depth }

fn Line.dip(self) -> Dip {
  dip(@start * 100, (@start + @length) * 100, @depth, leader: @leader)
}

// A slow model of the dips, which shares no code with them.
fn modeled_depth(dips: [Dip], extras: [Dip], chosen: Timing, time: Int) -> F64 {
  var deepest = 0.0
  for each in dips {
    deepest = max(deepest, modeled_fade(modeled_bridge(each, dips, chosen.hold), chosen, time))
  }

  for each in extras { deepest = max(deepest, modeled_fade(each, chosen, time)) }
  deepest
}

fn modeled_bridge(each: Dip, dips: [Dip], hold: Int) -> Dip {
  Span { start, end } = each.span
  limit = modeled_limit(each, dips, hold)
  held = dips.map(next => next.span.start).filter(next => next <= limit).max() else 0
  dip(start, max(end, held), each.depth)
}

// A short pause ends before the hold is over, and at the latest when its own track sounds again.
fn modeled_limit(each: Dip, dips: [Dip], hold: Int) -> Int {
  var limit = each.span.end + hold - 1
  for own in dips {
    if own.leader == each.leader and own.span.start >= each.span.end {
      limit = min(limit, own.span.start)
    }
  }

  limit
}

fn modeled_fade(each: Dip, chosen: Timing, time: Int) -> F64 {
  down = 1.0 - F64(each.span.start - time) / F64(chosen.fade_down)
  up = 1.0 - F64(time - each.span.end) / F64(chosen.fade_up)
  F64(each.depth) * min(1.0, min(down, up))
}

// Whether `time` is in a short pause, or no more than `margin` after one.
fn is_paused(dips: [Dip], hold: Int, time: Int, margin: Int) -> Bool {
  dips.any(each => dips.any(next => {
    (end, start) = (each.span.end, next.span.start)
    end < start and end < time <= start + margin and start <= modeled_limit(each, dips, hold)
  }))
}

// The height of a curve, unrounded, and without the code's `level_at`.
fn modeled_level(points: [Point], time: Int) -> F64 {
  before =
    points.last_where(point => point.time <= time) else return F64(points.first()?.level else 0)
  after = points.first_where(point => point.time > time) else return F64(before.level)
  share = F64(time - before.time) / F64(after.time - before.time)
  F64(before.level) + F64(after.level - before.level) * share
}

fn compare_with_model(
  points: [Point],
  dips: [Dip],
  chosen: Timing,
  by_hand: [Point],
  extras: [Dip] = [],
) {
  // Where two fades cross, their corner is moved to a whole millisecond.
  deepest = (dips + extras).map(each => each.depth).max() else 0
  leeway = F64(deepest / chosen.fade_down + deepest / chosen.fade_up + 20)
  for time in 25..16_000 by 25 {
    level = modeled_level(points, time)
    error = level - modeled_level(by_hand, time) + modeled_depth(dips, extras, chosen, time)
    expect error <= 20.0
    expect error >= -leeway or is_paused(dips, chosen.hold, time, chosen.fade_up)
    expect level <= modeled_level(points, time - 25) or not is_paused(dips, chosen.hold, time, 0)
  }

  for pause in modeled_pauses(dips, chosen.hold) {
    check_wait(points, dips, extras, chosen, by_hand, pause)
  }
}

// Short pauses that touch or overlap are one.
fn modeled_pauses(dips: [Dip], hold: Int) -> List<Span> {
  var pauses = List<Span>(), since = 0
  for now in 100..16_000 by 100 {
    if is_paused(dips, hold, now, 0) { continue }
    if since < now - 100 { pauses.push(Span { start: since, end: now - 100 }) }
    since = now
  }

  pauses
}

// In a short pause the track falls only as far as it's asked to, and afterward it catches up at
// least as fast as one straight fade would.
fn check_wait(
  points: [Point],
  dips: [Dip],
  extras: [Dip],
  chosen: Timing,
  by_hand: [Point],
  pause: Span,
) {
  Span { start, end } = pause
  floor =
    min(modeled_level(points, start), lowest_wanted(dips, extras, chosen, by_hand, start, end))
  for time in start..=end by 25 { expect modeled_level(points, time) >= floor - 20.0 }

  goal = lowest_wanted(dips, extras, chosen, by_hand, end, end + chosen.fade_up)
  held = min(modeled_level(points, end), goal)
  for time in end + 25..=end + chosen.fade_up by 25 {
    if is_paused(dips, chosen.hold, time, 0) { break }
    expect modeled_level(points, time)
      >= held + (goal - held) * F64(time - end) / F64(chosen.fade_up) - 20.0
  }
}

// It's lowest at an end, at a hand-placed point, or where some dip starts or ends.
fn lowest_wanted(
  dips: [Dip],
  extras: [Dip],
  chosen: Timing,
  by_hand: [Point],
  start: Time,
  end: Time,
) -> F64 {
  var times: List<Time> = [start, end]
  for point in by_hand { times.push(point.time) }
  for each in dips + extras { times.extend([each.span.start, each.span.end]) }
  levels = times
    .filter(time => start <= time <= end)
    .map(time => modeled_level(by_hand, time) - modeled_depth(dips, extras, chosen, time))
  levels.min() else panic("both ends are there")
}

// These shallow fades cross at many corners a millisecond apart, just after the pause at 9.8 s.
test "rounding at each of many corners doesn't stall a rise that's catching up" {
  lines = [
    (42, 16, 27), (83, 1, 2), (42, 29, 4), (96, 4, 737), (50, 21, 2), (3, 22, 0), (0, 11, 0),
    (54, 4, 135), (57, 1, 63), (36, 22, 72), (42, 29, 3), (49, 9, 117), (98, 2, 4),
  ]
  dips = List.filled_by(lines.size, i => {
    (start, length, depth) = lines[i]
    dip(start * 100, (start + length) * 100, depth, leader: i)
  })

  (chosen, by_hand) = (Timing { fade_down: 50, hold: 2501, fade_up: 1688 }, drawn([-19, -10]))
  compare_with_model(combine(dips, chosen, by_hand), dips, chosen, by_hand)
}

test "the lines between the points follow a slow model" (
  lines: List<Line>,
  chosen: Timing,
  boosts: List<Boost>,
) {
  (dips, by_hand) = (lines.map(line => line.dip()), drawn(boosts))
  compare_with_model(combine(dips, chosen, by_hand), dips, chosen, by_hand)
}

// The level at each millisecond, as someone at a fader would set it. They never raise it in a short
// pause, and afterward they make up what they held back at a steady rate.
fn modeled_fader(dips: [Dip], chosen: Timing, by_hand: [Point]) -> List<F64> {
  wanted = List.filled_by(
    16_000,
    time => modeled_level(by_hand, time) - modeled_depth(dips, [], chosen, time),
  )
  var levels: List<F64> = [wanted[0]], held_back = 0.0
  for time in 1..wanted.size {
    if is_paused(dips, chosen.hold, time, 0) {
      levels.push(min(wanted[time], levels[time - 1]))
      held_back = wanted[time] - levels[time]
    } else {
      rise = max(wanted[time] - wanted[time - 1], 0.0) + held_back / F64(chosen.fade_up)
      levels.push(min(wanted[time], levels[time - 1] + rise))
    }
  }

  levels
}

test "the curve is neither above nor below a fader's, even while a rise waits" (
  lines: [Line; 4],
  chosen: Timing,
  boosts: [Boost; 16],
) {
  (dips, by_hand) = (lines.map(line => line.dip()), drawn(boosts))
  (points, levels) = (combine(dips, chosen, by_hand), modeled_fader(dips, chosen, by_hand))

  // A corner is moved to a whole millisecond, and a rise may pass a few of them as it catches up.
  steepest = List.filled_by(levels.size - 1, time => (levels[time + 1] - levels[time]).abs()).max()
  leeway = 20.0 + 5.0 * (steepest else panic("there are many levels"))
  for time in 0..levels.size by 5 {
    expect (modeled_level(points, time) - levels[time]).abs() <= leeway
  }
}

// Finds the passages by listening to each voice, a tenth of a second at a time.
fn modeled_dips(scene: Scene) -> List<Dip> {
  var dips = List<Dip>()
  for (voice, ticked) in [
    (1, some(scene.depths.0)),
    (2, some(scene.depths.1)),
    (3, scene.depths.2),
  ] {
    depth = ticked else continue
    var since = 0
    for now in 0..=130 {
      if scene.takes.any(
        each => each.voice == voice and each.start <= now < each.start + each.length
      ) {
        continue
      }

      if since < now { dips.push(dip(since * 100, now * 100, depth, leader: voice)) }
      since = now + 1
    }
  }

  dips
}

// Each clip dips by its track's depth plus its extra. It's bridged only if its voice then stops.
fn modeled_extras(scene: Scene) -> List<Dip> {
  var extras = List<Dip>()
  for each in scene.takes {
    depth =
      [some(scene.depths.0), some(scene.depths.1), scene.depths.2][each.voice - 1] else continue
    end = each.start + each.length
    own = dip(
      each.start * 100,
      end * 100,
      min(depth + (each.extra else 0), 40_000),
      leader: each.voice,
    )
    carries_on = scene.takes.any(
      other => other.voice == each.voice and other.start <= end < other.start + other.length
    )
    extras.push(
      if carries_on { own } else { modeled_bridge(own, modeled_dips(scene), scene.chosen.hold) }
    )
  }

  extras
}

test "the curve and the bridged pauses follow a slow model of the passages" (scene: Scene) {
  (mixed, dips) = (lanes(scene.project())[music - 1], modeled_dips(scene))
  compare_with_model(
    mixed.volume,
    dips,
    scene.chosen,
    drawn(scene.boosts),
    extras: modeled_extras(scene),
  )
  for time in 50..16_000 by 100 {
    expect mixed.held_pauses.any(pause => pause.has(time))
      == is_paused(dips, scene.chosen.hold, time, 0)
  }
}

// The most that a curve's level changes in a millisecond.
fn steepest_slope(points: [Point]) -> Int {
  var most = 0
  for i in 1..points.size {
    (from, to) = (points[i - 1], points[i])
    most = max(most, (to.level - from.level).abs().ceil_div(to.time - from.time))
  }

  most
}

test "a point that's added on the hand-drawn line leaves the volume as it is" (
  scene: Scene,
  times: [u16; 8],
) {
  before = lanes(scene.project())[music - 1]

  // A corner where two lines meet is moved to a whole millisecond, but the new point is exact.
  leeway = 20
    + 2 * max(
      steepest_slope(before.volume),
      steepest_slope(before.by_hand) + steepest_slope(before.dips_alone),
    )
  for drawn_time in times {
    var film = scene.project()
    time = Int(drawn_time) * 10 % 14_000
    film.add_point(HandPoint { track: music, time, offset: level_at(before.by_hand, time) })
    after = lanes(film)[music - 1].volume
    for point in before.volume + after {
      expect (level_at(after, point.time) - level_at(before.volume, point.time)).abs() <= leeway
    }
  }
}

test "no split changes any track's volume, its bridged pauses or the export" (
  scene: Scene,
  cuts: [u16; 2],
) {
  var film = scene.project()
  before = lanes(film)
  for cut in cuts {
    for id, clip in copy film.clips {
      _ = split_clip(edit film, id, clip.span.start + shortest_clip + Int(cut) % clip.span.length())
    }

    after = lanes(film)
    expect after.map(each => each.volume) == before.map(each => each.volume)
    expect after.map(each => each.held_pauses) == before.map(each => each.held_pauses)
    expect rows(after, :web) == rows(before, :web)
  }
}
