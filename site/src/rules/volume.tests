// Curves that were worked out by hand.
import ../testing/plain_values { dip, timing }
import ./units { Level, latest_time }

fn curve(pairs: [(Time, Level)]) -> List<Point> {
  pairs.map(((time, level)) => Point { time, level })
}

test "a track with no dips and no points stays as it is" {
  expect combine([], [], timing, []) == curve([(0, 0)])
}

test "a short pause is bridged, and the track comes up in a long one" {
  dips = [dip(1000, 2000, 12_000), dip(2900, 4000, 12_000), dip(6000, 7000, 12_000)]
  expect combine(dips, [], timing, []) == curve([
    (0, 0), (600, 0), (1000, -12_000), (4000, -12_000), (4800, 0),
    (5600, 0), (6000, -12_000), (7000, -12_000), (7800, 0),
  ])
}

test "speech at the very start has the track down already" {
  expect combine([dip(100, 900, 8000)], [], timing, [])
    == curve([(0, -6000), (100, -8000), (900, -8000), (1700, 0)])
}

test "a deeper voice takes over from a shallower one, and hands back" {
  expect combine([dip(1000, 9000, 6000), dip(3000, 5000, 12_000, leader: 2)], [], timing, [])
    == curve([
      (0, 0), (600, 0), (1000, -6000), (2800, -6000), (3000, -12_000),
      (5000, -12_000), (5400, -6000), (9000, -6000), (9800, 0),
    ])
}

test "a change to a quieter dip waits for the next speaker" {
  expect combine([dip(1000, 2000, 12_000), dip(2900, 5000, 6000, leader: 2)], [], timing, [])
    == curve([
      (0, 0), (600, 0), (1000, -12_000), (2900, -12_000), (3300, -6000), (5000, -6000), (5800, 0),
    ])
}

test "a deeper dip that's still fading up doesn't lift the track in a pause" {
  slow = Timing { fade_down: 400, hold: 600, fade_up: 3000 }
  dips = [dip(0, 1000, 30_000), dip(0, 2000, 3000, leader: 2), dip(2500, 9000, 3000, leader: 2)]
  points = combine(dips, [], slow, [])
  expect level_at(points, 2000) == -20_000 and level_at(points, 2500) == -20_000
}

test "a rise that's drawn by hand waits for a short pause to end" {
  dips = [dip(0, 2000, 12_000), dip(2900, 6000, 12_000)]
  expect combine(dips, [], timing, curve([(2200, 0), (2600, 5000)])) == curve([
    (0, -12_000), (2200, -12_000), (2600, -12_000), (2900, -12_000),
    (3700, -7000), (6000, -7000), (6800, 5000),
  ])
}

test "a rise that's drawn after a short pause doesn't wait, whatever was drawn in the pause" {
  dips = [dip(0, 2000, 12_000), dip(2900, 6000, 12_000)]
  line = curve([(2000, 0), (2700, 1000), (2800, 0), (3000, 0), (3100, 10_000)])
  expect level_at(combine(dips, [], timing, line), 3100) == -2000
}

// The line climbs 0.009 dB in the pause, and is at 0.039 dB when the first voice's fade is over.
test "a line that barely climbs doesn't slow the change to a quieter dip" {
  dips = [dip(0, 2000, 15_000), dip(2900, 9000, 10_000)]
  points = combine(dips, [], Timing { ..timing, fade_up: 3000 }, curve([(0, 0), (50_000, 500)]))
  expect level_at(points, 3900) == -10_000 + 39 - 6
}

test "a line that climbs and then dives in a pause lowers the track only once it's below it" {
  dips = [dip(0, 2000, 12_000), dip(2900, 6000, 12_000)]
  line = curve([(2000, -24_000), (2100, 12_000), (2500, -60_000)])
  expect combine(dips, [], timing, line).filter(point => 2000 <= point.time <= 2900)
    == curve([(2000, -36_000), (2100, -36_000), (2300, -36_000), (2500, -72_000)])
}

// The rise catches up at 15 dB a second, and the line comes down to meet it at 45.
test "a line that dives while a rise is catching up doesn't take the track down early" {
  dips = [dip(0, 2000, 12_000), dip(2900, 6000, 12_000)]
  line = curve([(2000, 0), (2900, 12_000), (3700, -24_000)])
  expect combine(dips, [], timing, line).filter(point => 2900 <= point.time <= 3700)
    == curve([(2900, -12_000), (3100, -9000), (3700, -36_000)])
}

test "a dip at the latest time is cut off there" {
  points = combine([dip(latest_time - 1000, latest_time, 5000)], [], timing, [])
  expect points.last() == Point { time: latest_time, level: -5000 }
}

// Each of these corners is within rounding of the line to the next, but the errors mustn't add up.
test "fades that start close together don't tilt the quiet minute before them" {
  crowd = List.filled_by(60, i => dip(63_000 + 9 * i, 70_000, 1000))
  points = combine(crowd, [], Timing { ..timing, fade_down: 3000 }, [])
  expect level_at(points, 60_000) >= -3
}
