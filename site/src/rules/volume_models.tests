// Compares the curve with the slow models in testing/.
import ../testing/plain_values { dip }
import ../testing/scenes { Boost, Length, Tenths, Voice, drawn }
import ../testing/slow_models { compare_with_model, modeled_fader, modeled_level }
import ./dips { Dip, Timing }
import ./units { Depth }
import ./volume { combine }

data Line { leader: Voice, start: Tenths, length: Length, depth: Depth }

fn Line.dip(self) -> Dip {
  dip(@start * 100, (@start + @length) * 100, @depth, leader: @leader)
}

// These shallow fades cross at many corners a millisecond apart, just after the pause at 9.8 s.
test "rounding at each of many corners doesn't stall a rise that's catching up" {
  lines = [
    (42, 16, 27), (83, 1, 2), (42, 29, 4), (96, 4, 737), (50, 21, 2), (3, 22, 0), (0, 11, 0),
    (54, 4, 135), (57, 1, 63), (36, 22, 72), (42, 29, 3), (49, 9, 117), (98, 2, 4),
  ]
  dips = List.filled_by(lines.size, i => {
    (start, length, depth) = lines[i]
    dip(start * 100, (start + length) * 100, depth, leader: i)
  })

  (chosen, by_hand) = (Timing { fade_down: 50, hold: 2501, fade_up: 1688 }, drawn([-19, -10]))
  compare_with_model(combine(dips, [], chosen, by_hand), dips, [], chosen, by_hand)
}

test "the lines between the points follow a slow model" (
  lines: List<Line>,
  chosen: Timing,
  boosts: List<Boost>,
) {
  (dips, by_hand) = (lines.map(line => line.dip()), drawn(boosts))
  compare_with_model(combine(dips, [], chosen, by_hand), dips, [], chosen, by_hand)
}

test "the curve is neither above nor below a fader's, even while a rise waits" (
  lines: [Line; 4],
  chosen: Timing,
  boosts: [Boost; 16],
) {
  (dips, by_hand) = (lines.map(line => line.dip()), drawn(boosts))
  (points, levels) = (combine(dips, [], chosen, by_hand), modeled_fader(dips, chosen, by_hand))

  // A corner is moved to a whole millisecond, and a rise may pass a few of them as it catches up.
  steepest = List.filled_by(levels.size - 1, time => (levels[time + 1] - levels[time]).abs()).max()
  leeway = 20.0 + 5.0 * (steepest else panic("there are many levels"))
  for time in 0..levels.size by 5 {
    expect (modeled_level(points, time) - levels[time]).abs() <= leeway
  }
}
