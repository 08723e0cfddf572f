// What holds of every generated project, from its clips to its curves and its export.
import ../testing/scenes { Scene, drawn, music }
import ../testing/slow_models { compare_with_model, is_paused, modeled_dips, modeled_extras }
import ./arrange { shortest_clip, split_clip }
import ./curve { Point, level_at }
import ./mix { lanes }
import ./project { HandPoint }
import ./report { rows }

test "the curve and the bridged pauses follow a slow model of the passages" (scene: Scene) {
  (mixed, dips) = (lanes(scene.project())[music - 1], modeled_dips(scene))
  compare_with_model(mixed.volume, dips, modeled_extras(scene), scene.chosen, drawn(scene.boosts))
  for time in 50..16_000 by 100 {
    expect mixed.bridged_pauses.any(pause => pause.has(time))
      == is_paused(dips, scene.chosen.hold, time, 0)
  }
}

// The most that a curve's level changes in a millisecond.
fn steepest_slope(points: [Point]) -> Int {
  var most = 0
  for i in 1..points.size {
    (from, to) = (points[i - 1], points[i])
    most = max(most, (to.level - from.level).abs().ceil_div(to.time - from.time))
  }

  most
}

test "a point that's added on the hand-drawn line leaves the volume as it is" (
  scene: Scene,
  times: [u16; 8],
) {
  before = lanes(scene.project())[music - 1]

  // A corner where two lines meet is moved to a whole millisecond, but the new point is exact.
  leeway = 20
    + 2 * max(
      steepest_slope(before.volume),
      steepest_slope(before.by_hand) + steepest_slope(before.dips_alone),
    )
  for drawn_time in times {
    var film = scene.project()
    time = Int(drawn_time) * 10 % 14_000
    film.add_point(HandPoint { track: music, time, offset: level_at(before.by_hand, time) })
    after = lanes(film)[music - 1].volume
    for point in before.volume + after {
      expect (level_at(after, point.time) - level_at(before.volume, point.time)).abs() <= leeway
    }
  }
}

test "no split changes any track's volume, its bridged pauses or the export" (
  scene: Scene,
  cuts: [u16; 2],
) {
  var film = scene.project()
  before = lanes(film)
  for cut in cuts {
    for id, clip in copy film.clips {
      _ = split_clip(edit film, id, clip.span.start + shortest_clip + Int(cut) % clip.span.length())
    }

    after = lanes(film)
    expect after.map(each => each.volume) == before.map(each => each.volume)
    expect after.map(each => each.bridged_pauses) == before.map(each => each.bridged_pauses)
    expect rows(after, :web) == rows(before, :web)
  }
}
