import ../testing/scenes { Length, Tenths }
import ./units { Depth, Span, latest_time }

test "the dips that are near a moment are as deep there as all of them" (
  lines: List<(Tenths, Length, Depth)>,
  timing: Timing,
) {
  // They last up to three slots, and lie at either end of the timeline.
  origin = each(0, latest_time - 22_000)
  dips = lines.map(((start, length, depth)) => Dip {
    leader: 1,
    span: Span { start: origin + start * 100, end: origin + start * 100 + length * 400 },
    depth,
  })

  nearby = Nearby(dips, timing)
  for time in origin..=origin + 22_000 by 50 {
    expect depth_at(nearby.at(time), timing, time) == depth_at(dips, timing, time)
  }
}
