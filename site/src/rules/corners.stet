// Finds the moments at which the deepest of some dips may change its slope. Between two of them
// it's a straight line, so they're the only places where a curve needs points.
import ./dips { Dip, Timing }
import ./nearby { Nearby }
import ./units { Time, latest_time }

// How deep one dip is at the start and the end of a stretch in which it's straight.
data Line { first: Int, last: Int }

// The times include both ends of each of the dip's fades, which the timeline's ends may cut short.
spec fn has_bends(times: [Time], dip: Dip, timing: Timing) -> Bool {
  times.has(max(dip.span.start - timing.fade_down, 0))
    and times.has(dip.span.start)
    and times.has(dip.span.end)
    and times.has(min(dip.span.end + timing.fade_up, latest_time))
}

pub fn corners(dips: [Dip], timing: Timing) -> List<Time> {
  claim every dip in dips { has_bends(result, dip, timing) }

  bends = dips.flat_map(dip => bends_of(dip, timing)).sorted()
  nearby = Nearby(dips, timing)
  var crossings = List<Time>()
  for i in 1..bends.size {
    // No dip begins between two bends, so all that matter are there at the first.
    crossings.append(crossings_between(bends[i - 1], bends[i], nearby.at(bends[i - 1]), timing))
  }

  bends + crossings
}

fn bends_of(dip: Dip, timing: Timing) -> List<Time> {
  claim has_bends(result, dip, timing)

  (start, end) = (dip.span.start, dip.span.end)
  [max(start - timing.fade_down, 0), start, end, min(end + timing.fade_up, latest_time)]
}

fn crossings_between(start: Time, end: Time, dips: [Dip], timing: Timing) -> List<Time> {
  var lines = List<Line>()
  for dip in dips {
    (first, last) = (dip.depth_at(timing, start), dip.depth_at(timing, end))
    if first > 0 or last > 0 { lines.push(Line { first, last }) }
  }

  lines.flat_map(leader => lines.filter_map(chaser => overtaken_at(start, end, leader, chaser)))
}

// When `chaser` becomes deeper than `leader`, if it does.
fn overtaken_at(start: Time, end: Time, leader: Line, chaser: Line) -> Time? {
  (lead, lag) = (leader.first - chaser.first, chaser.last - leader.last)
  if lead <= 0 or lag <= 0 { return none }

  // Rounding toward the gentler line keeps a level stretch exactly level.
  distance = (end - start) * lead
  rounds_down = leader.steepness() <= chaser.steepness()
  start + (if rounds_down { distance / (lead + lag) } else { distance.ceil_div(lead + lag) })
}

fn Line.steepness(self) -> Int { (@last - @first).abs() }
