// How far a track dips at each moment, given the passages that it gives way to, and which pauses
// between those are bridged.
import ./project { Id }
import ./units { Depth, Span, Time, second }

pub const shortest_fade = 50
pub const longest_fade = 3 * second
pub const longest_hold = 5 * second

pub type Fade = Int where shortest_fade <= it <= longest_fade
pub type Hold = Int where 0 <= it <= longest_hold

// A track fades down just before a passage starts, and fades up once it has ended, unless another
// starts in less than `hold`.
pub data Timing { fade_down: Fade = 400, hold: Hold = 1200, fade_up: Fade = 800 }

// The track is down by the whole `depth` throughout `span`, and its fades lie outside that.
// `leader` is the track that it's giving way to.
pub data Dip { leader: Id, span: Span, depth: Depth }

pub fn Dip.depth_at(self, timing: Timing, time: Time) -> Depth {
  claim result <= @depth
  claim if @span.start <= time <= @span.end { result == @depth }
  claim if time <= @span.start - timing.fade_down { result == 0 }
  claim if time >= @span.end + timing.fade_up { result == 0 }

  // Each fade is a straight line, rounded down.
  claim if @span.start - timing.fade_down <= time <= @span.start {
    is_share(result, @depth, time - (@span.start - timing.fade_down), timing.fade_down)
  }

  claim if @span.end <= time <= @span.end + timing.fade_up {
    is_share(result, @depth, @span.end + timing.fade_up - time, timing.fade_up)
  }

  if time < @span.start { return faded(@depth, @span.start - time, timing.fade_down) }
  if time > @span.end { return faded(@depth, time - @span.end, timing.fade_up) }
  @depth
}

// No dip that's deeper than `limit` has any part, or either fade, at `time`.
pub spec fn are_no_deeper(dips: [Dip], timing: Timing, time: Int, limit: Int) -> Bool {
  every dip in dips { dip.depth <= limit or not timing.reaches(dip.span, time) }
}

pub spec fn Timing.reaches(self, span: Span, time: Int) -> Bool {
  span.start - @fade_down < time < span.end + @fade_up
}

// `share` is `part` / `whole` of `amount`, rounded down.
pub spec fn is_share(share: Int, amount: Int, part: Int, whole: Int) -> Bool {
  share * whole <= amount * part < (share + 1) * whole
}

fn faded(depth: Depth, distance: Time, fade: Fade) -> Depth {
  claim result <= depth

  if distance >= fade { 0 } else { depth * (fade - distance) / fade }
}

// Where dips overlap, the deepest one counts.
pub fn depth_at(dips: [Dip], timing: Timing, time: Time) -> Depth {
  claim every dip in dips { result >= dip.depth_at(timing, time) }
  claim result == 0 or any dip in dips { result == dip.depth_at(timing, time) }

  var deepest: Depth = 0
  for dip in dips { deepest = max(deepest, dip.depth_at(timing, time)) }
  deepest
}

// While two voices are both speaking, the dip is exactly the deeper of their two.
pub proof fn overlap_is_never_the_sum(one: Dip, other: Dip, timing: Timing, time: Time) {
  claim if one.span.has(time) and other.span.has(time) {
    depth_at(bridged([one, other], timing.hold), timing, time) == max(one.depth, other.depth)
  }
}

// Whether the gap from the end of one passage to the start of another is too short to rise in. They
// needn't be on the same track, so a change of speaker is bridged too. But a pause is over once the
// track that fell silent sounds again.
pub spec fn is_short_pause(before: Dip, after: Dip, dips: [Dip], hold: Hold) -> Bool {
  before.span.end < after.span.start < before.span.end + hold
    and not resumes(dips, before.leader, before.span.end, after.span.start)
}

// Whether one of the leader's passages starts at `from`, or later but before `until`.
pub spec fn resumes(dips: [Dip], leader: Id, from: Int, until: Int) -> Bool {
  any dip in dips { dip.leader == leader and from <= dip.span.start < until }
}

// When the last of the short pauses that follow `dip` ends. With none, that's when `dip` does.
fn held_until(dip: Dip, dips: [Dip], hold: Hold) -> Time {
  proved require every later in 0..dips.size {
    every earlier in 0..later { dips[earlier].span.start <= dips[later].span.start }
  }

  claim result >= dip.span.end
  claim every next in dips {
    if is_short_pause(dip, next, dips, hold) { result >= next.span.start }
  }

  claim result == dip.span.end or any next in dips {
    is_short_pause(dip, next, dips, hold) and result == next.span.start
  }

  var until = dip.span.end
  for at in dips.partition_point(next => next.span.start < dip.span.end)..dips.size {
    if dips[at].span.start >= dip.span.end + hold { break }
    until = dips[at].span.start
    if dips[at].leader == dip.leader { break }
  }

  until
}

// `held` is `dip`, kept down until the last of the short pauses that follow it ends.
pub spec fn is_bridge_of(held: Dip, dip: Dip, dips: [Dip], hold: Hold) -> Bool {
  held.depth == dip.depth
    and held.span.start == dip.span.start
    and (every next in dips {
      if is_short_pause(dip, next, dips, hold) { next.span.start <= held.span.end }
    })
    and (held.span.end == dip.span.end or any next in dips {
      next.span.start == held.span.end and is_short_pause(dip, next, dips, hold)
    })
}

// Stretches each dip across the short pauses that follow it.
pub fn bridged(dips: [Dip], hold: Hold) -> List<Dip> {
  claim result.size == dips.size
  claim every i in 0..dips.size { is_bridge_of(result[i], dips[i], dips, hold) }

  bridged_to(dips, dips, hold)
}

// Stretches each of the chosen dips across the short pauses between it and any of `dips`.
pub fn bridged_to(chosen: [Dip], dips: [Dip], hold: Hold) -> List<Dip> {
  claim result.size == chosen.size
  claim every i in 0..chosen.size { is_bridge_of(result[i], chosen[i], dips, hold) }

  sorted = dips.sorted_by(dip => dip.span.start)
  chosen.map(dip => Dip { ..dip, span: Span { ..dip.span, end: held_until(dip, sorted, hold) } })
}

// The stretches in which the track mustn't rise. They may overlap.
pub fn short_pauses(dips: [Dip], hold: Hold) -> List<Span> {
  claim every before in dips {
    every after in dips {
      if is_short_pause(before, after, dips, hold) {
        any pause in result {
          pause.start == before.span.end and pause.end >= after.span.start
        }
      }
    }
  }

  claim every pause in result {
    pause.length() < hold
      and (any before in dips {
        before.span.end == pause.start and not resumes(dips, before.leader, pause.start, pause.end)
      })
      and (any after in dips { after.span.start == pause.end })
  }

  sorted = dips.sorted_by(dip => dip.span.start)
  var pauses = List<Span>()
  for dip in dips {
    end = held_until(dip, sorted, hold)
    if end > dip.span.end { pauses.push(Span { start: dip.span.end, end }) }
  }

  pauses
}

// A bridged passage dips at least as far as any clip within it would alone.
pub proof fn bridge_covers(dips: [Dip], dip: Dip, part: Span, timing: Timing, time: Time) {
  require dips.has(dip) and dip.span.contains(part)
  claim Dip { ..dip, span: part }.depth_at(timing, time)
    <= depth_at(bridged(dips, timing.hold), timing, time)

  if dips.find(dip) is some(at) {
    prove Dip { ..dip, span: part }.depth_at(timing, time)
      <= bridged(dips, timing.hold)[at].depth_at(timing, time)
  }
}
