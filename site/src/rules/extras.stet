// The deeper dips under the clips that have an extra dip. Each lies within a passage, so its edges
// neither begin nor end a pause.
import ./dips { Dip, Hold, bridged_to, is_bridge_of, is_short_pause }
import ./passage_dips { tells_pauses }
import ./passages {
  asks_at_most, asks_for, may_wait_at, passage_ends_at, passage_starts_at, passages, same_passages,
  sounds_alike, sounds_at, sounds_with,
}
import ./project { Clip, Id, Project, Track }
import ./spans { cover_is_unique, merged }
import ./units { Depth, Time }

// `dips` are those of all the passages that the track gives way to.
pub fn extras_of(project: Project, track: Track, dips: [Dip]) -> List<Dip> {
  claim every _, clip in project.clips {
    if track.gives_way_to.get(clip.track) is some(usual) and asks_for(clip, usual) > usual {
      any extra in result { serves(extra, project, clip, usual, dips, track.timing.hold) }
    }
  }

  claim every extra in result {
    any leader, usual in track.gives_way_to {
      is_extra(extra, project, leader, usual, dips, track.timing.hold)
    }
  }

  claim if every _, clip in project.clips { clip.extra_dip == 0 } { result.is_empty() }
  claim each_leader_returns(project, track, dips)

  prove every leader, depth in track.gives_way_to {
    track.gives_way_to.entry_list().has(MapEntry { key: leader, value: depth })
  }

  track.gives_way_to.entry_list()
    .flat_map(leader => extras_under(project, leader.key, leader.value, dips, track.timing.hold))
}

// The dip is as deep as the clip asks for, throughout it. If the clip ends its passage, the dip
// lasts through any short pause after that.
pub spec fn serves(
  extra: Dip,
  project: Project,
  clip: Clip,
  usual: Depth,
  dips: [Dip],
  hold: Hold,
) -> Bool {
  extra.depth == asks_for(clip, usual)
    and extra.span.contains(clip.span)
    and (sounds_at(project, clip.track, clip.span.end) or every next in dips {
      if is_short_pause(
        Dip { leader: clip.track, span: clip.span, depth: usual },
        next,
        dips,
        hold,
      ) {
        next.span.start <= extra.span.end
      }
    })
}

// The dip lasts only while clips ask for it, and through a short pause after their passage.
pub spec fn is_extra(
  extra: Dip,
  project: Project,
  leader: Id,
  usual: Depth,
  dips: [Dip],
  hold: Hold,
) -> Bool {
  any dip: Dip {
    is_asked_for(dip, project, leader, usual)
      and (extra == dip
        or (passage_ends_at(project, leader, dip.span.end)
          and is_bridge_of(extra, dip, dips, hold)))
  }
}

pub spec fn is_asked_for(dip: Dip, project: Project, leader: Id, usual: Depth) -> Bool {
  dip.leader == leader and every time: Int {
    if dip.span.has(time) { is_asked_at(project, leader, usual, dip.depth, time) }
  }
}

pub spec fn is_asked_at(project: Project, leader: Id, usual: Depth, depth: Int, time: Int) -> Bool {
  depth > usual and any _, clip in project.clips {
    clip.track == leader and clip.span.has(time) and asks_for(clip, usual) == depth
  }
}

// One that ends with its passage is held through a short pause, as the passage's own dip is.
fn extras_under(project: Project, leader: Id, usual: Depth, dips: [Dip], hold: Hold) -> List<Dip> {
  claim every _, clip in project.clips {
    if clip.track == leader and asks_for(clip, usual) > usual {
      any extra in result { serves(extra, project, clip, usual, dips, hold) }
    }
  }

  claim every extra in result { is_extra(extra, project, leader, usual, dips, hold) }
  claim if every _, clip in project.clips { clip.extra_dip == 0 } { result.is_empty() }

  deeper = deeper_dips(project, leader, usual)
  if deeper.is_empty() { return [] }
  ends = passage_ends(project, leader)
  inner = deeper.filter(dip => not ends.has(dip.span.end))
  closing = deeper.filter(dip => ends.has(dip.span.end))

  // A dip that outlasts one of its clips has another that carries the passage on.
  prove every _, clip in project.clips {
    every dip in deeper {
      if clip.track == leader and dip.span.contains(clip.span) and clip.span.end < dip.span.end {
        sounds_at(project, leader, clip.span.end)
      }
    }
  }

  inner + bridged_to(closing, dips, hold)
}

fn passage_ends(project: Project, leader: Id) -> Set<Time> {
  claim every time: Time { result.has(time) == passage_ends_at(project, leader, time) }

  Set.of(passages(project, leader).map(span => span.end))
}

// Clips that ask for the same depth are joined where they touch or overlap, and the depths are
// taken in order. So where the clips are cut makes no difference, even to the curve's rounding.
fn deeper_dips(project: Project, leader: Id, usual: Depth) -> List<Dip> {
  claim every _, clip in project.clips {
    if clip.track == leader and asks_for(clip, usual) > usual {
      any dip in result {
        dip.depth == asks_for(clip, usual) and dip.span.contains(clip.span)
      }
    }
  }

  claim every dip in result { is_asked_for(dip, project, leader, usual) }
  claim if every _, clip in project.clips { clip.extra_dip == 0 } { result.is_empty() }

  groups = by_depth(project, leader, usual)
  depths = depths_in(groups)
  prove every depth, group in groups {
    every dip in joined(group, leader, depth) { is_asked_for(dip, project, leader, usual) }
  }

  depths.flat_map(depth => joined(groups[depth], leader, depth))
}

fn by_depth(project: Project, leader: Id, usual: Depth) -> Map<Depth, List<Clip>> {
  claim every _, clip in project.clips {
    if clip.track == leader and asks_for(clip, usual) > usual {
      result.get(clip.deepen(usual)) is some(group) and group.has(clip)
    }
  }

  claim every depth, group in result {
    group.size > 0 and depth > usual and every clip in group {
      clip.track == leader
        and asks_for(clip, usual) == depth
        and any _, each in project.clips { each == clip }
    }
  }

  claim if every _, clip in project.clips { clip.extra_dip == 0 } { result.size == 0 }

  clips = project.clips_on(leader).filter(clip => clip.deepen(usual) > usual)
  clips.group_by(clip => clip.deepen(usual))
}

fn depths_in(groups: Map<Depth, List<Clip>>) -> List<Depth> {
  claim every depth: Depth { result.has(depth) == groups.has(depth) }
  claim every later in 0..result.size {
    every earlier in 0..later { result[earlier] < result[later] }
  }

  groups.keys().sorted()
}

fn joined(clips: [Clip], leader: Id, depth: Depth) -> List<Dip> {
  claim every clip in clips {
    any dip in result { dip.depth == depth and dip.span.contains(clip.span) }
  }

  claim every dip in result {
    dip.leader == leader and dip.depth == depth and every time: Int {
      if dip.span.has(time) {
        any clip in clips { clip.span.has(time) }
      }
    }
  }

  merged(clips.map(clip => clip.span)).map(span => Dip { leader, span, depth })
}

// Outside a wait, no extra dip is deeper than the clips that are sounding or fading ask for.
pub proof fn extra_asks_no_more(
  project: Project,
  track: Track,
  dips: [Dip],
  extra: Dip,
  time: Time,
  limit: Depth,
) {
  require any leader, usual in track.gives_way_to {
    is_extra(extra, project, leader, usual, dips, track.timing.hold)
  }

  require every next in dips {
    any leader, _ in track.gives_way_to { passage_starts_at(project, leader, next.span.start) }
  }

  require every leader, _ in track.gives_way_to { tells_pauses(dips, project, leader) }
  require not may_wait_at(project, track, time) and asks_at_most(project, track, time, limit)
  claim extra.depth <= limit or not track.timing.reaches(extra.span, time)

  prove every leader, usual in track.gives_way_to {
    every dip: Dip {
      if is_asked_for(dip, project, leader, usual) {
        dip.depth <= limit or not track.timing.reaches(dip.span, time)
      }
    }
  } by {
    prove if is_asked_for(dip, project, leader, usual) {
      is_asked_at(project, leader, usual, dip.depth, time.clamp(dip.span.start, dip.span.end - 1))
    }
  }
}

// A proof can look into a `flat_map` only if it knows that each of its calls returns.
pub spec fn each_leader_returns(project: Project, track: Track, dips: [Dip]) -> Bool {
  opaque

  every leader in track.gives_way_to.entry_list() {
    extras_under(project, leader.key, leader.value, dips, track.timing.hold) returns _
  }
}

// The extra dips depend only on when the track's leaders sound, and with what extra dips.
pub proof fn same_extras(one: Project, other: Project, track: Track, dips: [Dip]) {
  require every leader, _ in track.gives_way_to { sounds_alike(one, other, leader) }
  require each_leader_returns(one, track, dips) and each_leader_returns(other, track, dips)
  claim extras_of(one, track, dips) == extras_of(other, track, dips)

  prove every leader, usual in track.gives_way_to {
    extras_under(one, leader, usual, dips, track.timing.hold)
      == extras_under(other, leader, usual, dips, track.timing.hold)
  } by {
    same_passages(one, other, leader)
    same_deeper_dips(one, other, leader, usual)
  }

  leaders = track.gives_way_to.entry_list()
  prove every i in 0..leaders.size {
    identical(
      extras_under(one, leaders[i].key, leaders[i].value, dips, track.timing.hold),
      extras_under(other, leaders[i].key, leaders[i].value, dips, track.timing.hold),
    )
  } by {
    prove track.gives_way_to.get(leaders[i].key) == leaders[i].value
  }

  flat_map_same(
    leaders,
    leader => extras_under(one, leader.key, leader.value, dips, track.timing.hold),
    leaders,
    leader => extras_under(other, leader.key, leader.value, dips, track.timing.hold),
  )
}

proof fn same_deeper_dips(one: Project, other: Project, leader: Id, usual: Depth) {
  require sounds_alike(one, other, leader)
  claim deeper_dips(one, leader, usual) == deeper_dips(other, leader, usual)

  (first, second) = (by_depth(one, leader, usual), by_depth(other, leader, usual))
  prove every depth: Depth {
    if first.has(depth) {
      second.has(depth)
        and joined(first[depth], leader, depth) == joined(second[depth], leader, depth)
    }
  } by {
    same_group(one, other, leader, usual, depth)
  }

  prove every depth: Depth {
    if second.has(depth) { first.has(depth) }
  } by {
    same_group(other, one, leader, usual, depth)
  }

  same_members_sorted(depths_in(first), depths_in(second), (a, b) => a < b)
  flat_map_same(
    depths_in(first),
    depth => joined(first[depth], leader, depth),
    depths_in(second),
    depth => joined(second[depth], leader, depth),
  )
}

proof fn same_group(one: Project, other: Project, leader: Id, usual: Depth, depth: Depth) {
  require sounds_alike(one, other, leader)
  claim if by_depth(one, leader, usual).get(depth) is some(first) {
    by_depth(other, leader, usual).get(depth) is some(second)
      and joined(first, leader, depth) == joined(second, leader, depth)
  }

  prove every time: Int {
    is_asked_at(one, leader, usual, depth, time) == is_asked_at(other, leader, usual, depth, time)
  } by {
    asked_alike(one, other, leader, usual, depth, time)
    asked_alike(other, one, leader, usual, depth, time)
  }

  if by_depth(one, leader, usual).get(depth) is some(first) {
    prove is_asked_at(one, leader, usual, depth, first[0].span.start)
    if by_depth(other, leader, usual).get(depth) is some(second) {
      cover_is_unique(merged(first.map(clip => clip.span)), merged(second.map(clip => clip.span)))
    }
  }
}

proof fn asked_alike(
  one: Project,
  other: Project,
  leader: Id,
  usual: Depth,
  depth: Depth,
  time: Int,
) {
  require sounds_alike(one, other, leader)
  claim if is_asked_at(one, leader, usual, depth, time) {
    is_asked_at(other, leader, usual, depth, time)
  }

  prove every _, clip in one.clips {
    if clip.track == leader and clip.span.has(time) {
      sounds_with(other, leader, time, clip.extra_dip)
    }
  }
}
