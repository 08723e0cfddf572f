// Works out, from a project, all that the page shows and plays of each track.
import ./curve { Point, has_point_at, is_in_order, level_at, never_rises }
import ./dips { Dip, are_no_deeper, bridge_covers, bridged, depth_at, short_pauses }
import ./extras { extra_asks_no_more, extras_of, same_extras, serves }
import ./hand_line { hand_line, is_hand_line }
import ./passage_dips { dips_ask_no_more, dips_of, dips_under }
import ./passages {
  asks_at_most, asks_for, begins_pause, differs_only_in_cuts, is_long_pause, may_wait_at,
  must_bridge, passages, same_passages, sounds_alike, sounds_at,
}
import ./project { Clip, Id, Project, Track }
import ./spans { covers, merged }
import ./units { Depth, Span, Time, tolerance }
import ./volume { combine }
import ./waits { is_near }

pub data Lane {
  key id: Id,
  track: Track,
  clips: Map<Id, Clip>,
  by_hand: List<Point>,
  dips_alone: List<Point>,
  volume: List<Point>,
  bridged_pauses: List<Span>,
}

pub fn lanes(project: Project) -> List<Lane> {
  // Each track has just one lane, and all that `lane` claims is true of it.
  claim every id, _ in project.tracks {
    any each in result { each.id == id }
  }

  claim every later in 0..result.size {
    every earlier in 0..later { result[earlier].id != result[later].id }
  }

  claim every each in result {
    project.tracks.get(each.id) is some(track)
      and lane(project, each.id, track) returns _
      and identical(each, lane(project, each.id, track))
  }

  var built = List<Lane>()
  order = project.track_order()
  for at, id in order {
    invariant built.size == at and every i in 0..at { built[i].id == order[i] }

    if project.tracks.get(id) is some(track) { built.push(lane(project, id, track)) }
  }

  built
}

fn lane(project: Project, id: Id, track: Track) -> Lane {
  claim result.id == id and identical(result.track, track)
  claim every clip_id, clip in project.clips {
    clip.track != id or result.clips.get(clip_id) == clip
  }

  claim every clip_id, clip in result.clips {
    clip.track == id and project.clips.get(clip_id) == clip
  }

  claim is_hand_line(result.by_hand, project, id) and is_in_order(result.volume)

  // The volume never rises in a short pause between two passages that the track gives way to.
  claim every pause: Span {
    if must_bridge(project, track, pause) { never_rises(result.volume, pause.start, pause.end) }
  }

  // All of those pauses are shown as bridged, and nothing else is.
  claim every time: Time {
    covers(result.bridged_pauses, time)
      == any pause: Span { must_bridge(project, track, pause) and pause.has(time) }
  }

  // No speech is taken for a pause on its own track. So under one speaker, only the gaps are.
  claim every time: Time {
    if covers(result.bridged_pauses, time) {
      any leader, _ in track.gives_way_to { not sounds_at(project, leader, time) }
    }
  }

  // It's fully down throughout each clip that it gives way to, with a fade before and after it.
  claim every _, clip in project.clips {
    if track.gives_way_to.get(clip.track) is some(depth) {
      every time: Time {
        result.lowered_at(time)
          >= Dip { leader: clip.track, span: clip.span, depth }.depth_at(track.timing, time)
            - tolerance
      }
    }
  }

  // It's down by the clip's extra dip too, or by 40 dB in all, with the same fades.
  claim every _, clip in project.clips {
    if track.gives_way_to.get(clip.track) is some(depth) {
      every time: Time {
        result.lowered_at(time)
          >= Dip { leader: clip.track, span: clip.span, depth: asks_for(clip, depth) }.depth_at(
            track.timing, time,
          ) - tolerance
      }
    }
  }

  // A clip that ends its passage keeps it that far down through a short pause.
  claim every _, clip in project.clips {
    every pause: Span {
      if track.gives_way_to.get(clip.track) is some(depth)
          and must_bridge(project, track, pause)
          and pause.start == clip.span.end
          and begins_pause(project, clip.track, pause) {
        every time: Time {
          if pause.has(time) { result.lowered_at(time) >= asks_for(clip, depth) - tolerance }
        }
      }
    }
  }

  // It stays down by the passage's depth through a short pause.
  claim every leader, depth in track.gives_way_to {
    every pause: Span {
      if must_bridge(project, track, pause) and begins_pause(project, leader, pause) {
        every time: Time {
          if pause.has(time) { result.lowered_at(time) >= depth - tolerance }
        }
      }
    }
  }

  // Unless a rise may be waiting, it's down by no more than the deepest clip that's sounding or
  // fading asks for. So dips never add up.
  claim every time: Time {
    every limit: Depth {
      if not may_wait_at(project, track, time) and asks_at_most(project, track, time, limit) {
        result.lowered_at(time) <= limit + tolerance
      }
    }
  }

  // Between the fades of a long pause, it's back up on the hand-drawn line.
  claim every pause: Span {
    every time: Time {
      if is_long_pause(project, track, pause)
          and pause.start + track.timing.fade_up <= time <= pause.end - track.timing.fade_down {
        result.lowered_at(time).abs() <= tolerance
      }
    }
  }

  // The rest of what `combine` claims is true of its curves too.
  claim if dips_of(project, track) returns dips and extras_of(project, track, dips) returns extras {
    is_combined(result.volume, dips, extras, track, result.by_hand)
      and is_combined(result.dips_alone, dips, extras, track, [])
  }

  // With no extra dips, the passages alone shape them.
  claim if dips_of(project, track) returns dips
      and every _, clip in project.clips { clip.extra_dip == 0 } {
    is_combined(result.volume, dips, [], track, result.by_hand)
      and is_combined(result.dips_alone, dips, [], track, [])
  }

  // None of the track's hand-placed points is left out of it, or shifted in time.
  claim every _, point in project.points {
    point.track != id or has_point_at(result.volume, point.time)
  }

  // A track whose curve isn't shown or exported has its volume left alone.
  claim result.is_automated() or every point in result.volume { point.level == 0 }

  dips = dips_of(project, track)
  extras = extras_of(project, track, dips)
  by_hand = hand_line(project, id)
  prove every pause: Span {
    if must_bridge(project, track, pause) {
      any held in short_pauses(dips, track.timing.hold) { held.contains(pause) }
    }
  }

  prove every held in short_pauses(dips, track.timing.hold) { must_bridge(project, track, held) }
  prove every leader, depth in track.gives_way_to {
    every pause: Span {
      if must_bridge(project, track, pause) and begins_pause(project, leader, pause) {
        any held in bridged(dips, track.timing.hold) {
          held.span.contains(pause) and held.depth == depth
        }
      }
    }
  }

  prove every dip in dips {
    every part: Span {
      every time: Time {
        if dip.span.contains(part) {
          Dip { ..dip, span: part }.depth_at(track.timing, time)
            <= depth_at(bridged(dips, track.timing.hold), track.timing, time)
        }
      }
    }
  } by {
    bridge_covers(dips, dip, part, track.timing, time)
  }

  prove every _, clip in project.clips {
    if track.gives_way_to.get(clip.track) is some(depth) and asks_for(clip, depth) > depth {
      every time: Time {
        any extra in extras {
          Dip { leader: clip.track, span: clip.span, depth: asks_for(clip, depth) }.depth_at(
            track.timing, time,
          ) <= extra.depth_at(track.timing, time)
        }
      }
    }
  } by {
    if track.gives_way_to.get(clip.track) is some(depth) and asks_for(clip, depth) > depth {
      prove every extra in extras {
        every time: Time {
          if serves(extra, project, clip, depth, dips, track.timing.hold) {
            Dip { leader: clip.track, span: clip.span, depth: extra.depth }.depth_at(
              track.timing, time,
            ) <= extra.depth_at(track.timing, time)
          }
        }
      }
    }
  }

  prove every _, clip in project.clips {
    every pause: Span {
      if track.gives_way_to.get(clip.track) is some(depth)
          and asks_for(clip, depth) > depth
          and must_bridge(project, track, pause)
          and pause.start == clip.span.end
          and begins_pause(project, clip.track, pause) {
        any extra in extras {
          extra.span.contains(pause) and extra.depth == asks_for(clip, depth)
        }
      }
    }
  }

  prove every time: Time {
    every limit: Depth {
      if not may_wait_at(project, track, time) and asks_at_most(project, track, time, limit) {
        not is_near(short_pauses(dips, track.timing.hold), track.timing.fade_up, time)
          and are_no_deeper(dips, track.timing, time, limit)
          and are_no_deeper(extras, track.timing, time, limit)
      }
    }
  } by {
    dips_ask_no_more(project, track, time, limit)
    prove every extra in extras {
      extra.depth <= limit or not track.timing.reaches(extra.span, time)
    } by {
      extra_asks_no_more(project, track, dips, extra, time, limit)
    }
  }

  prove every pause: Span {
    every time: Time {
      if is_long_pause(project, track, pause)
          and pause.start + track.timing.fade_up <= time <= pause.end - track.timing.fade_down {
        not may_wait_at(project, track, time) and asks_at_most(project, track, time, 0)
      }
    }
  }

  volume = combine(dips, extras, track.timing, by_hand)
  prove every held in bridged(dips, track.timing.hold) {
    every time: Time {
      if held.span.has(time) {
        level_at(by_hand, time) - level_at(volume, time) >= held.depth - tolerance
      }
    }
  }

  prove every extra in extras {
    every time: Time {
      if extra.span.has(time) {
        level_at(by_hand, time) - level_at(volume, time) >= extra.depth - tolerance
      }
    }
  }

  prove every leader, depth in track.gives_way_to {
    every pause: Span {
      if must_bridge(project, track, pause) and begins_pause(project, leader, pause) {
        every time: Time {
          if pause.has(time) {
            level_at(by_hand, time) - level_at(volume, time) >= depth - tolerance
          }
        }
      }
    }
  }

  Lane {
    id,
    track,
    clips: project.clips.filter((_, clip) => clip.track == id),
    by_hand,
    dips_alone: combine(dips, extras, track.timing, []),
    volume,
    bridged_pauses: merged(short_pauses(dips, track.timing.hold)),
  }
}

// How far the final curve is below the hand-drawn line.
pub spec fn Lane.lowered_at(self, time: Time) -> Int {
  level_at(@by_hand, time) - level_at(@volume, time)
}

spec fn is_combined(
  curve: [Point],
  dips: [Dip],
  extras: [Dip],
  track: Track,
  by_hand: [Point],
) -> Bool {
  is_in_order(by_hand)
    and combine(dips, extras, track.timing, by_hand) returns _
    and curve == combine(dips, extras, track.timing, by_hand)
}

// Where the clips are cut makes no difference to a track's volume or its bridged pauses.
pub proof fn cuts_change_nothing(one: Project, other: Project, id: Id, track: Track) {
  require differs_only_in_cuts(one, other)
  claim if lane(one, id, track) returns first and lane(other, id, track) returns second {
    first.volume == second.volume and first.bridged_pauses == second.bridged_pauses
  }

  if lane(one, id, track) returns _ and lane(other, id, track) returns _ {
    only_leaders_matter(one, other, id, track)
  }
}

// An extra dip changes nothing on a track that doesn't give way to its clip's track.
pub proof fn extra_dip_spares_the_rest(
  one: Project,
  other: Project,
  changed: Id,
  id: Id,
  track: Track,
) {
  require identical(one.points, other.points) and one.differs_only_in_extra_dip(other, changed)
  require one.clips.get(changed) is some(clip) and not track.gives_way_to.has(clip.track)
  claim if lane(one, id, track) returns first and lane(other, id, track) returns second {
    first.has_curves_of(second)
  }

  if lane(one, id, track) returns _ and lane(other, id, track) returns _ {
    only_leaders_matter(one, other, id, track)
  }
}

spec fn Lane.has_curves_of(self, other: Lane) -> Bool {
  @volume == other.volume
    and @dips_alone == other.dips_alone
    and @bridged_pauses == other.bridged_pauses
}

proof fn only_leaders_matter(one: Project, other: Project, id: Id, track: Track) {
  require identical(one.points, other.points)
  require every leader, _ in track.gives_way_to { sounds_alike(one, other, leader) }
  require lane(one, id, track) returns _ and lane(other, id, track) returns _
  claim lane(one, id, track).has_curves_of(lane(other, id, track))

  // The passages are the same, and so the dips are.
  prove every leader, _ in track.gives_way_to {
    passages(one, leader) == passages(other, leader)
  } by {
    same_passages(one, other, leader)
  }

  leaders = track.gives_way_to.entry_list()
  flat_map_same(
    leaders,
    leader => dips_under(one, leader.key, leader.value),
    leaders,
    leader => dips_under(other, leader.key, leader.value),
  )

  prove dips_of(one, track) == dips_of(other, track)
  prove hand_line(one, id) == hand_line(other, id)
  same_extras(one, other, track, dips_of(one, track))
}

// Music always has a volume curve to show, and another track does once something shapes it.
pub fn Lane.is_automated(self) -> Bool {
  @track.kind == :music or @track.gives_way_to.size > 0 or not @by_hand.is_empty()
}
