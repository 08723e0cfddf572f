// What's proved of every track's curve: what `lane` in mix.stet claims, and then the changes to a
// project that leave a curve as it was. None of it is ever run.
import ./curve { Point, has_point_at, is_in_order, never_rises }
import ./dips { Dip }
import ./lane_lemmas { only_leaders_matter }
import ./mix { Lane }
import ./passages {
  asks_at_most, asks_for, begins_pause, differs_only_in_cuts, is_long_pause, may_wait_at,
  must_bridge, sounds_at,
}
import ./project { Clip, Id, Project, Track }
import ./spans { covers }
import ./units { Depth, Span, Time, tolerance }
import ./volume { combine }

pub spec fn has_its_clips(lane: Lane, project: Project) -> Bool {
  (every id, clip in project.clips { clip.track != lane.id or lane.clips.get(id) == clip })
    and (every id, clip in lane.clips { clip.track == lane.id and project.clips.get(id) == clip })
}

// The volume never rises in a short pause between two passages that the track gives way to.
pub spec fn never_rises_in_a_short_pause(lane: Lane, project: Project) -> Bool {
  every pause: Span {
    if must_bridge(project, lane.track, pause) { never_rises(lane.volume, pause.start, pause.end) }
  }
}

// All of those pauses are shown as bridged, and nothing else is.
pub spec fn bridges_just_the_short_pauses(lane: Lane, project: Project) -> Bool {
  every time: Time {
    covers(lane.bridged_pauses, time)
      == any pause: Span { must_bridge(project, lane.track, pause) and pause.has(time) }
  }
}

// No speech is taken for a pause on its own track. So under one speaker, only the gaps are.
pub spec fn takes_no_speech_for_a_pause(lane: Lane, project: Project) -> Bool {
  every time: Time {
    if covers(lane.bridged_pauses, time) {
      any leader, _ in lane.track.gives_way_to { not sounds_at(project, leader, time) }
    }
  }
}

// Throughout each clip that it gives way to, it's down by its depth and the clip's extra dip, or by
// 40 dB if that's less, with a fade before and after.
pub spec fn is_down_for_each_clip(lane: Lane, project: Project) -> Bool {
  every _, clip in project.clips {
    if lane.track.gives_way_to.get(clip.track) is some(depth) {
      every time: Time {
        lane.lowered_at(time) >= dip_for(clip, depth).depth_at(lane.track.timing, time) - tolerance
      }
    }
  }
}

// The dip that a clip would cause alone.
pub spec fn dip_for(clip: Clip, usual: Depth) -> Dip {
  Dip { leader: clip.track, span: clip.span, depth: asks_for(clip, usual) }
}

// It stays down by the passage's depth through a short pause.
pub spec fn holds_the_depth_through_a_pause(lane: Lane, project: Project) -> Bool {
  every leader, depth in lane.track.gives_way_to {
    every pause: Span {
      if must_bridge(project, lane.track, pause) and begins_pause(project, leader, pause) {
        is_down_throughout(lane, pause, depth)
      }
    }
  }
}

// A clip that ends its passage keeps it down by its extra dip too.
pub spec fn holds_an_extra_dip_through_a_pause(lane: Lane, project: Project) -> Bool {
  every _, clip in project.clips {
    every pause: Span {
      if lane.track.gives_way_to.get(clip.track) is some(depth)
          and must_bridge(project, lane.track, pause)
          and pause.start == clip.span.end
          and begins_pause(project, clip.track, pause) {
        is_down_throughout(lane, pause, asks_for(clip, depth))
      }
    }
  }
}

pub spec fn is_down_throughout(lane: Lane, span: Span, depth: Depth) -> Bool {
  every time: Time {
    if span.has(time) { lane.lowered_at(time) >= depth - tolerance }
  }
}

// Unless a rise may be waiting, it's down by no more than the deepest clip that's sounding or
// fading asks for.
pub spec fn never_adds_dips_up(lane: Lane, project: Project) -> Bool {
  every time: Time {
    every limit: Depth {
      if not may_wait_at(project, lane.track, time)
          and asks_at_most(project, lane.track, time, limit) {
        lane.lowered_at(time) <= limit + tolerance
      }
    }
  }
}

// Between the fades of a long pause, it's back up on the hand-drawn line.
pub spec fn is_back_up_in_a_long_pause(lane: Lane, project: Project) -> Bool {
  every pause: Span {
    every time: Time {
      if is_between_fades(project, lane.track, pause, time) {
        lane.lowered_at(time).abs() <= tolerance
      }
    }
  }
}

pub spec fn is_between_fades(project: Project, track: Track, pause: Span, time: Time) -> Bool {
  is_long_pause(project, track, pause)
    and pause.start + track.timing.fade_up <= time <= pause.end - track.timing.fade_down
}

// None of the track's hand-placed points is left out of its volume, or shifted in time.
pub spec fn keeps_each_placed_point(lane: Lane, project: Project) -> Bool {
  every _, point in project.points {
    point.track != lane.id or has_point_at(lane.volume, point.time)
  }
}

// Both of the lane's curves are what `combine` makes of these dips, so all that it claims is true
// of them.
pub spec fn is_combined_from(lane: Lane, dips: [Dip], extras: [Dip]) -> Bool {
  is_combined(lane.volume, dips, extras, lane.track, lane.by_hand)
    and is_combined(lane.dips_alone, dips, extras, lane.track, [])
}

spec fn is_combined(
  curve: [Point],
  dips: [Dip],
  extras: [Dip],
  track: Track,
  by_hand: [Point],
) -> Bool {
  is_in_order(by_hand)
    and combine(dips, extras, track.timing, by_hand) returns _
    and curve == combine(dips, extras, track.timing, by_hand)
}

// Where the clips are cut makes no difference to a track's volume or its bridged pauses.
pub proof fn cuts_change_nothing(one: Project, other: Project, id: Id, track: Track) {
  require differs_only_in_cuts(one, other)
  claim if mix.lane(one, id, track) returns first and mix.lane(other, id, track) returns second {
    first.volume == second.volume and first.bridged_pauses == second.bridged_pauses
  }

  if mix.lane(one, id, track) returns _ and mix.lane(other, id, track) returns _ {
    only_leaders_matter(one, other, id, track)
  }
}

// An extra dip changes nothing on a track that doesn't give way to its clip's track.
pub proof fn extra_dip_spares_the_rest(
  one: Project,
  other: Project,
  changed: Id,
  id: Id,
  track: Track,
) {
  require identical(one.points, other.points) and one.differs_only_in_extra_dip(other, changed)
  require one.clips.get(changed) is some(clip) and not track.gives_way_to.has(clip.track)
  claim if mix.lane(one, id, track) returns first and mix.lane(other, id, track) returns second {
    have_same_curves(first, second)
  }

  if mix.lane(one, id, track) returns _ and mix.lane(other, id, track) returns _ {
    only_leaders_matter(one, other, id, track)
  }
}

pub spec fn have_same_curves(one: Lane, other: Lane) -> Bool {
  one.volume == other.volume
    and one.dips_alone == other.dips_alone
    and one.bridged_pauses == other.bridged_pauses
}
