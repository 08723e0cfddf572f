// Why each claim of `lane` holds. `combine` speaks of dips, and these lemmas carry what it claims
// over to the project's clips and pauses.
import ./dips { Dip, are_no_deeper, bridge_covers, bridged, depth_at, short_pauses }
import ./extras { extra_asks_no_more, extras_of, same_extras, serves }
import ./hand_line { hand_line }
import ./lane_rules {
  dip_for, have_same_curves, holds_an_extra_dip_through_a_pause, holds_the_depth_through_a_pause,
  is_back_up_in_a_long_pause, is_between_fades, is_combined_from, is_down_for_each_clip,
  is_down_throughout, never_adds_dips_up,
}
import ./mix { Lane }
import ./passage_dips { dips_ask_no_more, dips_of, dips_under }
import ./passages {
  asks_at_most, asks_for, begins_pause, may_wait_at, must_bridge, passages, same_passages,
  sounds_alike,
}
import ./plan { Plan }
import ./project { Id, Project, Track }
import ./units { Depth, Span, Time }

// The lane's curves are combined from the project's dips.
spec fn is_mixed_from(lane: Lane, project: Project) -> Bool {
  track = lane.track
  dips_of(project, track) returns _
    and extras_of(project, track, dips_of(project, track)) returns _
    and is_combined_from(
      lane,
      dips_of(project, track),
      extras_of(project, track, dips_of(project, track)),
    )
}

// The pauses that are found between the dips are those that the project has.
pub proof fn finds_the_short_pauses(project: Project, track: Track) {
  require dips_of(project, track) returns _
    and short_pauses(dips_of(project, track), track.timing.hold) returns _

  spec found = short_pauses(dips_of(project, track), track.timing.hold)
  claim every pause: Span {
    if must_bridge(project, track, pause) {
      any each in found { each.contains(pause) }
    }
  }

  claim every each in found { must_bridge(project, track, each) }
}

pub proof fn some_dip_covers_each_clip(lane: Lane, project: Project) {
  require is_mixed_from(lane, project)
  claim is_down_for_each_clip(lane, project)

  track = lane.track
  dips = dips_of(project, track)
  extras = extras_of(project, track, dips)

  // A clip with no extra dip lies within its passage's.
  prove every dip in dips {
    every part: Span {
      every time: Time {
        if dip.span.contains(part) {
          Dip { ..dip, span: part }.depth_at(track.timing, time)
            <= depth_at(bridged(dips, track.timing.hold), track.timing, time)
        }
      }
    }
  } by {
    bridge_covers(dips, dip, part, track.timing, time)
  }

  // Any other lies within the extra dip that serves it.
  prove every _, clip in project.clips {
    if track.gives_way_to.get(clip.track) is some(depth) and asks_for(clip, depth) > depth {
      every time: Time {
        any extra in extras {
          dip_for(clip, depth).depth_at(track.timing, time) <= extra.depth_at(track.timing, time)
        }
      }
    }
  } by {
    if track.gives_way_to.get(clip.track) is some(depth) and asks_for(clip, depth) > depth {
      prove every extra in extras {
        every time: Time {
          if serves(extra, project, clip, depth, dips, track.timing.hold) {
            dip_for(clip, depth).depth_at(track.timing, time) <= extra.depth_at(track.timing, time)
          }
        }
      }
    }
  }
}

pub proof fn a_bridge_spans_each_pause(lane: Lane, project: Project) {
  require is_mixed_from(lane, project)
  claim holds_the_depth_through_a_pause(lane, project)

  track = lane.track
  dips = dips_of(project, track)
  prove every bridge in bridged(dips, track.timing.hold) {
    is_down_throughout(lane, bridge.span, bridge.depth)
  }

  // The dip of the passage that began a pause is bridged across all of it.
  prove every leader, depth in track.gives_way_to {
    every pause: Span {
      if must_bridge(project, track, pause) and begins_pause(project, leader, pause) {
        any bridge in bridged(dips, track.timing.hold) {
          bridge.span.contains(pause) and bridge.depth == depth
        }
      }
    }
  }
}

pub proof fn an_extra_dip_spans_its_pause(lane: Lane, project: Project) {
  require is_mixed_from(lane, project) and holds_the_depth_through_a_pause(lane, project)
  claim holds_an_extra_dip_through_a_pause(lane, project)

  track = lane.track
  extras = extras_of(project, track, dips_of(project, track))
  prove every extra in extras { is_down_throughout(lane, extra.span, extra.depth) }
  prove every _, clip in project.clips {
    every pause: Span {
      if track.gives_way_to.get(clip.track) is some(depth)
          and asks_for(clip, depth) > depth
          and must_bridge(project, track, pause)
          and pause.start == clip.span.end
          and begins_pause(project, clip.track, pause) {
        any extra in extras {
          extra.span.contains(pause) and extra.depth == asks_for(clip, depth)
        }
      }
    }
  }
}

pub proof fn no_dip_asks_for_more(lane: Lane, project: Project) {
  require is_mixed_from(lane, project)
  claim never_adds_dips_up(lane, project)

  track = lane.track
  dips = dips_of(project, track)
  extras = extras_of(project, track, dips)
  prove every time: Time {
    every limit: Depth {
      if not may_wait_at(project, track, time) and asks_at_most(project, track, time, limit) {
        not Plan(dips, extras, track.timing, lane.by_hand).waits_at(time)
          and are_no_deeper(dips, track.timing, time, limit)
          and are_no_deeper(extras, track.timing, time, limit)
      }
    }
  } by {
    dips_ask_no_more(project, track, time, limit)
    prove every extra in extras {
      extra.depth <= limit or not track.timing.reaches(extra.span, time)
    } by {
      extra_asks_no_more(project, track, dips, extra, time, limit)
    }
  }
}

pub proof fn nothing_asks_in_a_long_pause(lane: Lane, project: Project) {
  require is_mixed_from(lane, project) and never_adds_dips_up(lane, project)
  claim is_back_up_in_a_long_pause(lane, project)

  prove every pause: Span {
    every time: Time {
      if is_between_fades(project, lane.track, pause, time) {
        not may_wait_at(project, lane.track, time) and asks_at_most(project, lane.track, time, 0)
      }
    }
  }
}

pub proof fn only_leaders_matter(one: Project, other: Project, id: Id, track: Track) {
  require identical(one.points, other.points)
  require every leader, _ in track.gives_way_to { sounds_alike(one, other, leader) }
  require mix.lane(one, id, track) returns _ and mix.lane(other, id, track) returns _
  claim have_same_curves(mix.lane(one, id, track), mix.lane(other, id, track))

  // The passages are the same, and so the dips are.
  prove every leader, _ in track.gives_way_to {
    passages(one, leader) == passages(other, leader)
  } by {
    same_passages(one, other, leader)
  }

  leaders = track.gives_way_to.entry_list()
  flat_map_same(
    leaders,
    leader => dips_under(one, leader.key, leader.value),
    leaders,
    leader => dips_under(other, leader.key, leader.value),
  )

  prove dips_of(one, track) == dips_of(other, track)
  prove hand_line(one, id) == hand_line(other, id)
  same_extras(one, other, track, dips_of(one, track))
}
