// Works out, from a project, all that the page shows and plays of each track.
import ./curve { Point, is_in_order, level_at }
import ./dips { short_pauses }
import ./extras { extras_of }
import ./hand_line { hand_line, is_hand_line }
import ./lane_lemmas {
  a_bridge_spans_each_pause, an_extra_dip_spans_its_pause, finds_the_short_pauses,
  no_dip_asks_for_more, nothing_asks_in_a_long_pause, some_dip_covers_each_clip,
}
import ./lane_rules {
  bridges_just_the_short_pauses, has_its_clips, holds_an_extra_dip_through_a_pause,
  holds_the_depth_through_a_pause, is_back_up_in_a_long_pause, is_combined_from,
  is_down_for_each_clip, keeps_each_placed_point, never_adds_dips_up, never_rises_in_a_short_pause,
  takes_no_speech_for_a_pause,
}
import ./passage_dips { dips_of }
import ./project { Clip, Id, Project, Track }
import ./spans { merged }
import ./units { Span, Time }
import ./volume { combine }

pub data Lane {
  key id: Id,
  track: Track,
  clips: Map<Id, Clip>,
  by_hand: List<Point>,
  dips_alone: List<Point>,
  volume: List<Point>,
  bridged_pauses: List<Span>,
}

pub fn lanes(project: Project) -> List<Lane> {
  // Each track has just one lane, and all that `lane` claims is true of it.
  claim every id, _ in project.tracks {
    any each in result { each.id == id }
  }

  claim every later in 0..result.size {
    every earlier in 0..later { result[earlier].id != result[later].id }
  }

  claim every each in result {
    project.tracks.get(each.id) is some(track)
      and lane(project, each.id, track) returns _
      and identical(each, lane(project, each.id, track))
  }

  var built = List<Lane>()
  order = project.track_order()
  for at, id in order {
    invariant built.size == at and every i in 0..at { built[i].id == order[i] }

    if project.tracks.get(id) is some(track) { built.push(lane(project, id, track)) }
  }

  built
}

// lane_rules.stet spells out what these claims mean, and lane_lemmas.stet has their proofs.
pub fn lane(project: Project, id: Id, track: Track) -> Lane {
  claim result.id == id and identical(result.track, track)
  claim has_its_clips(result, project)
  claim is_hand_line(result.by_hand, project, id) and is_in_order(result.volume)
  claim keeps_each_placed_point(result, project)

  claim never_rises_in_a_short_pause(result, project) by { finds_the_short_pauses(project, track) }
  claim bridges_just_the_short_pauses(result, project)
  claim takes_no_speech_for_a_pause(result, project)

  claim is_down_for_each_clip(result, project) by { some_dip_covers_each_clip(result, project) }
  claim holds_the_depth_through_a_pause(result, project) by {
    a_bridge_spans_each_pause(result, project)
  }

  claim holds_an_extra_dip_through_a_pause(result, project) by {
    an_extra_dip_spans_its_pause(result, project)
  }

  claim never_adds_dips_up(result, project) by { no_dip_asks_for_more(result, project) }
  claim is_back_up_in_a_long_pause(result, project) by {
    nothing_asks_in_a_long_pause(result, project)
  }

  // The rest of what `combine` claims is true of its curves too.
  claim if dips_of(project, track) returns dips and extras_of(project, track, dips) returns extras {
    is_combined_from(result, dips, extras)
  }

  // With no extra dips, the passages alone shape them.
  claim if dips_of(project, track) returns dips
      and every _, clip in project.clips { clip.extra_dip == 0 } {
    is_combined_from(result, dips, [])
  }

  // A track whose curve isn't shown or exported has its volume left alone.
  claim result.is_automated() or every point in result.volume { point.level == 0 }

  dips = dips_of(project, track)
  extras = extras_of(project, track, dips)
  by_hand = hand_line(project, id)
  Lane {
    id,
    track,
    clips: project.clips.filter((_, clip) => clip.track == id),
    by_hand,
    dips_alone: combine(dips, extras, track.timing, []),
    volume: combine(dips, extras, track.timing, by_hand),
    bridged_pauses: merged(short_pauses(dips, track.timing.hold)),
  }
}

// How far the final curve is below the hand-drawn line.
pub spec fn Lane.lowered_at(self, time: Time) -> Int {
  level_at(@by_hand, time) - level_at(@volume, time)
}

// Music always has a volume curve to show, and another track does once something shapes it.
pub fn Lane.is_automated(self) -> Bool {
  @track.kind == :music or @track.gives_way_to.size > 0 or not @by_hand.is_empty()
}
