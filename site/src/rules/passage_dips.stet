// Turns the passages that a track gives way to into dips.
import ./dips { Dip, are_no_deeper, resumes, short_pauses }
import ./passages {
  asks_at_most, begins_pause, may_wait_at, passage_ends_at, passage_starts_at, passages,
  silent_until_a_start, sounds_at,
}
import ./project { Id, Project, Track }
import ./units { Depth, Span, Time }
import ./waits { is_near }

// There's one dip for each passage that the track gives way to.
pub fn dips_of(project: Project, track: Track) -> List<Dip> {
  claim every _, clip in project.clips {
    if track.gives_way_to.has(clip.track) {
      any dip in result {
        dip.span.contains(clip.span) and track.gives_way_to.get(clip.track) == dip.depth
      }
    }
  }

  claim every leader, depth in track.gives_way_to {
    every time: Time {
      if passage_ends_at(project, leader, time) {
        any dip in result {
          dip.leader == leader and dip.span.end == time and dip.depth == depth
        }
      }
    }
  }

  // A dip never outlasts its passage, or has another track's depth.
  claim every dip in result {
    any leader, depth in track.gives_way_to {
      dip.leader == leader and dip.depth == depth and passages(project, leader).has(dip.span)
    }
  }

  claim every time: Time {
    (any dip in result { dip.span.start == time })
      == any leader, _ in track.gives_way_to { passage_starts_at(project, leader, time) }
  }

  claim every time: Time {
    (any dip in result { dip.span.end == time })
      == any leader, _ in track.gives_way_to { passage_ends_at(project, leader, time) }
  }

  claim every leader, _ in track.gives_way_to { tells_pauses(result, project, leader) }

  prove every leader, depth in track.gives_way_to {
    track.gives_way_to.entry_list().has(MapEntry { key: leader, value: depth })
  }

  dips = track.gives_way_to.entry_list()
    .flat_map(leader => dips_under(project, leader.key, leader.value))
  prove every leader, _ in track.gives_way_to {
    every time: Time {
      if passage_starts_at(project, leader, time) {
        any dip in dips { dip.leader == leader and dip.span.start == time }
      }
    }
  }

  prove every dip in dips { passage_starts_at(project, dip.leader, dip.span.start) }
  prove every leader, _ in track.gives_way_to { tells_pauses(dips, project, leader) } by {
    starts_tell_pauses(dips, project, leader)
  }

  dips
}

pub fn dips_under(project: Project, leader: Id, depth: Depth) -> List<Dip> {
  claim every dip in result { dip.leader == leader }
  claim every time: Time {
    (any dip in result { dip.span.start == time }) == passage_starts_at(project, leader, time)
  }

  claim every time: Time {
    (any dip in result { dip.span.end == time }) == passage_ends_at(project, leader, time)
  }

  passages(project, leader).map(span => Dip { leader, span, depth })
}

// Once the leader has fallen silent, the dips show just when it sounds again.
pub spec fn tells_pauses(dips: [Dip], project: Project, leader: Id) -> Bool {
  every pause: Span {
    if passage_ends_at(project, leader, pause.start) {
      begins_pause(project, leader, pause) == not resumes(dips, leader, pause.start, pause.end)
    }
  }
}

proof fn starts_tell_pauses(dips: [Dip], project: Project, leader: Id) {
  require every time: Time {
    (any dip in dips { dip.leader == leader and dip.span.start == time })
      == passage_starts_at(project, leader, time)
  }

  claim tells_pauses(dips, project, leader)

  prove every pause: Span {
    if passage_ends_at(project, leader, pause.start) {
      begins_pause(project, leader, pause) == not resumes(dips, leader, pause.start, pause.end)
    }
  } by {
    silent_until_a_start(project, leader, pause)
  }
}

// Outside a wait, no passage's dip is deeper than the clips that are sounding or fading ask for.
pub proof fn dips_ask_no_more(project: Project, track: Track, time: Time, limit: Depth) {
  require dips_of(project, track) returns _
    and short_pauses(dips_of(project, track), track.timing.hold) returns _
  require not may_wait_at(project, track, time) and asks_at_most(project, track, time, limit)
  claim not is_near(
    short_pauses(dips_of(project, track), track.timing.hold),
    track.timing.fade_up,
    time,
  )
  claim are_no_deeper(dips_of(project, track), track.timing, time, limit)

  // Some clip sounds at the moment of a passage that's nearest to `time`.
  prove every leader, depth in track.gives_way_to {
    every span: Span {
      if passages(project, leader) returns _ and passages(project, leader).has(span) {
        depth <= limit or not track.timing.reaches(span, time)
      }
    }
  } by {
    prove sounds_at(project, leader, time.clamp(span.start, span.end - 1))
  }
}
