// Changes to a project that are proved to leave a track's curves as they were.
import ./extras { same_extras }
import ./hand_line { hand_line }
import ./mix { Lane, lane }
import ./passage_dips { dips_of, dips_under }
import ./passages { differs_only_in_cuts, passages, same_passages, sounds_alike }
import ./project { Id, Project, Track }

// Where the clips are cut makes no difference to a track's volume or its bridged pauses.
pub proof fn cuts_change_nothing(one: Project, other: Project, id: Id, track: Track) {
  require differs_only_in_cuts(one, other)
  claim if lane(one, id, track) returns first and lane(other, id, track) returns second {
    first.volume == second.volume and first.bridged_pauses == second.bridged_pauses
  }

  if lane(one, id, track) returns _ and lane(other, id, track) returns _ {
    only_leaders_matter(one, other, id, track)
  }
}

// An extra dip changes nothing on a track that doesn't give way to its clip's track.
pub proof fn extra_dip_spares_the_rest(
  one: Project,
  other: Project,
  changed: Id,
  id: Id,
  track: Track,
) {
  require identical(one.points, other.points) and one.differs_only_in_extra_dip(other, changed)
  require one.clips.get(changed) is some(clip) and not track.gives_way_to.has(clip.track)
  claim if lane(one, id, track) returns first and lane(other, id, track) returns second {
    have_same_curves(first, second)
  }

  if lane(one, id, track) returns _ and lane(other, id, track) returns _ {
    only_leaders_matter(one, other, id, track)
  }
}

spec fn have_same_curves(one: Lane, other: Lane) -> Bool {
  one.volume == other.volume
    and one.dips_alone == other.dips_alone
    and one.bridged_pauses == other.bridged_pauses
}

proof fn only_leaders_matter(one: Project, other: Project, id: Id, track: Track) {
  require identical(one.points, other.points)
  require every leader, _ in track.gives_way_to { sounds_alike(one, other, leader) }
  require lane(one, id, track) returns _ and lane(other, id, track) returns _
  claim have_same_curves(lane(one, id, track), lane(other, id, track))

  // The passages are the same, and so the dips are.
  prove every leader, _ in track.gives_way_to {
    passages(one, leader) == passages(other, leader)
  } by {
    same_passages(one, other, leader)
  }

  leaders = track.gives_way_to.entry_list()
  flat_map_same(
    leaders,
    leader => dips_under(one, leader.key, leader.value),
    leaders,
    leader => dips_under(other, leader.key, leader.value),
  )

  prove dips_of(one, track) == dips_of(other, track)
  prove hand_line(one, id) == hand_line(other, id)
  same_extras(one, other, track, dips_of(one, track))
}
