// The deeper dips under the clips that have an extra dip. Each lies within a passage, so its edges
// neither begin nor end a pause.
import ./dips { Dip, Hold, bridged_to }
import ./passages { passages }
import ./project { Clip, Id, Project, Track }
import ./spans { any_overlaps, merged }
import ./units { Depth }

// `dips` are those of all the passages that the track gives way to.
pub fn extras_of(project: Project, track: Track, dips: [Dip]) -> List<Dip> {
  track.gives_way_to
    .entry_list()
    .flat_map(leader => extras_under(project, leader.key, leader.value, dips, track.timing.hold))
}

// One that ends with its passage is held through a short pause, as the passage's own dip is.
fn extras_under(project: Project, leader: Id, depth: Depth, dips: [Dip], hold: Hold) -> List<Dip> {
  deeper = deeper_dips(project, leader, depth)
  if deeper.is_empty() { return [] }
  spoken = passages(project, leader)
  inner = deeper.filter(dip => any_overlaps(spoken, dip.span.end, dip.span.end + 1))
  closing = deeper.filter(dip => not any_overlaps(spoken, dip.span.end, dip.span.end + 1))
  inner + bridged_to(closing, dips, hold)
}

// Clips that ask for the same depth are joined where they touch or overlap, and the depths are
// taken in order. So where the clips are cut makes no difference, even to the curve's rounding.
fn deeper_dips(project: Project, leader: Id, usual: Depth) -> List<Dip> {
  clips = project.clips_on(leader).filter(clip => clip.deepen(usual) > usual)
  groups = clips.group_by(clip => clip.deepen(usual))
  groups.keys().sorted().flat_map(depth => joined(groups[depth], depth))
}

fn joined(clips: [Clip], depth: Depth) -> List<Dip> {
  merged(clips.map(clip => clip.span)).map(span => Dip { span, depth })
}
