// What's selected, and which track's dip settings are shown.
import ../rules/project { Id }
import ./editor
import ./history

pub type Selection = nothing | clip(Id) | point(Id) | track(Id)

data Choice { chosen: Selection = :nothing, project_number: Int = 0 }

// It's kept when what was chosen is deleted, so that Undo brings that back selected.
var last_choice = Choice {}

pub live current: Selection = match @last_choice.chosen {
  _ if @last_choice.project_number != history.project_number => :nothing
  :clip(id) if editor.current.clips.has(id) => :clip(id)
  :point(id) if editor.current.points.has(id) => :point(id)
  :track(id) if editor.current.tracks.has(id) => :track(id)
  else => :nothing
}

// The track whose dip settings are shown. Until one is chosen it's the last, which is usually
// music.
var tuned_track: Id? = none

pub live tuned_lane =
  editor.lanes.first_where(lane => lane.id == @tuned_track) else editor.lanes.last()

pub fn select(chosen: Selection) {
  @last_choice = Choice { chosen, project_number: history.project_number }
}

pub fn show_dips_of(track: Id) { @tuned_track = track }

pub fn reset() {
  select(:nothing)
  @tuned_track = none
}
