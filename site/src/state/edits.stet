// The changes that do more than alter the project, such as selecting what they add.
import widgets/toasts
import ../rules/arrange
import ../rules/curve { level_at }
import ../rules/hand_line { hand_line }
import ../rules/project { HandPoint, Id, Kind }
import ../rules/units { Offset, Time, clock_text }
import ./editor
import ./selection

pub fn select_track(id: Id) {
  selection.select(:track(id))
  selection.show_dips_of(id)
}

pub fn add_track(kind: Kind) {
  id = editor.change(it => arrange.add_track(edit it, kind))
  if kind == :music { select_track(id) } else { selection.select(:track(id)) }
}

pub fn add_clip(track: Id, start: Time) {
  id = editor.change(it => arrange.add_clip(edit it, track, start)) else return
  selection.select(:clip(id))
}

pub fn duplicate_clip(original: Id) {
  id = editor.change(it => arrange.duplicate_clip(edit it, original)) else return
  selection.select(:clip(id))
}

pub fn split_clip(id: Id, time: Time) {
  match editor.change(it => arrange.split_clip(edit it, id, time)) {
    some(second_part) => selection.select(:clip(second_part))
    none => toasts.show("Put the playhead inside the clip to split it.", kind: :warning)
  }
}

// The point goes on the hand-drawn line, so the volume doesn't change until it's moved.
pub fn add_point_on_line(track: Id, time: Time) {
  add_point(HandPoint { track, time, offset: level_at(hand_line(editor.saved, track), time) })
}

// If there's a point at that time already, this just selects it.
pub fn add_point(point: HandPoint) {
  editor.change_points(it => { it.add_point(point) })
  selection.select(:point(editor.saved.point_at(point.track, point.time) else return))
}

pub fn move_point(id: Id, time: Time, offset: Offset) {
  if not editor.saved.points.has(id) { return }
  has_moved = editor.change_points(it => it.move_point(id, time, offset))
  if not has_moved {
    toasts.show("There's a point at {clock_text(time)} already.", kind: :warning)
  }
}
