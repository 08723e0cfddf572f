// The changes that do more than alter the project, such as selecting what they add.
import widgets/toasts
import ../rules/project { HandPoint, Id }
import ../rules/units { Offset, Time, clock_text }
import ./editor

// If there's a point at that time already, this just selects it.
pub fn add_point(point: HandPoint) {
  editor.change(it => { it.add_point(point) })
  editor.select(:point(editor.saved.point_at(point.track, point.time) else return))
}

pub fn move_point(id: Id, time: Time, offset: Offset) {
  if not editor.saved.points.has(id) { return }
  var has_moved = false
  editor.change(it => has_moved = it.move_point(id, time, offset))
  if not has_moved {
    toasts.show("There's a point at {clock_text(time)} already.", kind: :warning)
  }
}
