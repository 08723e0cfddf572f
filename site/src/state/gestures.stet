// Dragging things on the timeline. A drag is only a preview until it's dropped.
import page
import extra/sortable/dragging
import ../rules/arrange { Grip, move_clip }
import ../rules/mix { Lane }
import ../rules/project { HandPoint, Id }
import ../rules/shapes { Scale, Spot, distance_to_outline }
import ../rules/units { Time, greatest_boost, latest_time, snap }
import ./camera
import ./editor
import ./edits
import ./focus
import ./selection

// A click within this many pixels of a curve, in any direction, is on it.
const curve_reach = 6.0

// A point comes with how far its level changes for each pixel that it's raised.
type Held = clip(Id, Grip) | point(id: Id, scale: Scale, level_per_pixel: F64)

// What was pressed, and where the pointer was.
data Press { held: Held, client_x: F64, client_y: F64 }

var press: Press? = none

// It's read once the drag has begun, since the press may save an entry that changes the view.
var pressed_time = 0

live drag = dragging.drag<Press>(
  on.lift: lift(value),
  on.follow: follow(),
  on.drop: editor.save_preview(),
  on.cancel: editor.drop_preview(),
)

pub live is_pressed = @drag.is_pressed
pub live is_dragging = @drag.is_lifted

pub fn grab_clip(id: Id, grip: Grip, event: PointerEvent) { begin(:clip(id, grip), event) }

pub fn grab_point(id: Id, scale: Scale, event: PointerEvent) {
  // All the plots have the same height.
  plot = page.rect(".plot") else return
  begin(:point(id, scale, F64(scale.range()) / plot.height), event)
}

// Places a point where a plot was clicked. A click on the final curve asks for the volume that's
// there already, and taking its height as an offset would count the dip twice.
pub fn place_point(lane: Lane, scale: Scale, event: PointerEvent) {
  time = pointed_time(event)
  pointer = Spot { x: event.x, y: event.y }
  miss = distance_to_outline(lane.volume, camera.shown, scale, event.width, event.height, pointer)
  if miss <= curve_reach { return edits.add_point_on_line(lane.id, time) }
  offset =
    scale.nearest_offset(greatest_boost - rounded(F64(scale.range()) * event.y / event.height))
  edits.add_point(HandPoint { track: lane.id, time, offset })
}

pub fn pointed_time(event: PointerEvent) -> Time {
  snap(time_at(event.client_x), camera.time_step).clamp(camera.shown.start, camera.shown.end)
}

fn begin(held: Held, event: PointerEvent) {
  // The timeline doesn't hear a press that may begin a drag.
  focus.release()
  pressed = Press { held, client_x: event.client_x, client_y: event.client_y }
  @drag.begin(pressed, event.handle, on_handle: true)
}

pub fn cancel() {
  @drag.stop()
  editor.drop_preview()
}

// The press itself selects nothing, since that would remove a field before its entry was saved.
fn lift(take pressed: Press) {
  match pressed.held {
    :clip(id, _) => selection.select(:clip(id))
    :point(id, _, _) => selection.select(:point(id))
  }

  @pressed_time = time_at(pressed.client_x)
  @press = pressed
  follow()
}

fn follow() {
  Press { held, client_y, .. } = copy (@press else return)
  distance = snap(time_at(@drag.pointer.x) - @pressed_time, camera.time_step)
  match held {
    :clip(id, grip) => editor.preview(it => move_clip(edit it, id, grip, distance))
    :point(id, scale, level_per_pixel) =>
      drag_point(id, scale, distance, rounded((client_y - @drag.pointer.y) * level_per_pixel))
  }
}

fn drag_point(id: Id, scale: Scale, distance: Int, rise: Int) {
  point = copy (editor.saved.points.get(id) else return)
  time = (point.time + distance).clamp(camera.shown.start, camera.shown.end)

  // While it's right over another point, it stays where it last was.
  if (editor.saved.point_at(point.track, time) else id) != id { return }
  editor.preview_points(it => { it.move_point(id, time, scale.dragged(point.offset, rise)) })
}

// The time that's at this distance from the window's left edge. It may be off the timeline.
fn time_at(client_x: F64) -> Int {
  ruler = page.rect("#ruler") else panic("the ruler is always drawn")
  offset = (client_x - ruler.x) / ruler.width * F64(camera.shown.length())
  camera.shown.start + offset.round().to_int_clamped(-latest_time, latest_time)
}

fn rounded(level: F64) -> Int { level.round().to_int() else panic("a plot has some height") }
