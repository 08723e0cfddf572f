// Dragging things on the timeline. A drag is only a preview until it's dropped.
import page
import extra/sortable/dragging
import ../rules/arrange { Grip, move_clip }
import ../rules/project { Id }
import ../rules/units { snap }
import ./camera
import ./editor

type Held = clip(Id, Grip)

// What was pressed, and the time that was under the pointer.
data Press { held: Held, time: Int }

var press: Press? = none

live drag = dragging.drag<Press>(
  on.lift: lift(value),
  on.follow: follow(),
  on.drop: editor.commit(),
  on.cancel: editor.discard(),
)

pub live is_dragging = @drag.is_lifted

pub fn grab_clip(id: Id, grip: Grip, event: PointerEvent) {
  editor.select(:clip(id))
  @drag.begin(
    Press { held: :clip(id, grip), time: time_at(event.client_x) },
    event.handle,
    on_handle: true,
  )
}

pub fn cancel() {
  @drag.stop()
  editor.discard()
}

fn lift(take pressed: Press) {
  @press = pressed
  follow()
}

fn follow() {
  Press { held, time } = copy (@press else return)
  distance = snap(time_at(@drag.pointer.x) - time, camera.time_step)
  match held {
    :clip(id, grip) => editor.preview(it => move_clip(edit it, id, grip, distance))
  }
}

// The time that's at this distance from the window's left edge. It may be off the timeline.
fn time_at(client_x: F64) -> Int {
  ruler = page.rect("#ruler") else panic("the ruler is always drawn")
  offset = (client_x - ruler.x) / ruler.width * F64(camera.shown.length())
  camera.shown.start + offset.round().to_int_clamped(-units.latest_time, units.latest_time)
}
