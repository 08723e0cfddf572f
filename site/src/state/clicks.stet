// The first click of a double click can close a dialog or a menu, or move the page. The rest would
// then land on something that wasn't aimed at, so it's dropped before any handler hears it.
import browser

// However often one of these is clicked in a row, only the first click counts.
const clicked_once = "dialog button, [role=menuitem]"

// A pointerdown doesn't say which click it is. So it's taken for the second if it comes
// within this many milliseconds and pixels of the first.
const repeat_time = 500.0
const repeat_reach = 8.0

data Click { target: Element?, counts_once: Bool, x: F64, y: F64, time: F64 }

// The latest click that wasn't a repeat.
var first_click: Click? = none

pub fn drop_strays() {
  window.on_pointerdown(event => hear_press(event), capture: true)
  window.on_mousedown(event => drop_if_repeated(event), capture: true)
  window.on_click(event => hear_click(event), capture: true)
  window.on_dblclick(event => hear_double_click(event), capture: true)
}

fn hear_press(event: MouseEvent) {
  first = @first_click else return
  is_near = (event.client_x - first.x).hypot(event.client_y - first.y) <= repeat_reach
  if first.counts_once and is_near and event.time_stamp - first.time <= repeat_time {
    event.stop_propagation()
  }
}

fn hear_click(event: MouseEvent) {
  if event.detail > 1 { return drop_if_repeated(event) }
  @first_click = Click {
    target: event.target_element,
    counts_once: event.target_element?.closest(clicked_once) is not none,
    x: event.client_x,
    y: event.client_y,
    time: event.time_stamp,
  }
}

// A double click counts only where both of its clicks landed.
fn hear_double_click(event: MouseEvent) {
  if event.target_element?.is_same_node(@first_click?.target) != true { drop(event) }
}

fn drop_if_repeated(event: MouseEvent) {
  if event.detail > 1 and @first_click?.counts_once == true { drop(event) }
}

fn drop(event: MouseEvent) {
  event.prevent_default()
  event.stop_propagation()
}
