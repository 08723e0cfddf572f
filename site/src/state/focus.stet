// Follows the focus round the timeline, and takes it from other controls.
import browser
import page
import ./selection { Selection }

// What the browser will give the focus back to.
var waiting: Element? = none

// A clip or a point is selected when the focus goes to it, as by Tab. It isn't when the focus only
// comes back from another tab, window or dialog, since something else may have been made since.
pub fn arrive(reached: Selection, event: EventHandle) {
  element = browser.event_of(event)?.target_element else return
  if not element.is_same_node(@waiting.take()) { selection.select(reached) }
}

// An element stays the active one while its whole window is without the focus.
pub fn leave(event: EventHandle) {
  element = browser.event_of(event)?.target_element else return
  if element.is_same_node(document.active_element) or page.exists("dialog[open]") {
    @waiting = element
  }
}

// A finger's drag doesn't move the focus. So a control would keep the keys, and a field wouldn't
// save its entry.
pub fn release() {
  if document.query_selector("input:focus, :focus:not(.timeline *)") is some(control) {
    control.blur()
  }
}
