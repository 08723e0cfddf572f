// A clip or a point is selected when the focus goes to it, as by Tab. It isn't when the focus only
// comes back from another tab, window or dialog, since something else may have been made since.
import browser
import page
import ./selection { Selection }

// What the browser will give the focus back to.
var waiting: Element? = none

pub fn arrive(reached: Selection, event: EventHandle) {
  element = browser.event_of(event)?.target_element else return
  if not element.is_same_node(@waiting.take()) { selection.select(reached) }
}

// An element stays the active one while its whole window is without the focus.
pub fn leave(event: EventHandle) {
  element = browser.event_of(event)?.target_element else return
  if element.is_same_node(document.active_element) or page.exists("dialog[open]") {
    @waiting = element
  }
}
