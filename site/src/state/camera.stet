// The stretch of the timeline that's on the screen.
import ../rules/units { Span, Time }
import ../rules/viewport
import ./editor
import ./gestures
import ./player
import ./selection

// This is none while the whole timeline is shown, so that the view grows with the project.
var close_up: Span? = none

// It follows what's saved, so that it holds still under a drag.
pub live whole = viewport.whole(editor.saved.end())

pub live shown = if @close_up is some(part) {
  viewport.within(@whole, part.start, part.length())
} else {
  @whole
}

// The pointer moves things in steps of this many milliseconds.
pub live time_step = if @shown.length() > 15_000 { 50 } else { 10 }

pub fn show_all() { @close_up = none }

pub fn zoom_in() { zoom_to(@shown.length() / 2) }

pub fn zoom_out() { zoom_to(@shown.length() * 2) }

// Zooms around the playhead, if that's in sight.
fn zoom_to(length: Int) {
  middle = if @shown.has(player.time) { player.time } else { @shown.start + @shown.length() / 2 }
  part = viewport.within(@whole, middle - length / 2, length)
  @close_up = if part == @whole { none } else { part }
}

pub fn scroll_to(start: Int) {
  if @close_up is not none { @close_up = viewport.within(@whole, start, @shown.length()) }
}

pub fn bring_into_view(time: Time) {
  if not @shown.has(time) { scroll_to(time - @shown.length() / 10) }
}

task follow_playhead {
  restart on player.time

  // Scrubbing stops at the edge of the view, and a scroll would throw off a drag.
  if player.time != @shown.end and not gestures.is_pressed { bring_into_view(player.time) }
}

live selected_span = if selection.current is :clip(id) {
  editor.saved.clips.get(id)?.span
} else {
  none
}

live selected_time = if selection.current is :point(id) {
  editor.saved.points.get(id)?.time
} else {
  none
}

task follow_selection {
  restart on @selected_span, @selected_time

  if gestures.is_pressed { return }
  if @selected_span is some(span) and @shown.shared_with(span) is none {
    bring_into_view(span.start)
  }

  if @selected_time is some(time) and time != @shown.end { bring_into_view(time) }
}
