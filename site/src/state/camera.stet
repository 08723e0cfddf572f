// The stretch of the timeline that's on the screen.
import ../rules/viewport
import ./editor

pub live shown = viewport.whole(editor.saved.end())

// The pointer moves things in steps of this many milliseconds.
pub live time_step = if @shown.length() > 15_000 { 50 } else { 10 }
