// The stretch of the timeline that's on the screen.
import ../rules/viewport
import ./editor

pub live shown = viewport.whole(editor.project.end())
