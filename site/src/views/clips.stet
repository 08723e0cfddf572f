import ../rules/arrange { Grip }
import ../rules/mix { Lane }
import ../rules/project { Clip, Id }
import ../rules/shapes { bars }
import ../rules/units { decibel_text }
import ../rules/viewport { percent }
import ../state/camera
import ../state/editor
import ../state/edits
import ../state/gestures
import ../state/selection
import ./controls { Selectable }

// These match the edges that clips.css gives a resizing cursor.
const edge_pixels = 8.0
const edge_share = 0.25

// A clip that's a smaller part of the view than this has no room for a letter, and in a long film
// such captions would take most of the time that it takes to draw.
const least_percent_for_caption = 0.25

pub view ClipStrip(lane: Lane) {
  // The strip also gets a click when a clip's drag ends anywhere else in it.
  var is_gap_pressed = false

  // In this order, a clip that lies within another is drawn on top of it.
  live stacked = lane.clips
    .map((id, clip) => (id, clip))
    .sorted_by(((_, clip)) => (clip.span.start, -clip.span.end))

  <div
    class="strip"
    role="presentation"
    on.pointerdown={@is_gap_pressed = event.target_is_self}
    on.click={if @is_gap_pressed and event.target_is_self { selection.select(:nothing) }}
    on.dblclick={if event.target_is_self { edits.add_clip(lane.id, gestures.pointed_time(event)) }}
  >
    if lane.clips.size == 0 { <p>"Double-click here to add a clip."</p> }
    for (id, clip) in @stacked key id { <ClipBlock id={id} clip={clip}/> }
    <svg viewBox="0 0 100 100" preserveAspectRatio="none" aria-hidden="true">
      if lane.is_automated() { <path class="untouched" d={bars(lane, [], camera.shown)}/> }
      <path class="heard" d={bars(lane, lane.volume, camera.shown)}/>
    </svg>
  </div>
}

view ClipBlock(id: Id, clip: Clip) {
  shown = camera.shown
  part = shown.shared_with(clip.span) else return
  (shows_start, shows_end) = (part.start == clip.span.start, part.end == clip.span.end)
  left = percent(shown, part.start)
  width = percent(shown, part.end) - left

  <Selectable
    item={:clip(id)}
    class="clip"
    class.shows-start={shows_start}
    class.shows-end={shows_end}
    class.masked={editor.masked_clips.has(id)}
    class.has-extra-dip={clip.extra_dip > 0}
    aria-label={clip.name}
    aria-description={if clip.extra_dip > 0 { "Has an extra dip" } else { none }}
    style.left="{left}%"
    style.width="{width}%"
    on.pointerdown={gestures.grab_clip(id, grip_for(event, shows_start, shows_end), event)}
  >
    if width >= least_percent_for_caption {
      <span class="caption"><b>{clip.name}</b><small>{decibel_text(clip.loudness)}</small></span>
    }
    if clip.extra_dip > 0 { <span class="extra-dip"></span> }
  </Selectable>
}

fn grip_for(event: PointerEvent, shows_start: Bool, shows_end: Bool) -> Grip {
  edge = min(edge_pixels, event.width * edge_share)
  if event.shift { return :with_later }
  if shows_start and event.x < edge { return :start }
  if shows_end and event.x > event.width - edge { :end } else { :whole }
}
