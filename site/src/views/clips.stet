import ../rules/mix { Lane }
import ../rules/project { Clip }
import ../rules/shapes { bars }
import ../rules/units { decibel_text }
import ../rules/viewport { percent, visible_part }
import ../state/camera

pub view ClipStrip(lane: Lane) {
  <div class="strip">
    for id, clip in lane.clips key id { <ClipBlock clip={clip}/> }
    <svg viewBox="0 0 100 100" preserveAspectRatio="none" aria-hidden="true">
      if lane.is_automated() { <path class="untouched" d={bars(lane, [], camera.shown)}/> }
      <path class="heard" d={bars(lane, lane.volume, camera.shown)}/>
    </svg>
  </div>
}

view ClipBlock(clip: Clip) {
  part = visible_part(camera.shown, clip.span) else return

  <button
    class="plain clip"
    aria-label={clip.name}
    style.left="{percent(camera.shown, part.start)}%"
    style.width="{percent(camera.shown, part.end) - percent(camera.shown, part.start)}%"
  >
    <span class="caption"><b>{clip.name}</b><small>{decibel_text(clip.loudness)}</small></span>
  </button>
}
