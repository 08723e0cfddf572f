// A track's volume over time, with the dips and the hand-drawn line that it's made from.
import ../rules/mix { Lane }
import ../rules/shapes { Scale, outline }
import ../rules/units { Span, decibel_text }
import ../rules/viewport { percent, visible_part }
import ../state/camera

pub view Plot(lane: Lane) {
  live scale = Scale.fitting(lane)

  <div class="plot">
    for level in @scale.grid() {
      <span class="grid-line" style.top="{@scale.percent(level)}%">
        {decibel_text(level).replace(".0", "")}
      </span>
    }
    for pause in lane.held_pauses key pause.start { <HeldPause pause={pause}/> }
    <Curves lane={lane} scale={@scale}/>
  </div>
}

view Curves(lane: Lane, scale: Scale) {
  zero = scale.percent(0).to_fixed(1)

  <svg
    viewBox="0 0 100 100"
    preserveAspectRatio="none"
    role="img"
    aria-label="The volume of {lane.track.name}"
  >
    <polygon
      class="dips"
      points="0,{zero} {outline(lane.dips_alone, camera.shown, scale)} 100,{zero}"
    />
    if not lane.by_hand.is_empty() {
      <polyline class="by-hand" points={outline(lane.by_hand, camera.shown, scale)}/>
    }
    <polyline class="volume" points={outline(lane.volume, camera.shown, scale)}/>
  </svg>
}

view HeldPause(pause: Span) {
  part = visible_part(camera.shown, pause) else return

  <span
    class="held"
    style.left="{percent(camera.shown, part.start)}%"
    style.right="{100.0 - percent(camera.shown, part.end)}%"
  ></span>
}

pub view Legend() {
  <ul class="legend">
    <li><i class="key-volume"></i>"Final volume"</li>
    <li><i class="key-dips"></i>"Automatic dips"</li>
    <li><i class="key-held"></i>"Bridged pauses"</li>
    <li><i class="key-hand"></i>"Your points"</li>
  </ul>
}
