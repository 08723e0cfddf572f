// A track's volume over time, with the dips and the hand-drawn line that it's made from.
import ../rules/mix { Lane }
import ../rules/project { HandPoint, Id }
import ../rules/shapes { Scale, outline }
import ../rules/units { Span, clock_text, decibel_text, offset_text }
import ../rules/viewport { percent }
import ../state/camera
import ../state/editor
import ../state/gestures
import ./controls { Selectable }

pub view Plot(lane: Lane) {
  // The scale follows what's saved, so that it holds still under a drag.
  live scale = Scale.fitting(editor.saved_lanes.first_where(saved => saved.id == lane.id) else lane)

  <div
    class="plot"
    on.dblclick={if event.target_is_self { gestures.place_point(lane, @scale, event) }}
  >
    for level in @scale.grid() {
      <div class="grid-line" style.top="{@scale.percent(level)}%">
        <span>{decibel_text(level).replace(".0", "")}</span>
      </div>
    }
    for pause in lane.bridged_pauses key pause.start { <BridgedPause pause={pause}/> }
    <Curves lane={lane} scale={@scale}/>
    for id, point in editor.current.points key id {
      if point.track == lane.id and camera.shown.start <= point.time <= camera.shown.end {
        <Handle id={id} point={point} scale={@scale}/>
      }
    }
  </div>
}

view Handle(id: Id, point: HandPoint, scale: Scale) {
  <Selectable
    item={:point(id)}
    class="handle"
    aria-label="{offset_text(point.offset)} at {clock_text(point.time)}"
    style.left="{percent(camera.shown, point.time)}%"
    style.top="{scale.percent(point.offset)}%"
    on.pointerdown={gestures.grab_point(id, scale, event)}
  />
}

view Curves(lane: Lane, scale: Scale) {
  zero = scale.percent(0).to_fixed(1)

  <svg
    viewBox="0 0 100 100"
    preserveAspectRatio="none"
    role="img"
    aria-label="The volume of {lane.track.name}"
  >
    <polygon
      class="dips"
      points="0,{zero} {outline(lane.dips_alone, camera.shown, scale)} 100,{zero}"
    />
    if not lane.by_hand.is_empty() {
      <polyline class="by-hand" points={outline(lane.by_hand, camera.shown, scale)}/>
    }
    <polyline class="volume" points={outline(lane.volume, camera.shown, scale)}/>
  </svg>
}

view BridgedPause(pause: Span) {
  part = camera.shown.shared_with(pause) else return

  <span
    class="bridged"
    style.left="{percent(camera.shown, part.start)}%"
    style.right="{100.0 - percent(camera.shown, part.end)}%"
  ></span>
}

pub view Legend() {
  <ul class="legend">
    <li><i class="key-volume"></i>"Final volume"</li>
    <li><i class="key-dips"></i>"Automatic dips"</li>
    <li><i class="key-bridged"></i>"Bridged pauses"</li>
    <li><i class="key-hand"></i>"Your points"</li>
  </ul>
}
