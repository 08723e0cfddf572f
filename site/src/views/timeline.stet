import ../rules/mix { Lane }
import ../rules/units { clock_text }
import ../rules/viewport { percent, ticks }
import ../state/camera
import ../state/editor
import ./clips { ClipStrip }
import ./controls { TrackName }
import ./plot { Legend, Plot }

pub view Timeline() {
  <section class="timeline" aria-label="Timeline">
    <div class="lane"><div class="lane-head corner"></div><Ruler/></div>
    for lane in editor.lanes { <Track lane={lane}/> }
  </section>
}

view Ruler() {
  <div id="ruler">
    for time in ticks(camera.shown) {
      <span style.left="{percent(camera.shown, time)}%">{clock_text(time).replace(".00", "")}</span>
    }
  </div>
}

view Track(lane: Lane) {
  <div class="track kind-{lane.track.kind.name}" role="group" aria-label="{lane.track.name} track">
    <div class="lane">
      <div class="lane-head">
        <TrackName track={lane.track}/>
      </div>
      <ClipStrip lane={lane}/>
    </div>
    if lane.is_automated() {
      <div class="lane"><div class="lane-head"><Legend/></div><Plot lane={lane}/></div>
    }
  </div>
}
