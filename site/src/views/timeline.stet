import icons { Icon }
import widgets/menus { Menu, MenuItem }
import ../rules/curve { level_at }
import ../rules/meters { heard_at }
import ../rules/mix { Lane }
import ../rules/project { Kind }
import ../rules/units { offset_text }
import ../rules/viewport { percent, ticks }
import ../state/camera
import ../state/editor
import ../state/edits
import ../state/focus
import ../state/gestures
import ../state/player
import ../state/selection
import ./clips { ClipStrip }
import ./controls { IconButton, KindIcon, TrackName }
import ./plot { Legend, Plot }
import ./transport { Meter }
import ./zoom { ScrollBar, ZoomButtons, scroll_by_wheel }

pub view Timeline() {
  <section
    class="timeline selection-keys"
    aria-label="Timeline"
    on.pointerdown={focus.release()}
    on.wheel={scroll_by_wheel(event)}
  >
    <div class="lane"><div class="lane-head corner"><AddTrack/><ZoomButtons/></div><Ruler/></div>
    for lane in editor.lanes { <Track lane={lane}/> }
    if editor.lanes.is_empty() {
      <p class="empty">"There are no tracks. Add a voice and some music to begin."</p>
    }
    if camera.shown != camera.whole { <div class="scroll-bar"><ScrollBar/></div> }
    <Playhead/>
  </section>
}

view AddTrack() {
  <Menu class="ghost small">
    view label() { <Icon name={icons.plus}/>"Add track" }
    for kind in Kind.all {
      <MenuItem on.click={edits.add_track(kind)}><KindIcon kind={kind}/>{kind.label}</MenuItem>
    }
  </Menu>
}

view Playhead() {
  if camera.shown.start <= player.time <= camera.shown.end {
    <div class="playhead"><span style.left="{percent(camera.shown, player.time)}%"></span></div>
  }
}

view Ruler() {
  var is_scrubbing = false
  live marked = ticks(camera.shown)

  fn scrub(event: PointerEvent) {
    if @is_scrubbing { player.seek(gestures.pointed_time(event)) }
  }

  <div
    id="ruler"
    style.--longest-label={@marked.map(tick => tick.label.size).max() else 0}
    on.pointerdown={
      @is_scrubbing = event.button == 0
      scrub(event)
    }
    on.pointermove={scrub(event)}
    on.pointerup={@is_scrubbing = false}
    on.pointercancel={@is_scrubbing = false}
  >
    for tick in @marked {
      <div
        class="tick"
        style.left="{percent(camera.shown, tick.time)}%"
        style.right="{100.0 - percent(camera.shown, tick.room_until)}%"
      >
        <span>{tick.label}</span>
      </div>
    }
  </div>
}

view Track(lane: Lane) {
  <div class="track kind-{lane.track.kind.name}" role="group" aria-label="{lane.track.name} track">
    <div class="lane">
      <div class="lane-head">
        <TrackButtons lane={lane}/>
        <Meter label={lane.track.name} level={heard_at(lane, player.time)}/>
      </div>
      <ClipStrip lane={lane}/>
    </div>
    if lane.is_automated() {
      <div class="lane">
        <div class="lane-head plot-head">
          <span class="volume-now" data-tip="The volume at the playhead">
            {offset_text(level_at(lane.volume, player.time))}
          </span>
          <Legend/>
        </div>
        <Plot lane={lane}/>
      </div>
    }
  </div>
}

view TrackButtons(lane: Lane) {
  <div class="buttons">
    <button
      class="plain track-button"
      class.selected={selection.current == :track(lane.id)}
      on.click={edits.select_track(lane.id)}
    >
      <TrackName track={lane.track}/>
    </button>
    <IconButton
      class="small"
      icon={icons.plus}
      label="Add a clip to {lane.track.name}"
      on.click={edits.add_clip(lane.id, player.time)}
    />
  </div>
}
