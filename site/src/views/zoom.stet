import icons
import ../rules/units { clock_text, latest_time }
import ../rules/viewport { closest_view }
import ../state/camera
import ./controls { IconButton, keep_slider_keys }

// A wheel that turns by this many pixels scrolls the timeline by one view.
const pixels_per_view = 1000.0

pub view ZoomButtons() {
  <IconButton
    class="small"
    icon={icons.zoom_out}
    label="Zoom out"
    disabled={camera.shown == camera.whole}
    on.click={camera.zoom_out()}
  />
  <IconButton
    class="small"
    icon={icons.zoom_in}
    label="Zoom in"
    disabled={camera.shown.length() == closest_view}
    on.click={camera.zoom_in()}
  />
}

pub view ScrollBar() {
  <input
    type="range"
    aria-label="Scroll the timeline"
    aria-valuetext={clock_text(camera.shown.start)}
    style.--thumb-width="{viewport.percent(camera.whole, camera.shown.length())}%"
    min="0"
    max={camera.whole.end - camera.shown.length()}
    step="50"
    value={camera.shown.start}
    on.input={camera.scroll_to(value)}
    on.keydown={keep_slider_keys(event)}
  />
}

// Only a sideways turn is taken, so the page still scrolls up and down.
pub fn scroll_by_wheel(event: PointerEvent) {
  if camera.shown == camera.whole or not (event.shift or event.dx.abs() > event.dy.abs()) { return }
  event.prevent_default()
  distance = (event.dx + event.dy) / pixels_per_view * F64(camera.shown.length())
  camera.scroll_to(camera.shown.start + distance.to_int_clamped(-latest_time, latest_time))
}
