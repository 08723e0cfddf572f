// Small controls that several views use.
import icons { Icon }
import ../rules/project { Kind, Track }
import ../state/editor
import ../state/focus
import ../state/selection { Selection }

pub view IconButton(icon: icons.Drawing, label: Str, ...button) {
  <button type="button" class="ghost icon" aria-label={label} data-tip={label} ...>
    <Icon name={icon}/>
  </button>
}

// A clip or a point, which is selected by a click or by the focus.
pub view Selectable(item: Selection, children: view(), ...button) {
  // As a live value, this spares every other clip from being drawn again when one is selected.
  live is_selected = selection.current == item

  <button
    class="plain"
    class.selected={@is_selected}
    on.click={selection.select(item)}
    on.focus={focus.arrive(item, event.handle)}
    on.blur={focus.leave(event.handle)}
    ...
  >
    children()
  </button>
}

// `on.slide` should preview a change, which is saved as one step when the slider is let go.
pub view Slider(amount: Int, text: Str, on.slide: Int, ...input) {
  <input
    type="range"
    aria-valuetext={text}
    value={amount}
    on.input={on.slide(value)}
    on.change={editor.save_preview()}
    on.pointercancel={editor.drop_preview()}
    on.keydown={keep_slider_keys(event)}
    ...
  />
  <span class="reading">{text}</span>
}

// Stops the page's shortcuts from taking the keys that move a slider.
pub fn keep_slider_keys(event: KeyEvent) {
  if event.key.starts_with("Arrow") or event.key == "Home" { event.stop_propagation() }
}

pub view TrackName(track: Track) {
  <span class="track-name"><KindIcon kind={track.kind}/><span>{track.name}</span></span>
}

pub view KindIcon(kind: Kind) {
  match kind {
    :voice => <Icon name={icons.mic}/>
    :effect => <Icon name={icons.zap}/>
    :music => <Icon name={icons.music}/>
  }
}
