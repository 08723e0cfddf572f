// Playing, and the meters, which show the levels at the playhead.
import icons { Icon }
import ../rules/meters { total_at }
import ../rules/units { clock_text, offset_text, silence }
import ../state/editor
import ../state/player
import ./controls { IconButton }

pub view Transport() {
  <div class="transport selection-keys">
    <IconButton icon={icons.skip_back} label="Back to the start" on.click={player.seek(0)}/>
    <button class="primary play" on.click={player.toggle()}>
      if player.is_playing {
        <Icon name={icons.pause}/>"Pause"
      } else {
        <Icon name={icons.play}/>"Play"
      }
    </button>
    <span class="clock" role="timer">{clock_text(player.time)}</span>
    <div class="total">
      "Mix"<Meter label="the mix" level={total_at(editor.lanes, player.time)}/>
    </div>
  </div>
}

pub view Meter(label: Str, level: Int?) {
  unlit = 100.0 * F64((level else silence).clamp(silence, 0)) / F64(silence)

  <div
    class="meter"
    role="group"
    aria-label="Level of {label}"
    class.too-loud={(level else silence) > 0}
  >
    <span class="lamps"><span style.width="{unlit}%"></span></span>
    <span class="reading">{level.map(offset_text) else "silent"}</span>
  </div>
}
