import icons { Icon }
import unicode
import ../rules/clarity { Masking, clear_margin }
import ../rules/units { decibel_text }
import ../state/camera
import ../state/editor
import ../state/selection

// A longer name would push its warning out of sight.
const longest_name = 60

pub view SpeechCheck() {
  <section class="panel" aria-label="Speech check" tabindex="-1">
    <h2>
      "Speech check"
      if not editor.maskings.is_empty() {
        <span class="badge danger">{editor.maskings.size.with_noun("warning", "warnings")}</span>
      }
    </h2>
    if editor.maskings.is_empty() {
      <div class="all-clear">
        <Icon name={icons.circle_check}/>"No music is in the way of speech."
      </div>
    } else {
      <ul>
        for masking in editor.maskings key (masking.id, masking.music) row_height 64 {
          <Warning masking={masking}/>
        }
      </ul>
    }
    <p>
      "Speech is easiest to follow when it's at least {decibel_text(clear_margin)} above the music."
      if editor.lanes.count(lane => lane.track.kind == :music) > 1 {
        " This checks one music track at a time. Together they may be louder."
      }
    </p>
  </section>
}

view Warning(masking: Masking) {
  fn show_clip() {
    selection.select(:clip(masking.id))
    camera.bring_into_view(masking.speech.span.start)
  }

  name = unicode.truncate(masking.speech.name, longest_name)
  side = if masking.margin < 0 { "below" } else { "above" }

  <li>
    <div>
      <button class="link selection-keys" on.click={show_clip()}>"“{name}”"</button>
      " is {decibel_text(masking.shown_margin().abs())} {side} {masking.music_name}."
    </div>
    if masking.remedy is some(depth) {
      <button
        class="small"
        on.click={editor.change(it => it.set_depth(masking.music, masking.speech.track, depth))}
      >
        "Deepen the dip to {decibel_text(-depth)}"
      </button>
    } else {
      <small>"No dip is deep enough, so make the speech louder."</small>
    }
  </li>
}
