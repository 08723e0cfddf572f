import widgets/dialog { Dialog }
import ../rules/recut { Change }
import ../rules/units { thousandths }
import ../state/editor
import ../state/importing { Pending }

pub view ImportDialog(pending: Pending) {
  var seconds: F64? = 0.0

  live changes = recut.changes(editor.saved, pending.track, pending.file.cues)
  live shift = @seconds.map(thousandths) else none
  live problem: Text? = if editor.saved.tracks.get(pending.track)?.kind != :voice {
    "The track that you selected has gone."
  } else if @seconds is none {
    "The shift has to be a number."
  } else if not (@shift is some(amount) and recut.fits(pending.file.cues, amount)) {
    "With this shift, a clip would fall outside the timeline's ten hours."
  } else {
    none
  }

  <Dialog aria-label="Import subtitles" on.close={importing.cancel()}>
    <form on.submit={if @problem is none and @shift is some(amount) { importing.finish(amount) }}>
      <h2>"Import subtitles"</h2>
      <ul>
        for change in @changes { <TrackChange change={change}/> }
      </ul>
      <p class="muted">"{pending.file.skipped.with_noun("cue is", "cues are")} skipped."</p>
      <label>
        "Shift by (s)"
        <input autocomplete="off" aria-describedby="import-problem" value={edit @seconds}/>
      </label>
      <p id="import-problem" class="danger" role="status">{@problem else ""}</p>
      <footer>
        <button type="button" on.click={importing.cancel()}>"Cancel"</button>
        <button class="primary" disabled={@problem is not none}>"Import"</button>
      </footer>
    </form>
  </Dialog>
}

view TrackChange(change: Change) {
  <li>
    <b>{change.name}</b>
    if change.is_new { ", a new track," }
    " loses {change.loses.with_noun("clip", "clips")} and gets {change.gets}."
  </li>
}
