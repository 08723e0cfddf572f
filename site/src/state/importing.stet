// Importing subtitles. Nothing changes between choosing a file and agreeing to what it would do.
import browser
import widgets/toasts
import ../rules/project { Id }
import ../rules/recut
import ../rules/subtitles { Subtitles }
import ./camera
import ./editor

// A file that has been read, and the track that was selected when it was chosen.
pub data Pending { track: Id, file: Subtitles }

pub var pending: Pending? = none

pub action read_file(chosen: File, track: Id) {
  queue if running

  claim never uses Storage.set

  text = await Files.read_text(chosen)
  file = subtitles.parse(text else "") catch refusal {
    return toasts.show(refusal.reason(), kind: :error)
  }

  @pending = Pending { track, file }
}

pub fn cancel() { @pending = none }

pub fn finish(shift: Int) {
  Pending { track, file } = @pending.take() else return
  has_changed = editor.change(it => {
    recut.import_cues(edit it, track, file.cues, shift)
    it != editor.saved
  })

  if not has_changed {
    toasts.show("Nothing changed, since the clips match those subtitles.")
  }

  camera.show_all()
}
