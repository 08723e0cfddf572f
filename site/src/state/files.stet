// Starting, opening and saving whole projects.
import browser
import json
import widgets/dialog
import widgets/toasts
import ../rules/project { Project }
import ../rules/subtitles { are_subtitles }
import ../rules/templates
import ./camera
import ./editor
import ./player
import ./selection

pub fn download() {
  Files.download(File([json.pretty(json.encode(editor.saved))], "music-under-speech.json"))
}

pub action open(file: File) {
  queue if running

  text = await Files.read_text(file)
  match Project.from_file(text else "") {
    some(opened) => start_from(opened)
    none if are_subtitles(text else "") => toasts.show(
      "Those are subtitles. Select a voice track, and choose Import subtitles.",
      kind: :warning,
    )
    none => toasts.show("That file isn't a project that was saved here.", kind: :error)
  }
}

pub action start_from(replacement: Project) {
  skip if running

  has_work = editor.saved != templates.example() and editor.saved != templates.blank()
  detail = "Undo can bring it back, but only until you leave the page."
  if has_work
      and not await dialog.confirm(
        "Replace this project?",
        detail: detail,
        accept: "Replace",
        is_destructive: true,
      ) {
    return
  }

  editor.open(replacement)
  selection.reset()
  player.seek(0)
  camera.show_all()
}
