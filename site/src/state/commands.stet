// What the keys do.
import widgets/shortcuts { Command, Keys, Listener }
import ../rules/arrange { move_clip }
import ./editor
import ./gestures

const small_step = 100
const large_step = 1000

pub table Action | label: Str                         | keys: Str {
  earlier        | "Move the selection 0.1 s earlier" | "left"
  later          | "Move it 0.1 s later"              | "right"
  much_earlier   | "Move it 1 s earlier"              | "shift+left"
  much_later     | "Move it 1 s later"                | "shift+right"
  delete         | "Delete it"                        | "delete"
  undo           | "Undo"                             | "mod+z"
  redo           | "Redo"                             | "mod+shift+z"
}

pub const listed = Action.all.map(id => Command { id, label: id.label, keys: Keys(id.keys) })

// A Mac's Delete key sends Backspace.
const bound = listed + [Command { id: Action.delete, label: "", keys: "backspace" }]

var listener = Listener()

pub fn press(event: KeyEvent) {
  if gestures.is_dragging {
    if event.key == "Escape" { gestures.cancel() }
    return
  }

  if @listener.press(event, bound) is some(chosen) { run(chosen) }
}

pub fn run(chosen: Action) {
  match chosen {
    :earlier => nudge(-small_step)
    :later => nudge(small_step)
    :much_earlier => nudge(-large_step)
    :much_later => nudge(large_step)
    :delete => delete_selection()
    :undo => editor.go_back()
    :redo => editor.go_forward()
  }
}

fn nudge(distance: Int) {
  match editor.selection {
    :clip(id) => editor.change(it => move_clip(edit it, id, :whole, distance))
    :nothing => {}
  }
}

fn delete_selection() {
  match editor.selection {
    :clip(id) => editor.change(it => it.remove_clip(id))
    :nothing => {}
  }
}
