// What the keys do.
import page
import widgets/shortcuts { Command, Keys, Listener }
import ../rules/arrange { move_clip }
import ../rules/project { Id }
import ../rules/units { greatest_boost, latest_time, silence }
import ./camera
import ./editor
import ./edits
import ./gestures
import ./player
import ./selection { Selection }

const small_step = 100
const large_step = 1000
const level_step = 500

// Space plays, unless the focus is on a control that it would usually press.
const pressed_by_space = ":is(button, [type=checkbox]):focus:not(.clip, .handle, .track-button)"

// While the focus is on one of these, no key changes the selection. A control is left out if it, or
// something round it, has the class `selection-keys`.
const away_from_selection = ":is(a, button, input, select, textarea, .dip-settings):focus:not(.selection-keys, .selection-keys *)"

// These need a key of their own, since Tab selects each clip and point on its way to them.
const selection_fields = "[aria-label=Selection] input"

pub table Action | label: Str                         | keys: Str {
  play           | "Play or pause"                    | "space"
  rewind         | "Go back to the start"             | "home"
  earlier        | "Move the selection 0.1 s earlier" | "left"
  later          | "Move it 0.1 s later"              | "right"
  much_earlier   | "Move it 1 s earlier"              | "shift+left"
  much_later     | "Move it 1 s later"                | "shift+right"
  louder         | "Make it 0.5 dB louder"            | "up"
  quieter        | "Make it 0.5 dB quieter"           | "down"
  go_to_fields   | "Type its name or its numbers"     | "e"
  split          | "Split the clip at the playhead"   | "s"
  duplicate      | "Duplicate the clip"               | "d"
  delete         | "Delete it"                        | "delete"
  zoom_in        | "Zoom in"                          | "="
  zoom_out       | "Zoom out"                         | "-"
  undo           | "Undo"                             | "mod+z"
  redo           | "Redo"                             | "mod+shift+z"
}

pub const listed = Action.all.map(id => Command { id, label: id.label, keys: Keys(id.keys) })

// A Mac's Delete key sends Backspace.
const bound = listed + [Command { id: Action.delete, label: "", keys: "backspace" }]

var listener = Listener()

// The command that `run` was given. Whatever deletes has to prove that this is Delete. A parameter
// wouldn't do, since another command could pass `:delete` for it.
var asked_for: Action? = none

pub fn press(event: KeyEvent) {
  if gestures.is_dragging {
    if event.key == "Escape" { gestures.cancel() }
    return
  }

  if page.exists("[role=menu]:focus-within") { return }
  if event.key == " " and page.exists(pressed_by_space) { return }

  is_away = page.exists(away_from_selection)
  usable = bound.filter(command => applies(command.id, selection.current, is_away))
  if @listener.press(event, usable) is some(chosen) { run(chosen) }
}

// Undo or Redo, if this is the key for one. `press` leaves those alone in a text field.
pub fn history_command(event: KeyEvent) -> Action? {
  keys = try shortcuts.keys_of(event)
  [Action.undo, :redo].first_where(command => command.keys == keys)
}

// A key that doesn't apply is left to the browser, so Up and Down scroll the page.
fn applies(command: Action, selected: Selection, is_away: Bool) -> Bool {
  is_movable = selected is :clip(_) | :point(_)
  match command {
    // With no clip or point to move, these move the playhead, from anywhere.
    :earlier | :later | :much_earlier | :much_later => not (is_movable and is_away)
    :louder | :quieter => is_movable and not is_away
    :split | :duplicate | :delete => not is_away
    :play | :rewind | :go_to_fields | :zoom_in | :zoom_out | :undo | :redo => true
  }
}

pub fn run(chosen: Action) {
  // No command turns into another, or replaces the project.
  claim never uses run
  claim never uses editor.open

  @asked_for = chosen
  match chosen {
    :play => player.toggle()
    :rewind => player.seek(0)
    :earlier => nudge(-small_step)
    :later => nudge(small_step)
    :much_earlier => nudge(-large_step)
    :much_later => nudge(large_step)
    :louder => raise(level_step)
    :quieter => raise(-level_step)
    :go_to_fields => Window.focus_match(selection_fields, 0)
    :split => if selection.current is :clip(id) { edits.split_clip(id, player.time) }
    :duplicate => if selection.current is :clip(id) { edits.duplicate_clip(id) }
    :delete => delete_selection()
    :zoom_in => camera.zoom_in()
    :zoom_out => camera.zoom_out()
    :undo => editor.undo()
    :redo => editor.redo()
  }
}

fn nudge(distance: Int) {
  match selection.current {
    :clip(id) => editor.change(it => move_clip(edit it, id, :whole, distance))
    :point(id) => nudge_point(id, distance, 0)
    :track(_) | :nothing => player.seek((player.time + distance).clamp(0, editor.saved.end()))
  }
}

fn raise(amount: Int) {
  match selection.current {
    :clip(id) => {
      loudness = editor.saved.clips.get(id)?.loudness else return
      editor.change(it => it.set_loudness(id, (loudness + amount).clamp(silence, 0)))
    }
    :point(id) => nudge_point(id, 0, amount)
    :track(_) | :nothing => {}
  }
}

fn nudge_point(id: Id, distance: Int, amount: Int) {
  proved require selection.current == :point(id)

  point = copy (editor.saved.points.get(id) else return)
  time = (point.time + distance).clamp(0, latest_time)
  edits.move_point(id, time, (point.offset + amount).clamp(silence, greatest_boost))
}

fn delete_selection() {
  proved require @asked_for == :delete

  match selection.current {
    :clip(id) => editor.change(it => it.remove_clip(id))
    :point(id) => delete_point(id)
    :track(id) => delete_track(id)
    :nothing => {}
  }
}

fn delete_point(id: Id) {
  proved require selection.current == :point(id)

  editor.change_points(it => it.remove_point(id))
}

fn delete_track(id: Id) {
  proved require selection.current == :track(id)

  editor.change_points(it => it.remove_track(id))
}
