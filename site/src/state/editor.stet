// The project that's open, its history, and what's selected in it.
import router
import storage
import extra/undo { History }
import widgets/toasts
import ../rules/clarity
import ../rules/mix
import ../rules/project { Id, Project }
import ../rules/templates

pub type Selection = nothing | clip(Id) | point(Id) | track(Id)

live slot = storage.slot("project", templates.example(), on.outside_change: forget_history())
pub live saved = @slot.value
pub live is_unreadable = @slot.is_unreadable

// How the project was before its saves began to fail. Going back to that leaves nothing to lose.
var last_kept: Project? = none

// How the project would be if the drag that's under way ended now.
var draft: Project? = none

pub live current = @draft else @saved
pub live saved_lanes = mix.lanes(@saved)
pub live lanes = if @draft is some(changed) { mix.lanes(changed) } else { @saved_lanes }
pub live maskings = clarity.maskings(@lanes)
pub live masked_clips = Set.of(@maskings.map(masking => masking.id))

// Counts the projects that have been opened in turn, since each uses the same ids for other things.
var project_number = 0

data Version { project: Project, number: Int }

pub var history = History<Version>.new(max_steps: 200)

// What was selected last. It's kept when that's deleted, so that Undo brings it back selected.
var last_selected = Selection.nothing
var selected_in = 0

pub live selection: Selection = match @last_selected {
  _ if @selected_in != @project_number => :nothing
  :clip(id) if @current.clips.has(id) => :clip(id)
  :point(id) if @current.points.has(id) => :point(id)
  :track(id) if @current.tracks.has(id) => :track(id)
  else => :nothing
}

// The track whose dip settings are shown. Until one is chosen it's the last, which is usually
// music.
var tuned_track: Id? = none
pub live tuned_lane = @lanes.first_where(lane => lane.id == @tuned_track) else @lanes.last()

pub fn show_dips_of(track: Id) { @tuned_track = track }

pub fn select(chosen: Selection) {
  @last_selected = chosen
  @selected_in = @project_number
}

// Makes a change and saves it, as one step for Undo.
pub fn change<R: Owned + Copy>(make_change: fn(edit Project) -> R) -> ignorable R {
  change_points(it => keeping_points(edit it, make_change))
}

// Shows a change without saving it, in place of any that was being shown.
pub fn preview(make_change: fn(edit Project)) {
  preview_points(it => keeping_points(edit it, make_change))
}

fn keeping_points<R: Owned>(edit changed: Project, make_change: fn(edit Project) -> R) -> R {
  // This is proved of each edit that any handler passes to `change` or `preview`.
  claim identical(changed.points, old changed.points)

  make_change(edit changed)
}

// These two may alter the points that were placed by hand, so app.stet limits who calls them.
pub fn change_points<R: Owned + Copy>(make_change: fn(edit Project) -> R) -> ignorable R {
  var changed = copy @saved
  outcome = make_change(edit changed)
  save(changed)
  outcome
}

pub fn preview_points(make_change: fn(edit Project)) {
  var changed = copy @saved
  make_change(edit changed)
  @draft = changed
}

pub fn commit() {
  if @draft.take() is some(changed) { save(changed) }
}

fn save(changed: Project) {
  discard()
  if changed == @saved { return }
  @history.record(this_version())
  store(changed)
}

pub fn open(replacement: Project) {
  is_another = replacement != @saved
  save(replacement)
  if is_another { @project_number += 1 }
  @last_selected = :nothing
  @tuned_track = none
}

pub fn discard() { @draft = none }

pub fn go_back() {
  var restored = this_version()
  if @history.undo(edit restored) { restore(restored) }
}

pub fn go_forward() {
  var restored = this_version()
  if @history.redo(edit restored) { restore(restored) }
}

fn this_version() -> Version { Version { project: @saved, number: @project_number } }

fn restore(version: Version) {
  discard()
  store(version.project)
  @project_number = version.number
}

// `version` was made from what this tab shows, so it mustn't replace anything newer.
fn store(version: Project) {
  shown = copy @saved
  @slot.read_again()
  if @saved == shown {
    if not @slot.has_failed { @last_kept = shown }

    // After a failed save the slot hides what's newer. `set` would erase that, and `change` fails.
    @slot.change(it => it = copy version)
  } else {
    toasts.show("Another tab has changed the project, so try that again.", kind: :warning)
  }
}

task guard_unsaved_changes {
  run while @slot.has_failed and @last_kept != @saved

  await router.ask_before_leaving("Your changes couldn't be saved. Leave anyway?")
}

// A tab that's frozen, or that's been left by a link, doesn't hear what another saves.
task read_on_waking {
  loop {
    await Window.wait_for(["visibilitychange"])
    @slot.read_again()
  }
}

// Once another tab has changed the project, an Undo here would erase that tab's work.
fn forget_history() {
  discard()
  @history.clear()
}
