// The project that's open, and the ways to edit it. An edit is either made at once, by `change`, or
// shown by `preview` until it's saved or dropped. history.stet then remembers the step, and
// saving.stet writes the project.
import ../rules/clarity
import ../rules/mix
import ../rules/project { Project }
import ./history
import ./saving

pub live saved = saving.latest

// How the project would be if the drag that's under way ended now.
var previewed: Project? = none

pub live current = @previewed else @saved
pub live saved_lanes = mix.lanes(@saved)
pub live lanes = if @previewed is some(changed) { mix.lanes(changed) } else { @saved_lanes }
pub live maskings = clarity.maskings(@lanes)
pub live masked_clips = Set.of(@maskings.map(masking => masking.id))

// Makes a change and saves it, as one step for Undo.
pub fn change<R: Owned + Copy>(make_change: fn(edit Project) -> R) -> ignorable R {
  change_points(it => keeping_points(edit it, make_change))
}

// Shows a change without saving it, in place of any that was being shown.
pub fn preview(make_change: fn(edit Project)) {
  preview_points(it => keeping_points(edit it, make_change))
}

fn keeping_points<R: Owned>(edit changed: Project, make_change: fn(edit Project) -> R) -> R {
  // This is proved of each edit that any handler passes to `change` or `preview`.
  claim identical(changed.points, old changed.points)

  make_change(edit changed)
}

// These two are `change` and `preview` for the few edits that may alter the points that were placed
// by hand. app.stet limits who calls them.
pub fn change_points<R: Owned + Copy>(make_change: fn(edit Project) -> R) -> ignorable R {
  var changed = copy @saved
  outcome = make_change(edit changed)
  save_as_step(changed)
  outcome
}

pub fn preview_points(make_change: fn(edit Project)) {
  var changed = copy @saved
  make_change(edit changed)
  @previewed = changed
}

pub fn save_preview() {
  if @previewed.take() is some(changed) { save_as_step(changed) }
}

pub fn drop_preview() { @previewed = none }

pub fn open(replacement: Project) {
  is_another = replacement != @saved
  save_as_step(replacement)
  if is_another { history.begin_another_project() }
}

// A change that changes nothing isn't a step.
fn save_as_step(changed: Project) {
  drop_preview()
  if changed == @saved { return }
  history.record(@saved)
  saving.write(changed)
}

pub fn undo() { save_from_history(history.step_back(@saved) else return) }

pub fn redo() { save_from_history(history.step_forward(@saved) else return) }

fn save_from_history(reached: Project) {
  drop_preview()
  saving.write(reached)
}

// Once another tab has changed the project, an Undo here would erase that tab's work.
pub fn hear_other_tab() {
  drop_preview()
  history.clear()
}
