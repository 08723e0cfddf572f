// Keeps the project in the browser, where a save can fail and another tab can save too.
import router
import storage
import widgets/toasts
import ../rules/project { Project }
import ../rules/templates
import ./editor

live slot = storage.slot("project", templates.example(), on.outside_change: editor.hear_other_tab())

// The project as it was last written, even if the browser had no room for it.
pub live latest = @slot.value
pub live is_unreadable = @slot.is_unreadable

// How the project was before its saves began to fail. Going back to that leaves nothing to lose.
var last_kept: Project? = none

// `changed` was made from what this tab shows, so it mustn't replace anything newer.
pub fn write(changed: Project) {
  shown = copy @latest
  @slot.read_again()
  if @latest == shown {
    if not @slot.has_failed { @last_kept = shown }

    // After a failed save the slot hides what's newer. `set` would erase that, and `change` fails.
    @slot.change(it => it = copy changed)
  } else {
    toasts.show("Another tab has changed the project, so try that again.", kind: :warning)
  }
}

task guard_unsaved_changes {
  run while @slot.has_failed and @last_kept != @latest

  await router.ask_before_leaving("Your changes couldn't be saved. Leave anyway?")
}

// A tab that's frozen, or that's been left by a link, doesn't hear what another saves.
task read_on_waking {
  loop {
    await Window.wait_for(["visibilitychange"])
    @slot.read_again()
  }
}
