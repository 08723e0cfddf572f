import uploads { DropZone }
import widgets/dialog { ConfirmDialog }
import widgets/toasts { ToastList }
import widgets/tooltips { Tooltips }
import ./rules/project
import ./state/audio { AudioOutput, WebAudio }
import ./state/clicks
import ./state/commands
import ./state/editor
import ./state/edits
import ./state/files
import ./state/gestures
import ./state/importing
import ./state/saving
import ./state/selection
import ./views/dip_panels { GivingWay, TimingPanel }
import ./views/import_dialog { ImportDialog }
import ./views/inspector { Inspector }
import ./views/speech_check { SpeechCheck }
import ./views/timeline { Timeline }
import ./views/top_bar { TopBar }

with AudioOutput = WebAudio {}

// These cover every handler and task. The only edits that can alter your points are placing one,
// dragging it, typing in its fields, nudging it, and deleting it or its track.
claim never uses editor.change_points except [
  editor.change,
  edits.add_point,
  edits.move_point,
  commands.delete_point,
  commands.delete_track,
]

claim never uses editor.preview_points except [editor.preview, gestures.drag_point]
claim never uses edits.move_point except [commands.nudge_point, inspector.PointFields]
claim never uses gestures.drag_point except [gestures.follow]
claim never uses commands.nudge_point except [commands.run]
claim never uses project.Project.remove_point except [commands.delete_point]
claim never uses project.Project.remove_track except [commands.delete_track]
claim never uses commands.delete_point except [commands.delete_selection]
claim never uses commands.delete_track except [commands.delete_selection]
claim never uses commands.delete_selection except [commands.run]

// Apart from an edit, the project is replaced only by starting from another, or by Undo and Redo.
claim never uses editor.save_as_step except [
  editor.change_points,
  editor.save_preview,
  files.start_from,
]

claim never uses editor.save_from_history except [editor.undo, editor.redo]
claim never uses saving.write except [editor.save_as_step, editor.save_from_history]
claim never uses Storage.set except [saving.write]

view Page() {
  <div class="app dark" on.mount={clicks.drop_strays()} on.keydown={commands.press(event)}>
    <TopBar/>
    <main>
      if saving.is_unreadable {
        <p class="alert warning">
          "The project that this browser kept couldn't be read, so here is the example."
        </p>
      }
      <DropZone class="file-target" on.files={for file in value { files.open(file) }}>
        <Timeline/>
      </DropZone>
      <div class="panels">
        <Inspector/>
        if selection.tuned_lane is some(lane) {
          <GivingWay lane={lane}/>
          <TimingPanel lane={lane}/>
        }
        <SpeechCheck/>
      </div>
    </main>
    if importing.pending is some(pending) { <ImportDialog pending={pending}/> }
    <ConfirmDialog/>
    <Tooltips/>
    <ToastList/>
  </div>
}
