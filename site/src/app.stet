import uploads { DropZone }
import widgets/dialog { ConfirmDialog }
import widgets/toasts { ToastList }
import widgets/tooltips { Tooltips }
import ./rules/project
import ./state/audio { AudioOutput, WebAudio }
import ./state/clicks
import ./state/commands
import ./state/editor
import ./state/edits
import ./state/files
import ./state/gestures
import ./state/importing
import ./views/dip_panels { GivingWay, TimingPanel }
import ./views/import_dialog { ImportDialog }
import ./views/inspector { Inspector }
import ./views/speech_check { SpeechCheck }
import ./views/timeline { Timeline }
import ./views/top_bar { TopBar }

with AudioOutput = WebAudio {}

// These cover every handler and task. The only edits that can alter your points are placing one,
// dragging it, typing in its fields, nudging it, and deleting it or its track.
claim never uses editor.change_points except [
  editor.change,
  edits.add_point,
  edits.move_point,
  commands.delete_point,
  commands.delete_track,
]

claim never uses editor.preview_points except [editor.preview, gestures.drag_point]
claim never uses edits.move_point except [commands.nudge_point, inspector.PointFields]
claim never uses gestures.drag_point except [gestures.follow]
claim never uses commands.nudge_point except [commands.run]
claim never uses project.Project.remove_point except [commands.delete_point]
claim never uses project.Project.remove_track except [commands.delete_track]
claim never uses commands.delete_point except [commands.delete_selection]
claim never uses commands.delete_track except [commands.delete_selection]
claim never uses commands.delete_selection except [commands.run]

// Apart from an edit, the project is replaced only by starting from another, or by Undo and Redo.
claim never uses editor.save except [editor.change_points, editor.commit, files.start_from]
claim never uses editor.restore except [editor.go_back, editor.go_forward]
claim never uses editor.store except [editor.save, editor.restore]
claim never uses Storage.set except [editor.store]

view Page() {
  <div class="app dark" on.mount={clicks.drop_strays()} on.keydown={commands.press(event)}>
    <TopBar/>
    <main>
      if editor.is_unreadable {
        <p class="alert warning">
          "The project that this browser kept couldn't be read, so here is the example."
        </p>
      }
      <DropZone class="file-target" on.files={for file in value { files.open(file) }}>
        <Timeline/>
      </DropZone>
      <div class="panels">
        <Inspector/>
        if editor.tuned_lane is some(lane) {
          <GivingWay lane={lane}/>
          <TimingPanel lane={lane}/>
        }
        <SpeechCheck/>
      </div>
    </main>
    if importing.pending is some(pending) { <ImportDialog pending={pending}/> }
    <ConfirmDialog/>
    <Tooltips/>
    <ToastList/>
  </div>
}
