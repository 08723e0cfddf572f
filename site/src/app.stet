import uploads { DropZone }
import widgets/dialog { ConfirmDialog }
import widgets/toasts { ToastList }
import widgets/tooltips { Tooltips }
import ./state/commands
import ./state/editor
import ./state/files
import ./state/speaker { Speaker, WebAudio }
import ./views/dip_panels { GivingWay, TimingPanel }
import ./views/inspector { Inspector }
import ./views/speech_check { SpeechCheck }
import ./views/timeline { Timeline }
import ./views/top_bar { TopBar }

with Speaker = WebAudio {}

view Page() {
  <div class="app dark" on.keydown={commands.press(event)}>
    <TopBar/>
    <main>
      if editor.is_unreadable {
        <p class="alert warning">
          "The project that this browser kept couldn't be read, so here is the example."
        </p>
      }
      <DropZone class="file-target" on.files={for file in value { files.open(file) }}>
        <Timeline/>
      </DropZone>
      <div class="panels">
        <Inspector/>
        if editor.tuned_lane is some(lane) {
          <GivingWay lane={lane}/>
          <TimingPanel lane={lane}/>
        }
        <SpeechCheck/>
      </div>
    </main>
    <ConfirmDialog/>
    <Tooltips/>
    <ToastList/>
  </div>
}
