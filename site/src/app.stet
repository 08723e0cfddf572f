import widgets/toasts { ToastList }
import widgets/tooltips { Tooltips }
import ./state/commands
import ./state/editor
import ./state/speaker { Speaker, WebAudio }
import ./views/dip_panels { GivingWay, TimingPanel }
import ./views/inspector { Inspector }
import ./views/speech_check { SpeechCheck }
import ./views/timeline { Timeline }
import ./views/top_bar { TopBar }

with Speaker = WebAudio {}

view Page() {
  <div class="app dark" on.keydown={commands.press(event)}>
    <TopBar/>
    <main>
      <Timeline/>
      <div class="panels">
        <Inspector/>
        if editor.tuned_lane is some(lane) {
          <GivingWay lane={lane}/>
          <TimingPanel lane={lane}/>
        }
        <SpeechCheck/>
      </div>
    </main>
    <Tooltips/>
    <ToastList/>
  </div>
}
