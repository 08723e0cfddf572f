import icons
import widgets/dialog { Dialog }
import widgets/shortcuts
import ../state/commands
import ./controls { IconButton }

pub view HelpDialog(on.close) {
  <Dialog class="roomy" aria-label="Help" on.close={on.close()}>
    <header>
      <h2>"How it works"</h2>
      <IconButton icon={icons.x} label="Close" on.click={on.close()}/>
    </header>
    <div class="columns">
      <ul class="tips">
        <li>
          <b>"Lay out your video's sound."</b>
          " There's nothing to upload. A clip is just its times and its loudness, and simple tones stand in for it."
        </li>
        <li>
          <b>"Import subtitles"</b>
          " from a voice track's Selection panel, as SRT or WebVTT, for a clip at each cue. Do it again after a recut. It replaces the clips, and keeps your points, and the loudness and the extra dip of each line whose words are the same."
        </li>
        <li>
          <b>"Say what gives way to what."</b>
          " A track fades down just before the other's clips, and never rises in a pause that's shorter than its hold. Clips on one track that touch or overlap have no pause between them."
        </li>
        <li>
          <b>"For one quiet line,"</b>
          " select its clip and type an Extra dip (dB). Whatever gives way to its track dips that much further for it, to 40 dB at most. A blue triangle marks the clip."
        </li>
        <li>
          <b>"Add your own touches."</b>
          " Double-click a curve for a point. The dashed line through your points is added to the dips, and stays put when the speech moves."
        </li>
        <li>
          <b>"When the narration shifts,"</b>
          " drag a clip with Shift, and all the later speech comes along. Escape cancels a drag."
        </li>
        <li>
          <b>"Delete, Backspace, S, D and the arrows"</b>
          " change the selection only while the focus is in the timeline or the Selection panel, on Play, Back to the start, Undo or Redo, on a line's name in the speech check, or on no control. Click in the timeline to make them work again."
        </li>
        <li><b>"Export"</b>" the combined points, to use as keyframes in your editor."</li>
      </ul>
      <shortcuts.Sheet commands={commands.listed}/>
    </div>
  </Dialog>
}
