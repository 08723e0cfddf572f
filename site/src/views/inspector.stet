// The panel that edits whatever is selected.
import icons
import uploads { FileButton }
import ../rules/arrange { move_clip, shortest_clip }
import ../rules/curve { level_at }
import ../rules/mix { Lane }
import ../rules/project { Clip, HandPoint, Id, Track }
import ../rules/units { deepest_dip, greatest_boost, latest_time, offset_text, silence }
import ../state/commands
import ../state/editor
import ../state/edits
import ../state/importing
import ../state/player
import ../state/selection
import ./controls { IconButton }
import ./fields { NameField, NumberField }

pub view Inspector() {
  <section class="panel selection-keys" aria-label="Selection" tabindex="-1">
    if selection.current is :clip(id) and editor.current.clips.get(id) is some(clip) {
      <ClipFields key={id} id={id} clip={clip}/>
    } else if selection.current is :point(id) and editor.current.points.get(id) is some(point) {
      lane = editor.lanes.first_where(each => each.id == point.track) else return
      <PointFields key={id} id={id} point={point} lane={lane}/>
    } else if selection.current is :track(id) and editor.current.tracks.get(id) is some(track) {
      <TrackFields key={id} id={id} track={track}/>
    } else {
      <Tips/>
    }
  </section>
}

view ClipFields(id: Id, clip: Clip) {
  <h2>
    "Clip"
    <span class="buttons">
      <IconButton
        icon={icons.scissors}
        label="Split at the playhead"
        on.click={commands.run(:split)}
      />
      <IconButton icon={icons.copy_icon} label="Duplicate" on.click={commands.run(:duplicate)}/>
      <IconButton icon={icons.trash_2} label="Delete clip" on.click={commands.run(:delete)}/>
    </span>
  </h2>
  <div class="fields">
    <NameField name={clip.name} on.enter={editor.change(it => it.rename_clip(id, value))}/>
    <NumberField
      label="Start"
      unit="s"
      amount={clip.span.start}
      least={0}
      most={latest_time - clip.span.length()}
      on.enter={editor.change(it => move_clip(edit it, id, :whole, value - clip.span.start))}
    />
    <NumberField
      label="Length"
      unit="s"
      amount={clip.span.length()}
      least={shortest_clip}
      most={latest_time - clip.span.start}
      on.enter={editor.change(it => move_clip(edit it, id, :end, value - clip.span.length()))}
    />
    <NumberField
      label="Loudness"
      unit="dB"
      amount={clip.loudness}
      least={silence}
      most={0}
      on.enter={editor.change(it => it.set_loudness(id, value))}
    />
    <NumberField
      label="Extra dip"
      unit="dB"
      amount={clip.extra_dip}
      least={0}
      most={deepest_dip}
      on.enter={editor.change(it => it.set_extra_dip(id, value))}
    />
  </div>
  <p>"Drag an edge to trim it. Drag with Shift to bring along the later clips of its kind."</p>
}

view PointFields(id: Id, point: HandPoint, lane: Lane) {
  <h2>
    "Your point"
    <span class="buttons">
      <IconButton icon={icons.trash_2} label="Delete point" on.click={commands.run(:delete)}/>
    </span>
  </h2>
  <div class="fields">
    <NumberField
      label="Time"
      unit="s"
      amount={point.time}
      least={0}
      most={latest_time}
      on.enter={edits.move_point(id, value, point.offset)}
    />
    <NumberField
      label="Change"
      unit="dB"
      amount={point.offset}
      least={silence}
      most={greatest_boost}
      on.enter={edits.move_point(id, point.time, value)}
    />
  </div>
  <div>"The final volume here is {offset_text(level_at(lane.volume, point.time))}."</div>
  <p>"It rides on top of the dips, and stays where it is when the speech moves."</p>
}

view TrackFields(id: Id, track: Track) {
  <h2>
    "{track.kind.label} track"
    <span class="buttons">
      <IconButton icon={icons.trash_2} label="Delete track" on.click={commands.run(:delete)}/>
    </span>
  </h2>
  <div class="fields">
    <NameField name={track.name} on.enter={editor.change(it => it.rename_track(id, value))}/>
  </div>
  <button on.click={edits.add_clip(id, player.time)}>"Add a clip at the playhead"</button>
  <button on.click={edits.add_point_on_line(id, player.time)}>"Add a point at the playhead"</button>
  if track.kind == :voice {
    <FileButton
      accept=".srt,.vtt"
      multiple={false}
      on.files={for file in value { importing.read_file(file, id) }}
    >
      "Import subtitles"
    </FileButton>
  }
}

view Tips() {
  <h2>"Try it"</h2>
  <ul class="tips">
    <li><b>"Drag a voice clip."</b>" The dips in the music follow it."</li>
    <li><b>"Double-click the curve"</b>" to add a point of your own."</li>
    <li><b>"Double-click a gap"</b>" to add a clip."</li>
    <li><b>"Select a clip"</b>" to type its times and its loudness."</li>
  </ul>
}
