// The playhead. While it's playing, each frame sounds the mix as it is then, so edits are heard at
// once.
import ../rules/tones { tones_at }
import ../rules/units { Time, latest_time }
import ./audio { AudioOutput }
import ./editor

pub var is_playing = false

// This keeps the fractions of a millisecond, which would otherwise be lost at each frame.
var exact_time = 0.0
pub live time: Time = @exact_time.to_int_clamped(0, latest_time)

pub fn seek(to: Time) { @exact_time = F64(to) }

pub fn toggle() {
  if not @is_playing and @time >= editor.current.end() { seek(0) }
  @is_playing = not @is_playing
}

task play {
  run while @is_playing

  var last_frame = await Window.next_frame()
  loop {
    AudioOutput.sound(tones_at(editor.lanes, @time))
    now = await Window.next_frame()
    advance(now - last_frame)
    last_frame = now
  }
}

fn advance(elapsed: F64) {
  end = F64(editor.current.end())
  @exact_time = min(@exact_time + elapsed, end)
  if @exact_time == end { @is_playing = false }
}

task fall_silent {
  run while not @is_playing

  AudioOutput.sound([])
}

// A hidden tab gets no frames, so its last tones would drone on.
task pause_when_hidden {
  loop {
    await Window.wait_for(["visibilitychange"])
    @is_playing = false
  }
}
