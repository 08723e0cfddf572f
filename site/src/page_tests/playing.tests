// The playhead, the meters and the tones.
import test_tabs { css, open_tab, role, wait }
import ../rules/tones { Tone }
import ../state/audio { AudioOutput }
import ../testing/steps { point_at_time, seek }

with test_tabs

data FakeOutput {}

FakeOutput is AudioOutput {
  fn sound(self, _tones: [Tone]) {}
}

// How strong the first tone of each track is just now.
fn heard() -> List<Text> {
  calls = AudioOutput.sound.calls
  firsts = calls[calls.size - 1].args.tones.filter(tone => tone.part == 0)
  firsts.map(tone => "{tone.kind.name} {tone.amplitude.to_fixed(4)}")
}

test "the meters show each track and the mix at the playhead" {
  tab = open_tab("/")
  expect tab.texts(css(".meter")) == ["−16.0 dB", "silent", "silent", "silent", "−16.0 dB"]
  point_at_time(tab, css("#ruler"), 10.0, y: 10.0)
  tab.pointer_down()
  point_at_time(tab, css("#ruler"), 21.0, y: 10.0)
  tab.pointer_up()
  point_at_time(tab, css("#ruler"), 30.0, y: 10.0)
  expect tab.texts(role(:timer)) == ["0:21.00"]
  expect tab.texts(css(".meter")) == ["−12.4 dB", "−16.0 dB", "−15.0 dB", "silent", "−30.0 dB"]

  // A meter spans 60 dB, so a quarter of it is unlit at −15 dB.
  lamps = "[aria-label='Level of Skipper'] .lamps"
  unlit = tab.bounding_box(css("{lamps} span")).width / tab.bounding_box(css(lamps)).width
  expect unlit.to_fixed(2) == "0.25"
  expect tab.texts(css(".volume-now")) == ["−14.0 dB"]
}

// The chord's notes have 0.4 of the music's level, which goes from −16 dB to −30 dB.
test "the tones dip under speech, and stop in a hidden tab" with AudioOutput = FakeOutput {} {
  tab = open_tab("/")
  tab.press("space")
  wait(1s)
  expect heard() == ["music 0.0634"]
  wait(1950ms)
  expect heard() == ["voice 0.1585", "music 0.0126"]
  tab.hide()
  expect heard().is_empty()
}

test "playing stops at the end, and then starts from the beginning" {
  tab = open_tab("/")
  seek(tab, 38.0)
  tab.click("Play")
  wait(2s)
  expect tab.texts(role(:timer)) == ["0:39.00"]
  tab.click("Play")
  wait(500ms)
  tab.click("Pause")
  expect tab.has_text(role(:timer), "0:00.")
}

test "Space ticks a checkbox that has the focus, and plays from a clip" {
  tab = open_tab("/")
  tab.press_in("Give way to Effects", "space")
  expect not tab.is_checked("Give way to Effects") and tab.is_visible("Play")
  tab.press_in("Foghorn", "space")
  expect tab.is_visible("Pause")
}
