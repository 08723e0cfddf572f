// The main job, from subtitles to an export, as README.md shows it.
import test_tabs { BrowserTab, open_tab, role }
import ../testing/readings { exported_points, exported_rows }
import ../testing/steps { add_point, import_subtitles, start_blank_project }
import ../testing/subtitle_files { srt }

with test_tabs

// The last two cues start `delay` milliseconds later than in the first cut.
fn narration(delay: Int) -> Text {
  srt([
    ("Welcome aboard", 2000, 5000),
    ("Mind the step", 5800 + delay, 9000 + delay),
    ("Cast off", 14_000 + delay, 16_000 + delay),
  ])
}

fn open_first_cut() -> BrowserTab {
  tab = open_tab("/")
  start_blank_project(tab)
  import_subtitles(tab, "Voice", narration(0))
  tab.click(role(:button, "Music"))
  tab
}

test "three cues give the music two dips, which are exported with their frames" {
  tab = open_first_cut()
  expect tab.is_visible("1 pause bridged")
  expect exported_points(tab)
    == [
      "0.000:0.000 1.600:0.000 2.000:-12.000 9.000:-12.000 9.800:0.000",
      "13.600:0.000 14.000:-12.000 16.000:-12.000 16.800:0.000",
    ].join(" ")
  tab.click("Export")
  tab.type("Frame rate", "25 frames a second")
  tab.press("escape")
  expect exported_rows(tab).map(cells => cells[3]).join(" ") == "0 40 50 225 245 340 350 400 420"
}

test "after a recut the dips have moved, and a point that was placed by hand hasn't" {
  tab = open_first_cut()
  add_point(tab, "12", "-3")
  import_subtitles(tab, "Voice", narration(1200))
  tab.click(role(:button, "Music"))
  expect tab.is_visible("0 pauses bridged")
  expect exported_points(tab)
    == [
      "0.000:-3.000 1.600:-3.000 2.000:-15.000 5.000:-15.000 5.800:-3.000",
      "6.600:-3.000 7.000:-15.000 10.200:-15.000 11.000:-3.000 12.000:-3.000",
      "14.800:-3.000 15.200:-15.000 17.200:-15.000 18.000:-3.000",
    ].join(" ")
}
