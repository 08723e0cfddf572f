// Films with hundreds of lines.
import test_tabs { css, open_tab, role, wait }
import ../rules/project { Clip, HandPoint }
import ../rules/templates
import ../rules/units { Span }
import ../testing/readings { announced, music_at }
import ../testing/steps { choose_subtitles, import_subtitles, start_blank_project, store_project }
import ../testing/subtitle_files { srt }

// Its pauses last 2, 1.5, 1 and 0.5 seconds in turn, and the hold is 1.2.
test "a half-hour film with 400 lines can be edited and exported" with test_tabs {
  var film = templates.blank()
  for i in 0..400 {
    film.add_clip(Clip {
      track: 1,
      name: "Line {i}",
      span: Span { start: i * 4500, end: i * 4500 + 2500 + i % 4 * 500 },
      loudness: -16_000,
    })
  }

  for i in 0..10 {
    film.add_clip(Clip {
      track: 2,
      name: "Tune {i}",
      span: Span { start: i * 180_000, end: i * 180_000 + 180_000 },
      loudness: -16_000,
    })
  }

  for i in 0..60 {
    film.add_point(HandPoint { track: 2, time: i * 30_000, offset: i % 3 * 1000 })
  }

  tab = open_tab("/")
  store_project(tab, film)
  expect tab.is_visible("199 pauses bridged")
  tab.press_in("Line 1", "shift+left")
  expect tab.is_visible("200 pauses bridged")
  tab.click("Export")
  tab.click("Download CSV")
  expect tab.downloads()[0].text().lines().count(line => line.contains("by_hand")) == 60
}

test "a two-hour film of 1,600 lines can be imported and edited" with test_tabs {
  set_time_limit(2m)
  cues = List.filled_by(1600, i => {
    start = 1000 + i * 4500
    ("Line {i}", start, start + if i % 2 == 0 { 3500 } else { 2000 })
  })

  tab = open_tab("/")
  start_blank_project(tab)
  choose_subtitles(tab, "Voice", srt(cues))
  expect announced(tab) == ["Voice loses 0 clips and gets 1600.", "0 cues are skipped."]
  tab.click("Import")
  expect tab.count(css(".clip")) == 1600 and music_at(tab, [7_196_000]) == [-12_000]
  tab.click(role(:button, "Music"))
  expect tab.is_visible("800 pauses bridged")
  tab.focus("Line 1599")
  expect tab.value("Start (s)") == "7196.5"
  tab.press("shift+right")
  expect tab.is_visible("799 pauses bridged")
}

test "a long film draws only the captions and warnings that can be seen, and has them all"
    with test_tabs {
  set_time_limit(2m)
  var film = templates.blank()
  span = Span { start: 0, end: 1_800_000 }
  film.add_clip(Clip { track: 2, name: "Tune", span, loudness: -10_000 })
  tab = open_tab("/")
  store_project(tab, film)
  cues = List.filled_by(400, i => ("Line {i}", i * 4500, i * 4500 + 2000))
  import_subtitles(tab, "Voice", srt(cues))
  list = css("[aria-label='Speech check'] ul")
  expect tab.is_visible("400 warnings") and tab.count(css(".clip.masked")) == 400
  expect tab.count(css("[aria-label='Speech check'] li")) < 100

  // A new worst one comes into sight at the top.
  tab.press_in("Line 200", "down")
  wait(1s)
  expect tab.bounding_box("“Line 200”").overlaps(tab.bounding_box(list))
  tab.scroll_by(list, 0.0, 100_000.0)
  wait(1s)
  expect tab.bounding_box("“Line 399”").overlaps(tab.bounding_box(list))

  expect tab.texts(css(".clip b")) == ["Tune"]
  for _ in 0..2 { tab.click("Zoom in") }
  expect tab.texts(css(".clip b")).has("Line 1")
}
