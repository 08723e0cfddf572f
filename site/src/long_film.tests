import json
import test_tabs { open_tab }
import ./rules/project { Clip, HandPoint }
import ./rules/templates
import ./rules/units { Span }

// Its pauses last 2, 1.5, 1 and 0.5 seconds in turn, and the hold is 1.2.
test "a half-hour film with 400 lines can be edited and exported" with test_tabs {
  var film = templates.blank()
  for i in 0..400 {
    film.add_clip(Clip {
      track: 1,
      name: "Line {i}",
      span: Span { start: i * 4500, end: i * 4500 + 2500 + i % 4 * 500 },
      loudness: -16_000,
    })
  }

  for i in 0..10 {
    film.add_clip(Clip {
      track: 2,
      name: "Tune {i}",
      span: Span { start: i * 180_000, end: i * 180_000 + 180_000 },
      loudness: -16_000,
    })
  }

  for i in 0..60 {
    film.add_point(HandPoint { track: 2, time: i * 30_000, offset: i % 3 * 1000 })
  }

  tab = open_tab("/")
  tab.store(:local, "project", json.encode(film))
  expect tab.is_visible("199 pauses bridged")
  tab.press_in("Line 1", "shift+left")
  expect tab.is_visible("200 pauses bridged")
  tab.click("Export")
  tab.click("Download CSV")
  expect tab.downloads()[0].text().lines().count(line => line.contains("by_hand")) == 60
}
