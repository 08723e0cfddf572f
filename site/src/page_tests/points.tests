// Placing and moving your own points.
import random
import test_tabs { BrowserTab, css, open_tab, role }
import ../rules/curve { level_at }
import ../rules/hand_line { hand_line }
import ../rules/project { Clip }
import ../rules/templates
import ../rules/units { Span }
import ../testing/readings { drawn_corners, drawn_volume, music_at, stored_project }
import ../testing/steps {
  drag_by, import_subtitles, point_at_level, point_at_time, start_blank_project, store_project,
  strip, swell,
}
import ../testing/subtitle_files { srt }

with test_tabs

test "a double click places a point, which rides on top of the dip" {
  tab = open_tab("/")
  point_at_level(tab, 35.0, 6.0)
  tab.double_click(css(".plot"))
  expect tab.name_of(css(".handle.selected")) == "+6.0 dB at 0:35.00"
  expect drawn_volume(tab, 34.0, 35.5) == "35.0:-8"
  tab.double_click("+6.0 dB at 0:35.00")
  expect tab.count(css(".handle")) == 6
  tab.press("delete")
  expect tab.count(css(".handle")) == 5
}

test "a point can be dragged, but not out of its plot" {
  tab = open_tab("/")
  point_at_level(tab, 11.8, 4.0)
  tab.pointer_down()
  point_at_level(tab, -1.0, 30.0)
  expect tab.name_of(css(".handle.selected")) == "+12.0 dB at 0:00.00"
  point_at_level(tab, 12.5, -6.0)
  point_at_level(tab, 13.2, -9.0)
  tab.pointer_up()
  expect drawn_volume(tab, 10.4, 13.3) == "10.5:0 12.5:-6 13.2:0"
}

test "speech that's moved over the points leaves them where they were" {
  tab = open_tab("/")
  before = tab.bounding_boxes(css(".handle"))
  point_at_time(tab, strip("Narrator"), 15.0)
  tab.pointer_down()
  point_at_time(tab, strip("Narrator"), 12.0)
  tab.pointer_up()
  expect drawn_volume(tab, 11.5, 12.0) == "11.8:-10"
  expect tab.bounding_boxes(css(".handle")) == before and tab.is_visible(swell)
}

test "the keys move a point, though not onto another" {
  tab = open_tab("/")
  tab.focus(swell)
  for key in ["up", "shift+right", "right", "right", "right", "right"] { tab.press(key) }
  expect tab.name_of(css(".handle.selected")) == "+4.5 dB at 0:13.10"
  expect tab.is_visible("There's a point at 0:13.20 already.")
}

test "a double click on the curve in a dip leaves the volume as it is" {
  tab = open_tab("/")
  point_at_level(tab, 35.0, -14.0)
  tab.double_click(css(".plot"))
  expect tab.name_of(css(".handle.selected")) == "0.0 dB at 0:35.00"
  expect drawn_volume(tab, 34.0, 35.5) == "35.0:-14"
}

// The plot is 1,190 seconds wide, so each fade is less than a pixel across.
fn open_long_speeches() -> BrowserTab {
  tab = open_tab("/")
  tab.resize(1440, 900)
  start_blank_project(tab)
  import_subtitles(tab, "Voice", srt([("One", 60_000, 300_000), ("Two", 400_000, 1_160_000)]))
  tab
}

// Double-clicks at the height of −6 dB, and gives the levels of the points that there are then.
fn place_halfway_down(tab: BrowserTab, seconds: F64) -> List<Int> {
  plot = tab.bounding_box(css(".plot"))
  tab.point_at(css(".plot"), plot.width * seconds / 1190.0, plot.height / 2.0)
  tab.double_click(css(".plot"))
  stored_project(tab).points.values().map(point => Int(point.offset))
}

test "a double click on a steep fade leaves the volume as it is" {
  tab = open_long_speeches()
  expect place_halfway_down(tab, each(300.0, 300.4, 399.8, 400.0)) == [0]
  expect music_at(tab, [30_000, 180_000, 350_000, 800_000]) == [0, -12_000, 0, -12_000]
}

test "a double click that's well away from the curve places a point at that height" {
  expect place_halfway_down(open_long_speeches(), 180.0) == [-6000]
}

test "a double click near any part of the curve, at any zoom, puts the point on the dashed line" {
  set_time_limit(2m)
  zooms = each(0..8)
  var film = templates.example(), dice = random.new(zooms)
  for (start, end) in [(500, 1000), (200_000, 240_000)] {
    film.add_clip(Clip { track: 2, name: "Line", span: Span { start, end }, loudness: 0 })
  }

  (tab, plot, line) = (open_tab("/"), css(".plot"), hand_line(film, 4))
  store_project(tab, film)
  for _ in 0..zooms { tab.press("=") }
  size = tab.bounding_box(plot)
  corners = drawn_corners(tab).map(((x, y)) => (x * size.width / 100.0, y * size.height / 100.0))
  for _ in 0..20 {
    at = dice.below(corners.size - 1)
    (from, to, share, angle) = (corners[at], corners[at + 1], dice.float(), dice.float() * 6.28)

    // A click is reported in whole pixels, which may take it nearly 1.5 further.
    x = from.0 + (to.0 - from.0) * share + 4.4 * angle.cos()
    y = from.1 + (to.1 - from.1) * share + 4.4 * angle.sin()
    tab.point_at(plot, x.clamp(1.0, size.width - 2.0), y.clamp(1.0, size.height - 2.0))
    tab.double_click(plot)
    expect tab.count(css(".handle.selected")) == 1
    expect hand_line(stored_project(tab), 4).all(point => point.level == level_at(line, point.time))
    tab.press("ctrl+z")
  }
}

test "each plot shows only its own track's points" {
  tab = open_tab("/")
  tab.click(role(:button, "Effects"))
  tab.click("Add a point at the playhead")
  expect tab.name_of(css(".kind-effect .handle")) == "0.0 dB at 0:00.00"
  expect tab.count(css(".kind-music .handle")) == 5
}

test "a point that's dragged sideways keeps the level that was typed for it" {
  tab = open_tab("/")
  tab.click(swell)
  tab.type("Change (dB)", "4.2")
  tab.press("enter")
  drag_by(tab, :mouse, css(".handle.selected"), 16.0)
  expect tab.name_of(css(".handle.selected")) == "+4.2 dB at 0:12.40"
}
