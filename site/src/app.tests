import test_tabs { css, open_tab }

with test_tabs

test "the example's tracks are listed under a ruler" {
  tab = open_tab("/")
  expect tab.texts(css(".timeline .track-name")) == ["Narrator", "Skipper", "Effects", "Music"]
  expect tab.texts(css("#ruler span"))
    == ["0:00", "0:05", "0:10", "0:15", "0:20", "0:25", "0:30", "0:35"]
}

// The plot is 40 seconds wide, and goes from +12 dB down to −24 dB.
test "the three curves are drawn from their own points" {
  tab = open_tab("/")
  first_dip = "0.00,33.3 4.00,33.3 5.00,72.2 23.75,72.2 25.75,33.3"
  swell_corners = "26.25,33.3 29.50,22.2 33.00,33.3"
  expect (tab.attribute(css(".volume"), "points") else "").starts_with(
    "{first_dip} {swell_corners} 34.00,33.3"
  )
  expect (tab.attribute(css(".dips"), "points") else "").starts_with(
    "0,33.3 {first_dip} 34.00,33.3"
  )
  expect tab.attribute(css(".by-hand"), "points")
    == "0.00,33.3 {swell_corners} 93.00,33.3 97.50,83.3 100.00,83.3"
}

test "a bridged pause is marked between the clips on either side of it" {
  tab = open_tab("/")
  (before, after) = (tab.bounding_box("The harbor wakes"), tab.bounding_box("before dawn"))
  pauses = tab.bounding_boxes(css(".held"))
  expect pauses.size == 3
  expect (pauses[0].x - (before.x + before.width)).abs() < 1.0
  expect (pauses[0].x + pauses[0].width - after.x).abs() < 1.0
}

fn bar_heights(path: Text?) -> List<F64> {
  (path else "").split('M').list().filter_map(bar => (try bar.cut('v').1).to_float())
}

// Bar 26 is at four seconds, where a dip of 14 dB leaves 0.38 of its height.
test "the music's bars shrink under speech" {
  tab = open_tab("/")
  heard = bar_heights(tab.attribute(css(".kind-music .heard"), "d"))
  untouched = bar_heights(tab.attribute(css(".kind-music .untouched"), "d"))
  expect heard[0] == 87.0 and untouched[0] == 87.0
  expect (heard[26] - 0.38 * untouched[26]).abs() < 1.0
}

test "the help lists the keys, and says where they work" {
  tab = open_tab("/")
  tab.click("Help")
  expect tab.has_text(css("dialog"), "Split the clip at the playhead")
  expect tab.has_text(css("dialog"), "change the selection only while the focus is in the timeline")
}

test "the page fits a phone" {
  tab = open_tab("/")
  tab.resize(360, 740)
  expect not tab.overflows_horizontally(css("html"))
}

test "nothing that someone does at random breaks it" {
  set_time_limit(2m)
  open_tab("/").run_random_steps(80)
}
