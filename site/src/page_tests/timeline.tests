// How the timeline is drawn: its ruler, clips, curves and labels.
import test_tabs { BoundingBox, BrowserTab, css, open_tab }
import ../rules/arrange
import ../rules/project { HandPoint }
import ../rules/templates
import ../rules/units { Time, latest_time }
import ../testing/steps { choose_subtitles, extra_dip_mark, give_extra_dip, seek, store_project }
import ../testing/subtitle_files { srt }

with test_tabs

test "the example's tracks are listed under a ruler" {
  tab = open_tab("/")
  expect tab.texts(css(".timeline .track-name")) == ["Narrator", "Skipper", "Effects", "Music"]
  expect tab.texts(css("#ruler span"))
    == ["0:00", "0:05", "0:10", "0:15", "0:20", "0:25", "0:30", "0:35"]
}

// The plot is 40 seconds wide, and goes from +12 dB down to −24 dB.
test "the three curves are drawn from their own points" {
  tab = open_tab("/")
  first_dip = "0.00,33.3 4.00,33.3 5.00,72.2 23.75,72.2 25.75,33.3"
  swell_corners = "26.25,33.3 29.50,22.2 33.00,33.3"
  expect (tab.attribute(css(".volume"), "points") else "").starts_with(
    "{first_dip} {swell_corners} 34.00,33.3"
  )
  expect (tab.attribute(css(".dips"), "points") else "").starts_with(
    "0,33.3 {first_dip} 34.00,33.3"
  )
  expect tab.attribute(css(".by-hand"), "points")
    == "0.00,33.3 {swell_corners} 93.00,33.3 97.50,83.3 100.00,83.3"
}

test "a bridged pause is marked between the clips on either side of it" {
  tab = open_tab("/")
  (before, after) = (tab.bounding_box("The harbor wakes"), tab.bounding_box("before dawn"))
  pauses = tab.bounding_boxes(css(".bridged"))
  expect pauses.size == 3
  expect (pauses[0].x - (before.x + before.width)).abs() < 1.0
  expect (pauses[0].x + pauses[0].width - after.x).abs() < 1.0
}

fn bar_heights(path: Text?) -> List<F64> {
  (path else "").split('M').list().filter_map(bar => (try bar.cut('v').1).to_float())
}

// Bar 26 is at four seconds, where a dip of 14 dB leaves 0.38 of its height.
test "the music's bars shrink under speech" {
  tab = open_tab("/")
  heard = bar_heights(tab.attribute(css(".kind-music .heard"), "d"))
  untouched = bar_heights(tab.attribute(css(".kind-music .untouched"), "d"))
  expect heard[0] == 87.0 and untouched[0] == 87.0
  expect (heard[26] - 0.38 * untouched[26]).abs() < 1.0
}

test "the mark is clear of a long name, and keeps its size on a clip that has no caption" {
  tab = open_tab("/")
  give_extra_dip(tab, "Ines?", "0.5")
  tab.type("Name", "Ines, are you there? ".repeat(10))
  tab.press("enter")
  (caption, drawn) = (css(".selected .caption"), tab.bounding_box(extra_dip_mark))
  expect drawn.overlaps(tab.bounding_box(css(".clip.selected")))
  expect not drawn.overlaps(tab.bounding_box(caption))
  tab.type("Start (s)", "7000")
  tab.press("enter")
  tab.reload()
  expect tab.count(css(".has-extra-dip .caption")) == 0
  expect tab.is_visible(extra_dip_mark) and tab.bounding_box(extra_dip_mark).width == drawn.width
}

fn open_film(tab: BrowserTab, end: Time) {
  var film = templates.blank()
  film.add_point(HandPoint { track: 2, time: end, offset: 0 })
  store_project(tab, film)
}

fn is_inside(inner: BoundingBox, outer: BoundingBox) -> Bool {
  outer.x <= inner.x
    and inner.x + inner.width <= outer.x + outer.width
    and outer.y <= inner.y
    and inner.y + inner.height <= outer.y + outer.height
}

test "the ruler's last label is left out until there's room for all of it" {
  tab = open_tab("/")
  tab.resize(1280, 800)
  open_film(tab, 1_201_000)
  ruler = tab.bounding_box(css("#ruler"))
  expect tab.bounding_boxes(css("#ruler span")).all(label => is_inside(label, ruler))
  expect tab.texts(css("#ruler span")) == ["0:00", "5:00", "10:00", "15:00"]
  tab.resize(1920, 800)
  expect tab.texts(css("#ruler span")) == ["0:00", "5:00", "10:00", "15:00", "20:00"]
}

fn are_apart(boxes: [BoundingBox]) -> Bool {
  boxes.all(box => boxes.count(other => other.overlaps(box)) == 1)
}

const widths = [320, 390, 720, 1280]

// The zoom closes in on a time near the end, where the labels are longest.
test "at any width and zoom, the ruler has labels, and each is whole and clear of the others" {
  set_time_limit(2m)
  tab = open_tab("/")
  open_film(tab, each(39_000, 1_201_000, latest_time))
  seek(tab, 37.7)
  loop {
    for width in widths {
      tab.resize(width, 800)
      (ruler, labels) = (tab.bounding_box(css("#ruler")), tab.bounding_boxes(css("#ruler span")))
      expect labels.size >= 2 and are_apart(labels)
      expect labels.all(label => is_inside(label, ruler))
    }

    if tab.is_disabled("Zoom in") { break }
    tab.click("Zoom in")
  }
}

test "on a phone, the example's curve doesn't run through the label at −12 dB" {
  tab = open_tab("/")
  tab.resize(390, 800)
  label = tab.bounding_box(css(".plot span", text: "−12 dB"))
  expect not label.overlaps(tab.bounding_box(css(".volume")))
}

// The curves and the hatching fill the plot's box, and a point at either end sticks out of it.
test "a plot's labels are clear of all that it could draw, on the usual scale and the deepest" {
  tab = open_tab("/")
  for (offset, depth, expected) in [
    (-12_000, 0, "0 dB, −12 dB"),
    (-60_000, 40_000, "0 dB, −24 dB, −48 dB, −72 dB, −96 dB"),
  ] {
    var film = templates.blank()
    _ = arrange.add_clip(edit film, 1, 0)
    film.set_depth(2, 1, depth)
    for time in [0, latest_time] { film.add_point(HandPoint { track: 2, time, offset }) }
    store_project(tab, film)
    for width in widths {
      tab.resize(width, 600)
      expect tab.texts(css(".plot span")).join(", ") == expected
      (timeline, labels) =
        (tab.bounding_box(css(".timeline")), tab.bounding_boxes(css(".plot span")))
      expect are_apart(labels) and labels.all(label => is_inside(label, timeline))
      others = tab.bounding_boxes(css(".plot, .handle, .playhead, .legend, .volume-now"))
      expect not labels.any(label => others.any(other => other.overlaps(label)))
    }
  }
}

test "the ruler, the clips, the plot and the playhead line up at any width" {
  tab = open_tab("/")
  for width in widths {
    tab.resize(width, 800)
    ruler = tab.bounding_box(css("#ruler"))
    others = tab.bounding_boxes(css(".strip, .plot, .playhead"))
    expect others.all(other => other.x == ruler.x and other.width == ruler.width)
  }
}

test "long lines and speakers' names widen nothing, and leave their figures in sight" {
  set_time_limit(2m)
  tab = open_tab("/")
  tab.resize(each(390, 1280), 800)
  long = each("the harbor wakes and ".repeat(40) + "on", "w".repeat(800))
  choose_subtitles(tab, "Skipper", srt([(long, 1000, 9000), ("<v {long}>Hello", 30_000, 31_000)]))
  listed = css("dialog ul")
  expect tab.bounding_boxes(css("dialog li")).all(row => is_inside(row, tab.bounding_box(listed)))
  expect not tab.overflows_horizontally(listed) and tab.bounding_box(listed).height < 100.0
  tab.click("Import")
  tab.click(css("[aria-label='Skipper track'] .clip"))
  expect tab.value("Name") == long and not tab.overflows_horizontally(css("html"))
  warnings = css("[aria-label='Speech check'] ul")
  expect is_inside(tab.bounding_box("Deepen the dip to −10.0 dB"), tab.bounding_box(warnings))
  expect not tab.overflows_horizontally(warnings)
}
