import test_tabs { BoundingBox, BrowserTab, css, open_tab }
import ./rules/arrange
import ./rules/project { HandPoint }
import ./rules/templates
import ./rules/units { Time, latest_time }
import ./testing/steps { choose_subtitles, seek, store_project }
import ./testing/subtitle_files { srt }

with test_tabs

fn open_film(tab: BrowserTab, end: Time) {
  var film = templates.blank()
  film.add_point(HandPoint { track: 2, time: end, offset: 0 })
  store_project(tab, film)
}

fn is_inside(inner: BoundingBox, outer: BoundingBox) -> Bool {
  outer.x <= inner.x
    and inner.x + inner.width <= outer.x + outer.width
    and outer.y <= inner.y
    and inner.y + inner.height <= outer.y + outer.height
}

test "the ruler's last label is left out until there's room for all of it" {
  tab = open_tab("/")
  tab.resize(1280, 800)
  open_film(tab, 1_201_000)
  ruler = tab.bounding_box(css("#ruler"))
  expect tab.bounding_boxes(css("#ruler span")).all(label => is_inside(label, ruler))
  expect tab.texts(css("#ruler span")) == ["0:00", "5:00", "10:00", "15:00"]
  tab.resize(1920, 800)
  expect tab.texts(css("#ruler span")) == ["0:00", "5:00", "10:00", "15:00", "20:00"]
}

fn are_apart(boxes: [BoundingBox]) -> Bool {
  boxes.all(box => boxes.count(other => other.overlaps(box)) == 1)
}

const widths = [320, 390, 720, 1280]

// The zoom closes in on a time near the end, where the labels are longest.
test "at any width and zoom, the ruler has labels, and each is whole and clear of the others" {
  set_time_limit(2m)
  tab = open_tab("/")
  open_film(tab, each(39_000, 1_201_000, latest_time))
  seek(tab, 37.7)
  loop {
    for width in widths {
      tab.resize(width, 800)
      (ruler, labels) = (tab.bounding_box(css("#ruler")), tab.bounding_boxes(css("#ruler span")))
      expect labels.size >= 2 and are_apart(labels)
      expect labels.all(label => is_inside(label, ruler))
    }

    if tab.is_disabled("Zoom in") { break }
    tab.click("Zoom in")
  }
}

test "on a phone, the example's curve doesn't run through the label at −12 dB" {
  tab = open_tab("/")
  tab.resize(390, 800)
  label = tab.bounding_box(css(".plot span", text: "−12 dB"))
  expect not label.overlaps(tab.bounding_box(css(".volume")))
}

// The curves and the hatching fill the plot's box, and a point at either end sticks out of it.
test "a plot's labels are clear of all that it could draw, on the usual scale and the deepest" {
  tab = open_tab("/")
  for (offset, depth, expected) in [
    (-12_000, 0, "0 dB, −12 dB"),
    (-60_000, 40_000, "0 dB, −24 dB, −48 dB, −72 dB, −96 dB"),
  ] {
    var film = templates.blank()
    _ = arrange.add_clip(edit film, 1, 0)
    film.set_depth(2, 1, depth)
    for time in [0, latest_time] { film.add_point(HandPoint { track: 2, time, offset }) }
    store_project(tab, film)
    for width in widths {
      tab.resize(width, 600)
      expect tab.texts(css(".plot span")).join(", ") == expected
      (timeline, labels) =
        (tab.bounding_box(css(".timeline")), tab.bounding_boxes(css(".plot span")))
      expect are_apart(labels) and labels.all(label => is_inside(label, timeline))
      others = tab.bounding_boxes(css(".plot, .handle, .playhead, .legend, .volume-now"))
      expect not labels.any(label => others.any(other => other.overlaps(label)))
    }
  }
}

test "the ruler, the clips, the plot and the playhead line up at any width" {
  tab = open_tab("/")
  for width in widths {
    tab.resize(width, 800)
    ruler = tab.bounding_box(css("#ruler"))
    others = tab.bounding_boxes(css(".strip, .plot, .playhead"))
    expect others.all(other => other.x == ruler.x and other.width == ruler.width)
  }
}

test "long lines and speakers' names widen nothing, and leave their figures in sight" {
  set_time_limit(2m)
  tab = open_tab("/")
  tab.resize(each(390, 1280), 800)
  long = each("the harbor wakes and ".repeat(40) + "on", "w".repeat(800))
  choose_subtitles(tab, "Skipper", srt([(long, 1000, 9000), ("<v {long}>Hello", 30_000, 31_000)]))
  listed = css("dialog ul")
  expect tab.bounding_boxes(css("dialog li")).all(row => is_inside(row, tab.bounding_box(listed)))
  expect not tab.overflows_horizontally(listed) and tab.bounding_box(listed).height < 100.0
  tab.click("Import")
  tab.click(css("[aria-label='Skipper track'] .clip"))
  expect tab.value("Name") == long and not tab.overflows_horizontally(css("html"))
  warnings = css("[aria-label='Speech check'] ul")
  expect is_inside(tab.bounding_box("Deepen the dip to −10.0 dB"), tab.bounding_box(warnings))
  expect not tab.overflows_horizontally(warnings)
}
