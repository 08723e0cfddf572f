import json
import test_tabs { BoundingBox, BrowserTab, css, open_tab }
import ./rules/project { HandPoint }
import ./rules/templates
import ./rules/units { Time }

with test_tabs

fn open_film(tab: BrowserTab, end: Time) {
  var film = templates.blank()
  film.add_point(HandPoint { track: 2, time: end, offset: 0 })
  tab.store(:local, "project", json.encode(film))
}

fn is_inside(inner: BoundingBox, outer: BoundingBox) -> Bool {
  outer.x <= inner.x
    and inner.x + inner.width <= outer.x + outer.width
    and outer.y <= inner.y
    and inner.y + inner.height <= outer.y + outer.height
}

test "the ruler's last label is left out until there's room for all of it" {
  tab = open_tab("/")
  tab.resize(1280, 800)
  open_film(tab, 1_201_000)
  ruler = tab.bounding_box(css("#ruler"))
  expect tab.bounding_boxes(css("#ruler span")).all(label => is_inside(label, ruler))
  expect tab.texts(css("#ruler span")) == ["0:00", "5:00", "10:00", "15:00"]
  tab.resize(1920, 800)
  expect tab.texts(css("#ruler span")) == ["0:00", "5:00", "10:00", "15:00", "20:00"]
}
