// The keys for Undo and Redo in the Selection panel's fields.
import test_tabs { BrowserTab, css, open_tab }
import ./helpers { press_each, stored_project }
import ./rules/templates

with test_tabs

const extra_dip = "Extra dip (dB)"

// Measuring something moves a test to Chromium, which has an Undo of its own for typing.
fn open_with_line_selected() -> BrowserTab {
  tab = open_tab("/")
  _ = tab.bounding_box(css("h1"))
  tab.click("Rain or shine")
  tab
}

fn stored_extra_dip(tab: BrowserTab) -> Int { stored_project(tab).clips[10].extra_dip }

test "Ctrl+Z undoes an entry, but partway through typing it undoes only that" {
  tab = open_with_line_selected()
  tab.type(extra_dip, "3")
  press_each(tab, ["enter", "ctrl+z"])
  expect tab.value(extra_dip) == "0" and stored_project(tab) == templates.example()
  expect tab.count(css(".extra-dip")) == 0 and tab.is_visible("1 warning")
  tab.press("ctrl+shift+z")
  expect tab.value(extra_dip) == "3" and stored_extra_dip(tab) == 3000
  press_each(tab, ["end", "5", "ctrl+z"])
  expect tab.value(extra_dip) == "3" and stored_extra_dip(tab) == 3000
  tab.press("ctrl+shift+z")
  expect tab.value(extra_dip) == "35" and stored_extra_dip(tab) == 3000
  tab.press("enter")
  expect stored_extra_dip(tab) == 35_000
}

test "the keys undo and redo an entry in each kind of field" {
  tab = open_with_line_selected()
  for (target, field, typed) in [
    ("Foghorn", "Name", "Bell"),
    ("Foghorn", "Start (s)", "30"),
    ("+4.0 dB at 0:11.80", "Change (dB)", "2"),
    (css(".kind-effect .track-button"), "Name", "Sounds"),
  ] {
    tab.click(target)
    before = tab.value(field)
    tab.type(field, typed)
    tab.press("enter")
    entered = stored_project(tab)
    tab.press("ctrl+z")
    expect tab.value(field) == before and stored_project(tab) == templates.example()
    tab.press("ctrl+shift+z")
    expect tab.value(field) == typed and stored_project(tab) == entered
    tab.click("Undo")
    expect tab.value(field) == before and stored_project(tab) == templates.example()
  }
}
