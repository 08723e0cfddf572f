import test_tabs { css, open_tab }
import ./testing/steps { extra_dip_field }

with test_tabs

test "the help lists the keys, and says where they work" {
  tab = open_tab("/")
  tab.click("Help")
  expect tab.has_text(css("dialog"), "Split the clip at the playhead")
  expect tab.has_text(css("dialog"), "change the selection only while the focus is in the timeline")
}

test "Help tells of the field" {
  tab = open_tab("/")
  tab.click("Help")
  expect tab.has_text(css("dialog"), extra_dip_field)
}

test "the page fits a phone" {
  tab = open_tab("/")
  tab.resize(360, 740)
  expect not tab.overflows_horizontally(css("html"))
}

test "nothing that someone does at random breaks it" {
  set_time_limit(2m)
  open_tab("/").run_random_steps(80)
}
