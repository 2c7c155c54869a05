// A label that's selected can be seen, and so can its report.
import test_tabs { css }
import ./browsing { node }
import ./sight { Viewer, sixty }

with test_tabs

test "a label far down the tree stays put, with its report and then the ranking beside it" {
  viewer = Viewer(sixty(), :desktop)
  tab = viewer.tab
  viewer.scroll_to("Help › Help 10", 600.0)
  before = tab.bounding_box(node("Help › Help 10"))
  expect 599.0 < before.y < 601.0
  tab.click("Help › Help 10")
  expect tab.bounding_box(node("Help › Help 10")) == before
  expect tab.texts(css(".report summary")) == ["Track it 1 of 2"]
  expect viewer.sees_report() and viewer.sees_in_panel(".report .name")

  tab.click("Close Help 10")
  expect tab.bounding_box(node("Help › Help 10")) == before
  expect tab.texts(css(".lures .name, .lures .count")) == ["Help", "2"]
  expect viewer.sees_in_panel(".lures li")
}
