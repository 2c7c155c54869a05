// A label that's picked from the ranking or a report comes into view, with its own report.
import test_tabs { css }
import ./browsing { node }
import ./sight { Device, Viewer, sixty }

with test_tabs

test "Help comes into view from the ranking, and then Shop 1 from Help's report" {
  viewer = Viewer(sixty(), each(Device.desktop, Device.phone))
  tab = viewer.tab
  tab.click(css(".lures button", showing: "Help"))
  expect viewer.sees_on_tree(node("Help"))
  expect viewer.sees_report() and tab.texts(css(".panel h2, .share")) == ["Help", "2 of 2"]

  tab.click(css(".expected .place", showing: "Shop › Shop 1"))
  expect viewer.sees_on_tree(node("Shop › Shop 1"))
  expect viewer.sees_report() and tab.texts(css(".panel h2, .share")) == ["Shop 1", "1 of 2"]
}
