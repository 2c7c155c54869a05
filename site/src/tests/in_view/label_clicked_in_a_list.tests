// A label that's picked from the ranking or a report comes into view, with its own report.
import test_tabs { css }
import ../shared/browsing { node }
import ../shared/sight { Device, Viewer }
import ../shared/studies { Sketch, largest, sixty }

with test_tabs

test "Help comes into view from the ranking, and then Shop 1 from Help's report" {
  viewer = Viewer(sixty(), each(Device.desktop, Device.phone))
  tab = viewer.tab
  tab.click(css(".lures button", showing: "Help"))
  expect viewer.sees_on_tree(node("Help"))
  expect viewer.sees_report() and tab.texts(css(".panel h2, .share")) == ["Help", "2 of 2"]

  tab.click(css(".expected .place", showing: "Shop › Shop 1"))
  expect viewer.sees_on_tree(node("Shop › Shop 1"))
  expect viewer.sees_report() and tab.texts(css(".panel h2, .share")) == ["Shop 1", "1 of 2"]
}

test "Back undoes a pick, and returns to where the page was" {
  viewer = Viewer(sixty(), :desktop)
  tab = viewer.tab
  before = tab.bounding_box(node("Help"))
  tab.click(css(".lures button", showing: "Help"))
  expect tab.address() == "/#label=Help"
  tab.back()
  expect tab.address() == "/" and tab.bounding_box(node("Help")) == before
}

fn check_pick(viewer: Viewer, button: Str, label: Str) {
  // The pointer gets there first, since reaching the button may scroll the page.
  viewer.tab.hover(button)
  (was_in_view, before) = (viewer.sees_on_tree(node(label)), viewer.tab.bounding_box(node(label)))
  viewer.tab.click(button)
  expect viewer.sees_on_tree(node(label))
  expect viewer.sees_report()
  if was_in_view { expect viewer.tab.bounding_box(node(label)) == before }
}

// Picks Ann's section from the ranking, and then her item from its report. The item's own report
// lists it too, so it's picked once more after the page has been scrolled by `scroll`.
fn check_picks(sketch: Sketch, device: Device, scroll: i16) {
  viewer = Viewer(sketch.study(), device)
  item = sketch.address(sketch.route().size)
  check_pick(viewer, css(".lures button"), sketch.address(1))
  check_pick(viewer, css(".expected .place b"), item)
  viewer.tab.scroll_by(node(item), 0.0, F64(scroll))
  check_pick(viewer, css(".expected .place b"), item)
}

test "any label that's picked is in view with its report, and moves only if it has to" (
  sketch: Sketch,
  device: Device,
  scroll: i16,
) {
  set_time_limit(120s)
  check_picks(sketch, device, scroll)
}

test "the largest menu's last label is in view with its report when picked, in each window" {
  set_time_limit(120s)
  check_picks(largest, each(Device.all), -2000)
}
