// A label that's selected can be seen, and so can its report.
import test_tabs { css }
import ../shared/browsing { node }
import ../../sample
import ../shared/sight { Device, Viewer }
import ../shared/studies { Sketch, largest, sixty }

with test_tabs

test "a label far down the tree stays put, with its report and then the ranking beside it" {
  viewer = Viewer(sixty(), :desktop)
  tab = viewer.tab
  viewer.scroll_to("Help › Help 10", 600.0)
  before = tab.bounding_box(node("Help › Help 10"))
  expect 599.0 < before.y < 601.0
  tab.click("Help › Help 10")
  expect tab.bounding_box(node("Help › Help 10")) == before
  expect tab.texts(css(".report summary")) == ["Track it 1 of 2"]
  expect viewer.sees_report() and viewer.sees_in_panel(".report .name")

  tab.click("Close Help 10")
  expect tab.bounding_box(node("Help › Help 10")) == before
  expect tab.texts(css(".lures .name, .lures .count")) == ["Help", "2"]
  expect viewer.sees_in_panel(".lures li")
}

test "the end of a long report can be reached, and the label stays in view" {
  viewer = Viewer(sample.text, each(Device.all))
  viewer.scroll_to("Account", 150.0)
  viewer.tab.click("Account")
  viewer.tab.scroll_by(css(".panel h2 + button"), 0.0, 5000.0)
  expect viewer.sees_in_panel(".group:last-child .report:last-child .share")
  expect viewer.sees_on_tree(node("Account"))
}

test "a report that had to be lifted goes back once there's room" {
  (device, label) = each((Device.phone, "Meals"), (Device.short_laptop, "Meals › This week"))
  viewer = Viewer(sample.text, device)
  table_left = viewer.box(".attempts").x
  viewer.tab.click(label)
  expect viewer.sees_report() and viewer.box(".inspector").y < 20.0
  expect viewer.box(".attempts").x == table_left
  viewer.scroll_to(label, 250.0)
  expect viewer.sees_report() and viewer.box(".inspector").y > 100.0
}

test "a label that's reached by the keyboard isn't under the toolbar" {
  viewer = Viewer(sixty(), each(Device.desktop, Device.phone))
  viewer.scroll_to("Offers › Offers 2", viewer.box(".toolbar").height + 1.0)
  viewer.tab.press_in("Offers › Offers 2", "shift+tab")
  viewer.tab.press("enter")
  expect viewer.tab.texts(css(".panel h2")) == ["Offers 1"]
  expect viewer.sees_on_tree(node("Offers › Offers 1"))
}

test "a link or Back selects a label without scrolling to it" {
  viewer = Viewer(sixty(), :desktop)
  tab = viewer.tab
  before = tab.bounding_box(node("Help"))
  tab.visit("/#label=Help")
  expect viewer.sees_report() and tab.bounding_box(node("Help")) == before
  expect not viewer.sees_on_tree(node("Help"))

  tab.click("Close Help")
  tab.back()
  expect viewer.sees_report() and tab.bounding_box(node("Help")) == before
}

type Percent = Int where 0 <= it <= 100

// Clicks a label that's `down` of the way from the tree's toolbar to the foot of the window.
fn check_click(viewer: Viewer, label: Str, down: Percent) {
  top = viewer.box(".toolbar").height + 2.0
  viewer.scroll_to(label, top + (F64(viewer.height) - 23.0 - top) * F64(down) / 100.0)
  before = viewer.tab.bounding_box(node(label))
  viewer.tab.click(label)
  expect viewer.tab.bounding_box(node(label)) == before
  expect viewer.sees_on_tree(node(label))
  expect viewer.sees_report()

  viewer.tab.click(css(".panel header button"))
  if viewer.is_wide() { expect viewer.sees_in_panel(".lures .count") }
}

test "any label that's clicked stays put, and can be seen with its report" (
  sketch: Sketch,
  device: Device,
  depth: u8,
  down: Percent,
) {
  set_time_limit(120s)
  label = sketch.address(1 + Int(depth) % sketch.route().size)
  check_click(Viewer(sketch.study(), device), label, down)
}

test "the largest menu's last label stays put when it's clicked, at each edge of each window" {
  set_time_limit(120s)
  viewer = Viewer(largest.study(), each(Device.all))
  for down in [0, 50, 100] { check_click(viewer, largest.address(10), down) }
}
