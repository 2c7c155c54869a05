// A label that gets the keyboard's focus can be seen, and so can the report that's open.
import test_tabs { css, wait }
import ../../sample
import ../shared/sight { Device, Viewer }
import ../shared/studies { Sketch }

with test_tabs

const focused = css(".node:has(:focus)")

test "Tab never lands behind the report on Meals" {
  viewer = Viewer(sample.text, :half_screen)
  viewer.tab.click("Meals")
  for _ in 0..15 {
    viewer.tab.press("tab")
    expect viewer.sees_on_tree(focused) and viewer.sees_in_panel("h2")
  }

  expect viewer.tab.is_focused("My Box › Box size")
  expect viewer.tab.texts(css(".panel h2")) == ["Meals"]
}

// Presses `key` while there's another label that way, up to `times`.
fn check_presses(viewer: Viewer, key: Str, times: Int) {
  last = if key == "tab" { ":last-child" } else { ":nth-child(2 of .node)" }
  for _ in 0..times {
    if viewer.tab.count(css(".node{last} :focus")) == 1 { return }
    viewer.tab.press(key)
    expect viewer.sees_on_tree(focused) and viewer.sees_in_panel("h2")
  }
}

// It's wider and taller than most windows, and nobody opens its second section.
const wordy = Sketch { sections: 2, levels: 2, items: 16, is_wordy: true, choice: 0 }

// A label that's clicked at the foot of a narrow window has its report lifted to the top.
test "Tab never lands out of view or under anything, wherever the report is" {
  set_time_limit(120s)
  (study, label) = each(
    (Text(sample.text), Text("My Box › Box size")),
    (wordy.study(), Sketch { ..wordy, choice: 16 }.address(4)),
  )
  viewer = Viewer(study, each(Device.all))
  viewer.scroll_to(label, each(120.0, F64(viewer.height) - 30.0))
  viewer.tab.click(label)
  address = viewer.tab.address()
  check_presses(viewer, "shift+tab", 16)
  check_presses(viewer, "tab", 32)
  expect viewer.tab.address() == address
}

test "Tab never lands behind the panel of a replay that's paused" {
  set_time_limit(120s)
  viewer = Viewer(sample.text, each(Device.half_screen, Device.phone))
  viewer.tab.set_reduced_motion(true)
  viewer.tab.click("Replay Ben: Flag an allergy")
  viewer.tab.click("Pause")
  viewer.tab.focus("Meals")
  check_presses(viewer, "tab", 36)
}

test "a focused label's tooltip leaves the report's title clear" {
  viewer = Viewer(sample.text, :phone)
  viewer.scroll_to("Meals", 200.0)
  viewer.tab.click("Meals")
  for _ in 0..30 {
    before = viewer.box(".tree")
    viewer.tab.press("tab")
    wait(1s)

    // Any scrolling puts a tooltip away.
    if viewer.box(".tree") == before {
      expect not viewer.box("[role=tooltip]").overlaps(viewer.box(".panel h2"))
    }
  }
}
