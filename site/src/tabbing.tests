// A label that gets the keyboard's focus can be seen, and so can the report that's open.
import test_tabs { css }
import ./browsing { node }
import ./sample
import ./sight { Viewer }

with test_tabs

const focused = css(".node:has(:focus)")

test "Tab never lands behind the report on Meals" {
  viewer = Viewer(sample.text, :half_screen)
  viewer.tab.click("Meals")
  for _ in 0..15 {
    viewer.tab.press("tab")
    expect viewer.sees_on_tree(focused) and viewer.sees_in_panel("h2")
  }

  expect viewer.tab.is_focused("My Box › Box size")
  expect viewer.tab.texts(css(".panel h2")) == ["Meals"]
}
