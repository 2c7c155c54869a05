// Buttons say where the tree goes on sideways, and scroll it that way.
import test_tabs { css, open_tab }
import ./browsing { node }
import ./sight { Viewer, bank }

with test_tabs

const left = "Scroll the tree left"
const right = "Scroll the tree right"
const extra_40 = "Payments and transfers › Notifications and alerts › Extra 40"

fn sees_button(viewer: Viewer, name: Str) -> Bool {
  viewer.tab.is_visible(name) and viewer.sees(name)
}

test "a button leads to the items that are cut off, and another leads back" {
  viewer = Viewer(bank(), :laptop)
  tab = viewer.tab
  tab.scroll_by(css(".headline"), 0.0, tab.bounding_box(node(extra_40)).y - 400.0)
  expect not viewer.sees_on_tree(node(extra_40))
  expect sees_button(viewer, right) and not tab.is_visible(left)

  for _ in 0..5 {
    if tab.is_visible(right) { tab.click(right) }
  }

  expect viewer.sees_on_tree(node(extra_40))
  expect sees_button(viewer, left) and not tab.is_visible(right) and tab.address() == "/"
}

test "a tree that fits has neither button" {
  tab = open_tab("/")
  for (width, height) in [(1440, 900), (1280, 720)] {
    tab.resize(width, height)
    expect not tab.is_visible(left) and not tab.is_visible(right)
  }
}
