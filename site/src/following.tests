// One person's replay can be seen: their dot on the tree, and their panel beside it.
import test_tabs { css, wait }
import ./browsing { node }
import ./sight { Viewer, sixty }

with test_tabs

const dot = css(".dots circle")

test "the tree keeps up with Bo, beside his verdict, his screen and his clicks" {
  viewer = Viewer(sixty(), :desktop)
  tab = viewer.tab
  tab.click("Replay Bo: Track it")
  expect tab.texts(css(".ruling .verdict")) == ["Wrong"]
  for screen in ["Help", "Home", "Shop", "Shop 1", "Shop 1"] {
    // A click takes 1.1 s, and this looks partway through it too.
    for _ in 0..4 {
      wait(285ms)
      expect viewer.sees_on_tree(dot)
      expect [".verdict", ".phone", ".clicks"].all(part => viewer.sees_in_panel(part))
    }

    expect tab.texts(css(".phone .bar")) == [screen]
  }

  expect tab.is_visible("Click 5 of 5")
  expect (tab.bounding_box(dot).y - tab.bounding_box(node("Shop › Shop 1")).y).abs() < 8.0
}
