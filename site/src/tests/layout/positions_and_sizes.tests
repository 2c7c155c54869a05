// These measure what's really on the screen, since the right figures could be drawn in the wrong
// place.
import test_tabs { BrowserTab, becomes_true, css, open_tab, wait }
import ../shared/browsing { node, open_shop }

with test_tabs

fn is_near(a: F64, b: F64) -> Bool { (a - b).abs() < 2.5 }

fn width(tab: BrowserTab, selector: Str) -> F64 { tab.bounding_box(css(selector)).width }

test "a branch runs from its parent to its child, however wide the window is" {
  tab = open_shop()
  for window_width in [700, 1800] {
    tab.resize(window_width, 900)
    (parent, child) =
      (tab.bounding_box(node("Offers")), tab.bounding_box(node("Offers › Vouchers")))
    branch = tab.bounding_box(css("g[data-label='Offers › Vouchers'] .astray"))
    expect is_near(branch.x, parent.x + parent.width) and is_near(branch.x + branch.width, child.x)
    expect is_near(branch.y, parent.y + parent.height / 2.0)
    expect is_near(branch.y + branch.height, child.y + child.height / 2.0)
  }
}

test "the panel is beside the tree, with a replay's screen, only in a window over 1010 wide" {
  (window_width, is_wide) = each((1010, false), (1011, true))
  tab = open_shop()
  tab.resize(window_width, 900)
  (stage, panel) = (tab.bounding_box(css(".stage")), tab.bounding_box(css(".inspector")))
  expect (panel.x >= stage.x + stage.width) == is_wide
  expect (panel.y >= stage.y + stage.height) == not is_wide

  tab.click("Replay Cy: Buy a loaf")
  expect tab.is_visible(css(".ruling")) and tab.is_visible(css(".seen .phone")) == is_wide
}

test "a dot waits beside the label that its person is on" {
  tab = open_shop()
  tab.click("Replay Cy: Buy a loaf")
  for (clicks, label) in [("2", "Food › Fruit"), ("4", "Home"), ("7", "Offers › Ripe now")] {
    tab.type("Clicks made", clicks)
    (dot, place) = (tab.bounding_box(css(".dots circle")), tab.bounding_box(node(label)))
    expect 0.0 < dot.x + dot.width / 2.0 - place.x - place.width < 15.0
    expect is_near(dot.y + dot.height / 2.0, place.y + place.height / 2.0)
  }
}

test "partway through a click, a dot is on its way to the next label" {
  tab = open_shop()
  tab.click("Replay Ann: Buy pears")
  wait(330ms)
  tab.click("Pause")
  dot = tab.bounding_box(css(".dots circle"))
  expect tab.bounding_box(node("Food")).y < dot.y < tab.bounding_box(node("Home")).y - 20.0
}

test "each bar's length is in proportion to its figure" {
  tab = open_shop()
  tab.resize(1400, 900)
  all_tasks = "#tasks .choice:first-child"
  expect is_near(
    width(tab, "{all_tasks} [data-outcome=wrong]"),
    2.0 * width(tab, "{all_tasks} [data-outcome=direct]"),
  )
  expect is_near(
    width(tab, ".lures li:first-child .bar"),
    3.0 * width(tab, ".lures li:last-child .bar"),
  )
  tab.click("Offers")
  expect is_near(width(tab, "#attracts .meter span"), 0.8 * width(tab, "#attracts .meter"))
}

test "the whole tree fits a laptop, with none of its words cut off" {
  tab = open_tab("/")
  tab.resize(1280, 800)
  expect not tab.overflows_horizontally(css(".scroller"))
  for label in [
    "Account",
    "Help › Questions",
    "My Box › Fresh promise",
    "Meals › This week › Choose recipes",
  ] {
    expect not tab.overflows_horizontally(css(".node[data-label='{label}'] .name"))
  }
}

test "on a phone, a label's report comes into view and the tree follows a replay" {
  tab = open_tab("/")
  tab.resize(390, 800)
  expect not tab.overflows_horizontally(css("html"))
  tab.click("Meals")
  panel = tab.bounding_box(css(".inspector"))
  expect panel.width <= 390.0 and panel.y + panel.height <= 800.5
  tab.click("Close Meals")

  tab.click("Replay Ben: Flag an allergy")
  tab.type("Clicks made", "3")
  expect becomes_true(3s, () => tab.bounding_box(css(".dots circle")).x < 380.0)
}
