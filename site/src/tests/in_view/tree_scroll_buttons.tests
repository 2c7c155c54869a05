// Buttons say where the tree goes on sideways, and scroll it that way.
import test_tabs { css, open_tab }
import ../shared/browsing { choose, node, open_file }
import ../../rules/fixtures { tea_file }
import ../shared/sight { Device, Viewer }
import ../shared/studies { bank, crowd_choosing, largest }

with test_tabs

const left = "Scroll the tree left"
const right = "Scroll the tree right"
const extra_40 = "Payments and transfers › Notifications and alerts › Extra 40"

fn sees_button(viewer: Viewer, name: Str) -> Bool {
  viewer.tab.is_visible(name) and viewer.sees(name)
}

test "a button leads to the items that are cut off, and another leads back" {
  viewer = Viewer(bank(), :laptop)
  tab = viewer.tab
  tab.scroll_by(css(".headline"), 0.0, tab.bounding_box(node(extra_40)).y - 400.0)
  expect not viewer.sees_on_tree(node(extra_40))
  expect sees_button(viewer, right) and not tab.is_visible(left)

  for _ in 0..5 {
    if tab.is_visible(right) { tab.click(right) }
  }

  expect viewer.sees_on_tree(node(extra_40))
  expect sees_button(viewer, left) and not tab.is_visible(right) and tab.address() == "/"
}

test "a tree that fits has neither button" {
  tab = open_tab("/")
  for (width, height) in [(1440, 900), (1280, 720)] {
    tab.resize(width, height)
    expect not tab.is_visible(left) and not tab.is_visible(right)
  }
}

// A side has a button just if some of the tree is past that edge, and the button can be seen.
fn check_buttons(viewer: Viewer) {
  (frame, parts) = (viewer.box(".scroller"), viewer.tab.bounding_boxes(css(".tree, .endings span")))
  for (button, is_hidden) in [
    (left, parts.any(it => it.x < frame.x - 1.0)),
    (right, parts.any(it => it.x + it.width > frame.x + frame.width + 1.0)),
  ] {
    expect viewer.tab.is_visible(button) == is_hidden
    if is_hidden {
      expect viewer.sees(button) and not viewer.tab.bounding_box(button).overlaps(frame)
    }
  }
}

test "the keyboard takes any tree to each end, and moves and selects nothing else" {
  set_time_limit(480s)
  (study, label) = each((bank(), Text(extra_40)), (largest.study(), largest.address(10)))
  viewer = Viewer(study, each(Device.all))
  tab = viewer.tab
  viewer.scroll_to(label, 150.0)
  tab.click(label)
  (address, top) = (tab.address(), viewer.box(".tree").y)
  for button in [left, right] {
    for _ in 0..30 {
      check_buttons(viewer)
      if not tab.is_visible(button) { break }
      tab.press_in(button, "enter")
    }

    expect not tab.is_visible(button)
  }

  expect viewer.sees_on_tree(node(label)) and viewer.box(".tree").y == top
  expect tab.address() == address and tab.count(css(".node [aria-pressed=true]")) == 1
}

test "a button is in view beside the tree's first row, and beside its last" {
  viewer = Viewer(bank(), each(Device.all))
  tab = viewer.tab
  first = "Accounts and cards › Statements and documents › Change your contact details"
  viewer.scroll_to(first, F64(viewer.height) - 22.0)
  check_buttons(viewer)
  viewer.scroll_to(extra_40.replace("40", "60"), viewer.box(".toolbar").height + 1.0)
  check_buttons(viewer)
}

test "the buttons follow the wheel, the window and the study" {
  viewer = Viewer(bank(), :laptop)
  tab = viewer.tab
  tab.scroll_by(node("Accounts and cards"), 60.0, 0.0)
  expect tab.is_visible(left) and tab.is_visible(right)
  tab.resize(1920, 720)
  expect not tab.is_visible(left) and not tab.is_visible(right)
  tab.resize(1280, 720)
  expect not tab.is_visible(left) and tab.is_visible(right)
  open_file(tab, tea_file)
  expect not tab.is_visible(left) and not tab.is_visible(right)
}

test "endings that run past the last column can be scrolled to, while a filter shows them" {
  name = "Wordy".repeat(9)
  crowd = crowd_choosing(name, 100)
  quitters = crowd.replace("Attempt: P", "Attempt: Q").replace("chose", "gave up")
  tasks = "Task: T\nAnswer: {name}\n{crowd}{quitters}Task: U\nAnswer: Other\n{crowd}"
  tab = Viewer("Menu:\n {name}\n Other\n{tasks}", :half_screen).tab
  tab.resize(480, 700)
  choose(tab, "Direct")
  expect not tab.is_visible(right)
  choose(tab, "Direct")
  tab.click(right)
  (last, frame) =
    (tab.bounding_box(css(".endings span:nth-child(3)")), tab.bounding_box(css(".scroller")))
  expect last.x + last.width <= frame.x + frame.width + 1.0 and not tab.is_visible(right)
}
