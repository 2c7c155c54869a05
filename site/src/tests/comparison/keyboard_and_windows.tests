// All of the comparison can be reached by the keyboard, and seen in any window.
import test_tabs { BrowserTab, css, open_tab, role }
import ../shared/browsing { go_to, node, open_later, open_rounds }
import ../../rules/seasons { spring, summer }
import ../shared/sight { Device, Viewer }
import ../shared/studies { sixty }

with test_tabs

// Presses Tab until the target has the focus, and then Enter.
fn tab_to_and_press(tab: BrowserTab, target: Str, at_most: Int) {
  for _ in 0..at_most {
    if not tab.is_focused(target) { tab.press("tab") }
  }

  expect tab.is_focused(target)
  tab.press("enter")
}

test "the keyboard goes from opening a round to a report, and never loses its place" {
  tab = open_tab("/")
  tab.resize(each(390, 1280), 800)
  tab_to_and_press(tab, "Compare with a later round", 2)
  tab_to_and_press(tab, "Use the sample's second round", 2)
  expect tab.is_focused(role(:tab, "Comparison"))
  tab_to_and_press(tab, "Sprig regular", 8)
  tab_to_and_press(tab, "Skip a week", 4)
  if each(true, false) {
    tab.press("escape")
  } else {
    tab_to_and_press(tab, "Close Skip a week", 1)
  }

  expect tab.is_focused("Skip a week")
  tab.press("shift+tab")
  tab.press("space")
  tab_to_and_press(tab, css(".turns tr:first-child td:nth-child(2) button"), 3)
  expect tab.texts(css(".choice[aria-pressed=true] .name, .panel h2"))
    == ["Flag an allergy", "Sprig regular", "Account"]
  tab.press("tab")
  expect tab.is_focused("Close Account")
}

test "the arrow keys move among Before, the comparison and After" {
  tab = open_rounds(spring(), summer())
  tab.focus(role(:tab, "Comparison"))
  for (key, name) in [
    ("left", "Before: Spring"), ("right", "Comparison"), ("right", "After: Summer"),
  ] {
    tab.press(key)
    expect tab.texts(css(".masthead p")) == [name] and tab.is_focused(css("[aria-selected=true]"))
  }
}

// Whether nothing is cut off, out of the window, or to be scrolled to sideways.
fn comparison_fits(tab: BrowserTab, width: Int) -> Bool {
  boxes = tab.bounding_boxes(css("main :is(section, button, b, td, li, dd), .round-bar button"))
  not tab.overflows_horizontally(
    css("html, [role=tablist], .notes, main :is(section, td, :has(> table))")
  ) and boxes.all(it => it.x >= 0.0 and it.x + it.width <= F64(width))
}

test "the comparison fits any window from 390 wide, however long its names are" {
  set_time_limit(120s)
  long = each("", "Change your contact details now ".repeat(8), "Long".repeat(40))
  var files: List<Text> = [spring(), summer()]
  for edit file in files {
    for name in ["Spring", "Summer", "Shop", "stuff", "Vouchers", "Buy ", "Use ", "Regular"] {
      file = file.replace(name, "{long}{name}")
    }
  }

  tab = open_rounds(files[0], files[1])
  tab.click(css("#compared-task-0"))
  for width in [390, 561, 660, 700, 769, 861, 1011, 1271, 1280, 2560] {
    tab.resize(width, 800)
    expect comparison_fits(tab, width)
  }

  tab.resize(390, 800)
  tab.click("Replace After")
  expect not tab.overflows_horizontally(css("dialog"))
}

test "the masthead fits any window from 390 wide, with one study or with two" {
  tab = open_rounds(spring(), summer())
  if each(true, false) { go_to(tab, "Before") } else { tab.click("Remove After") }
  for width in [390, 561, 641, 700, 769, 861] {
    tab.resize(width, 800)
    expect not tab.overflows_horizontally(css("html, .masthead"))
  }
}

test "a task's details come into view, and so does its row when they're closed" {
  set_time_limit(120s)
  tasks = List.filled_by(
    40,
    i => "Task: T{i}\nAnswer: Shop > Shop 1\nAttempt: A | New | Help | gave up\n",
  )
  file = "{sixty()}\n{tasks.join("")}"
  viewer = Viewer(file, each(Device.all))
  open_later(viewer.tab, file)
  for at in [1, 40] {
    viewer.tab.click(css("#compared-task-{at}"))
    expect viewer.is_in_window(".task-detail header") and viewer.is_in_window(".turns tbody")
    viewer.tab.click(css(".task-detail header button"))
    expect viewer.is_in_window("#compared-task-{at}")
  }
}

test "a count brings its label and its report into view, and Back brings the count" {
  set_time_limit(120s)
  viewer = Viewer(sixty(), each(Device.all))
  (answer, label) = each(("Orders > Orders 1", "Help"), ("Help > Help 1", "Help › Help 10"))
  open_later(viewer.tab, sixty().replace("Orders > Orders 1", answer))
  viewer.tab.click("Track it")
  count = "[aria-label$='After: open the report on {label}']"
  viewer.tab.click(css(count))
  expect viewer.sees_on_tree(node(label)) and viewer.sees_report()
  viewer.tab.back()
  expect viewer.is_in_window(count)
}

test "the count's own task is in view, however many the label attracts more" {
  set_time_limit(120s)
  tasks = List.filled_by(20, i => "Task: T{i}\nAnswer: A\nAttempt: Ann | New | B | chose\n")
  file = "Menu:\n A\n B\n{tasks.join("")}"
  viewer = Viewer(file, each(Device.all))
  open_later(viewer.tab, file)
  viewer.tab.click(each("T0", "T8", "T19"))
  viewer.tab.click("1 in After: open the report on B")
  expect viewer.sees_on_tree(node("B")) and viewer.sees_in_panel(".report[open] summary")
}
