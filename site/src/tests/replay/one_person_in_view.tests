// One person's replay can be seen: their dot on the tree, and their panel beside it.
import test_tabs { css, wait }
import ../shared/browsing { node }
import ../../sample
import ../shared/sight { Device, Viewer }
import ../shared/studies { Sketch, largest, sixty }

with test_tabs

const dot = css(".dots circle")

test "the tree keeps up with Bo, beside his verdict, his screen and his clicks" {
  set_time_limit(120s)
  viewer = Viewer(sixty(), :desktop)
  tab = viewer.tab
  tab.click("Replay Bo: Track it")
  expect tab.texts(css(".ruling .verdict")) == ["Wrong"]
  for screen in ["Help", "Home", "Shop", "Shop 1", "Shop 1"] {
    // A click takes 1.1 s, and this looks partway through it too.
    for _ in 0..4 {
      wait(285ms)
      expect viewer.sees_on_tree(dot)
      expect [".verdict", ".phone", ".clicks"].all(part => viewer.sees_in_panel(part))
    }

    expect tab.texts(css(".phone .bar")) == [screen]
  }

  expect tab.is_visible("Click 5 of 5")
  expect (tab.bounding_box(dot).y - tab.bounding_box(node("Shop › Shop 1")).y).abs() < 8.0
}

test "a replay that's paused or over leaves the page where it's scrolled to" {
  viewer = Viewer(sixty(), :desktop)
  tab = viewer.tab
  tab.click("Replay Ann: Track it")
  wait(1.5s)
  tab.click("Pause")
  viewer.scroll_to("Shop › Shop 5", 400.0)
  wait(2s)
  expect viewer.sees_on_tree(node("Shop › Shop 5")) and not viewer.sees_on_tree(dot)

  tab.click("Play")
  wait(3s)
  expect viewer.sees_on_tree(dot) and tab.is_visible("Play again")
  viewer.scroll_to("Shop › Shop 5", 400.0)
  wait(2s)
  expect viewer.sees_on_tree(node("Shop › Shop 5")) and not viewer.sees_on_tree(dot)
}

test "a label that's selected during a replay stays put until its report is closed" {
  viewer = Viewer(sixty(), each(Device.desktop, Device.phone))
  tab = viewer.tab
  tab.set_reduced_motion(true)
  tab.click("Replay Bo: Track it")
  wait(1.2s)
  tab.click("Help")
  before = tab.bounding_box(node("Help"))
  wait(2.4s)
  expect tab.bounding_box(node("Help")) == before and viewer.sees_report()

  tab.click("Close Help")
  wait(1s)
  expect viewer.sees_on_tree(dot)
}

fn sees_latest_click(viewer: Viewer) -> Bool {
  viewer.sees_in_panel("[aria-current]", within: ".clicks")
    and viewer.sees_in_panel(".verdict", within: ".ruling")
}

// Steps through Bo's replay. The click that he has just made is in view, and where there's room for
// his screen, so is the button that he presses next.
fn check_each_click(sketch: Sketch, device: Device) {
  viewer = Viewer(sketch.study(), device)
  viewer.tab.set_reduced_motion(true)
  viewer.tab.click(css(".volunteer", showing: "Bo"))
  depth = sketch.route().size
  for clicks in [0, 1, depth - 1, depth, 2 * depth, 2 * depth + 1] {
    viewer.tab.type("Clicks made", "{clicks}")
    expect viewer.sees_on_tree(dot)
    expect viewer.sees_in_panel(".verdict")
    if clicks > 0 {
      expect viewer.sees_in_panel("[aria-current]", within: ".clicks")
    }

    if viewer.is_wide() {
      expect viewer.sees_in_panel(".hint", within: ":has(> .phone)")
    }
  }
}

test "anyone's dot and panel are in view after each click" (sketch: Sketch, device: Device) {
  set_time_limit(120s)
  check_each_click(sketch, device)
}

test "a person's dot and panel are in view after each click on the largest menu, in each window" {
  set_time_limit(120s)
  check_each_click(largest, each(Device.all))
}

test "Amara's latest click and her verdict are in view in a narrow window" {
  set_time_limit(120s)
  (width, height) = each((390, 800), (1010, 800), (800, 390))
  viewer = Viewer.sized(sample.text, width, height)
  tab = viewer.tab
  tab.set_frame_rate(10)
  tab.click("Replay Amara: Flag an allergy")
  wait(600ms)
  var seen = List<Text>()
  for clicks in 1..=13 {
    wait(1.1s)
    expect tab.is_visible("Click {clicks} of 13")
      and tab.texts(css(".ruling .verdict")) == ["Abandoned"]
    expect sees_latest_click(viewer)
    seen += tab.texts(css(".clicks [aria-current]"))
  }

  expect seen[7] == "Opened This week" and seen[12] == "Gave up at This week"
  tab.type("Clicks made", "2")
  expect tab.texts(css(".clicks [aria-current]")) == ["Back to Home"]
  expect sees_latest_click(viewer)
}

test "the latest click and the verdict are in view in each window, however long the names are" {
  set_time_limit(120s)
  words = " and so on".repeat(30)
  sketch = Sketch { sections: 1, levels: 1, items: 2, is_wordy: true, choice: 0 }
  viewer = Viewer(sketch.study().replace("Bo | New", "Bo{words} | New{words}"), each(Device.all))
  viewer.tab.click(css(".volunteer", showing: "Bo"))
  for clicks in [1, 8, 2, 5] {
    viewer.tab.type("Clicks made", "{clicks}")
    expect sees_latest_click(viewer) and viewer.sees_in_panel("header button")
    expect viewer.sees_on_tree(dot)
  }
}

test "the list of clicks is left alone while paused, and catches up as soon as it plays" {
  viewer = Viewer(sample.text, :phone)
  tab = viewer.tab
  tab.click("Replay Amara: Flag an allergy")
  tab.type("Clicks made", "11")
  tab.scroll_by(css(".clicks"), 0.0, -150.0)
  wait(2s)
  expect not sees_latest_click(viewer)

  tab.click("Play")
  wait(100ms)
  expect sees_latest_click(viewer)
  tab.resize(800, 390)
  wait(100ms)
  expect sees_latest_click(Viewer { tab, width: 800, height: 390 })
}

// Plays the replay that's open to its end, and looks at every frame.
fn check_each_frame(viewer: Viewer, per_second: Int) {
  viewer.tab.set_frame_rate(per_second)
  while viewer.tab.count(css(".transport [aria-label=Pause]")) == 1 {
    wait(1s / per_second)
    expect viewer.sees_on_tree(dot)
  }

  expect viewer.tab.is_visible("Play again")
}

test "Amara's dot is in view all along its way, on a phone" {
  set_time_limit(480s)
  viewer = Viewer(sample.text, :phone)
  viewer.tab.click("Replay Amara: Flag an allergy")
  check_each_frame(viewer, 20)
}

const certificates = """
  Menu:
    Accounts, cards and your savings
      Statements and other documents
        Certificates for your tax return
          Download last year's certificate
    Help
  Task: Get a certificate
  Answer: Help
  Attempt: Ann | New | Accounts, cards and your savings > Statements and other documents > Certificates for your tax return > Download last year's certificate > .. > .. > .. > .. > Help | chose
  """

test "Ann's dot is in view all along its way, among long labels" {
  set_time_limit(480s)
  viewer = Viewer(certificates, each(Device.laptop, Device.phone))
  viewer.tab.click("Replay Ann: Get a certificate")
  check_each_frame(viewer, 20)
}

test "a dot is in view all the way down a wide and tall tree and back, in each window" {
  set_time_limit(480s)
  sketch = Sketch { sections: 3, levels: 2, items: 15, is_wordy: each(true, false), choice: 44 }
  viewer = Viewer(sketch.study(), each(Device.all))
  viewer.tab.click(css(".volunteer", showing: "Bo"))
  check_each_frame(viewer, 10)
}

test "the tree is left where it's scrolled sideways while paused, and catches up as soon as it plays" {
  viewer = Viewer(certificates, :phone)
  tab = viewer.tab
  tab.click("Replay Ann: Get a certificate")
  wait(1.4s)
  tab.click("Pause")
  for _ in 0..4 { tab.click("Scroll the tree right") }
  wait(2s)
  expect not viewer.sees_on_tree(dot)

  tab.click("Play")
  wait(50ms)
  expect viewer.sees_on_tree(dot)
}

test "the label that someone has reached is in view beside their dot" {
  viewer = Viewer(certificates, each(Device.laptop, Device.phone))
  viewer.tab.click("Replay Ann: Get a certificate")
  for (clicks, name) in [("4", "Download"), ("1", "Accounts"), ("6", "Statements"), ("9", "Help")] {
    viewer.tab.type("Clicks made", clicks)
    expect viewer.sees_on_tree(dot) and viewer.sees_on_tree(css(".pill", showing: name))
  }
}
