// Everything on a screen of "Take the test" can be reached. A step such as `click` scrolls to its
// target as no person could, so these only press what's in view.
import test_tabs { BoundingBox, css, wait }
import ../shared/browsing { dialog_back, dialog_button }
import ../shared/readers { ruling }
import ../shared/sight { Device, Viewer }
import ../shared/studies { Sketch, largest }

with test_tabs

const dialog = css("dialog")
const cue = css("dialog .more-below")

fn open_test(study: Str, width: Int, height: Int) -> Viewer {
  viewer = Viewer.sized(study, width, height)
  viewer.tab.click("Take the test")
  viewer
}

// The part of the window in which the phone shows, from its top to its foot.
fn showing(viewer: Viewer) -> (F64, F64) {
  boxes = [viewer.box("dialog"), viewer.box("dialog .phone")]
  var top = 0.0, foot = F64(viewer.height)
  for box in boxes {
    (top, foot) = (max(top, box.y), min(foot, box.y + box.height))
  }

  for cover in viewer.tab.bounding_boxes(css("dialog footer, dialog .more-below")) {
    foot = min(foot, cover.y)
  }

  (top - 1.0, foot + 1.0)
}

// A wordy label can be taller than the window, so this is at most its first line.
fn first_line(viewer: Viewer, target: Str) -> BoundingBox {
  box = viewer.tab.bounding_box(target)
  BoundingBox { ..box, height: min(box.height, 45.0) }
}

fn sees(viewer: Viewer, target: Str) -> Bool {
  (line, (top, foot)) = (first_line(viewer, target), showing(viewer))
  top <= line.y and line.y + line.height <= foot
}

// The browser shows the middle of such a label when it gets the focus.
fn fills(viewer: Viewer, target: Str) -> Bool {
  (box, (top, foot)) = (viewer.tab.bounding_box(target), showing(viewer))
  box.y <= top + 10.0 and box.y + box.height >= foot - 10.0
}

type Way = wheel | swipe | keyboard

// Scrolls toward the target until it's in view, and presses it.
fn reach(viewer: Viewer, way: Way, target: Str) {
  (tab, frame) = (viewer.tab, viewer.box("dialog"))
  (x, y) = (frame.width / 2.0, frame.height / 2.0)
  for _ in 0..20 {
    if way == :keyboard and tab.is_focused(target) { break }
    if way != :keyboard and sees(viewer, target) { break }
    distance = first_line(viewer, target).y - frame.y - y
    match way {
      :wheel => tab.scroll_by(dialog, 0.0, distance)
      :swipe => {
        tab.finger_down(dialog, x, y)
        tab.finger_move(dialog, x, y - distance.clamp(-y, y))
        tab.finger_up()
      }
      :keyboard => tab.press("tab")
    }
  }

  expect sees(viewer, target) or (way == :keyboard and fills(viewer, target))
  wait(500ms)  // A press straight after another in the same place is taken for a double one.
  match way {
    :wheel => tab.click(target)
    :swipe => tab.tap(target)
    :keyboard => tab.press("enter")
  }
}

const months = """
  Menu:
    January
    February
    March
    April
    May
    June
    July
    August
    September
    October
    November
    December
  Task: Find the December bill
  Answer: December
  """

test "December and “I give up” can be reached by wheel, by swipe and by keyboard" {
  set_time_limit(120s)
  (width, height, way) =
    each((1280, 720, Way.wheel), (390, 700, Way.swipe), (1280, 720, Way.keyboard))
  viewer = open_test(months, width, height)
  reach(viewer, way, dialog_button("December"))
  reach(viewer, way, dialog_button("I'd find it here"))
  expect ruling(viewer.tab) == "Direct Went straight there."

  viewer.tab.click("Take the test")
  expect viewer.tab.texts(cue) == ["More below"]
  reach(viewer, way, dialog_button("I give up"))
  expect ruling(viewer.tab) == "Abandoned Never left a right path."
}

test "the last of 398 bills can be reached, and each screen opens at its top" {
  set_time_limit(120s)
  bills = List.filled_by(398, i => "  Bill {i + 1}\n").join("")
  study = "Menu:\n Bills\n{bills} Help\nTask: Pay\nAnswer: Bills > Bill 398"
  (width, height) = each((1280, 720), (390, 800), (800, 390))
  viewer = open_test(study, width, height)
  reach(viewer, :wheel, dialog_button("Bills"))
  expect sees(viewer, dialog_button("Bill 1"))
  reach(viewer, :wheel, dialog_button("Bill 397"))
  expect sees(viewer, dialog_button("I'd find it here"))
  for target in [dialog_back, dialog_button("Bill 398"), dialog_button("I'd find it here")] {
    reach(viewer, :wheel, target)
  }

  expect ruling(viewer.tab) == "Roundabout Left the right path at Bills, for Bill 397."
}

// The screen says that it goes on just while some of it is hidden below.
fn check_cue(viewer: Viewer) {
  (frame, last) = (viewer.box("dialog"), viewer.tab.bounding_box(dialog_button("I give up")))
  hidden = last.y + last.height - min(frame.y + frame.height, viewer.box("dialog footer").y)

  // The phone's own edge is 5 pixels more.
  if not (-6.0 < hidden <= 0.0) { expect viewer.tab.is_visible(cue) == (hidden > 0.0) }
  if viewer.tab.is_visible(cue) { expect viewer.tab.bounding_box(cue).overlaps(frame) }
}

// Opens the last label on each screen, goes back once and gives up. Wherever a screen was left, the
// next shows from its top.
fn check_screens(sketch: Sketch, device: Device, way: Way) {
  viewer = open_test(sketch.study(), device.width, device.height)
  expect 0.0 < viewer.box("dialog hgroup").y
  for target in sketch.route().map(_ => css("dialog .option:last-child")) + [dialog_back] {
    check_cue(viewer)
    reach(viewer, way, target)
    expect sees(viewer, css("dialog .bar"))
  }

  check_cue(viewer)
  reach(viewer, way, dialog_button("I give up"))
  expect ruling(viewer.tab).starts_with("Abandoned")
}

test "anything on any screen can be reached, in each window and each way" {
  set_time_limit(120s)
  sketch = each(
    Sketch { sections: 1, levels: 0, items: 13, is_wordy: false, choice: 0 },
    Sketch { sections: 2, levels: 1, items: 3, is_wordy: true, choice: 0 },
  )
  check_screens(sketch, each(Device.all), each(Way.all))
}

test "anything on any screen of the largest menu can be reached" {
  set_time_limit(240s)
  check_screens(largest, each(Device.laptop, Device.sideways_phone), :wheel)
}

test "whether the screen goes on is said rightly at each height of window, and at its foot" {
  set_time_limit(120s)
  viewer = open_test(months, 800, 390)
  for height in 390..900 by 30 {
    viewer.tab.resize(800, height)
    for distance in [-2000.0, 100.0, 2000.0] {
      viewer.tab.scroll_by(dialog, 0.0, distance)
      check_cue(viewer)
    }

    expect sees(Viewer { ..viewer, height }, dialog_button("I give up"))
  }
}

test "another task starts at its prompt, however long that is" {
  prompt = "Where is it? ".repeat(each(1, 60))
  viewer = open_test("{months}\nTask: Another\nPrompt: {prompt}\nAnswer: May", 800, 390)
  viewer.tab.click("Try another task")
  expect viewer.box("dialog hgroup").y > viewer.box("dialog").y
  check_cue(viewer)
  reach(viewer, :wheel, dialog_button("May"))
  expect sees(viewer, css("dialog .bar")) and sees(viewer, dialog_button("I'd find it here"))
}

test "after the first screen, a long prompt gives way to four labels, and to no more" {
  (width, height) = each((1280, 720), (390, 800))
  bills = List.filled_by(12, i => "  Bill {i + 1}\n").join("")
  task_lines = "Task: Pay\nPrompt: {"Where is it? ".repeat(60)}\nAnswer: Bills > Bill 1"
  viewer = open_test("Menu:\n Bills\n{bills}{task_lines}", width, height)
  reach(viewer, :wheel, dialog_button("Bills"))
  expect sees(viewer, dialog_button("Bill 4")) and not sees(viewer, dialog_button("Bill 5"))
}
