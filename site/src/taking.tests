// Everything on a screen of "Take the test" can be reached. A step such as `click` scrolls to its
// target as no person could, so these only press what's in view.
import test_tabs { BoundingBox, css }
import ./sight { Viewer }

with test_tabs

const dialog = css("dialog")
const back = css("dialog [aria-label=Back]")
const cue = css("dialog .more-below")

fn button(name: Str) -> Text { css("dialog button", text: name) }

fn take_test(study: Str, width: Int, height: Int) -> Viewer {
  viewer = Viewer.sized(study, width, height)
  viewer.tab.click("Take the test")
  viewer
}

// The part of the window in which the phone shows, from its top to its foot.
fn showing(viewer: Viewer) -> (F64, F64) {
  boxes = [viewer.box("dialog"), viewer.box("dialog .phone")]
  var top = 0.0, foot = F64(viewer.height)
  for box in boxes {
    (top, foot) = (max(top, box.y), min(foot, box.y + box.height))
  }

  if viewer.tab.is_visible(cue) { foot = min(foot, viewer.tab.bounding_box(cue).y) }
  (top - 1.0, foot + 1.0)
}

// A wordy label can be taller than the window, so this is at most its first line.
fn first_line(viewer: Viewer, target: Str) -> BoundingBox {
  box = viewer.tab.bounding_box(target)
  BoundingBox { ..box, height: min(box.height, 45.0) }
}

fn sees(viewer: Viewer, target: Str) -> Bool {
  (line, (top, foot)) = (first_line(viewer, target), showing(viewer))
  top <= line.y and line.y + line.height <= foot
}

type Way = wheel | swipe | keyboard

// Scrolls toward the target until it's in view, and presses it.
fn reach(viewer: Viewer, way: Way, target: Str) {
  (tab, frame) = (viewer.tab, viewer.box("dialog"))
  (x, y) = (frame.width / 2.0, frame.height / 2.0)
  for _ in 0..20 {
    if way == :keyboard and tab.is_focused(target) { break }
    if way != :keyboard and sees(viewer, target) { break }
    distance = first_line(viewer, target).y - frame.y - y
    match way {
      :wheel => tab.scroll_by(dialog, 0.0, distance)
      :swipe => {
        tab.finger_down(dialog, x, y)
        tab.finger_move(dialog, x, y - distance.clamp(-y, y))
        tab.finger_up()
      }
      :keyboard => tab.press("tab")
    }
  }

  expect sees(viewer, target)
  match way {
    :wheel => tab.click(target)
    :swipe => tab.tap(target)
    :keyboard => tab.press("enter")
  }
}

fn ruling(viewer: Viewer) -> Text { viewer.tab.texts(css(".ruling")).join("") }

const months = """
  Menu:
    January
    February
    March
    April
    May
    June
    July
    August
    September
    October
    November
    December
  Task: Find the December bill
  Answer: December
  """

test "December and “I give up” can be reached by wheel, by swipe and by keyboard" {
  set_time_limit(120s)
  (width, height, way) =
    each((1280, 720, Way.wheel), (390, 700, Way.swipe), (1280, 720, Way.keyboard))
  viewer = take_test(months, width, height)
  reach(viewer, way, button("December"))
  reach(viewer, way, button("I'd find it here"))
  expect ruling(viewer) == "Direct Went straight there."

  viewer.tab.click("Take the test")
  expect viewer.tab.texts(cue) == ["More below"]
  reach(viewer, way, button("I give up"))
  expect ruling(viewer) == "Abandoned Never left a right path."
}

test "so can the last of 398 bills, and each screen opens at its top" {
  set_time_limit(120s)
  bills = List.filled_by(398, i => "  Bill {i + 1}\n").join("")
  study = "Menu:\n Bills\n{bills} Help\nTask: Pay\nAnswer: Bills > Bill 398"
  (width, height) = each((1280, 720), (390, 800), (800, 390))
  viewer = take_test(study, width, height)
  reach(viewer, :wheel, button("Bills"))
  expect sees(viewer, button("Bill 1"))
  reach(viewer, :wheel, button("Bill 397"))
  expect sees(viewer, button("I'd find it here"))
  for target in [back, button("Bill 398"), button("I'd find it here")] {
    reach(viewer, :wheel, target)
  }

  expect ruling(viewer) == "Roundabout Left the right path at Bills, for Bill 397."
}
