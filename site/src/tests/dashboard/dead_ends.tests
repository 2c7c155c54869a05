// The wrong labels that people opened and at once left, as they were worked out by hand.
import test_tabs { BrowserTab, css, wait }
import ../shared/browsing { choose, go_to, node, open_rounds, open_study }
import ../../sample
import ../shared/readers { outcome_counts }
import ../shared/sight { Device, Viewer }
import ../shared/studies { crowd_choosing, largest, shop_with_dead_ends }

with test_tabs

const in_both_tasks = "Help 3, Cakes 2, Shop 1, Shop › Offers 1, Orders 1, Account › Offers 1"
const in_buy_tea = "Cakes 1, Orders 1, Account › Offers 1, Help 1"

// Opens out the list, and reads all of it.
fn dead_end_list(tab: BrowserTab) -> Text {
  more = css(".dead-ends .more")
  if tab.texts(more).any(it => it.ends_with("more")) { tab.click(more) }
  tab.texts(css(".dead-ends :is(.place, p)")).join(", ")
}

// The clicks that are struck through in one volunteer's row.
fn struck(tab: BrowserTab, name: Str, among: Str = "") -> Text {
  tab.texts(css("tr:has([aria-label^='Replay {name}:']) .struck{among}")).join(", ")
}

test "the dead ends are ranked, and named as the first wrong turns are" {
  tab = open_study(shop_with_dead_ends)
  expect dead_end_list(tab) == in_both_tasks
  expect tab.texts(css(".lures .name, .lures .count")).join(" ") == "Help 3 Shop 2 Account 2"
  expect outcome_counts(tab) == ["2", "4", "1", "2"]
}

test "the dead ends follow the task, the kind of user and the outcome" {
  (choice, expected) = each(
    ("Buy tea", in_buy_tea),
    ("Track an order", "Help 2, Shop 1, Cakes 1, Shop › Offers 1"),
    ("Regular", "Shop 1, Account › Offers 1, Help 1"),
    ("Abandoned", "Help 1"),
    ("Direct", "Nobody hit a dead end."),
  )
  tab = open_study(shop_with_dead_ends)
  choose(tab, choice)
  expect dead_end_list(tab) == expected
}

test "each click on a dead end is struck through, and a first wrong turn keeps its mark" {
  tab = open_study(shop_with_dead_ends)
  choose(tab, "Buy tea")
  expect ["Ann", "Bo", "Cy", "Di", "Ed"].map(name => struck(tab, name))
    == ["Orders", "Help, Help, Cakes", "Offers", "", ""]
  expect struck(tab, "Bo", among: ".first") == "Help"
    and struck(tab, "Bo", among: ".first:first-child") == "Help"
}

test "a screen reader hears of each dead end, straight after its label" {
  tab = open_study(shop_with_dead_ends)
  choose(tab, "Buy tea")
  expect tab.count(css(".trail .struck + .sr-only")) == 5 and tab.count(css(".trail .sr-only")) == 5
  expect tab.name_of(css("tbody tr:nth-child(3) td:last-child"))
    == "Account Offers dead end Back Orders"
}

test "a search narrows the table, and leaves the dead ends' counts alone" {
  tab = open_study(shop_with_dead_ends)
  tab.type("Search attempts", "cakes")
  wait(1s)
  expect tab.texts(css(".volunteer b")) == ["Bo", "Bo"] and dead_end_list(tab) == in_both_tasks
}

test "a click or a key opens a dead end's report, and Back returns to both lists" {
  tab = open_study(shop_with_dead_ends)
  choose(tab, "Track an order")
  offers = css(".dead-ends .place", showing: "Shop › Offers")
  if each(true, false) { tab.click(offers) } else { tab.press_in(offers, "enter") }
  expect tab.texts(css(".panel h2, .panel header p")) == ["Offers", "In Shop · all tasks"]
  expect tab.texts(css(".report[open] .backed-out .place")) == ["Shop › Offers 1"]
  tab.back()
  expect tab.texts(css(".lures .name")) == ["Shop", "Help"]
  expect dead_end_list(tab) == "Help 2, Shop 1, Cakes 1, Shop › Offers 1"
}

test "each round has its own dead ends, and the comparison has none" {
  tab = open_rounds(shop_with_dead_ends, shop_with_dead_ends.cut_text("Task: Track").0)
  expect not tab.screen().lower_ascii().contains("dead end")
  go_to(tab, "Before")
  expect dead_end_list(tab) == in_both_tasks
  go_to(tab, "After")
  expect dead_end_list(tab) == in_buy_tea
}

// Ann and Bo each open a label that leads to an answer, or is one, and at once go back.
const two_answers = """
  Menu:
    Shop
      Tea
    Offers
      Tea deal
    Help
  Task: Buy tea
  Answer: Shop > Tea
  Answer: Offers > Tea deal
  Attempt: Ann | New | Offers > .. > Help > .. > Shop > Tea | chose
  Attempt: Bo | New | Shop > Tea > .. | gave up
  Task: Get help
  Answer: Help
  Attempt: Cy | New | Offers > .. > Help | chose
  """

test "a label isn't a dead end for a task that it's right for, though people backed out there" {
  tab = open_study(two_answers)
  expect dead_end_list(tab) == "Offers 1, Help 1"
  choose(tab, "Buy tea")
  expect dead_end_list(tab) == "Help 1" and struck(tab, "Ann") == "Help" and struck(tab, "Bo") == ""
  tab.click("Offers")
  expect tab.texts(css("#serves .backed-out .place")) == ["Offers 1"]
}

test "a place that's supposed to be right isn't a dead end" {
  tab = open_study(two_answers, address: "/#task=Buy+tea&also=Buy+tea|Help")
  expect dead_end_list(tab) == "Nobody hit a dead end." and struck(tab, "Ann") == ""
}

test "the sample's Feed two more has its dead ends in view on a laptop, and they fit a phone" {
  viewer = Viewer(sample.text, each(Device.laptop, Device.phone))
  tab = viewer.tab
  choose(tab, "Feed two more")
  if viewer.is_wide() { expect viewer.sees_in_panel(".dead-ends h3") }
  expect dead_end_list(tab)
    == "Add extras 5, Plan 5, Choose recipes 3, Close account 2, Meals 1, Cookbook 1, Taste profile 1, Profile 1, Take a break 1"
  expect not tab.overflows_horizontally(css("html, .panel, .dead-ends"))
}

test "a link at the top of a long ranking brings the dead ends into view, and the keyboard too" {
  set_time_limit(120s)
  viewer = Viewer(sample.text, each(Device.all))
  tab = viewer.tab
  if viewer.height >= 720 and viewer.is_wide() { expect viewer.sees_in_panel(".jump") }
  expect not viewer.sees_in_panel(".dead-ends h3")
  if each(true, false) {
    tab.click("Go to the dead ends")
  } else {
    tab.press_in("Go to the dead ends", "enter")
  }

  expect viewer.sees_in_panel(".dead-ends") and tab.address() == "/"

  tab.press("tab")
  tab.press("enter")
  expect tab.texts(css(".panel h2")) == ["Plan"]
  expect viewer.sees_report() and viewer.sees_on_tree(node("Account › Plan"))
}

test "the link to the dead ends goes to the top of a list that's taller than the window" {
  viewer = Viewer(sample.text, each(Device.laptop, Device.phone))
  viewer.tab.click("Show 27 more")
  viewer.tab.click("Go to the dead ends")
  expect viewer.sees_in_panel(".dead-ends h3") and viewer.sees_in_panel(".dead-ends .place")
}

test "a dead end at the far end of the largest menu fits the panel, and comes into view" {
  set_time_limit(120s)
  viewer = Viewer(largest.study(), each(Device.all))
  expect not viewer.tab.overflows_horizontally(css("html, .panel, .dead-ends"))
  viewer.tab.click(css(".dead-ends .place b"))
  expect viewer.sees_report() and viewer.sees_on_tree(node(largest.address(10)))
}

test "a dead end counts each of 20,000 volunteers" {
  set_time_limit(120s)
  tab = open_study("Menu:\n A\n B\nTask: T\nAnswer: A\n{crowd_choosing("B > .. > A", 20_000)}")
  expect dead_end_list(tab) == "B 20000"
}
