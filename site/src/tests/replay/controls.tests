// Playing, pausing and ending a replay, and how many dots it has.
import test_tabs { BrowserTab, css, open_tab, wait }
import ../shared/browsing { choose, go_to, open_file, open_rounds, open_shop, open_study }
import ../../rules/seasons { spring, summer }
import ../shared/studies { crowd_choosing }

with test_tabs

fn dots(tab: BrowserTab, statuses: [Str]) -> List<Int> {
  statuses.map(status => tab.count(css("circle[data-status={status}]")))
}

fn progress(tab: BrowserTab) -> Text { tab.texts(css(".progress")).join("") }

test "a replay plays to the end, where each dot has its outcome, and can be played again" {
  tab = open_shop()
  tab.click("Replay")
  expect progress(tab) == "Click 0 of 7 · 10 still looking"
  wait(9s)
  expect progress(tab) == "Click 7 of 7 · 0 still looking"
  expect dots(tab, ["direct", "roundabout", "wrong", "abandoned"]) == [2, 2, 4, 2]

  tab.click("Play again")
  wait(1.5s)
  expect progress(tab) == "Click 1 of 7 · 9 still looking"
}

test "a replay stays where it's paused or dragged to" {
  tab = open_shop()
  tab.click("Replay")
  wait(2.5s)
  tab.click("Pause")
  wait(5s)
  expect progress(tab) == "Click 2 of 7 · 9 still looking"

  tab.click("Play")
  tab.type("Clicks made", "1")
  wait(5s)
  expect tab.is_visible("Play") and dots(tab, ["on-path", "astray", "abandoned"]) == [5, 4, 1]
}

test "only the attempts that pass the filters are replayed" {
  tab = open_shop()
  choose(tab, "Direct")
  tab.click("Replay")
  expect progress(tab) == "Click 0 of 4 · 2 still looking" and tab.count(css(".dots circle")) == 2
}

test "a new filter or Back ends a replay, but selecting a label doesn't" {
  tab = open_shop()
  tab.click("Replay")
  tab.click("Offers")
  expect tab.is_visible("Pause")
  choose(tab, "Buy pears")
  expect tab.is_visible("Replay") and tab.count(css(".dots")) == 0

  tab.click("Replay")
  tab.back()
  expect tab.is_visible("Replay")
}

test "choosing an outcome or a kind of user, or opening either dialog, ends a replay" {
  control = each(
    css(".outcome", showing: "Direct"),
    css(".choice", showing: "New"),
    Text("Take the test"),
    Text("Open a study"),
  )
  tab = open_shop()
  tab.click("Replay Cy: Buy a loaf")
  expect tab.count(css(".ruling, .dots")) == 2
  tab.click(control)
  expect tab.count(css(".ruling, .dots")) == 0
}

test "a huge crowd is thinned and says so, but is still counted in full" {
  tab = open_tab("/")
  open_file(tab, "Menu:\n A\nTask: T\nAnswer: A\n" + crowd_choosing("A", 700))
  tab.click("Replay")
  expect progress(tab) == "Click 0 of 2 · 700 still looking"
  expect tab.count(css(".dots circle")) == 350
  expect tab.has_text(css(".caption"), "Only one attempt in 2 is drawn.")
}

test "a crowd of 600 is drawn whole, and one more thins it" {
  (people, circles) = each((600, 600), (601, 301))
  attempts = crowd_choosing("A", people)
  tab = open_study("Menu:\n A\nTask: T\nAnswer: A\n{attempts}")
  tab.click("Replay")
  expect tab.count(css(".dots circle")) == circles
  expect tab.has_text(css(".caption"), "Only one attempt in") == (circles < people)
}

test "a replay doesn't outlast a visit to the comparison" {
  tab = open_rounds(spring(), summer())
  go_to(tab, "Before")
  tab.click("Replay")
  expect tab.is_visible("End replay")
  go_to(tab, "Comparison")
  tab.back()
  expect not tab.is_visible("End replay")
}
