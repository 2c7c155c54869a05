// A task's details in the comparison, and the way from a count to its report.
import test_tabs { BrowserTab, css }
import ../shared/browsing { choose, go_to, open_later, open_rounds }
import ../../rules/seasons { spring, summer, written_out }
import ../shared/readers { wrong_turn_rows }
import ../shared/studies { round_one, round_two }

with test_tabs

fn report(tab: BrowserTab) -> List<Text> {
  tab.texts(css(".masthead p, .choice[aria-pressed=true] .name, .panel h2, .report[open] summary"))
}

test "a task has each round's destinations and wrong turns, and a count opens its report" {
  tab = open_rounds(spring(), summer())
  tab.click("Use a voucher")
  expect tab.texts(css(".destinations :is(h4, li)")).map(it => it.lower_ascii())
    == ["before", "account › vouchers", "after", "shop › vouchers"]
  expected: List<Text> = [
    "Shop | 10 | right path",
    "My stuff | not in this menu | 5",
    "Help | 3 | 0",
  ]
  expect wrong_turn_rows(tab) == expected

  tab.click(css(".turns button", text: "5"))
  expect report(tab)
    == ["After: Summer", "Use a voucher", "Everyone", "My stuff", "Use a voucher 5 of 20"]
  tab.back()
  expect wrong_turn_rows(tab) == expected
  tab.click("Swap the rounds")
  expect wrong_turn_rows(tab)
    == ["Shop | right path | 10", "My stuff | 5 | not in this menu", "Help | 0 | 3"]

  tab.click("Buy tea")
  expect tab.is_visible("Nobody took a wrong turn in either round.") and wrong_turn_rows(tab) == []
  tab.click(each("Buy tea", "Close Buy tea"))
  expect tab.count(css(".task-detail")) == 0
}

test "a kind of user narrows the wrong turns, and the report that one opens" {
  tab = open_rounds(spring(), summer())
  tab.click("Use a voucher")
  tab.click("Regular")
  expect wrong_turn_rows(tab) == ["Help | 3 | 0"]
  tab.click(css(".turns button", text: "3"))
  expect report(tab)
    == ["Before: Spring", "Use a voucher", "Regular", "Help", "Use a voucher 3 of 10"]
}

test "the report has the count that was clicked, though an outcome and a what-if were chosen" {
  tab = open_rounds(spring(), summer())
  go_to(tab, "Before")
  for (name, place) in [("Track an order", "Help"), ("Use a voucher", "Shop › Cakes")] {
    choose(tab, name)
    tab.click("What if “{name}” were also in {place}?")
  }

  choose(tab, "Direct")
  go_to(tab, "Comparison")
  expect wrong_turn_rows(tab)[0] == "Shop | 10 | right path"
  tab.click(css(".turns button", text: "10"))
  expect tab.has_text(css("#attracts .report[open] .story"), "10 as their first wrong turn")
  expect tab.count(css(".what-ifs p")) == 1 and tab.has_text(css(".what-ifs"), "Track an order")
}

test "a task that's chosen in the comparison is chosen in either round" {
  tab = open_rounds(spring(), summer())
  go_to(tab, each("Before", "After"))
  go_to(tab, "Comparison")
  tab.click("Buy tea")
  tab.reload()
  expect tab.texts(css(".task-detail h3")) == ["Buy tea"]
  go_to(tab, each("Before", "After"))
  expect tab.texts(css("#tasks [aria-pressed=true] .name")) == ["Buy tea"]
}

test "a moved label is two labels, and look-alike siblings are numbered" {
  before = written_out("""
    Menu:
      Goal
        End
        Tea
      My box
      My  box
    Task: T
    Answer: Goal > End
    4 × Goal > Tea | chose
    3 × My box | chose
    1 × My  box | chose
    """)
  after = written_out("""
    Menu:
      Tea
      My  box
      Goal
        End
    Task: T
    Answer: Goal > End
    3 × Tea | chose
    1 × My  box | chose
    """)

  tab = open_rounds(before, after)
  tab.click("T")
  expect wrong_turn_rows(tab) == [
    "Goal › Tea | 4 | not in this menu",
    "My box | 3 | not in this menu",
    "Tea | not in this menu | 3",
    "My box (2) | 1 | 1",
  ]
}

test "the details follow a new After, and go if it lacks their task" {
  tab = open_rounds(spring(), summer())
  tab.click("Track an order")
  open_later(tab, "Menu:\n A\nTask: Track an order\nAnswer: A")
  expect wrong_turn_rows(tab) == ["Help | 2 | not in this menu"]
  open_later(tab, "Menu:\n A\nTask: Buy tea\nAnswer: A")
  expect tab.count(css(".task-detail")) == 0
}

test "a count of 0 opens a report on everyone, if its round lacks the chosen kind of user" {
  tab = open_rounds(round_one, round_two)
  tab.click("Staff")
  tab.click("Buy tea")
  expect wrong_turn_rows(tab) == ["Help | 0 | 1"]
  tab.click(css(".turns button", text: "0"))
  expect report(tab) == ["Before: One", "Buy tea", "Everyone", "Help", "Buy tea 1 of 2"]
}
