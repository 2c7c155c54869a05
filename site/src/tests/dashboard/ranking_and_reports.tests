// The ranking of first wrong turns, and the report on a label, as they were worked out by hand.
import test_tabs { css, open_tab }
import ../shared/browsing { choose, open_shop, open_study }
import ../shared/studies { round_one }

with test_tabs

test "the lures are ranked, and follow the filters" {
  tab = open_shop()
  expect tab.is_visible("6 of 10 attempts left the right path.")
  expect tab.texts(css(".lures .name")) == ["Offers", "Fruit", "Vouchers", "Help"]
  expect tab.texts(css(".lures .count")) == ["3", "1", "1", "1"]
  expect tab.texts(css(".lures small"))[0] == "in “Buy a loaf”"

  choose(tab, "Buy pears")
  expect tab.texts(css(".lures small")) == ["instead of Ripe now", "instead of Food or Offers"]
  choose(tab, "Direct")
  expect tab.is_visible("No label lured anyone here.")
}

test "a label shows what it attracts, where people backed out, and where they expected the item" {
  tab = open_shop()
  tab.click("Offers")
  expect tab.texts(css("#attracts .name")) == ["Buy a loaf"]
  expect tab.texts(css("#attracts .share")) == ["4 of 5"]
  expect tab.texts(css("#attracts .story")) == [
    "4 opened it, 3 as their first wrong turn. In the end, 1 found the item, 3 chose wrongly and 0 gave up.",
  ]

  expect tab.texts(css("#attracts .backed-out .place")) == ["Offers 1", "Offers › Vouchers 1"]
  expect tab.texts(css("#attracts .expected .place"))
    == ["Offers › Ripe now 2", "Offers › Vouchers 1"]
  expect tab.texts(css("#attracts .truth li")) == ["Food › Bread"]
  expect tab.texts(css("#serves .name")) == ["Buy pears"]
  expect tab.texts(css("#serves .share")) == ["3 of 5"]
}

test "a report lists every one of its task's destinations" {
  tab = open_shop()
  choose(tab, "Buy pears")
  tab.click(each("Help", "Offers"))  // One is wrong for the task, and the other is right.
  expect tab.texts(css(".report[open] .truth li")) == ["Food › Fruit › Pears", "Offers › Ripe now"]
}

test "a label lists every task while one is chosen, but follows the other filters" {
  tab = open_shop()
  choose(tab, "Buy pears")
  tab.click("Offers › Vouchers")
  expect tab.texts(css("#attracts .name")) == ["Buy a loaf", "Buy pears"]
  expect tab.texts(css(".report[open] .name")) == ["Buy pears"]

  choose(tab, "New")
  expect tab.is_visible("In Offers · all tasks · New")
  expect tab.texts(css("#attracts .share")) == ["1 of 2"]
}

test "a report leads on to its task and its places, and the panel closes" {
  tab = open_shop()
  tab.click(css(".lures button", showing: "Offers"))
  tab.click(css("#attracts button", text: "Show this task on the tree"))
  expect tab.texts(css(".node.answer .name")) == ["Bread"]
  tab.click(css("#attracts .expected .place", showing: "Ripe now"))
  expect tab.texts(css(".node [aria-pressed=true] .name")) == ["Ripe now"]
  tab.click("Close Ripe now")
  expect tab.is_visible("4 of 5 attempts left the right path.")
}

test "a label that nobody opened says so, and a second click lets it go" {
  tab = open_shop()
  tab.click("Food › Fruit › Plums")
  expect tab.is_visible("Nobody opened it by mistake.")
  tab.click("Food › Fruit › Plums")
  expect tab.is_visible("First wrong turns") and tab.address() == "/"
}

test "a label's tooltip puts its figures into words" {
  tab = open_shop()
  expect tab.attribute("Offers", "data-tip")
    == "Offers: 3 on a right path, 4 astray, 3 first went wrong here, 1 gave up here"
}

test "a lure says how many tasks it caught" {
  tab = open_tab("/")
  expect tab.texts(css(".lures li"))[0] == "Account 80 in 6 tasks"
}

test "a label's report follows the outcome that's chosen" {
  tab = open_shop()
  choose(tab, "Wrong")
  tab.click("Offers")
  expect tab.is_visible("In Home · all tasks · wrong attempts")
  expect tab.texts(css("#attracts .share")) == ["3 of 3"]
}

test "a right label's report follows everyone who tried the task" {
  tab = open_shop()
  choose(tab, "Buy pears")
  tab.click("Offers")
  expect tab.texts(css("#serves .story"))
    == ["3 opened it. Of all 5, 3 found the item, 1 chose wrongly and 1 gave up."]
  expect tab.texts(css("#serves .place")) == ["Offers › Vouchers 1", "Food › Bread 1"]
}

test "a long list of places starts with the commonest, and opens out" {
  tab = open_tab("/#task=Flag+an+allergy&label=Account")
  places = css(".report[open] .backed-out .place b")
  expect tab.texts(places) == ["9", "5", "2", "1"]
  tab.click(css(".report[open] button", text: "Show 2 more"))
  expect tab.texts(places) == ["9", "5", "2", "1", "1", "1"]
}

test "Escape closes a report from the table's buttons, but not from its search field" {
  tab = open_study(round_one)
  tab.click("Help")
  tab.press_in("Search attempts", "escape")
  expect tab.is_visible("Close Help")
  tab.press_in("Replay Ann: Buy tea", "escape")
  expect not tab.is_visible("Close Help") and tab.address() == "/"
}
