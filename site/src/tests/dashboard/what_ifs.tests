// A what-if counts another place as correct, and the whole page follows it.
import test_tabs { BrowserTab, css, open_tab }
import ../shared/browsing { choose, open_shop, open_study, press_in_dialog }
import ../../rules/fixtures { shop_file }
import ../shared/readers { figures, outcome_counts }
import ../shared/studies { shop_counts }

with test_tabs

const ripe_now = "What if “Buy a loaf” were also in Offers › Ripe now?"

test "a what-if judges the attempts again, so the way to the new answer stops being wrong" {
  tab = open_shop()
  choose(tab, "Buy a loaf")
  expect tab.texts(css(".expected .place")) == ["Offers › Ripe now 2", "Offers › Vouchers 1"]
  expect figures(tab, ".wrong-turns") == "Fruit 1, Offers 3"

  tab.click(ripe_now)
  expect tab.texts(css(".what-ifs p")) == [
    "If “Buy a loaf” were also in Offers › Ripe now, 60% of everyone would have found it, up from 20%.",
  ]
  expect outcome_counts(tab) == ["1", "2", "1", "1"]
  expect figures(tab, ".wrong-turns") == "Fruit 1, Vouchers 2"
  expect tab.texts(css("#tasks .rate")) == ["60%", "60%", "60%"]
}

test "what-ifs add up, last through a reload, and are undone a task at a time" {
  tab = open_shop()
  tab.click("Offers")
  tab.click(ripe_now)
  tab.click("Offers › Vouchers")
  tab.click("What if “Buy a loaf” were also in Offers › Vouchers?")
  tab.reload()
  expect outcome_counts(tab) == ["3", "4", "1", "2"]
  expect tab.texts(css(".what-ifs b")) == ["Offers › Ripe now and Offers › Vouchers", "80%"]

  tab.click("Food › Bread")
  tab.click("What if “Buy pears” were also in Food › Bread?")
  tab.click("Undo for “Buy a loaf”")
  expect outcome_counts(tab) == ["2", "3", "3", "2"]
  tab.click("Undo for “Buy pears”")
  expect outcome_counts(tab) == shop_counts and tab.count(css(".what-ifs p")) == 0
}

test "a what-if ends a replay whose verdict it could change" {
  tab = open_shop()
  tab.click("Replay Bo: Buy a loaf")
  tab.click("Offers")
  tab.click(ripe_now)
  expect tab.is_visible("Replay") and tab.count(css(".dots")) == 0
}

test "undoing a what-if ends a replay, by its button or by Back" {
  tab = open_supposed_loaf()
  tab.click("Replay Bo: Buy a loaf")
  expect tab.count(css(".ruling, .dots")) == 2
  if each(true, false) { tab.click("Undo for “Buy a loaf”") } else { tab.back() }
  expect tab.count(css(".ruling, .dots")) == 0
}

test "the places follow the kind of user, but a what-if's effect is given for everyone" {
  tab = open_shop()
  choose(tab, "Buy a loaf")
  choose(tab, "New")
  expect tab.texts(css(".expected .place")) == ["Offers › Ripe now 1"]
  tab.click(ripe_now)
  expect tab.texts(css(".what-ifs b")) == ["Offers › Ripe now", "60%"]
}

test "a link carries the filters, the label and the what-ifs, whatever signs their names have" {
  file = shop_file.replace("Buy a loaf", "Loaf | 50% & more?").replace("Offers", "#1 + C&A")
  tab = open_study(file)
  choose(tab, "Loaf | 50% & more?")
  choose(tab, "Regular")
  tab.click("#1 + C&A › Vouchers")
  tab.click("What if “Loaf | 50% & more?” were also in #1 + C&A › Vouchers?")
  other = open_study(file, address: tab.address())
  expect outcome_counts(other) == ["0", "1", "1", "1"]
  expect other.texts(css(".panel h2, #serves summary"))
    == ["Vouchers", "Loaf | 50% & more? (supposed) 1 of 3"]
}

// Shows the loaf's task, as it would be if Ripe now were correct too.
fn open_supposed_loaf() -> BrowserTab {
  tab = open_shop()
  choose(tab, "Buy a loaf")
  tab.click(ripe_now)
  tab
}

test "a label's report counts the attempts as the what-if judges them" {
  tab = open_supposed_loaf()
  tab.click("Offers")
  expect tab.is_visible("Nobody opened it by mistake.")
  expect tab.texts(css("#serves summary")) == ["Buy pears 3 of 5", "Buy a loaf 4 of 5"]
  expect tab.texts(css(".report[open] .story"))
    == ["4 opened it. Of all 5, 3 found the item, 1 chose wrongly and 1 gave up."]
  expect tab.texts(css(".report[open] .expected .place")) == ["Offers › Vouchers 1"]
  expect tab.texts(css(".report[open] .truth li")) == ["Food › Bread"]
  expect tab.texts(css(".report[open] .supposed li")) == ["Offers › Ripe now"]

  tab.click("Offers › Vouchers")
  expect tab.texts(css(".report[open] .story")) == [
    "2 opened it, 2 as their first wrong turn. In the end, 1 found the item, 1 chose wrongly and 0 gave up.",
  ]
}

test "the table never marks a step toward a what-if's destination as wrong" {
  tab = open_supposed_loaf()
  expect tab.texts(css("tbody .verdict"))
    == ["Roundabout", "Direct", "Roundabout", "Abandoned", "Wrong"]
  expect tab.texts(css("tbody .wrong-turn")) == ["Vouchers", "Fruit", "Vouchers"]
  expect tab.texts(css(".trail [data-mark=astray]")) == ["Vouchers", "Fruit", "Vouchers"]
  expect tab.texts(css(".trail .first")) == ["Vouchers", "Fruit", "Vouchers"]
}

test "a replay never marks a step toward a what-if's destination as wrong" {
  tab = open_supposed_loaf()
  tab.click("Replay Bo: Buy a loaf")
  expect tab.texts(css(".ruling")) == ["Direct Went straight there."]
  expect tab.texts(css(".clicks [data-mark=onward]")) == ["Opened Offers", "Opened Ripe now"]
  expect tab.texts(css(".node.answer .name")) == ["Bread"]
  expect tab.texts(css(".node.supposed .name")) == ["Ripe now"]
  expect tab.count(css(".node .wrong-turns")) == 0
  for (clicks, status) in [("1", "on-path"), ("2", "on-path"), ("3", "direct")] {
    tab.type("Clicks made", clicks)
    expect tab.attribute(css(".dots circle"), "data-status") == status
  }
}

test "a visitor who takes the test is judged by the what-if too" {
  tab = open_supposed_loaf()
  tab.click("Take the test")
  press_in_dialog(tab, ["Offers", "Ripe now", "I'd find it here"])
  expect tab.texts(css(".ruling")) == ["Direct Went straight there."]
}

test "a supposed place is listed and marked apart from the real one, until it's undone" {
  (real, supposed) = ("Meals › Taste profile › No-go foods", "Account › Profile › Preferences")
  (rate, places) = (css("#tasks [aria-pressed=true] .rate"), css(".report[open] .truth"))
  tab = open_tab("/")
  choose(tab, "Flag an allergy")
  tab.click("What if “Flag an allergy” were also in {supposed}?")
  tab.click("Account")
  expect tab.texts(rate) == ["73%"]
  expect tab.texts(places) == ["It's really in {real}"]
  expect tab.texts(css(".report[open] .supposed")) == ["Supposed, in a what-if {supposed}"]
  expect tab.texts(css(".answers li")) == [real, "{supposed} (supposed)"]
  expect tab.texts(css(".node.answer .name")) == ["No-go foods"]
  expect tab.name_of(css(".node.answer button")) == real
  expect tab.name_of(css(".node.supposed button")) == "{supposed} (supposed)"

  tab.click("Undo for “Flag an allergy”")
  expect tab.texts(rate) == ["38%"] and tab.texts(places) == ["It's really in {real}"]
  expect tab.count(css(".supposed")) == 0 and not tab.screen().lower_ascii().contains("supposed")
}
