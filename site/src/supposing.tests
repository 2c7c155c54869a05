import test_tabs { css }
import ./browsing { choose, figures, open_shop, outcome_counts }

with test_tabs

const ripe_now = "What if “Buy a loaf” were also in Offers › Ripe now?"

test "a what-if judges the attempts again, so the way to the new answer stops being wrong" {
  tab = open_shop()
  choose(tab, "Buy a loaf")
  expect tab.texts(css(".expected .place")) == ["Offers › Ripe now 2", "Offers › Vouchers 1"]
  expect figures(tab, ".wrong-turns") == "Fruit 1, Offers 3"

  tab.click(ripe_now)
  expect tab.texts(css(".what-ifs p")) == [
    "If “Buy a loaf” were also in Offers › Ripe now, 60% of everyone would have found it, up from 20%.",
  ]
  expect outcome_counts(tab) == ["1", "2", "1", "1"]
  expect figures(tab, ".wrong-turns") == "Fruit 1, Vouchers 2"
  expect tab.texts(css("#tasks .rate")) == ["60%", "60%", "60%"]
}

test "what-ifs add up, last through a reload, and are undone a task at a time" {
  tab = open_shop()
  tab.click("Offers")
  tab.click(ripe_now)
  tab.click("Offers › Vouchers")
  tab.click("What if “Buy a loaf” were also in Offers › Vouchers?")
  tab.reload()
  expect outcome_counts(tab) == ["3", "4", "1", "2"]
  expect tab.texts(css(".what-ifs b")) == ["Offers › Ripe now and Offers › Vouchers", "80%"]

  tab.click("Food › Bread")
  tab.click("What if “Buy pears” were also in Food › Bread?")
  tab.click("Undo for “Buy a loaf”")
  expect outcome_counts(tab) == ["2", "3", "3", "2"]
  tab.click("Undo for “Buy pears”")
  expect outcome_counts(tab) == ["2", "2", "4", "2"] and tab.count(css(".what-ifs p")) == 0
}

test "a what-if ends a replay whose verdict it could change" {
  tab = open_shop()
  tab.click("Replay Bo: Buy a loaf")
  tab.click("Offers")
  tab.click(ripe_now)
  expect tab.is_visible("Replay") and tab.count(css(".dots")) == 0
}

test "the places follow the kind of user, but a what-if's effect is given for everyone" {
  tab = open_shop()
  choose(tab, "Buy a loaf")
  choose(tab, "New")
  expect tab.texts(css(".expected .place")) == ["Offers › Ripe now 1"]
  tab.click(ripe_now)
  expect tab.texts(css(".what-ifs b")) == ["Offers › Ripe now", "60%"]
}
