// A visitor's attempt in "Take the test" is judged as a volunteer's is.
import test_tabs { css }
import ../shared/browsing { choose, dialog_back, open_shop, press_in_dialog }
import ../shared/readers { outcome_counts, ruling }
import ../shared/studies { shop_counts }

with test_tabs

test "a visitor's attempt is judged and replayed, but not counted" {
  tab = open_shop()
  tab.click("Take the test")
  press_in_dialog(tab, ["Help"])
  tab.click(dialog_back)
  press_in_dialog(tab, ["Offers", "Ripe now", "I'd find it here"])
  expect ruling(tab) == "Roundabout Left the right path at Home, for Help."
  expect tab.is_visible("Close You") and outcome_counts(tab) == shop_counts
}

test "the test starts on the task that's showing, and only an item can be chosen" {
  tab = open_shop()
  choose(tab, "Buy a loaf")
  tab.click("Take the test")
  expect tab.texts(css("dialog h2")) == ["“You need a loaf.”"]
  press_in_dialog(tab, ["Offers"])
  expect tab.count(css("dialog .choose")) == 0
  press_in_dialog(tab, ["Ripe now", "I'd find it here"])
  expect ruling(tab) == "Wrong Left the right path at Home, for Offers."
}

test "changing task or closing halfway forgets the clicks so far" {
  tab = open_shop()
  tab.click("Take the test")
  press_in_dialog(tab, ["Help", "Close"])
  expect ruling(tab) == ""
  tab.click("Take the test")
  press_in_dialog(tab, ["Offers", "Try another task", "Food", "Bread", "I'd find it here"])
  expect ruling(tab) == "Direct Went straight there."
}

test "the task after the last is the first" {
  tab = open_shop()
  choose(tab, "Buy a loaf")
  tab.click("Take the test")
  press_in_dialog(tab, ["Try another task"])
  expect tab.texts(css("dialog h2")) == ["“You'd like some pears.”"]
}

test "trying another task doesn't change the chosen task or the headline" {
  tab = open_shop()
  choose(tab, "Buy a loaf")
  tab.click("Take the test")
  press_in_dialog(tab, ["Try another task", "Food", "Bread", "I'd find it here"])
  expect ruling(tab) == "Wrong Left the right path at Food, for Bread."
  expect tab.address() == "/#task=Buy+a+loaf"
  expect tab.texts(css(".headline h2")) == ["“You need a loaf.”"]
}

test "a visitor can give up at once" {
  tab = open_shop()
  tab.click("Take the test")
  press_in_dialog(tab, ["I give up"])
  expect ruling(tab) == "Abandoned Never left a right path."
}
