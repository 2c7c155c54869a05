// A visitor's attempt in "Take the test" is judged as a volunteer's is.
import test_tabs { BrowserTab, css }
import ../shared/browsing { choose, open_shop, outcome_counts }
import ../shared/studies { shop_counts }

with test_tabs

fn press_all(tab: BrowserTab, buttons: [Str]) {
  for button in buttons { tab.click(css("dialog button", text: button)) }
}

fn ruling(tab: BrowserTab) -> Text { tab.texts(css(".ruling")).join("") }

test "a visitor's attempt is judged and replayed, but not counted" {
  tab = open_shop()
  tab.click("Take the test")
  press_all(tab, ["Help"])
  tab.click(css("dialog [aria-label=Back]"))
  press_all(tab, ["Offers", "Ripe now", "I'd find it here"])
  expect ruling(tab) == "Roundabout Left the right path at Home, for Help."
  expect tab.is_visible("Close You") and outcome_counts(tab) == shop_counts
}

test "the test starts on the task that's showing, and only an item can be chosen" {
  tab = open_shop()
  choose(tab, "Buy a loaf")
  tab.click("Take the test")
  expect tab.texts(css("dialog h2")) == ["“You need a loaf.”"]
  press_all(tab, ["Offers"])
  expect tab.count(css("dialog .choose")) == 0
  press_all(tab, ["Ripe now", "I'd find it here"])
  expect ruling(tab) == "Wrong Left the right path at Home, for Offers."
}

test "changing task or closing halfway forgets the clicks so far" {
  tab = open_shop()
  tab.click("Take the test")
  press_all(tab, ["Help", "Close"])
  expect ruling(tab) == ""
  tab.click("Take the test")
  press_all(tab, ["Offers", "Try another task", "Food", "Bread", "I'd find it here"])
  expect ruling(tab) == "Direct Went straight there."
}

test "the task after the last is the first" {
  tab = open_shop()
  choose(tab, "Buy a loaf")
  tab.click("Take the test")
  press_all(tab, ["Try another task"])
  expect tab.texts(css("dialog h2")) == ["“You'd like some pears.”"]
}

test "trying another task doesn't change the chosen task or the headline" {
  tab = open_shop()
  choose(tab, "Buy a loaf")
  tab.click("Take the test")
  press_all(tab, ["Try another task", "Food", "Bread", "I'd find it here"])
  expect ruling(tab) == "Wrong Left the right path at Food, for Bread."
  expect tab.address() == "/#task=Buy+a+loaf"
  expect tab.texts(css(".headline h2")) == ["“You need a loaf.”"]
}

test "a visitor can give up at once" {
  tab = open_shop()
  tab.click("Take the test")
  press_all(tab, ["I give up"])
  expect ruling(tab) == "Abandoned Never left a right path."
}
