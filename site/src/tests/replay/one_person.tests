// What the panel says while one person is replayed.
import test_tabs { css, wait }
import ../shared/browsing { open_shop }
import ../shared/readers { figures }

with test_tabs

test "one attempt is replayed alone, with its clicks and the screen that the person saw" {
  tab = open_shop()
  tab.click("Help")
  tab.click("Replay Cy: Buy a loaf")
  expect tab.texts(css(".ruling")) == ["Wrong Left the right path at Food, for Fruit."]
  expect tab.texts(css(".clicks li")).join(", ")
    == "Opened Food, Opened Fruit First wrong turn, Back to Food, Back to Home, Opened Offers, Opened Ripe now, Chose Ripe now"
  expect figures(tab, ".visitors") == "Home 1, Food 1, Fruit 1, Offers 1, Ripe now 1"
  expect tab.texts(css(".node.answer .name")) == ["Bread"]

  wait(1.5s)
  expect tab.texts(css(".phone .option")) == ["Fruit", "Bread"]
  expect tab.texts(css(".phone .hint")) == ["Fruit"]
  tab.click("Opened Ripe now")
  expect tab.texts(css(".phone .hint")) == ["I'd find it here"]
}

test "following someone shorter partway through a replay starts from their first click" {
  tab = open_shop()
  tab.click("Replay Cy: Buy a loaf")
  wait(5s)
  tab.click("Replay Di: Buy a loaf")
  expect tab.texts(css(".phone .hint")) == ["I give up"]
  expect tab.texts(css(".ruling")) == ["Abandoned Never left a right path."]
  wait(2s)
  expect tab.texts(css(".clicks [aria-current]")) == ["Gave up at Home"]
}

test "Escape closes a label, and then the replay under it" {
  tab = open_shop()
  tab.click("Replay Bo: Buy pears")
  tab.click("Help")
  tab.focus("Clicks made")  // On a label, one Escape would go to its tooltip.
  tab.press("escape")
  expect tab.is_visible("Close Bo")
  tab.press("escape")
  expect figures(tab, ".visitors").starts_with("Home 10,")
}
