import test_tabs { BrowserTab, css, open_tab, wait }
import ./browsing { choose, figures, open_shop }

with test_tabs

fn column(tab: BrowserTab, number: Int) -> Text {
  tab.texts(css("tbody td:nth-child({number})")).join(", ")
}

test "the table lists each attempt that passes the filters" {
  tab = open_shop()
  choose(tab, "Buy pears")
  expect tab.texts(css(".volunteer b")) == ["Ann", "Bo", "Cy", "Di", "Ed"]
  expect column(tab, 3) == "Direct, Roundabout, Wrong, Abandoned, Direct"
  expect column(tab, 4) == "None, None, Help, Vouchers, None"
  expect tab.texts(css(".trail [data-mark=astray]")) == ["Help", "Help", "Bread", "Vouchers"]
  expect tab.texts(css(".trail .first")) == ["Help", "Vouchers"]
}

test "the table can be searched for a label that people opened" {
  tab = open_shop()
  tab.type("Search attempts", "vouchers")
  wait(1s)
  expect tab.texts(css(".volunteer b")) == ["Di", "Ann", "Ed"]
}

test "a search also finds a label that was right, and a kind of user" {
  (words, found) = each(("fruit", "Ann Cy"), ("new", "Ann Bo Ann Bo"))
  tab = open_shop()
  tab.type("Search attempts", words)
  wait(1s)
  expect tab.texts(css(".volunteer b")).join(" ") == found
}

test "once the table is sorted, each row still has its own path and replay" {
  tab = open_shop()
  choose(tab, "Buy a loaf")
  tab.click("Outcome")
  expect tab.texts(css(".volunteer b")) != ["Ann", "Bo", "Cy", "Di", "Ed"]
  for (name, opened) in [
    ("Ann", "Offers Vouchers Food Bread"),
    ("Di", ""),
    ("Ed", "Offers Offers Vouchers"),
  ] {
    row = "tr:has([aria-label='Replay {name}: Buy a loaf'])"
    expect tab.texts(css("{row} [data-mark]")).join(" ") == opened
    tab.click("Replay {name}: Buy a loaf")
    expect tab.texts(css(".panel h2")) == [name]
  }
}

test "a new filter goes back to the table's first page" {
  tab = open_tab("/")
  tab.click("Next page")
  expect tab.texts(css(".volunteer b"))[0] == "Keiko"
  choose(tab, "Skip a week")
  expect tab.texts(css(".volunteer b"))[0] == "Amara"
}

test "one attempt is replayed alone, with its clicks and the screen that the person saw" {
  tab = open_shop()
  tab.click("Help")
  tab.click("Replay Cy: Buy a loaf")
  expect tab.texts(css(".ruling")) == ["Wrong Left the right path at Food, for Fruit."]
  expect tab.texts(css(".clicks li")).join(", ")
    == "Opened Food, Opened Fruit First wrong turn, Back to Food, Back to Home, Opened Offers, Opened Ripe now, Chose Ripe now"
  expect figures(tab, ".visitors") == "Home 1, Food 1, Fruit 1, Offers 1, Ripe now 1"
  expect tab.texts(css(".node.answer .name")) == ["Bread"]

  wait(1.5s)
  expect tab.texts(css(".phone .option")) == ["Fruit", "Bread"]
  expect tab.texts(css(".phone .hint")) == ["Fruit"]
  tab.click("Opened Ripe now")
  expect tab.texts(css(".phone .hint")) == ["I'd find it here"]
}

test "following someone shorter partway through a replay starts from their first click" {
  tab = open_shop()
  tab.click("Replay Cy: Buy a loaf")
  wait(5s)
  tab.click("Replay Di: Buy a loaf")
  expect tab.texts(css(".phone .hint")) == ["I give up"]
  expect tab.texts(css(".ruling")) == ["Abandoned Never left a right path."]
  wait(2s)
  expect tab.texts(css(".clicks [aria-current]")) == ["Gave up at Home"]
}

test "Escape closes a label, and then the replay under it" {
  tab = open_shop()
  tab.click("Replay Bo: Buy pears")
  tab.click("Help")
  tab.focus("Clicks made")  // On a label, one Escape would go to its tooltip.
  tab.press("escape")
  expect tab.is_visible("Close Bo")
  tab.press("escape")
  expect figures(tab, ".visitors").starts_with("Home 10,")
}
