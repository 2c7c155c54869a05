// The table of attempts: its rows, its search, its sorting and its pages.
import test_tabs { BrowserTab, css, open_tab, wait }
import ../shared/browsing { choose, open_shop }

with test_tabs

fn column_texts(tab: BrowserTab, number: Int) -> Text {
  tab.texts(css("tbody td:nth-child({number})")).join(", ")
}

test "the table lists each attempt that passes the filters" {
  tab = open_shop()
  choose(tab, "Buy pears")
  expect tab.texts(css(".volunteer b")) == ["Ann", "Bo", "Cy", "Di", "Ed"]
  expect column_texts(tab, 3) == "Direct, Roundabout, Wrong, Abandoned, Direct"
  expect column_texts(tab, 4) == "None, None, Help, Vouchers, None"
  expect tab.texts(css(".trail [data-mark=astray]")) == ["Help", "Help", "Bread", "Vouchers"]
  expect tab.texts(css(".trail .first")) == ["Help", "Vouchers"]
}

test "the table can be searched for a label that people opened" {
  tab = open_shop()
  tab.type("Search attempts", "vouchers")
  wait(1s)
  expect tab.texts(css(".volunteer b")) == ["Di", "Ann", "Ed"]
}

test "a search also finds a label that was right, and a kind of user" {
  (words, found) = each(("fruit", "Ann Cy"), ("new", "Ann Bo Ann Bo"))
  tab = open_shop()
  tab.type("Search attempts", words)
  wait(1s)
  expect tab.texts(css(".volunteer b")).join(" ") == found
}

test "once the table is sorted, each row still has its own path and replay" {
  tab = open_shop()
  choose(tab, "Buy a loaf")
  tab.click("Outcome")
  expect tab.texts(css(".volunteer b")) != ["Ann", "Bo", "Cy", "Di", "Ed"]
  for (name, opened) in [
    ("Ann", "Offers Vouchers Food Bread"),
    ("Di", ""),
    ("Ed", "Offers Offers Vouchers"),
  ] {
    row = "tr:has([aria-label='Replay {name}: Buy a loaf'])"
    expect tab.texts(css("{row} [data-mark]")).join(" ") == opened
    tab.click("Replay {name}: Buy a loaf")
    expect tab.texts(css(".panel h2")) == [name]
  }
}

test "a new filter goes back to the table's first page" {
  tab = open_tab("/")
  tab.click("Next page")
  expect tab.texts(css(".volunteer b"))[0] == "Keiko"
  choose(tab, "Skip a week")
  expect tab.texts(css(".volunteer b"))[0] == "Amara"
}
