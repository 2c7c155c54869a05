// The figures for the sample study were worked out from sample.txt by a separate script.
import test_tabs { becomes_true, css, open_tab }
import ./browsing { choose, open_shop, outcome_counts }

with test_tabs

test "the page opens on every attempt" {
  tab = open_tab("/")
  expect outcome_counts(tab) == ["143", "50", "78", "49"]
  expect tab.texts(css(".outcome small")) == ["45%", "16%", "24%", "15%"]
  expect tab.texts(css("#tasks .rate"))
    == ["60%", "38%", "83%", "50%", "60%", "20%", "50%", "90%", "93%"]
  expect tab.texts(css("#kinds .rate")) == ["60%", "55%", "75%", "53%"]
}

test "a task shows its question, its answers and its own outcomes" {
  tab = open_tab("/")
  choose(tab, "Skip a week")
  expect tab.has_text(css(".headline h2"), "You'll be away next week")
  expect tab.texts(css(".answers li"))
    == ["My Box › Deliveries › Calendar", "Account › Plan › Take a break"]
  expect outcome_counts(tab) == ["20", "13", "3", "4"]
}

test "a second click clears a filter" {
  tab = open_tab("/")
  choose(tab, "Sprig regular")
  expect outcome_counts(tab) == ["62", "10", "20", "4"]
  choose(tab, "Sprig regular")
  expect outcome_counts(tab) == ["143", "50", "78", "49"] and tab.address() == "/"
}

test "the filters last through a reload, and Back undoes one" {
  tab = open_tab("/")
  choose(tab, "Skip a week")
  choose(tab, "Invite a friend")
  tab.reload()
  expect outcome_counts(tab) == ["5", "3", "16", "16"]
  tab.back()
  expect outcome_counts(tab) == ["20", "13", "3", "4"]
}

test "the whole tree fits a laptop, with none of its words cut off" {
  tab = open_tab("/")
  tab.resize(1280, 800)
  expect not tab.overflows_horizontally(css(".scroller"))
  for label in [
    "Account",
    "Help › Questions",
    "My Box › Fresh promise",
    "Meals › This week › Choose recipes",
  ] {
    expect not tab.overflows_horizontally(css(".node[data-label='{label}'] .name"))
  }
}

test "on a phone, a label's report comes into view and the tree follows a replay" {
  tab = open_tab("/")
  tab.resize(390, 800)
  expect not tab.overflows_horizontally(css("html"))
  tab.click("Meals")
  panel = tab.bounding_box(css(".inspector"))
  expect panel.width <= 390.0 and panel.y + panel.height <= 800.5
  tab.click("Close Meals")

  tab.click("Replay Ben: Flag an allergy")
  tab.type("Clicks made", "3")
  expect becomes_true(3s, () => tab.bounding_box(css(".dots circle")).x < 380.0)
}

test "clicking at random never breaks the page" {
  set_time_limit(120s)
  tab = open_shop()
  tab.set_frame_rate(4)
  tab.run_random_steps(120)
}
