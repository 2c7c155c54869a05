// Choosing a task or a kind of user. The sample's figures were worked out from sample.txt by a
// separate script.
import test_tabs { css, open_tab }
import ../shared/browsing { choose }
import ../shared/readers { outcome_counts }
import ../shared/studies { sample_counts }

with test_tabs

test "a task shows its question, its answers and its own outcomes" {
  tab = open_tab("/")
  choose(tab, "Skip a week")
  expect tab.has_text(css(".headline h2"), "You'll be away next week")
  expect tab.texts(css(".answers li"))
    == ["My Box › Deliveries › Calendar", "Account › Plan › Take a break"]
  expect outcome_counts(tab) == ["20", "13", "3", "4"]
}

test "a second click clears a filter" {
  tab = open_tab("/")
  choose(tab, "Sprig regular")
  expect outcome_counts(tab) == ["62", "10", "20", "4"]
  choose(tab, "Sprig regular")
  expect outcome_counts(tab) == sample_counts and tab.address() == "/"
}

test "the filters last through a reload, and Back undoes one" {
  tab = open_tab("/")
  choose(tab, "Skip a week")
  choose(tab, "Invite a friend")
  tab.reload()
  expect outcome_counts(tab) == ["5", "3", "16", "16"]
  tab.back()
  expect outcome_counts(tab) == ["20", "13", "3", "4"]
}
