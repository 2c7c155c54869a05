// The figures for the sample study were worked out from sample.txt by a separate script.
import test_tabs { css, open_tab }
import ./browsing { choose, figures, ribbon }

with test_tabs

test "choosing a task redraws the tree with its traffic" {
  tab = open_tab("/")
  choose(tab, "Feed two more")
  expect figures(tab, ".wrong-turns") == "Meals 15, Account 7"
  expect figures(tab, "[data-outcome=direct]") == "Box size 20"
  expect tab.texts(css(".node.answer .name")) == ["Box size"]
  expect ribbon(tab, "My Box") == ["0.0", "21.0"]
}

test "neither way to a task's two answers is drawn as wrong" {
  tab = open_tab("/")
  choose(tab, "Skip a week")
  for label in ["My Box", "My Box › Deliveries", "Account", "Account › Plan"] {
    expect ribbon(tab, label)[0] == "0.0" and ribbon(tab, label)[1] != "0.0"
    expect tab.count(css(".node[data-label='{label}'] .wrong-turns")) == 0
  }

  expect tab.texts(css(".node[data-label='Meals'] .wrong-turns")) == ["7"]
}

test "filters that leave nobody say so, and can be cleared" {
  tab = open_tab("/")
  choose(tab, "Change your card")
  choose(tab, "Wrong")
  expect figures(tab, ".visitors") == ""
  tab.click("Clear the filters")
  expect figures(tab, ".visitors").starts_with("Home 320,") and not tab.is_visible(css(".nobody"))
}
