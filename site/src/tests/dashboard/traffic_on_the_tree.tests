// The figures for the sample study were worked out from sample.txt by a separate script.
import test_tabs { css, open_tab }
import ../shared/browsing { choose, open_shop }
import ../shared/readers { figures, outcome_counts, ribbon }
import ../shared/studies { shop_counts }

with test_tabs

test "choosing a task redraws the tree with its traffic" {
  tab = open_tab("/")
  choose(tab, "Feed two more")
  expect figures(tab, ".wrong-turns") == "Meals 15, Account 7"
  expect figures(tab, "[data-outcome=direct]") == "Box size 20"
  expect tab.texts(css(".node.answer .name")) == ["Box size"]
  expect ribbon(tab, "My Box") == ["0.0", "21.0"]
}

test "neither way to a task's two answers is drawn as wrong" {
  tab = open_tab("/")
  choose(tab, "Skip a week")
  for label in ["My Box", "My Box › Deliveries", "Account", "Account › Plan"] {
    expect ribbon(tab, label)[0] == "0.0" and ribbon(tab, label)[1] != "0.0"
    expect tab.count(css(".node[data-label='{label}'] .wrong-turns")) == 0
  }

  expect tab.texts(css(".node[data-label='Meals'] .wrong-turns")) == ["7"]
}

test "filters that leave nobody say so, and can be cleared" {
  tab = open_tab("/")
  choose(tab, "Change your card")
  choose(tab, "Wrong")
  expect figures(tab, ".visitors") == ""
  tab.click("Clear the filters")
  expect figures(tab, ".visitors").starts_with("Home 320,") and not tab.is_visible(css(".nobody"))
}

test "every figure on the tree is what was worked out by hand" {
  tab = open_shop()
  expect figures(tab, ".visitors")
    == "Home 10, Food 5, Fruit 2, Pears 1, Bread 2, Offers 7, Ripe now 4, Vouchers 3, Help 1"
  expect figures(tab, ".wrong-turns") == "Fruit 1, Offers 3, Vouchers 1, Help 1"
  expect figures(tab, "[data-outcome=direct]") == "Pears 1, Bread 1, Ripe now 2"
  expect figures(tab, "[data-outcome=wrong]") == "Bread 1, Ripe now 2, Vouchers 1"
  expect figures(tab, "[data-outcome=abandoned]") == "Home 1, Offers 1"

  // The busiest ribbon has 7 attempts and is 21 wide, so each attempt adds 3.
  expect ribbon(tab, "Offers") == ["21.0", "9.0"] and ribbon(tab, "Food") == ["0.0", "15.0"]
  expect ribbon(tab, "Offers › Ripe now") == ["12.0", "6.0"]
  expect ribbon(tab, "Help") == ["3.0", "0.0"]
  expect ribbon(tab, "Food › Fruit › Plums") == ["0.0", "0.0"]
}

test "an outcome and a kind of user each narrow the tree" {
  tab = open_shop()
  choose(tab, "Wrong")
  expect figures(tab, ".visitors")
    == "Home 4, Food 2, Fruit 1, Bread 1, Offers 3, Ripe now 2, Vouchers 1, Help 1"
  expect tab.texts(css("#tasks .rate")) == ["40%", "60%", "20%"]
  expect outcome_counts(tab) == shop_counts
  choose(tab, "New")
  expect figures(tab, ".visitors") == "Home 1, Offers 1, Ripe now 1"
  expect tab.texts(css("#tasks .rate")) == ["75%", "100%", "50%"]
}

test "only the worst lures stand out" {
  expect open_tab("/").texts(css(".node.lure .name")) == ["Meals", "Account"]
}
