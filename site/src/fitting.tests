// A label's words fit beside its count, even where the tree is at its narrowest.
import test_tabs { css, open_tab }
import ./browsing { figures }

with test_tabs

test "on a phone, Home is whole beside its count" {
  tab = open_tab("/")
  tab.resize(390, 800)
  expect figures(tab, ".visitors").starts_with("Home 320,")
  expect not tab.overflows_horizontally(css(".node .name, .node .pill"))
  expect tab.texts(css(".lures .name, .lures .count"))[..4] == ["Account", "80", "Meals", "23"]
}
