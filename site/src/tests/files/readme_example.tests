// The study that README.md shows a newcomer gives the figures that it says.
import test_tabs { css, open_tab }
import ../shared/browsing { open_file }
import ../shared/readers { outcome_counts }

with test_tabs

const readme: Str = embed "../../../../README.md"

test "README.md's example opens as it's shown, and Offers is its lure" {
  from_example = readme.cut_text("```text\n").1 else panic("README.md has an example")
  tab = open_tab("/")
  open_file(tab, from_example.cut_text("```").0)
  expect tab.texts(css("#tasks .choice")) == ["All tasks 50%", "Buy pears 50%"]
  expect outcome_counts(tab) == ["1", "1", "1", "1"]
  expect tab.texts(css(".panel h2, .panel header p, .lures .name, .lures .count"))
    == ["First wrong turns", "2 of 4 attempts left the right path.", "Offers", "2"]

  tab.click("Offers")
  expect tab.texts(css("#attracts summary")) == ["Buy pears 2 of 4"]
  expect tab.texts(css(".backed-out .place, .expected .place, .truth li"))
    == ["Offers 1", "Offers 1", "Food › Pears"]
}
