// Steps and questions that the page tests share.
import json
import test_tabs { BrowserTab, css, open_blank_tab, role }
import ../../rules/fixtures { shop_file }

// Clicks a task, a kind of user or an outcome.
pub fn choose(tab: BrowserTab, name: Str) { tab.click(css(".choice, .outcome", showing: name)) }

pub fn outcome_counts(tab: BrowserTab) -> List<Text> { tab.texts(css(".outcome .count")) }

// Reads one figure from each label of the tree that has it, as in "Food 3, Help 1".
pub fn figures(tab: BrowserTab, selector: Str) -> Text {
  names = tab.texts(css(".node:has({selector}) .name"))
  numbers = tab.texts(css(".node {selector}"))
  List.filled_by(names.size, i => "{names[i]} {numbers[i]}").join(", ")
}

// The widths of the ribbon into a label: all of it if any went astray, and its right share.
pub fn ribbon(tab: BrowserTab, label: Str) -> List<Text> {
  ["astray", "onward"].map(part => {
    width = tab.attribute(css("g[data-label='{label}'] .{part}"), "stroke-width") else ""
    (width.to_float() else panic("a ribbon has a width")).to_fixed(1)
  })
}

pub fn open_file(tab: BrowserTab, bytes: [u8]) {
  if not tab.is_visible(css("dialog")) { tab.click("Open a study") }
  tab.add_file("study.txt", "text/plain", bytes)
  tab.drop_files(css(".drop"), ["study.txt"])
}

// Opens a later round, or replaces the one that's there.
pub fn open_later(tab: BrowserTab, bytes: [u8]) {
  if not tab.is_visible(css("dialog")) {
    tab.click(
      if tab.is_visible("Replace After") { "Replace After" } else { "Compare with a later round" }
    )
  }

  open_file(tab, bytes)
}

pub fn open_rounds(before: Str, after: Str, width: Int = 1280, height: Int = 800) -> BrowserTab {
  tab = open_study(before, width, height)
  open_later(tab, after)
  tab
}

// Goes to Before, After or Comparison.
pub fn go_to(tab: BrowserTab, name: Str) { tab.click(role(:tab, name)) }

pub fn open_study(
  text: Str,
  width: Int = 1280,
  height: Int = 800,
  address: Str = "/",
) -> BrowserTab {
  tab = open_blank_tab()
  tab.resize(width, height)
  tab.store(:tab, "study", json.encode(Text(text)))
  tab.visit(address)
  tab
}

// Opens the page with the corner shop's study, whose figures can be worked out by hand.
pub fn open_shop() -> BrowserTab { open_study(shop_file) }

pub fn node(label: Str) -> Text { css(".node[data-label='{label}']") }
