// The steps that page tests share: opening studies, and pressing the page's controls.
import json
import test_tabs { BrowserTab, css, open_blank_tab, role }
import ../../rules/fixtures { shop_file }

// Clicks a task, a kind of user or an outcome.
pub fn choose(tab: BrowserTab, name: Str) { tab.click(css(".choice, .outcome", showing: name)) }

pub fn open_file(tab: BrowserTab, bytes: [u8]) {
  if not tab.is_visible(css("dialog")) { tab.click("Open a study") }
  tab.add_file("study.txt", "text/plain", bytes)
  tab.drop_files(css(".drop"), ["study.txt"])
}

// Opens a later round, or replaces the one that's there.
pub fn open_later(tab: BrowserTab, bytes: [u8]) {
  if not tab.is_visible(css("dialog")) {
    tab.click(
      if tab.is_visible("Replace After") { "Replace After" } else { "Compare with a later round" }
    )
  }

  open_file(tab, bytes)
}

pub fn open_rounds(before: Str, after: Str, width: Int = 1280, height: Int = 800) -> BrowserTab {
  tab = open_study(before, width, height)
  open_later(tab, after)
  tab
}

// Goes to Before, After or Comparison.
pub fn go_to(tab: BrowserTab, name: Str) { tab.click(role(:tab, name)) }

pub fn open_study(
  text: Str,
  width: Int = 1280,
  height: Int = 800,
  address: Str = "/",
) -> BrowserTab {
  tab = open_blank_tab()
  tab.resize(width, height)
  tab.store(:tab, "study", json.encode(Text(text)))
  tab.visit(address)
  tab
}

// Opens the page with the corner shop's study, whose figures can be worked out by hand.
pub fn open_shop() -> BrowserTab { open_study(shop_file) }

pub fn node(label: Str) -> Text { css(".node[data-label='{label}']") }

// The buttons of "Take the test", whose labels are also on the tree behind it.
pub fn dialog_button(name: Str) -> Text { css("dialog button", text: name) }

pub const dialog_back = css("dialog [aria-label=Back]")

pub fn press_in_dialog(tab: BrowserTab, names: [Str]) {
  for name in names { tab.click(dialog_button(name)) }
}
