// What stays picked out on going from one round to the other.
import test_tabs { BrowserTab, css, wait }
import ../shared/browsing { choose, go_to, open_rounds, press_in_dialog }
import ../../rules/seasons { spring, summer }
import ../shared/studies { bank }

with test_tabs

// The chosen task and kind with their rates, and then any outcome and label.
fn shown_as_chosen(tab: BrowserTab) -> List<Text> {
  tab.texts(css(".choice[aria-pressed=true], .node [aria-pressed=true] .name"))
    + tab.texts(css(".outcome[aria-pressed=true] .name")).map(it => Text(it.cut(' ').0))
}

test "the task, the kind and the label go by their pairs, however the other round spells them" {
  later = summer()
    .replace("a voucher", "a  voucher")
    .replace("New", "New\u{200b}")
    .replace("Tea", "T\u{200b}ea")
  tab = open_rounds(spring(), later)
  go_to(tab, "Before")
  for name in ["Use a voucher", "New", "Wrong"] { choose(tab, name) }
  tab.click("Shop › Tea")
  before = shown_as_chosen(tab)
  expect before == ["Use a voucher 0%", "New 0%", "Tea", "Wrong"]
  go_to(tab, "After")
  expect shown_as_chosen(tab).map(it => it.replace("\u{200b}", ""))
    == ["Use a voucher 60%", "New 60%", "Tea", "Wrong"]
  expect tab.has_text(css(".panel header p"), "wrong attempts · After")
  go_to(tab, "Before")
  expect shown_as_chosen(tab) == before
}

test "a task, a kind or a label that has no pair is cleared on going to the other round" {
  tab = open_rounds(spring(), summer().replace("New", "Staff"))
  go_to(tab, "Before")
  for name in ["Buy cake", "New", "Direct"] { choose(tab, name) }
  tab.click(each("Account", "Account › Vouchers"))
  go_to(tab, "After")
  expect shown_as_chosen(tab) == ["All tasks 56%", "Everyone 56%", "Direct"]
}

test "what-ifs are dropped, though the other round could have them, and Back restores them" {
  tab = open_rounds(spring(), spring())
  go_to(tab, "After")
  choose(tab, "Use a voucher")
  tab.click("What if “Use a voucher” were also in Shop › Cakes?")
  go_to(tab, "Before")
  expect shown_as_chosen(tab)[0] == "Use a voucher 35%" and tab.count(css(".what-ifs p")) == 0
  tab.back()
  expect shown_as_chosen(tab)[0] == "Use a voucher 85%"
    and tab.has_text(css(".masthead p"), "After")
}

// It has none of the labels or tasks that an attempt in another round refers to.
const smallest: Text = "Menu:\n A\nTask: T\nAnswer: A"

test "a replay ends, whether the round changes by a click or by Back" {
  tab = open_rounds(each(smallest, bank()), bank())
  go_to(tab, "Before")
  go_to(tab, "After")
  tab.click("Replay Ann: Find last year's interest certificate for your tax return")
  wait(2s)
  expect tab.is_visible("End replay")
  if each(true, false) { tab.back() } else { go_to(tab, "Before") }
  wait(1s)
  expect not tab.is_visible("End replay") and tab.is_visible("First wrong turns")
}

test "a test that's being taken ends when Back changes the round" {
  tab = open_rounds(smallest, spring())
  go_to(tab, "Before")
  go_to(tab, "After")
  tab.click("Take the test")
  press_in_dialog(tab, ["Try another task", "Help"])
  tab.back()
  expect tab.count(css("dialog")) == 0 and tab.texts(css(".node .name")) == ["Home", "A"]
}
