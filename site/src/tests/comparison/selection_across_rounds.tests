// What stays picked out on going from one round to the other, and on changing the rounds.
import test_tabs { BrowserTab, css, wait }
import ../shared/browsing { choose, go_to, open_later, open_rounds, press_in_dialog }
import ../../rules/seasons { spring, summer }
import ../shared/studies { bank, round_one, round_two }

with test_tabs

// The chosen task and kind with their rates, and then any outcome and label.
fn shown_as_chosen(tab: BrowserTab) -> List<Text> {
  tab.texts(css(".choice[aria-pressed=true], .node [aria-pressed=true] .name"))
    + tab.texts(css(".outcome[aria-pressed=true] .name")).map(it => Text(it.cut(' ').0))
}

test "the task, the kind and the label go by their pairs, however the other round spells them" {
  later = summer()
    .replace("a voucher", "a  voucher")
    .replace("New", "New\u{200b}")
    .replace("Tea", "T\u{200b}ea")
  tab = open_rounds(spring(), later)
  go_to(tab, "Before")
  for name in ["Use a voucher", "New", "Wrong"] { choose(tab, name) }
  tab.click("Shop › Tea")
  before = shown_as_chosen(tab)
  expect before == ["Use a voucher 0%", "New 0%", "Tea", "Wrong"]
  go_to(tab, "After")
  expect shown_as_chosen(tab).map(it => it.replace("\u{200b}", ""))
    == ["Use a voucher 60%", "New 60%", "Tea", "Wrong"]
  expect tab.has_text(css(".panel header p"), "wrong attempts · After")
  go_to(tab, "Before")
  expect shown_as_chosen(tab) == before
}

test "a task, a kind or a label that has no pair is cleared on going to the other round" {
  tab = open_rounds(spring(), summer().replace("New", "Staff"))
  go_to(tab, "Before")
  for name in ["Buy cake", "New", "Direct"] { choose(tab, name) }
  tab.click(each("Account", "Account › Vouchers"))
  go_to(tab, "After")
  expect shown_as_chosen(tab) == ["All tasks 56%", "Everyone 56%", "Direct"]
}

test "what-ifs are dropped, though the other round could have them, and Back restores them" {
  tab = open_rounds(spring(), spring())
  go_to(tab, "After")
  choose(tab, "Use a voucher")
  tab.click("What if “Use a voucher” were also in Shop › Cakes?")
  go_to(tab, "Before")
  expect shown_as_chosen(tab)[0] == "Use a voucher 35%" and tab.count(css(".what-ifs p")) == 0
  tab.back()
  expect shown_as_chosen(tab)[0] == "Use a voucher 85%"
    and tab.has_text(css(".masthead p"), "After")
}

// It has none of the labels or tasks that an attempt in another round refers to.
const smallest: Text = "Menu:\n A\nTask: T\nAnswer: A"

test "a replay ends, whether the round changes by a click or by Back" {
  tab = open_rounds(each(smallest, bank()), bank())
  go_to(tab, "Before")
  go_to(tab, "After")
  tab.click("Replay Ann: Find last year's interest certificate for your tax return")
  wait(2s)
  expect tab.is_visible("End replay")
  if each(true, false) { tab.back() } else { go_to(tab, "Before") }
  wait(1s)
  expect not tab.is_visible("End replay") and tab.is_visible("First wrong turns")
}

test "a test that's being taken ends when Back changes the round" {
  tab = open_rounds(smallest, spring())
  go_to(tab, "Before")
  go_to(tab, "After")
  tab.click("Take the test")
  press_in_dialog(tab, ["Try another task", "Help"])
  tab.back()
  expect tab.count(css("dialog")) == 0 and tab.texts(css(".node .name")) == ["Home", "A"]
}

test "a swap keeps the task, the kind, the label and the what-if with their own study" {
  tab = open_rounds(round_one, round_two)
  tab.visit("/#task=Buy+tea&users=New&label=Help&also=Buy+tea|Help")
  tab.click("Swap the rounds")
  expect tab.texts(css(".masthead p")) == ["After: One"]
  expect shown_as_chosen(tab) == ["Buy tea 100%", "New 100%", "Help"]
  expect tab.texts(css(".report[open] summary")) == ["Buy tea (supposed) 1 of 2"]
  expect tab.texts(css(".what-ifs p"))[0]
    .ends_with("100% of everyone would have found it, up from 50%.")
}

test "removing or replacing After keeps what going to Before would" {
  kept = "/#task=Get+help&outcome=direct&users=New&label=Shop"
  tab = open_rounds(round_one, round_two)
  tab.visit("{kept}&also=Get+help|Shop+›+Tea&round=after")
  expect tab.texts(css(".masthead p")) == ["After: Two"] and tab.count(css(".what-ifs p")) == 1
  if each(true, false) {
    tab.click("Remove After")
    expect tab.texts(css(".masthead p")) == ["One"]
  } else {
    open_later(tab, round_two)
    expect tab.texts(css(".masthead p, .kinds [aria-pressed=true], .task-detail h3"))
      == ["Comparison", "New", "Get help"]
    go_to(tab, "Before")
  }

  expect tab.address() == kept and tab.count(css(".what-ifs p")) == 0
}

test "a kind that only After has leaves the address on going to Before, or with After itself" {
  tab = open_rounds(round_one, round_two)
  tab.click("Staff")
  tab.click("Buy tea")
  expect tab.address() == "/#task=Buy+tea&users=Staff&view=comparison"
  if each(true, false) {
    go_to(tab, "Before")
    expect tab.address() == "/#task=Buy+tea"
  } else {
    open_later(tab, round_two)
    expect tab.address() == "/#task=Buy+tea&view=comparison"
  }
}

test "a link to a round has to spell its kind of user exactly, and one to the comparison needn't" {
  (rest, chosen) = each(("", "Everyone"), ("&view=comparison", "New"))
  tab = open_rounds(round_one, round_two)
  tab.visit("/#users=New+{rest}")
  expect tab.texts(css("#kinds [aria-pressed=true] .name, .kinds [aria-pressed=true]")) == [chosen]
}
