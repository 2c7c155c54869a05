// Opening, keeping and changing a pair of rounds.
import json
import test_tabs { BrowserTab, css, open_blank_tab, open_tab }
import ../shared/browsing { choose, go_to, open_file, open_later, open_rounds }
import ../../rules/fixtures { shop_file }
import ../../rules/seasons { spring, summer }
import ../shared/readers { outcome_counts }
import ../shared/studies { sample_counts }

with test_tabs

const spring_counts: List<Text> = ["57", "0", "12", "11"]
const summer_counts: List<Text> = ["38", "1", "13", "18"]

// What each round's dashboard is called, and its outcomes.
fn dashboards(tab: BrowserTab) -> List<Text> {
  ["Before", "After"].flat_map(round => {
    go_to(tab, round)
    tab.texts(css(".masthead p")) + outcome_counts(tab)
  })
}

fn is_alone(tab: BrowserTab, name: Text, counts: [Text]) -> Bool {
  tab.count(css("[role=tab]")) == 0
    and tab.texts(css(".masthead p")) == [name]
    and outcome_counts(tab) == counts
}

test "both rounds last through a reload, and stay in their own tab" {
  tab = open_rounds(spring(), summer())
  tab.reload()
  expect dashboards(tab) == ["Before: Spring"] + spring_counts + ["After: Summer"] + summer_counts
  expect not tab.stored_keys(each(:local, :device, :unsent)).has("study")
  expect outcome_counts(open_tab("/")) == sample_counts
}

test "a swap lasts through a reload, and removing After then leaves Summer alone" {
  tab = open_rounds(spring(), summer())
  tab.click("Swap the rounds")
  tab.reload()
  expect dashboards(tab) == ["Before: Summer"] + summer_counts + ["After: Spring"] + spring_counts
  tab.click("Remove After")
  expect is_alone(tab, "Summer", summer_counts) and tab.is_focused("Compare with a later round")
  tab.reload()
  expect is_alone(tab, "Summer", summer_counts)

  // This address is After's.
  tab.back()
  expect is_alone(tab, "Summer", summer_counts)
}

test "a swap leaves what's picked out with its own study" {
  tab = open_rounds(spring(), summer())
  go_to(tab, "Before")
  choose(tab, "Buy cake")
  tab.click("Swap the rounds")
  expect tab.texts(css(".masthead p, .headline h2")) == ["After: Spring", "“Buy cake”"]
}

test "Back after a swap or a removal applies the old address to the study that it then shows" {
  (change, round, masthead) = each(
    ("Swap the rounds", "", "Before: New shop"),
    ("Remove After", "&round=after", "Corner shop"),
  )
  tab = open_rounds(shop_file, shop_file.replace("Corner shop", "New shop"))
  tab.visit("/#task=Buy+a+loaf&also=Buy+a+loaf%7CHelp{round}")
  tab.click(change)
  tab.back()
  expect tab.texts(css(".masthead p, .answers li")) == [masthead, "Food › Bread", "Help (supposed)"]
}

test "After can be replaced, and Before stays" {
  tab = open_rounds(spring(), spring())
  go_to(tab, "After")
  open_later(tab, summer())
  expect dashboards(tab) == ["Before: Spring"] + spring_counts + ["After: Summer"] + summer_counts
}

test "a later round is refused as a study is, and changes nothing" {
  tab = open_rounds(spring(), summer())
  address = tab.address()
  open_later(tab, summer() + "Attempt: P1 | New | Help | chose")
  expect tab.has_text(css("dialog .alert"), "Line 88: “P1” already has an attempt")
  open_later(tab, [0xff, 0xfe, 0x00])
  expect tab.is_visible("That file isn't plain text.")
  open_later(tab, "#".repeat(1_000_001))
  expect tab.has_text(css("dialog .alert"), "over 1 MB")
  tab.click("Close")
  open_file(tab, "Nonsense")
  tab.click("Close")
  tab.reload()
  expect tab.address() == address
  expect dashboards(tab) == ["Before: Spring"] + spring_counts + ["After: Summer"] + summer_counts
}

test "opening a study ends the comparison" {
  tab = open_rounds(spring(), summer())
  go_to(tab, "After")
  open_file(tab, spring())
  expect is_alone(tab, "Spring", spring_counts) and tab.address() == "/"
  tab.reload()
  expect is_alone(tab, "Spring", spring_counts)
}

test "the sample can be either round" {
  tab = open_tab("/")
  open_later(tab, spring())
  tab.click("Swap the rounds")
  tab.reload()
  expect dashboards(tab)[5..] == ["After: Sprig, a made-up meal kit app"] + sample_counts
}

test "the sample's second round, once it's Before, is like a study of the designer's own" {
  tab = open_tab("/")
  tab.click("Compare with a later round")
  tab.click("Use the sample's second round")
  tab.click("Swap the rounds")
  tab.click("Replace After")
  expect tab.is_visible("Choose a file") and not tab.is_visible("Use the sample's second round")
  tab.click("Close")
  tab.click("Remove After")
  expect tab.texts(css(".masthead p, #tasks [aria-pressed=true]"))
    == ["Sprig, with a revised menu", "All tasks 66%"]
  tab.click("Open a study")
  tab.click("Show the sample")
  expect outcome_counts(tab) == sample_counts
}

// Opens a tab that an earlier visit left these files in.
fn open_holding(files: List<Text>, address: Str) -> BrowserTab {
  tab = open_blank_tab()
  tab.store(:tab, "study", "\{\"files\":{json.encode(files)}}")
  tab.visit(address)
  tab
}

test "a tab holds the sample as an empty file" {
  tab = open_holding(["", spring()], "/")
  expect dashboards(tab)[..5] == ["Before: Sprig, a made-up meal kit app"] + sample_counts
  tab.click("Replace After")
  expect tab.is_visible("Use the sample's second round")
}

test "if both files that a tab holds are now refused, it shows the sample and the first's reason" {
  tab = open_holding(["Menu:", "Nonsense"], "/")
  expect outcome_counts(tab) == sample_counts
  expect tab.texts(css("#refusal p"))
    == ["Your study couldn't be opened, so this is the sample. There are no tasks in this file."]
}

test "if either file that a tab holds is now refused, the other is open alone" {
  texts: List<Text> = [spring(), "Nonsense"]
  tab = open_holding(each(texts, texts.reversed()), "/#round=after")
  expect is_alone(tab, "Spring", spring_counts)
  expect tab.has_text(
    css("#refusal"),
    "One of your rounds couldn't be opened, so this is the other. Line 1:",
  )
  tab.click("Dismiss")
  tab.reload()
  expect is_alone(tab, "Spring", spring_counts) and tab.count(css("#refusal")) == 0
}
