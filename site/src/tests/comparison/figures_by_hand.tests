// The comparison of Spring with Summer, as it was worked out by hand.
import test_tabs { BrowserTab, css, open_tab }
import ../shared/browsing { choose, go_to, open_later, open_rounds }
import ../../rules/seasons { spring, summer }
import ../shared/readers { outcome_counts, overall, task_rows, unpaired }
import ../shared/studies { sample_counts }

with test_tabs

fn check_seasons(tab: BrowserTab) {
  expect task_rows(tab) == [
    "Use a voucher | 35% 7 of 20 | 80% 16 of 20 | +45 | Better",
    "Track an order | 90% 18 of 20 | 55% 11 of 20 | −35 | Worse",
    "Buy tea Prompt changed | 60% 12 of 20 | 70% 7 of 10 | +10 | Could be chance",
  ]

  expect overall(tab) == "62% 37 of 60 | 68% 34 of 50 | +6 | Covers 3 tasks"
  expect unpaired(tab)
    == ["Only in Before", "Buy cake 100% 20 of 20", "Only in After", "Ask a question 25% 5 of 20"]
}

fn chosen_task(tab: BrowserTab) -> List<Text> { tab.texts(css("#tasks [aria-pressed=true]")) }

test "each task has both rounds' figures and a verdict, and Overall leaves out the unpaired" {
  tab = open_rounds(spring(), summer().replace("Track an", each("Track an", "Track  an")))
  check_seasons(tab)
  expect tab.name_of(css("tbody tr:first-child td:nth-child(3) .outcome-bar"))
    == "15 direct, 1 roundabout, 4 wrong, 0 abandoned"
  go_to(tab, "Before")
  expect chosen_task(tab) == ["All tasks 71%"]
  go_to(tab, "After")
  expect chosen_task(tab) == ["All tasks 56%"]
}

test "a prompt has only changed if the words that volunteers saw read differently" {
  (prompt, is_changed) = each(("Buy  tea", false), ("", false), ("Buy Tea", true))
  tab = open_rounds(spring(), summer().replace("You've run out of tea.", prompt))
  expect tab.is_visible("Prompt changed") == is_changed
}

test "a kind of user narrows all of the comparison" {
  tab = open_rounds(spring(), summer())
  tab.click("Regular")
  expect task_rows(tab) == [
    "Use a voucher | 70% 7 of 10 | 100% 10 of 10 | +30 | Could be chance",
    "Track an order | 100% 10 of 10 | 100% 10 of 10 | 0 | Could be chance",
    "Buy tea Prompt changed | 100% 10 of 10 | No attempts | None | Too few",
  ]

  expect overall(tab) == "85% 17 of 20 | 100% 20 of 20 | +15 | Covers 2 tasks"
  expect unpaired(tab)
    == ["Only in Before", "Buy cake 100% 10 of 10", "Only in After", "Ask a question 50% 5 of 10"]
  tab.click(each("Regular", "Everyone"))
  check_seasons(tab)
}

test "a kind that only After has lasts through a swap and a reload, and only goes to its own round" {
  tab = open_rounds(spring(), summer().replace("Regular", "Staff"))
  expect tab.texts(css(".kinds button")) == ["Everyone", "New", "Regular", "Staff"]
  tab.click("Staff")
  expect task_rows(tab)[0] == "Use a voucher | No attempts | 100% 10 of 10 | None | Too few"
  expect overall(tab) == "No attempts | No attempts | None | Covers 0 tasks"
  tab.click("Swap the rounds")
  tab.reload()
  expect task_rows(tab)[1] == "Use a voucher | 100% 10 of 10 | No attempts | None | Too few"
  (round, kind) = each(("Before", "Staff"), ("After", "Everyone"))
  go_to(tab, round)
  expect tab.texts(css("#kinds [aria-pressed=true] .name")) == [kind]
}

test "the comparison ignores the outcome and the what-ifs, which wait in their own round" {
  (label, kept) = each(("Help", ["Help"][..]), ("Account", ["Help"][..0]))
  tab = open_rounds(spring(), summer())
  go_to(tab, "Before")
  choose(tab, "Use a voucher")
  tab.click("What if “Use a voucher” were also in Shop › Cakes?")
  tab.click(label)
  choose(tab, "Wrong")
  expect chosen_task(tab) == ["Use a voucher 85%"]

  go_to(tab, "Comparison")
  check_seasons(tab)
  expect tab.has_text(css(".left-out"), "What-ifs are left out")
  go_to(tab, "After")
  expect chosen_task(tab) == ["Use a voucher 80%"] and tab.count(css(".what-ifs p")) == 0
  expect tab.texts(css(".outcome[aria-pressed=true] .name")) == ["Wrong 20%"]
  expect tab.texts(css(".node [aria-pressed=true] .name")) == kept.map(it => Text(it))

  tab.back()
  if each(true, false) { tab.back() } else { go_to(tab, "Before") }
  expect chosen_task(tab) == ["Use a voucher 85%"] and tab.is_visible("Close {label}")
  tab.click("Undo for “Use a voucher”")
  go_to(tab, "Comparison")
  expect tab.count(css(".left-out")) == 0
}

test "a swap exchanges Better and Worse, and the rows follow the new Before" {
  tab = open_rounds(spring(), summer())
  tab.click("Swap the rounds")
  tab.reload()
  expect tab.texts(css("hgroup p")) == ["Before is Summer, and After is Spring."]
  expect task_rows(tab) == [
    "Buy tea Prompt changed | 70% 7 of 10 | 60% 12 of 20 | −10 | Could be chance",
    "Use a voucher | 80% 16 of 20 | 35% 7 of 20 | −45 | Worse",
    "Track an order | 55% 11 of 20 | 90% 18 of 20 | +35 | Better",
  ]
}

test "a refused file leaves the figures, and a round with no task in common has none" {
  tab = open_rounds(spring(), summer())
  open_later(tab, summer() + "Attempt: P1 | New | Help | chose")
  tab.click("Close")
  check_seasons(tab)
  open_later(tab, "Menu:\n A\nTask: T\nAnswer: A")
  expect tab.is_visible("No task is in both rounds.") and tab.count(css(".unpaired li")) == 5
  expect overall(tab) == "No attempts | No attempts | None | Covers 0 tasks"
}

// The second round's counts are those that it was made up to have.
test "the sample offers a second round, in which tasks got better and worse" {
  tab = open_tab("/")
  expect outcome_counts(tab) == sample_counts and tab.count(css("[role=tab]")) == 0
  tab.click("Compare with a later round")
  tab.click("Use the sample's second round")
  tab.reload()
  expect task_rows(tab) == [
    "Flag an allergy | 38% 15 of 40 | 80% 32 of 40 | +42 | Better",
    "Skip a week | 83% 33 of 40 | 80% 32 of 40 | −3 | Could be chance",
    "Report bad food Prompt changed | 50% 20 of 40 | 60% 24 of 40 | +10 | Could be chance",
    "Leave a gate code | 60% 24 of 40 | 58% 23 of 40 | −2 | Could be chance",
    "Invite a friend | 20% 8 of 40 | 65% 26 of 40 | +45 | Better",
    "Feed two more | 50% 20 of 40 | 55% 22 of 40 | +5 | Could be chance",
    "Change your card | 93% 37 of 40 | 45% 18 of 40 | −48 | Worse",
  ]

  tab.click("Open a study")
  tab.click("Show the sample")
  expect outcome_counts(tab) == sample_counts and tab.count(css("[role=tab]")) == 0
}

test "the sample's second round isn't offered for a study of the designer's own" {
  tab = open_rounds(spring(), summer())
  tab.click("Replace After")
  expect tab.is_visible("Choose a file") and not tab.is_visible("Use the sample's second round")
}
