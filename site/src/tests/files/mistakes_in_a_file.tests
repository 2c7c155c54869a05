// A slip in a file is refused, or read as it was meant. It never changes a figure unnoticed.
import test_tabs { BrowserTab, css, open_tab, wait }
import ../shared/browsing { choose, node, open_file, open_later, open_study }
import ../../rules/fixtures { tea_file }
import ../shared/readers { outcome_counts }
import ../shared/studies { sample_counts }

with test_tabs

fn tea_with(lines: [Str]) -> Text { "{tea_file}\n{lines.join("\n")}" }

fn dialog_alert(tab: BrowserTab) -> Text { tab.texts(css("dialog .alert")).join("") }

test "a volunteer's second attempt at a task is refused, but they can try another task" {
  tab = open_tab("/")
  again = "Attempt: Ann | Regular | Café > Hot drinks | chose"
  open_file(tab, tea_with([again]))
  expect dialog_alert(tab) == "Line 10: “Ann” already has an attempt at this task, on line 8."
  expect outcome_counts(tab) == sample_counts

  open_file(tab, tea_with(["Task: Get cake", "Answer: Café > Cakes", again]))
  expect tab.has_text(css(".headline p"), "2 volunteers tried 2 tasks")
  expect outcome_counts(tab) == ["1", "0", "2", "0"]
}

const without_task_line: List<Str> = [
  "Answer: Café > Cakes",
  "Attempt: Cy | New | Café > Hot drinks | chose",
]

test "a missing Task line is noticed, though the tasks have no prompts" {
  tab = open_tab("/")
  open_file(tab, tea_with(without_task_line))
  expect dialog_alert(tab)
    == "Line 10: This answer comes after an attempt at “Get tea”. Is a Task: line missing?"
}

fn notice(tab: BrowserTab) -> Text { tab.texts(css("main .alert p")).join("") }

test "a tab that holds a file which is now refused says so, until another is opened" {
  tab = open_study(tea_with(without_task_line))
  expect outcome_counts(tab) == sample_counts
  expect notice(tab)
    == "Your study couldn't be opened, so this is the sample. Line 10: This answer comes after an attempt at “Get tea”. Is a Task: line missing?"

  open_file(tab, tea_file)
  expect notice(tab) == "" and outcome_counts(tab) == ["1", "0", "1", "0"]
}

test "a held file's refusal gives the reason that opening it would, until it's dismissed" {
  set_time_limit(120s)
  file = each(
    tea_with(["Attempt: Ann | New | Offers | chose"]),
    tea_with(["Attempt: Cy | New | Nowhere | chose"]),
    tea_with(["Task: Unanswered"]),
    Text(" "),
  )

  tab = open_study(file)
  choose(tab, "Skip a week")
  tab.reload()
  open_file(tab, file)
  expected = "Your study couldn't be opened, so this is the sample. {dialog_alert(tab)}"
  open_file(tab, "Nonsense")
  tab.click("Close")
  expect notice(tab) == expected

  tab.click("Dismiss")
  expect notice(tab) == "" and tab.address() == "/#task=Skip+a+week"
  tab.reload()
  expect notice(tab) == "" and outcome_counts(tab) == ["20", "13", "3", "4"]
}

test "a held file's refusal is in view after a reload, though the page had been scrolled" {
  tab = open_study(tea_with(without_task_line))
  tab.scroll_by(css(".headline"), 0.0, 600.0)
  tab.reload()
  wait(1s)
  expect -1.0 < tab.bounding_box(css("main .alert")).y < 700.0
}

test "a tab that holds no file has nothing to say" { expect notice(open_tab("/")) == "" }

// The accent is typed apart, and the space is a no-break one.
const pasted_path = "Cafe\u{301} > Hot\u{a0}drinks"

test "a step means the label that reads the same, but capitals count" {
  tab = open_tab("/")
  open_file(tab, tea_with(["Attempt: Cy | New | {pasted_path} | chose"]))
  expect dialog_alert(tab) == "" and outcome_counts(tab) == ["2", "0", "1", "0"]

  open_file(tab, tea_with(["Attempt: Cy | New | café > Hot drinks | chose"]))
  expect dialog_alert(tab) == "Line 10: There's no “café” in “Home”."
}

test "a step that could mean two labels has to spell one of them exactly" {
  file = tea_with(["Attempt: Cy | New\u{200b} | {pasted_path} | chose"])
    .replace("Cakes", "Cakes\n    Hot  drinks")
  tab = open_tab("/")
  open_file(tab, file)
  expect dialog_alert(tab).starts_with("Line 11: ")
    and dialog_alert(tab).contains("could mean more than one label in “Café”")

  open_file(tab, file.replace("\u{a0}", "  "))
  expect outcome_counts(tab) == ["1", "0", "2", "0"]
}

test "a zero-width space doesn't make a second kind of user" {
  tab = open_tab("/")
  open_file(tab, tea_with(["Attempt: Cy | New\u{200b} | {pasted_path} | chose"]))
  expect outcome_counts(tab) == ["2", "0", "1", "0"]
  expect tab.texts(css("#kinds .choice")) == ["Everyone 67%", "New 67%"]
}

fn fruit_with(line_4: Str) -> Text {
  """
    Menu:
      Food
        Pears
    {line_4}
        Figs
    Task: Buy pears
    Answer: Food > Pears
    Attempt: Ann | New | Food > Pears | chose
    Attempt: Bo | New | Food > Plums | chose
    """
}

const retype_line_4 =
  "Line 4: This label's indent has an invisible character in it. Retype the indent."

test "an invisible character in an indent is refused at its own line, as a later round too" {
  set_time_limit(120s)
  file = fruit_with(
    each(
      "  \u{200b}  Plums",
      "  \u{200e}  Plums",
      "  \u{2060}  Plums",
      "  \u{ad}  Plums",
      "  \u{feff}  Plums",
      "\u{200b}    Plums",
    )
  )

  tab = open_study(tea_file)
  for text in [file, Text(file.cut_last('\n').0)] {
    open_file(tab, text)
    expect dialog_alert(tab) == retype_line_4
    tab.click("Close")
    open_later(tab, text)
    expect dialog_alert(tab) == retype_line_4
    tab.click("Close")
  }

  expect outcome_counts(tab) == ["1", "0", "1", "0"]
    and tab.is_visible("Compare with a later round")
}

test "an invisible character that comes after the whole indent is part of the name" {
  tab = open_study(fruit_with("    \u{200b}Plums"))
  expect ["Pears", "\u{200b}Plums", "Figs"].all(name => tab.count(node("Food › {name}")) == 1)
  expect outcome_counts(tab) == ["1", "0", "1", "0"]
  expect tab.texts(css("tbody tr:last-child .wrong-turn")).join("").ends_with("Plums")
}
