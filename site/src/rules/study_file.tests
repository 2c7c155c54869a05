import ./fixtures { attempt_through, shop, shop_file, shop_study }

test "a file gives the menu, the tasks and the attempts" {
  study = shop_study()
  expect study.name == "Corner shop" and study.menu == shop()
  expect study.tasks[0]
    == Task { name: "Buy pears", prompt: "You'd like some pears.", answers: [3, 7] }
  expect study.kinds() == ["New", "Regular"] and study.volunteer_count() == 5
  expect study.trials[3] == Trial {
    volunteer: "Di",
    kind: "Regular",
    task_id: 0,
    attempt: attempt_through(shop(), "Offers, Vouchers, Offers", :gave_up),
  }
}

test "each attempt is judged by its own task" {
  outcomes = shop_study().runs().map(run => run.verdict.outcome)
  expect outcomes[..5] == [:direct, :roundabout, :wrong, :abandoned, :direct]
  expect outcomes[5..] == [:roundabout, :wrong, :wrong, :abandoned, :wrong]
}

test "a file from Windows, or one indented with tabs, reads the same" {
  expect read_study("\u{feff}" + shop_file.replace("\n", "\r\n")) == shop_study()
  expect read_study(shop_file.replace("  ", "\t")) == shop_study()
}

test "a task needs no prompt, an answer counts once, and only a line's first # makes a comment" {
  study = read_study("Menu:\n# Not a label\n #1 deals\nTask: T\nAnswer: #1 deals\nAnswer: #1 deals")
  expect study.menu.size() == 2 and study.menu.name(1) == "#1 deals"
  expect study.tasks == [Task { name: "T", prompt: "T", answers: [1] }]
}

fn complaint(text: Str) -> Text {
  _ = read_study(text) catch problem { return problem.describe() }
  "none"
}

fn complaint_about(line: Str) -> Text {
  complaint("Menu:\n  A\n    B\nTask: T\nAnswer: A > B\n{line}")
}

test "a path that couldn't have been clicked is refused" {
  expect complaint_about("Attempt: Ann | New | A > B | chose") == "none"
  expect complaint_about("Attempt: Ann | New | B | chose") == "Line 6: There's no “B” in “Home”."
  expect complaint_about("Attempt: Ann | New | .. | gave up")
    == "Line 6: There's no “..” in “Home”."
  expect complaint_about("Attempt: Ann | New | A | chose").contains("“A” is a menu")
  expect complaint_about("Attempt: Ann | New | | chose").contains("“Home” is a menu")
  expect complaint_about("Answer: A").contains("“A” is a menu")
}

test "a line with a part missing is refused" {
  expect complaint_about("Attempt: Ann | A > B | chose").contains("four parts")
  expect complaint_about("Attempt: Ann | New | A > B | done").contains("“chose” or “gave up”")
  expect complaint_about("Attempt: | New | A > B | chose").contains("needs a name")
  expect complaint_about("Attempt: Ann | | A > B | chose").contains("needs a kind")
  expect complaint_about("Atempt: Ann").starts_with("Line 6: Expected Study:")
}

test "a name with nothing in it but zero-width spaces is blank" {
  blank = each("\u{200b}", "\u{200b} \u{200b}")
  expect complaint_about("Attempt: {blank} | New | A > B | chose").contains("needs a name")
  expect complaint_about("Attempt: Ann | {blank} | A > B | chose").contains("needs a kind")
  expect complaint_about("Task: {blank}").contains("needs a name")
  expect complaint_about("Study: {blank}").contains("needs a name")
  expect read_study(shop_file.replace("  Help\n", "  Help\n  {blank}\n")) == shop_study()
}

test "each of five zero-width characters leaves a line or a name blank" {
  blank = each("\u{200b}", "\u{200c}", "\u{200d}", "\u{2060}", "\u{feff}")
  expect read_study(shop_file.replace("  Help\n", "{blank}\n  {blank} \n  Help\n")) == shop_study()
  expect complaint_about(" {blank}") == "none"
  expect complaint_about("Task: {blank}").contains("needs a name")
}

test "a study that's incomplete, ambiguous or out of order is refused" {
  expect complaint("") == "There are no tasks in this file."
  expect complaint_about("Task: U") == "The task “U” has no answer."
  expect complaint_about("Task: T") == "Line 6: There's already a task called “T”."
  expect complaint_about("Menu:") == "Line 6: The menu has to come before the tasks."
  expect complaint("Answer: A") == "Line 1: This has to come after a Task: line."
  expect complaint("Menu:\n  A\n  A") == "Line 3: “Home” already has “A” in it."
  expect complaint("Menu:\n  A › B").starts_with("Line 2: A label can't")
  expect complaint("Menu:\n  A > B").starts_with("Line 2: A label can't")
  expect complaint("Menu:\n  A | B").starts_with("Line 2: A label can't")
  expect complaint("Menu:\n  ..").starts_with("Line 2: A label can't")
}

test "a task whose Task line is missing isn't joined to the one before it" {
  expect complaint(shop_file.replace("Task: Buy a loaf", "# Task: Buy a loaf"))
    == "Line 25: “Buy pears” already has a prompt. Is a Task: line missing?"
}

test "a label whose place depends on how wide a tab is, is refused" {
  expect complaint("Menu:\n  Offers\n  Food\n\tPears\nTask: T\nAnswer: Offers")
    .starts_with("Line 4: This label and the one above it are indented with different")
}

test "no-break spaces, as in text that's pasted from a document, indent a label too" {
  study = read_study("Menu:\n  Food\n  \u{a0}\u{a0}Pears\n  Offers\nTask: T\nAnswer: Offers")
  expect study.menu.full_name(2) == "Food › Pears"
}

test "a menu can reach its limits, but not pass them" {
  wide = List.filled_by(401, i => " {i}").join("\n")
  deep = List.filled_by(11, i => "{" ".repeat(i + 1)}A").join("\n")
  expect complaint("Menu:\n{wide}") == "Line 402: A menu can have 400 labels, on 10 levels."
  expect complaint("Menu:\n{deep}") == "Line 12: A menu can have 400 labels, on 10 levels."
}

test "a file whose lines were moved or damaged never causes a panic" (edits: List<(u8, u8, Text)>) {
  var lines = shop_file.lines().map(line => Text(line))
  for (a, b, junk) in edits {
    lines.swap(a % lines.size, b % lines.size)
    lines[b % lines.size].add(junk)
    study = read_study(lines.join("\n")) catch _ { continue }
    expect study.runs().size == study.trials.size
  }
}

type Entry = next_task | same_answer | other_answer | attempt | comment

test "an answer is refused just if its task already has an attempt" (entries: List<Entry>) {
  var lines: List<Text> = ["Menu:", " A", " B", "Task: T", "Answer: A"], is_tried = false
  for i, entry in entries {
    lines += match entry {
      :next_task => ["Task: {i}", "Answer: A"]
      :same_answer => ["Answer: A"]
      :other_answer => ["Answer: B"]
      :attempt => ["Attempt: P{i} | New | B | chose"]
      :comment => ["# Task: {i}"]
    }

    said = complaint(lines.join("\n"))
    if is_tried and entry is :same_answer | :other_answer {
      expect said.starts_with("Line {lines.size}: ") and said.ends_with("Is a Task: line missing?")
      return
    }

    expect said == "none"
    is_tried = entry == :attempt or (is_tried and entry != :next_task)
  }
}

type Prompting = List<Bool> where it.size <= 3

// Each task has up to three Prompt lines, and those that are false are left blank.
test "no prompt is lost, and no task is left without a question" (tasks: [Prompting; 2]) {
  var text = "Menu:\n A\n", written = List<Text>()
  for id, lines in tasks {
    text.add("Task: Task {id}\nAnswer: A\n")
    for i, has_words in lines {
      prompt = if has_words { "Prompt {id}.{i}" } else { "" }
      text.add("Prompt: {prompt}\nAttempt: Ann {i} | New | A | chose\n")
      if has_words { written.push(prompt) }
    }

    if not lines.has(true) { written.push("Task {id}") }
  }

  if written.size == tasks.size {
    expect read_study(text).tasks.map(it => it.prompt) == written
  } else {
    expect complaint(text).contains("already has a prompt")
  }
}
