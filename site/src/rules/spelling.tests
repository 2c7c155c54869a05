// Names in a file are told apart just where a reader could tell them apart.
import unicode
import ./study_file { read_study }

table Name       | typed: Str         | reads: Str {
  plain          | "New user"         | "New user"
  doubled_space  | "New  user"        | "New user"
  no_break_space | "New\u{a0}user"    | "New user"
  tab            | "New\tuser"        | "New user"
  padded         | "New user\u{3000}" | "New user"
  lower_case     | "new user"         | "new user"
  run_together   | "Newuser"          | "Newuser"
  accent         | "Zo\u{eb}"         | "Zoë"
  accent_apart   | "Zoe\u{308}"       | "Zoë"
  zero_width     | "New user\u{200b}" | "New user"
  not_a_space    | "New\u{200b}user"  | "Newuser"
  no_accent      | "Zoe"              | "Zoe"
}

test "attempts share a volunteer or a kind just if those read the same" (rows: List<(Name, Name)>) {
  var file = "Menu:\n A\nTask: T\nAnswer: A\n"
  for i, (who, kind) in rows {
    file.add("Task: {i}\nAnswer: A\nAttempt: {who.typed} | {kind.typed} | A | chose\n")
  }

  trials = read_study(file).trials
  expect trials.size == rows.size
  for i, a in rows {
    for j, b in rows {
      expect (trials[i].volunteer == trials[j].volunteer) == (a.0.reads == b.0.reads)
      expect (trials[i].kind == trials[j].kind) == (a.1.reads == b.1.reads)
    }
  }
}

test "a second task is refused just if its name reads as the first one's does" {
  (a, b) = (each(Name.all), each(Name.all))
  file = "Menu:\n A\nTask: {a.typed}\nAnswer: A\nTask: {b.typed}\nAnswer: A"
  task_count = read_study(file).tasks.size catch _ { 0 }
  expect task_count == if a.reads == b.reads { 0 } else { 2 }
}

type Volunteers = List<Name> where it.size <= 4

test "a second attempt is refused just if its task has had that name, and both lines are given" (
  tasks: [Volunteers; 2],
) {
  var lines: List<Text> = ["Menu:", " A"], expected: Text? = none
  for id, names in tasks {
    lines += ["Task: {id}", "Answer: A", "# Comments and blank lines are counted.", ""]
    first_line = lines.size + 1
    for i, name in names {
      lines.push("Attempt: {name.typed} | Kind {i} | {if i == 0 { "A" } else { "" }} | gave up")
      earlier = names[..i].find_where(it => it.reads == name.reads) else continue
      if expected is none {
        expected = "{first_line + i} repeats {first_line + earlier}."
      }
    }
  }

  study = read_study(lines.join("\n")) catch problem {
    expect expected == "{problem.line else 0} repeats {problem.message.cut_last(' ').1 else ""}"
    return
  }

  expect expected is none and study.trials.size == tasks[0].size + tasks[1].size
}

type Siblings = List<Name> where 1 <= it.size <= 5

// The labels are in a branch, and the step has an exact twin outside it.
test "a step means the label spelled so, or else the only one there that reads the same" (
  drawn: Siblings,
) {
  (step, is_answer) = (each(Name.all), each(true, false))
  var names = List<Name>(), file = "Menu:\n {step.typed}\n Branch\n"
  for name in drawn {
    if names.any(it => unicode.trim(it.typed) == unicode.trim(name.typed)) { continue }
    names.push(name)
    file.add("  {name.typed}\n")
  }

  file.add("Task: T\nAnswer: {if is_answer { "Branch > " } else { "" }}{step.typed}\n")
  if not is_answer {
    file.add("Attempt: Ann | New | Branch > {step.typed} | chose\n")
  }

  exact = names.filter(it => unicode.trim(it.typed) == unicode.trim(step.typed))
  meant = if exact.is_empty() { names.filter(it => it.reads == step.reads) } else { exact }
  study = read_study(file) catch problem {
    expect meant.size != 1 and problem.line == Int(file.lines().size)
    expect problem.message.contains(if meant.is_empty() { "There's no" } else { "more than one" })
    return
  }

  label = if is_answer { study.tasks[0].answers[0] } else { study.trials[0].attempt.walk.place() }
  expect meant.size == 1
    and study.menu.full_name(label) == "Branch › {unicode.trim(meant[0].typed)}"
}
