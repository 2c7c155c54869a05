// Reads a study from text. README.md describes the format, and sample.txt is an example.
import unicode
import ./menu { Label, Menu, home }
import ./names { reading }
import ./study { Study, Task, Trial }
import ./walk { Attempt, Ending, Walk }

// The whole menu is drawn at once, which stops being useful long before these limits.
const max_labels = 400
const max_depth_of_menu = 10

// In a path, this stands for a click on Back.
const back = ".."

// `line` counts from 1, and is none for something that the whole file lacks.
pub data Problem { line: Int?, message: Text }

pub fn Problem.describe(self) -> Text {
  if @line is some(line) { "Line {line}: {@message}" } else { @message }
}

type Mistake { message: Text }

type Reader {
  name: Text = "Untitled",
  menu: Menu = Menu(),
  // How each label under Home reads, which is too slow to work out again for every step.
  readings: List<Text> = [""],
  tasks: List<Task> = [],
  trials: List<Trial> = [],
  is_in_menu: Bool = false,
  has_prompt: Bool = false,  // Whether the latest task has been given one.
  // The line of each volunteer's attempt at the latest task.
  attempt_lines: Map<Text, Int> = Map(),
  // The latest label and those above it, each with the spaces that it was indented by.
  open_labels: List<(Text, Label)> = [],
  // How each name of a task, a volunteer or a kind of user was first typed, by how it reads.
  spellings: Map<Text, Text> = Map(),
}
  claim @readings.size == @menu.size()
  claim every label in 1..@menu.size() { @readings[label] == reading(@menu.name(label)) }
  claim every open in @open_labels { open.1 < @menu.size() }
  // The menu stops growing before the first task, so an item that's been used stays an item.
  claim not @is_in_menu or @tasks.is_empty()
  claim every it in @tasks {
    every answer in it.answers { @menu.is_item(answer) }
  }
  claim every trial in @trials { trial.task_id < @tasks.size and trial.attempt.fits(@menu) }
  claim every words, spelling in @spellings { reading(spelling) == words }
  claim every trial in @trials { @is_usual(trial.volunteer) and @is_usual(trial.kind) }
  claim every trial in @trials {
    trial.task_id < @tasks.size - 1 or @attempt_lines.has(trial.volunteer)
  }
  claim counts_nobody_twice(@trials)

spec fn counts_nobody_twice(trials: [Trial]) -> Bool {
  every later, trial in trials {
    every earlier in 0..later {
      trials[earlier].task_id != trial.task_id
        or reading(trials[earlier].volunteer) != reading(trial.volunteer)
    }
  }
}

spec fn Reader.is_usual(self, name: Text) -> Bool { @spellings.get(reading(name)) == name }

fn Reader.usual_spelling(edit self, name: Text) -> Text {
  claim @is_usual(result) and identical(self, Reader { ..old self, spellings: @spellings })
  claim every words, spelling in old @spellings { @spellings.get(words) == spelling }

  @spellings.get_or_insert(reading(name), name)
}

pub fn read_study(text: Str) -> Study {
  // Whatever is in the file, the designer gets a study that holds together, or a Problem.
  claim never panics

  // Names that read the same are the same, so nobody's attempts are divided between look-alikes.
  claim if succeeds {
    every a in result.trials {
      every b in result.trials {
        (reading(a.kind) != reading(b.kind) or a.kind == b.kind)
          and (reading(a.volunteer) != reading(b.volunteer) or a.volunteer == b.volunteer)
      }
    }
  }

  // No volunteer is counted twice in one task, however their name was typed.
  claim if succeeds { counts_nobody_twice(result.trials) }

  var reader = Reader {}
  for index, line in (text.strip_prefix("\u{feff}") else text).lines() {
    reader.read_line(line, index + 1) catch mistake {
      fail Problem { line: index + 1, message: mistake.message }
    }
  }

  if reader.tasks.is_empty() {
    fail Problem { line: none, message: "There are no tasks in this file." }
  }

  if reader.tasks.first_where(it => it.answers.is_empty()) is some(unanswered) {
    fail Problem { line: none, message: "The task “{unanswered.name}” has no answer." }
  }

  Study { name: reader.name, menu: reader.menu, tasks: reader.tasks, trials: reader.trials }
}

fn Reader.read_line(edit self, line: Str, line_number: Int) {
  // Once an attempt has been read, no later line changes the answers that it's judged by.
  claim every trial in old @trials {
    @tasks[trial.task_id].answers == (old self).tasks[trial.task_id].answers
  }

  if line.is_blank() or line.starts_with("#") { return }
  content = unicode.trim(line)
  if @is_in_menu {
    indent = indent_of(line)
    if not indent.is_empty() { return @add_label(content, indent) }
  }

  (heading, rest) = content.cut(':')
  value = unicode.trim(rest else "")
  @is_in_menu = heading == "Menu" and @tasks.is_empty()
  match heading {
    "Study" => @name = filled(value, "The study needs a name.")
    "Menu" if @is_in_menu => {}
    "Menu" => fail Mistake { message: "The menu has to come before the tasks." }
    "Task" => @add_task(filled(value, "The task needs a name."))
    "Prompt" => @add_prompt(value)
    "Answer" => @add_answer(value)
    "Attempt" => @add_trial(value, line_number)
    else => fail Mistake {
      message: "Expected Study:, Menu:, Task:, Prompt:, Answer: or Attempt:, or an indented label.",
    }
  }
}

// The indent as an editor shows it, which runs to the last space before anything that can be seen.
// A line that looks blank is all indent.
fn indent_of(line: Str) -> Str {
  (unseen, rest) = unicode.split_prefix_where(line, it => it.is_space() or is_invisible(it))
  if rest.is_empty() { return unseen }
  unicode.split_suffix_where(unseen, it => not it.is_space()).0
}

// Unicode's own list leaves out the controls, the line and paragraph separators, and blank Braille.
fn is_invisible(letter: Char) -> Bool {
  unicode.is_default_ignorable(letter)
    or letter is '\u{0}'..='\u{8}' | '\u{a}'..='\u{1f}' | '\u{7f}'..='\u{9f}'
    or letter is '\u{2028}' | '\u{2029}' | '\u{2800}'
}

fn filled(value: Str, message: Str) -> Text {
  if value.is_blank() { fail Mistake { message } }
  unicode.trim(value)
}

fn Reader.add_label(edit self, name: Str, indent: Str) {
  require @is_in_menu

  if indent.chars.any(is_invisible) {
    fail Mistake {
      message: "This label's indent has an invisible character in it. Retype the indent.",
    }
  }

  // A tab has no fixed width, so two indents can only be compared if one starts with the other.
  above = @open_labels.last()?.0 else ""
  if not (indent.starts_with(above) or above.starts_with(indent)) {
    fail Mistake {
      message: "This label and the one above it are indented with different tabs or spaces.",
    }
  }

  @open_labels.retain(open => open.0.size < indent.size)
  parent = @open_labels.last()?.1 else home
  if name == back or name.has('>') or name.has('|') or name.contains("›") {
    fail Mistake { message: "A label can't be “{back}”, or have “>”, “›” or “|” in it." }
  }

  if @menu.child_named(parent, name) is not none {
    fail Mistake { message: "“{@menu.name(parent)}” already has “{name}” in it." }
  }

  if @menu.size() > max_labels or @open_labels.size >= max_depth_of_menu {
    fail Mistake { message: "A menu can have {max_labels} labels, on {max_depth_of_menu} levels." }
  }

  @readings.push(reading(name))
  @open_labels.push((Text(indent), @menu.add(name, parent)))
}

fn Reader.add_task(edit self, typed: Text) {
  require not @is_in_menu

  name = @usual_spelling(typed)
  if @tasks.any(other => other.name == name) {
    fail Mistake { message: "There's already a task called “{name}”." }
  }

  @tasks.push(Task { name, prompt: name, answers: [] })
  @has_prompt = false
  @attempt_lines = Map()
}

fn Reader.latest_task(self) -> Size {
  if @tasks.is_empty() {
    fail Mistake { message: "This has to come after a Task: line." }
  }

  @tasks.size - 1
}

fn Reader.add_prompt(edit self, prompt: Str) {
  task_id = @latest_task()
  if prompt.is_blank() { return }
  if @has_prompt {
    fail Mistake {
      message: "“{@tasks[task_id].name}” already has a prompt. Is a Task: line missing?",
    }
  }

  @tasks[task_id].prompt = prompt
  @has_prompt = true
}

fn Reader.add_answer(edit self, path: Str) {
  task_id = @latest_task()
  if not @attempt_lines.is_empty() {
    fail Mistake {
      message: "This answer comes after an attempt at “{@tasks[task_id].name}”. Is a Task: line missing?",
    }
  }

  answer = @read_walk(path).place()
  if not @menu.is_item(answer) { fail not_an_item(@menu, answer) }
  if not @tasks[task_id].answers.has(answer) { @tasks[task_id].answers.push(answer) }
}

fn Reader.add_trial(edit self, text: Str, line_number: Int) {
  task_id = @latest_task()
  [typed_name, typed_kind, path, last] = text.split('|').list()
    else fail Mistake { message: "An attempt has four parts: name | kind of user | path | ending." }

  ending: Ending = match unicode.trim(last) {
    "chose" => :chose
    "gave up" => :gave_up
    else => fail Mistake { message: "An attempt ends with “chose” or “gave up”." }
  }

  attempt = Attempt { walk: @read_walk(path), ending }
  if not attempt.fits(@menu) { fail not_an_item(@menu, attempt.walk.place()) }
  volunteer = @usual_spelling(filled(typed_name, "The volunteer needs a name."))
  kind = @usual_spelling(filled(typed_kind, "The volunteer needs a kind of user."))
  if @attempt_lines.get(volunteer) is some(first) {
    fail Mistake { message: "“{volunteer}” already has an attempt at this task, on line {first}." }
  }

  @attempt_lines[volunteer] = line_number
  @trials.push(Trial { volunteer, kind, task_id, attempt })
}

fn not_an_item(menu: Menu, label: Label) -> Mistake {
  Mistake {
    message: "“{menu.name(label)}” is a menu, so it can't be chosen. Go on to an item in it.",
  }
}

fn Reader.read_walk(self, path: Str) -> Walk {
  var walk = Walk()
  if path.is_blank() { return walk }
  for part in path.split('>') {
    label = @read_step(walk.place(), unicode.trim(part))
    if not walk.go_to(@menu, label) { panic("a child or a parent is one click away") }
  }

  walk
}

// Where one step of a path leads from `here`.
fn Reader.read_step(self, here: Label, step: Str) -> Label {
  claim if succeeds and step == back { @menu.parent(here) == result }

  // A step is never taken for a label that reads differently.
  claim if succeeds and step != back {
    @menu.parent(result) == here and reading(@menu.name(result)) == reading(step)
  }

  // Nor is it a guess. Unless it spells its label exactly, no other label there reads the same.
  claim if succeeds and step != back and @menu.name(result) != step {
    every other in 0..@menu.size() {
      other == result or @menu.parent(other) != here or reading(@menu.name(other)) != reading(step)
    }
  }

  exact = if step == back { @menu.parent(here) } else { @menu.child_named(here, step) }
  if exact is some(label) { return label }
  alike: List<Label> = if step == back { [] } else { @labels_reading_as(here, step) }
  match alike {
    [label] => label
    [] => fail Mistake { message: "There's no “{step}” in “{@menu.name(here)}”." }
    else => fail Mistake {
      message: "“{step}” could mean more than one label in “{@menu.name(here)}”. Spell it just as the menu does.",
    }
  }
}

fn Reader.labels_reading_as(self, parent: Label, name: Str) -> List<Label> {
  claim every label: Label {
    result.has(label)
      == (@menu.parent(label) == parent and reading(@menu.name(label)) == reading(name))
  }

  words = reading(name)
  @menu.children(parent).filter(child => @readings[child] == words)
}
