// A plain model of a study and what's picked out in it, written from README.md. It must share no
// code with the page, or one slip would change both.
//
// A label is spelled by the way to it, so ABA is in AB, which is in A. Home is the empty text.
import random { Rng }

pub const kinds: List<Text> = ["New", "Regular", "Staff"]
pub const outcomes: List<Text> = ["Direct", "Roundabout", "Wrong", "Abandoned"]

// One person's attempt. `places` is everywhere that they were in turn, starting at Home.
pub data Visit { name: Text, kind: Text, task_id: Int, places: List<Text>, gave_up: Bool }

pub fn Visit.end(self) -> Text { @places[@places.size - 1] }

// The labels that were opened, in order. Going back to one doesn't open it.
pub fn Visit.opened(self) -> List<Text> {
  clicks = List.filled_by(@places.size - 1, i => (@places[i], @places[i + 1]))
  clicks.filter(((from, to)) => to.size > from.size).map(click => click.1)
}

pub fn Visit.backed_out_at(self, label: Str) -> Bool {
  @places.size > 2
    and List
      .filled_by(@places.size - 2, i => @places[i..i + 3].map(place => place))
      .any(three => three[1] == label and three[0].size < label.size and three[2] == three[0])
}

// What's chosen among the tasks, the kinds of user and the outcomes.
pub data Picks { task_id: Int? = none, kind: Text? = none, outcome: Text? = none }

pub data Model {
  labels: List<Text>,
  recorded_answers: List<List<Text>>,
  visits: List<Visit>,
  what_ifs: List<(Int, Text)> = [],
  picks: Picks = Picks {},
}

pub fn name_of(label: Str) -> Text {
  if label == "" { "Home" } else { label }
}

pub fn parent_of(label: Str) -> Text { label.first_bytes(label.size - 1) }

pub fn address_of(label: Str, separator: Str = " › ") -> Text {
  if label == "" { return "Home" }
  List.filled_by(label.size, i => Text(label.first_bytes(i + 1))).join(separator)
}

pub fn Model.children(self, label: Str) -> List<Text> {
  @labels.filter(other => parent_of(other) == label)
}

pub fn Model.items(self) -> List<Text> { @labels.filter(label => @children(label).is_empty()) }

pub fn Model.task_ids(self) -> List<Int> { List.filled_by(@recorded_answers.size, id => Int(id)) }

pub fn Model.supposed(self, task_id: Int) -> List<Text> {
  @what_ifs.filter(it => it.0 == task_id).map(it => it.1)
}

pub fn Model.answers(self, task_id: Int) -> List<Text> {
  @recorded_answers[task_id] + @supposed(task_id)
}

// Wherever a supposed place is given as right for its task, its words are followed by a note.
pub fn Model.noted(self, task_id: Int?, label: Text, words: Text) -> Text {
  if task_id is some(id) and @supposed(id).has(label) { "{words} (supposed)" } else { words }
}

pub fn Model.is_right(self, task_id: Int, label: Str) -> Bool {
  @answers(task_id).any(answer => answer.starts_with(label))
}

pub fn Model.wrong_turn(self, visit: Visit) -> Text? {
  visit.opened().first_where(label => not @is_right(visit.task_id, label))
}

pub fn Model.outcome(self, visit: Visit) -> Text {
  if visit.gave_up { return "Abandoned" }
  if not @answers(visit.task_id).has(visit.end()) { return "Wrong" }
  if visit.places.size == visit.end().size + 1 { "Direct" } else { "Roundabout" }
}

// How many of `visits` had each outcome, in the order of `outcomes`.
pub fn Model.split(self, visits: [Visit]) -> List<Int> {
  outcomes.map(outcome => Int(visits.count(visit => @outcome(visit) == outcome)))
}

pub fn Model.passing(self, picks: Picks) -> List<Visit> {
  @visits.filter(visit => {
    (picks.task_id else visit.task_id) == visit.task_id
      and (picks.kind else visit.kind) == visit.kind
      and (picks.outcome else @outcome(visit)) == @outcome(visit)
  })
}

pub fn Model.shown(self) -> List<Visit> { @passing(@picks) }

// Each label that `counts` is true of for some of `visits`, with how many. The commonest comes
// first, and ties keep the menu's order.
pub fn Model.ranked(self, visits: [Visit], counts: fn(Visit, Str) -> Bool) -> List<(Text, Int)> {
  all = @labels.map(label => (label, Int(visits.count(visit => counts(visit, label)))))
  all.filter(it => it.1 > 0).sorted_by(it => -it.1)
}

pub fn Model.expected(self, visits: [Visit]) -> List<(Text, Int)> {
  @ranked(visits, (visit, label) => @outcome(visit) == "Wrong" and visit.end() == label)
}

// A label that's right for the task is never a dead end.
pub fn Model.dead_ends(self, visits: [Visit]) -> List<(Text, Int)> {
  @ranked(visits, (it, label) => it.backed_out_at(label) and not @is_right(it.task_id, label))
}

// The labels whose clicks are struck through, in order and with any repeats.
pub fn Model.struck(self, visit: Visit) -> List<Text> {
  var labels = List<Text>()
  for i in 2..visit.places.size {
    (from, label, next) = (visit.places[i - 2], visit.places[i - 1], visit.places[i])
    if label.size > from.size and next == from and not @is_right(visit.task_id, label) {
      labels.push(label)
    }
  }

  labels
}

// The kinds of user that the study has, as they first appear.
pub fn Model.kinds_in_use(self) -> List<Text> {
  kinds
    .filter(kind => @visits.any(visit => visit.kind == kind))
    .sorted_by(kind => @visits.find_where(visit => visit.kind == kind) else 0)
}

// Writes the study as a file, without its what-ifs.
pub fn Model.file(self) -> Text {
  var text = "Menu:\n"
  for label in @labels { text.add("{" ".repeat(label.size)}{label}\n") }
  for task_id, answers in @recorded_answers {
    text.add("Task: Task {task_id}\nPrompt: Find {task_id}.\n")
    for answer in answers { text.add("Answer: {address_of(answer, separator: " > ")}\n") }
    for visit in @visits.filter(it => it.task_id == task_id) {
      path = List.filled_by(visit.places.size - 1, i => {
        if visit.places[i + 1].size > visit.places[i].size { visit.places[i + 1] } else { ".." }
      })

      ending = if visit.gave_up { "gave up" } else { "chose" }
      text.add("Attempt: {visit.name} | {visit.kind} | {path.join(" > ")} | {ending}\n")
    }
  }

  text
}

pub fn one_of<T: Copy>(edit rng: Rng, choices: [T]) -> T { choices[rng.below(choices.size)] }

// Draws a menu of up to three levels, with up to three tasks that have up to three answers each.
// It's small, so that people often meet at a label.
pub fn draw_model(edit rng: Rng) -> Model {
  var model = Model { labels: draw_labels(edit rng, ""), recorded_answers: [], visits: [] }
  for task_id in 0..1 + rng.below(3) {
    var items = model.items()
    rng.shuffle(edit items)
    items.truncate(1 + rng.below(3))
    model.recorded_answers.push(items)
    for number in 0..rng.below(10) {
      visit = draw_visit(edit rng, model, "P{number}", task_id)
      model.visits.push(visit)
    }
  }

  model
}

fn draw_labels(edit rng: Rng, parent: Str) -> List<Text> {
  count = match parent.size {
    0 => 2 + rng.below(2)
    1 => rng.below(4)
    2 => rng.below(3)
    else => 0
  }

  var labels = List<Text>()
  for letter in ["A", "B", "C"][..count] {
    labels += ["{parent}{letter}"] + draw_labels(edit rng, "{parent}{letter}")
  }

  labels
}

// The person wanders, but leans toward the right labels, so that each outcome is common.
pub fn draw_visit(edit rng: Rng, model: Model, name: Str, task_id: Int) -> Visit {
  var visit = Visit { name, kind: one_of(edit rng, kinds), task_id, places: [""], gave_up: false }
  while visit.places.size < 12 and rng.below(20) > 0 {
    here = visit.end()
    children = model.children(here)
    if children.is_empty() and rng.below(3) > 0 { return visit }
    var exits = children + children.filter(child => model.is_right(task_id, child))
    if here != "" { exits.push(parent_of(here)) }
    visit.places.push(one_of(edit rng, exits))
  }

  Visit { ..visit, gave_up: true }
}
