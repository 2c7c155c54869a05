// The comparison says what the model does, on drawn pairs of rounds, and at the largest size.
import random { Rng }
import test_tabs { BrowserTab, css }
import ../shared/browsing { open_rounds }
import ../shared/model { Model, Picks, address_of, draw_model, draw_visit, one_of }
import ../../rules/seasons { written_out }
import ../shared/readers { overall, task_rows, unpaired, wrong_turn_rows }

with test_tabs

fn round_scoring(found: Int, attempts: Int) -> Text {
  written_out(
    "Menu:\n A\n B\nTask: T\nAnswer: A\n{found} × A | chose\n{attempts - found} × B | chose"
  )
}

test "a task's row has the right points and verdict, from 4 attempts up to two files of 1 MB" {
  set_time_limit(120s)
  (a, m, b, n, expected) = each(
    (10, 20, 16, 20, "T | 50% 10 of 20 | 80% 16 of 20 | +30 | Better"),
    (9, 20, 15, 20, "T | 45% 9 of 20 | 75% 15 of 20 | +30 | Could be chance"),
    (3, 5, 0, 5, "T | 60% 3 of 5 | 0% 0 of 5 | −60 | Worse"),
    (0, 4, 20, 20, "T | 0% 0 of 4 | 100% 20 of 20 | +100 | Too few"),
    (0, 20, 0, 20, "T | 0% 0 of 20 | 0% 0 of 20 | 0 | Could be chance"),
    (
      12_500,
      25_000,
      12_719,
      25_000,
      "T | 50% 12,500 of 25,000 | 51% 12,719 of 25,000 | +1 | Could be chance",
    ),
    (25_000, 25_000, 0, 25_000, "T | 100% 25,000 of 25,000 | 0% 0 of 25,000 | −100 | Worse"),
  )

  tab = open_rounds(round_scoring(a, m), round_scoring(b, n))
  tab.reload()
  expect task_rows(tab) == [expected]
}

// What follows is written from README.md, and shares no code with the page.
data Tally { found: Int, tried: Int }

fn tally(model: Model, task_ids: [Int], kind: Text?) -> Tally {
  split = model.split(task_ids.flat_map(task_id => model.passing(Picks { task_id, kind })))
  Tally { found: split[0] + split[1], tried: split.sum() }
}

// No drawn round is large enough for a rate to round to 0% or 100%.
fn Tally.rate(self) -> Int {
  (100.0 * F64(@found) / F64(@tried)).round().to_int_clamped(0, 100)
}

fn Tally.words(self) -> Text {
  if @tried == 0 { "No attempts" } else { "{@rate()}% {@found} of {@tried}" }
}

fn side_by_side(before: Tally, after: Tally) -> Text {
  points = if before.tried == 0 or after.tried == 0 {
    "None"
  } else {
    gain = after.rate() - before.rate()
    if gain > 0 { "+{gain}" } else { "{gain}".replace("-", "−") }
  }

  "{before.words()} | {after.words()} | {points}"
}

fn verdict(before: Tally, after: Tally) -> Text {
  (a, m, b, n) = (before.found, before.tried, after.found, after.tried)
  if m < 5 or n < 5 { return "Too few" }
  if F64((m + n - 1) * (a * n - b * m).pow(2)) <= 3.84 * F64(m * n * (a + b) * (m + n - a - b)) {
    return "Could be chance"
  }

  if F64(b) / F64(n) > F64(a) / F64(m) { "Better" } else { "Worse" }
}

fn wrong_turns(rounds: [Model], task_id: Int, kind: Text?) -> List<Text> {
  var lines = List<(Int, Text)>()
  for label in rounds[0].labels + rounds[1].labels.filter(it => not rounds[0].labels.has(it)) {
    var line = address_of(label), sum = 0
    for round in rounds {
      count = round.passing(Picks { task_id, kind }).count(it => round.wrong_turn(it) == label)
      sum += count
      line.add(
        if not round.labels.has(label) {
          " | not in this menu"
        } else if round.is_right(task_id, label) {
          " | right path"
        } else {
          " | {count}"
        }
      )
    }

    if sum > 0 { lines.push((sum, line)) }
  }

  lines.sorted_by(line => -line.0).map(line => line.1)
}

fn check_comparison(tab: BrowserTab, rounds: [Model], task_id: Int, kind: Text?) {
  (before, after) = (rounds[0], rounds[1])
  paired = before.task_ids().filter(id => after.task_ids().has(id))
  expect task_rows(tab) == paired.map(id => {
    (earlier, later) = (tally(before, [id], kind), tally(after, [id], kind))
    "Task {id} | {side_by_side(earlier, later)} | {verdict(earlier, later)}"
  })

  pooled = paired.filter(id => rounds.all(round => tally(round, [id], kind).tried > 0))
  figures = side_by_side(tally(before, pooled, kind), tally(after, pooled, kind))
  expect overall(tab) == "{figures} | Covers {pooled.size.with_noun("task", "tasks")}"

  var apart = List<Text>()
  for i, round in rounds {
    own = round.task_ids().filter(id => not paired.has(id))
    if not own.is_empty() {
      apart.push(if i == 0 { "Only in Before" } else { "Only in After" })
    }

    apart += own.map(id => "Task {id} {tally(round, [id], kind).words()}")
  }

  expect unpaired(tab) == apart
  expect tab.texts(css(".destinations li"))
    == rounds.flat_map(round => round.recorded_answers[task_id].map(it => address_of(it)))
  expect wrong_turn_rows(tab) == wrong_turns(rounds, task_id, kind)
}

// Its first task has enough people for any verdict.
fn draw_round(edit rng: Rng) -> Model {
  var model = draw_model(edit rng)
  for number in 0..rng.below(60) {
    visit = draw_visit(edit rng, model, "Q{number}", 0)
    model.visits.push(visit)
  }

  model
}

// Each of these takes seconds in Chromium, so there are fewer pairs than a parameter would draw.
test "every figure agrees with the model, for everyone, for one kind and after a swap" {
  set_time_limit(120s)
  var rng = random.new(each(0..30))
  rounds: List<Model> = [draw_round(edit rng), draw_round(edit rng)]
  tab = open_rounds(rounds[0].file(), rounds[1].file())
  task_id = rng.below(min(rounds[0].task_ids().size, rounds[1].task_ids().size))
  tab.click("Task {task_id}")
  check_comparison(tab, rounds, task_id, none)

  kind = one_of(edit rng, rounds.flat_map(round => round.kinds_in_use()))
  tab.click(kind)
  check_comparison(tab, rounds, task_id, kind)
  tab.click("Swap the rounds")
  check_comparison(tab, rounds.reversed(), task_id, kind)
}

test "clicking at random among two rounds never breaks the page" {
  set_time_limit(120s)
  var rng = random.new(each(1, 2))
  tab = open_rounds(draw_model(edit rng).file(), draw_model(edit rng).file())
  tab.set_frame_rate(4)
  tab.run_random_steps(60)
}
