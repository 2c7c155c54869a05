// Which labels drew people off the right path, and what those people did next.
import ./menu { Label, Menu }
import ./study { Run, Study }
import ./traffic { Split, first_strays_at, opens }
import ./verdict { Outcome, is_on_right_path }

pub data Count { key label: Label, attempts: Size }

// The figure that a list gives for `label`, which is 0 if it isn't listed.
spec fn figure_for(counts: [Count], label: Label) -> Int {
  counts.sum(count => if count.label == label { count.attempts } else { 0 })
}

// The commonest label comes first, and labels that tie keep the menu's order. None is listed twice,
// or with a 0.
spec fn is_ranked(counts: [Count]) -> Bool {
  every later, b in counts {
    b.attempts > 0 and every earlier in 0..later {
      a = counts[earlier]
      a.label != b.label
        and (a.attempts > b.attempts or (a.attempts == b.attempts and a.label < b.label))
    }
  }
}

fn tally(labels: [Label]) -> List<Count> {
  claim result.sum(count => count.attempts) == labels.size
  claim every label: Label { figure_for(result, label) == labels.count(it => it == label) }
  claim is_ranked(result)

  var counts = List<Count>()
  for label in labels {
    invariant every later, b in counts {
      b.attempts > 0 and every earlier in 0..later { counts[earlier].label != b.label }
    }

    if counts.find_where(count => count.label == label) is some(i) {
      counts[i].attempts += 1
    } else {
      counts.push(Count { label, attempts: 1 })
    }
  }

  counts.sort_by(count => (-Int(count.attempts), count.label))
  counts
}

// Ranks the labels by how many first wrong turns they caused.
pub fn lures(runs: [Run]) -> List<Count> {
  // An attempt that went astray is counted once, however many wrong labels it opened.
  claim result.sum(count => count.attempts)
    == runs.count(run => run.verdict.wrong_turn_at is not none)

  // Each label's figure is the one that it has on the tree.
  claim every label: Label {
    figure_for(result, label) == runs.count(run => first_strays_at(run, label))
  }

  claim is_ranked(result)

  prove every label: Label {
    runs.filter_map(run => run.verdict.wrong_turn()?.to).count(it => it == label)
      == runs.count(run => first_strays_at(run, label))
  } by {
    wrong_turns_add_up(runs, label)
  }

  tally(runs.filter_map(run => run.verdict.wrong_turn()?.to))
}

proof fn wrong_turns_add_up(runs: [Run], label: Label) {
  claim runs.filter_map(run => run.verdict.wrong_turn()?.to).count(it => it == label)
    == runs.count(run => first_strays_at(run, label))

  if runs.size > 0 { wrong_turns_add_up(runs[..runs.size - 1], label) }
}

// A wrong choice is someone saying that this is where they expected the item to live.
pub fn wrong_choices(runs: [Run]) -> List<Count> {
  claim every label: Label {
    figure_for(result, label)
      == runs.count(run => run.verdict.outcome == :wrong and run.end == label)
  }

  claim is_ranked(result)

  tally(runs.filter(run => run.verdict.outcome == :wrong).map(run => run.end))
}

spec fn backs_out_at(run: Run, label: Label) -> Bool {
  steps = run.verdict.steps
  any i in 1..steps.size {
    steps[i - 1].mark != :back and steps[i].mark == :back and steps[i].from == label
  }
}

// The places where someone opened a label and at once went back, each listed once. The further
// clicks on Back that take them out of a branch don't add to it.
fn turning_points(run: Run) -> List<Label> {
  claim every label: Label {
    result.count(it => it == label) == if backs_out_at(run, label) { 1 } else { 0 }
  }

  steps = run.verdict.steps
  var points = List<Label>()
  for i in 1..steps.size {
    is_turn = steps[i - 1].mark != :back and steps[i].mark == :back
    if is_turn and not points.has(steps[i].from) { points.push(steps[i].from) }
  }

  points
}

// Where people turned back, at `label` or under it.
fn turns_within(menu: Menu, label: Label, runs: [Run]) -> List<Count> {
  claim every place: Label {
    figure_for(result, place)
      == if menu.is_within(place, label) { runs.count(run => backs_out_at(run, place)) } else { 0 }
  }

  claim is_ranked(result)

  var points = List<Label>()
  for done, run in runs {
    invariant every place: Label {
      points.count(it => it == place) == runs[..done].count(it => backs_out_at(it, place))
    }

    points += turning_points(run)
  }

  tally(points.filter(point => menu.holds(label, point)))
}

pub spec fn hits_dead_end(run: Run, label: Label) -> Bool {
  any at, step in run.verdict.steps { step.to == label and run.verdict.is_dead_end(at) }
}

// The dead ends that one attempt hit, each listed once.
fn dead_ends_hit(run: Run) -> List<Label> {
  claim every label: Label {
    result.count(it => it == label) == if hits_dead_end(run, label) { 1 } else { 0 }
  }

  var labels = List<Label>()
  for at, step in run.verdict.steps {
    if run.verdict.is_dead_end(at) and not labels.has(step.to) { labels.push(step.to) }
  }

  labels
}

// Ranks the labels by how many attempts hit them as a dead end.
pub fn dead_ends(runs: [Run]) -> List<Count> {
  // An attempt adds at most one to a label, however often it goes there.
  claim every label: Label {
    figure_for(result, label) == runs.count(run => hits_dead_end(run, label))
  }

  claim is_ranked(result)

  var labels = List<Label>()
  for done, run in runs {
    invariant every label: Label {
      labels.count(it => it == label) == runs[..done].count(it => hits_dead_end(it, label))
    }

    labels += dead_ends_hit(run)
  }

  tally(labels)
}

// What one label did for one task.
pub data Report {
  key task_id: Size,
  attempts: Size,           // All the attempts at the task.
  opened: Size,             // Those that opened the label.
  wrong_turns: Size,        // Those whose first wrong turn it was.
  backed_out: List<Count>,  // Where they turned back, at the label or under it.
  expected: List<Count>,    // The wrong items that were chosen.
  endings: Split,
}

// Whether the report's figures are true of a task's `attempts`, and its places and endings of those
// that it `followed`.
spec fn Report.is_true(self, menu: Menu, label: Label, attempts: [Run], followed: [Run]) -> Bool {
  opaque

  @attempts == attempts.size
    and @opened == attempts.count(run => opens(run, label, :onward) or opens(run, label, :astray))
    and @wrong_turns == attempts.count(run => first_strays_at(run, label))
    and is_ranked(@backed_out)
    and is_ranked(@expected)
    and every place: Label {
      figure_for(@backed_out, place)
        == if menu.is_within(place, label) {
          followed.count(run => backs_out_at(run, place))
        } else {
          0
        }
    }
    and every place: Label {
      figure_for(@expected, place)
        == followed.count(run => run.verdict.outcome == :wrong and run.end == place)
    }
    and every outcome: Outcome {
      @endings.count(outcome) == followed.count(run => run.verdict.outcome == outcome)
    }
}

spec fn attempts_at(runs: [Run], task_id: Int) -> [Run] {
  runs.filter(run => run.task_id == task_id)
}

spec fn is_attracted(runs: [Run], task_id: Int, label: Label) -> Bool {
  any run in runs { run.task_id == task_id and opens(run, label, :astray) }
}

// Every task that wrongly led someone to `label` has a report, with the worst first. Each follows
// the attempts that opened the label.
pub fn wrongly_attracted(study: Study, runs: [Run], label: Label) -> List<Report> {
  // A task is listed if, and only if, one of its attempts went astray by opening the label.
  claim every it in result { is_attracted(runs, it.task_id, label) }
  claim every id in 0..study.tasks.size {
    if is_attracted(runs, id, label) {
      any it in result { it.task_id == id }
    }
  }

  claim every it in result {
    attempts = attempts_at(runs, it.task_id)
    it.is_true(study.menu, label, attempts, attempts.filter(run => opens(run, label, :astray)))
  }

  claim every later, b in result {
    every earlier in 0..later {
      result[earlier].task_id != b.task_id and result[earlier].opened >= b.opened
    }
  }

  var reports = List<Report>()
  for task_id in 0..study.tasks.size {
    invariant every it in reports { is_attracted(runs, it.task_id, label) }
    invariant every later, b in reports {
      b.task_id < task_id and every earlier in 0..later { reports[earlier].task_id != b.task_id }
    }

    attempts = runs.filter(run => run.task_id == task_id)
    lured = attempts.filter(run => opens(run, label, :astray))
    if not lured.is_empty() {
      reports.push(report(study.menu, label, task_id, attempts, lured))
    }
  }

  reports.sort_by(it => -Int(it.opened))
  reports
}

// Every task that `label` is the right way for has a report. Each follows all of the task's
// attempts, since those that never came here show where else the item was expected.
pub fn rightly_served(study: Study, runs: [Run], label: Label) -> List<Report> {
  claim every id, each_task in study.tasks {
    result.count(it => it.task_id == id)
      == if is_on_right_path(study.menu, each_task.destinations(), label)
          and attempts_at(runs, id).size > 0 {
            1
          } else {
            0
          }
  }

  claim every it in result {
    attempts = attempts_at(runs, it.task_id)
    it.task_id < study.tasks.size and it.is_true(study.menu, label, attempts, attempts)
  }

  var reports = List<Report>()
  for task_id, each_task in study.tasks {
    attempts = runs.filter(run => run.task_id == task_id)
    if is_on_right_path(study.menu, each_task.destinations(), label) and not attempts.is_empty() {
      reports.push(report(study.menu, label, task_id, attempts, attempts))
    }
  }

  reports
}

fn report(menu: Menu, label: Label, task_id: Size, attempts: [Run], followed: [Run]) -> Report {
  claim result.task_id == task_id and result.is_true(menu, label, attempts, followed)

  Report {
    task_id,
    attempts: attempts.size,
    opened: attempts.count(run => opens(run, label, :onward) or opens(run, label, :astray)),
    wrong_turns: attempts.count(run => first_strays_at(run, label)),
    backed_out: turns_within(menu, label, followed),
    expected: wrong_choices(followed),
    endings: Split(followed),
  }
}
