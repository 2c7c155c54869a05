// What must never happen to a designer who trusts a verdict. These are worded without the rule that
// verdict.stet follows, so that a mistake in that rule would show up here. None of this code runs.
import ./back_outs { dead_ends }
import ./crowd { place_after }
import ./menu { Label, Menu, home }
import ./reports { wrongly_attracted }
import ./study { Run, Study, WhatIf }
import ./traffic { Filter, Traffic, first_strays_at, opens }
import ./verdict { is_on_right_path, judge, mark }
import ./walk { Attempt, Click, Walk }

// The fewest clicks from one label to another. Whichever comes later in the menu can't be above the
// other, so the way between them goes through its parent.
spec fn distance(menu: Menu, a: Label, b: Label) -> Int {
  decreases a + b

  if a > b and menu.parent(a) is some(parent) { return 1 + distance(menu, parent, b) }
  if b > a and menu.parent(b) is some(parent) { return 1 + distance(menu, a, parent) }
  0
}

// A click that brings someone closer to any one of the answers is never marked as wrong.
pub proof fn closer_is_never_wrong(menu: Menu, answers: [Label], click: Click, answer: Label) {
  require answers.has(answer) and answer < menu.size()
  require click.opens(menu) or click.goes_back(menu)
  require distance(menu, click.to, answer) < distance(menu, click.from, answer)
  claim mark(menu, answers, click) != :astray

  if click.opens(menu) and not menu.is_within(answer, click.to) {
    way_out_is_up(menu, click.to, click.from, answer)
  }
}

// Nobody who went straight to an answer is blamed for a wrong turn.
pub proof fn direct_has_no_wrong_turn(menu: Menu, answers: [Label], attempt: Attempt) {
  require attempt.fits(menu) and judge(menu, answers, attempt).outcome == :direct
  claim judge(menu, answers, attempt).wrong_turn_at is none

  prove every i, click in attempt.walk.clicks {
    menu.is_within(attempt.walk.place(), click.to)
  } by {
    descent_stays_inside(menu, attempt.walk, i, attempt.walk.clicks.size - 1)
  }
}

// A wrong choice is never left without a wrong turn to explain it.
pub proof fn wrong_has_a_wrong_turn(menu: Menu, answers: [Label], attempt: Attempt) {
  require attempt.fits(menu) and judge(menu, answers, attempt).outcome == :wrong
  claim judge(menu, answers, attempt).wrong_turn_at is not none

  prove every answer in answers { not menu.is_within(answer, attempt.walk.place()) } by {
    item_holds_only_itself(menu, attempt.walk.place(), answer)
  }
}

// The first wrong turn is where the person left the right path, so they were on it until then.
pub proof fn wrong_turn_leaves_the_right_path(
  menu: Menu,
  answers: [Label],
  attempt: Attempt,
  at: Size,
) {
  require attempt.fits(menu) and any answer in answers { answer < menu.size() }
  require judge(menu, answers, attempt).wrong_turn_at == at
  claim every count in 0..=at {
    is_on_right_path(menu, answers, attempt.walk.place_after(count))
  }

  claim not is_on_right_path(menu, answers, attempt.walk.place_after(at + 1))

  prove every count in 0..=at {
    is_on_right_path(menu, answers, attempt.walk.place_after(count))
  } by {
    stays_on_right_path(menu, answers, attempt.walk, count)
  }
}

// Giving a task more answers never makes a good click wrong, or takes away a success.
pub proof fn more_answers_never_hurt(menu: Menu, few: [Label], more: [Label], attempt: Attempt) {
  require every answer in few { more.has(answer) }

  spec before = judge(menu, few, attempt)
  spec after = judge(menu, more, attempt)
  claim every i, step in after.steps { step.mark != :astray or before.steps[i].mark == :astray }
  claim if before.outcome.is_success() { after.outcome == before.outcome }
}

// Whatever else is filtered, a task's traffic never blames a label that leads to one of its
// answers.
pub proof fn right_path_is_never_blamed(study: Study, filter: Filter, task_id: Size, label: Label) {
  require filter.task_id == task_id and task_id < study.tasks.size
  require is_on_right_path(study.menu, study.tasks[task_id].destinations(), label)

  spec traffic = Traffic(filter.apply(study.runs()), label)
  claim traffic.astray == 0 and traffic.wrong_turns == 0

  task_spares(study, task_id, label)
}

// Nor does a label's report say that it wrongly attracts a task that it's right for.
pub proof fn right_label_is_never_a_lure(
  study: Study,
  filter: Filter,
  task_id: Size,
  label: Label,
) {
  require task_id < study.tasks.size
  require is_on_right_path(study.menu, study.tasks[task_id].destinations(), label)
  claim if wrongly_attracted(study, filter.apply(study.runs()), label) returns reports {
    every it in reports { it.task_id != task_id }
  }

  task_spares(study, task_id, label)
}

spec fn ever_opens(run: Run, label: Label) -> Bool {
  any step in run.verdict.steps { step.to == label and step.mark != :back }
}

// However often someone opens a label, they add one to its traffic.
pub proof fn traffic_counts_attempts(study: Study, filter: Filter, label: Label) {
  require study.runs() returns _

  spec runs = filter.apply(study.runs())
  claim Traffic(runs, label).opened() == runs.count(run => ever_opens(run, label))

  prove every id, run in study.runs() { has_one_mark(run, label) } by {
    trial = study.trials[id]
    verdict_marks_alike(
      study.menu,
      study.tasks[trial.task_id].destinations(),
      trial.attempt,
      run,
      label,
    )
  }

  marks_add_up(runs, label)
}

// A click is struck through just if it opened a label with no answer in it, and the next undid it.
pub proof fn dead_end_is_a_wrong_click_undone(
  menu: Menu,
  answers: [Label],
  attempt: Attempt,
  at: Size,
) {
  require attempt.fits(menu) and at < attempt.walk.clicks.size

  spec clicks = attempt.walk.clicks
  claim judge(menu, answers, attempt).is_dead_end(at)
    == (menu.parent(clicks[at].to) == clicks[at].from
      and every answer in answers { not menu.is_within(answer, clicks[at].to) }
      and at + 1 < clicks.size
      and clicks[at + 1].to == clicks[at].from)
}

// A click that brings someone closer to any one of the answers is never struck through.
pub proof fn closer_is_never_a_dead_end(
  menu: Menu,
  answers: [Label],
  attempt: Attempt,
  at: Size,
  answer: Label,
) {
  require attempt.fits(menu) and at < attempt.walk.clicks.size
  require answers.has(answer) and answer < menu.size()

  spec click = attempt.walk.clicks[at]
  claim if distance(menu, click.to, answer) < distance(menu, click.from, answer) {
    not judge(menu, answers, attempt).is_dead_end(at)
  }

  if distance(menu, click.to, answer) < distance(menu, click.from, answer) {
    closer_is_never_wrong(menu, answers, click, answer)
  }
}

// Nor is a label that leads to one of a task's answers listed among that task's dead ends.
pub proof fn right_label_is_never_a_dead_end(
  study: Study,
  filter: Filter,
  task_id: Size,
  label: Label,
) {
  require filter.task_id == task_id and task_id < study.tasks.size
  require is_on_right_path(study.menu, study.tasks[task_id].destinations(), label)
  claim if dead_ends(filter.apply(study.runs())) returns counts {
    every it in counts { it.label != label }
  }

  task_spares(study, task_id, label)
}

// Once an item is supposed to be correct, a click toward it is never marked as wrong, and choosing
// it is a success.
pub proof fn what_if_counts(study: Study, what_ifs: [WhatIf], answer: Label, id: Size) {
  require study.supposing(what_ifs) returns _
  require id < study.trials.size and study.menu.is_item(answer)
  require what_ifs.has(WhatIf { task_id: study.trials[id].task_id, answer })

  spec attempt = study.trials[id].attempt
  spec supposed = study.supposing(what_ifs)
  spec verdict = supposed.runs()[id].verdict
  claim every step in verdict.steps {
    step.mark != :astray
      or distance(study.menu, step.to, answer) >= distance(study.menu, step.from, answer)
  }

  claim if attempt.ending == :chose and attempt.walk.place() == answer {
    verdict.outcome is :direct | :roundabout
  }

  if supposed.tasks[study.trials[id].task_id].destinations() returns answers {
    prove every click in attempt.walk.clicks {
      if distance(study.menu, click.to, answer) < distance(study.menu, click.from, answer) {
        mark(study.menu, answers, click) != :astray
      }
    } by {
      closer_is_never_wrong(study.menu, answers, click, answer)
    }
  }
}

// A what-if never makes a click wrong or takes away a success, and it leaves other tasks alone.
pub proof fn what_if_does_no_harm(study: Study, what_ifs: [WhatIf], id: Size) {
  require id < study.trials.size

  spec before = study.runs()[id].verdict
  spec after = study.supposing(what_ifs).runs()[id].verdict
  claim every i, step in after.steps { step.mark != :astray or before.steps[i].mark == :astray }
  claim if before.outcome is :direct | :roundabout { after.outcome == before.outcome }
  claim if every it in what_ifs { it.task_id != study.trials[id].task_id } { after == before }

  spec trial = study.trials[id]
  if study.supposing(what_ifs) returns supposed
      and study.tasks[trial.task_id].destinations() returns few
      and supposed.tasks[trial.task_id].destinations() returns more {
    prove every answer in few { more.has(answer) }
    more_answers_never_hurt(study.menu, few, more, trial.attempt)
    if every it in what_ifs { it.task_id != trial.task_id } {
      prove every answer in more { few.has(answer) }
    }
  }
}

// Whatever is supposed, a task's answers are still just those that its file gave.
pub proof fn what_if_never_passes_for_fact(study: Study, what_ifs: [WhatIf], task_id: Size) {
  require study.supposing(what_ifs) returns _
  require task_id < study.tasks.size

  claim study.supposing(what_ifs).tasks[task_id].answers == study.tasks[task_id].answers
}

// A replay puts a person just where they were after each click, and leaves them where they ended.
pub proof fn replay_retraces_the_walk(study: Study, id: Size, clicks: Size) {
  require id < study.trials.size

  spec walk = study.trials[id].attempt.walk
  claim place_after(study.runs()[id], clicks) == walk.place_after(min(clicks, walk.clicks.size))
}

// The rest are the lemmas that those proofs use.

spec fn is_blameless(run: Run, label: Label) -> Bool {
  not opens(run, label, :astray) and not first_strays_at(run, label)
}

// No attempt at a task blames a label that leads to one of its answers.
proof fn task_spares(study: Study, task_id: Size, label: Label) {
  require task_id < study.tasks.size
  require is_on_right_path(study.menu, study.tasks[task_id].destinations(), label)
  claim every run in study.runs() { run.task_id != task_id or is_blameless(run, label) }
}

spec fn has_one_mark(run: Run, label: Label) -> Bool {
  not (opens(run, label, :onward) and opens(run, label, :astray))
}

proof fn verdict_marks_alike(
  menu: Menu,
  answers: [Label],
  attempt: Attempt,
  run: Run,
  label: Label,
) {
  require run.verdict == judge(menu, answers, attempt)
  claim has_one_mark(run, label)
}

proof fn marks_add_up(runs: [Run], label: Label) {
  require every run in runs { has_one_mark(run, label) }
  claim runs.count(run => opens(run, label, :onward))
      + runs.count(run => opens(run, label, :astray))
    == runs.count(run => ever_opens(run, label))

  if runs.size > 0 { marks_add_up(runs[..runs.size - 1], label) }
}

proof fn way_out_is_up(menu: Menu, label: Label, parent: Label, target: Label) {
  require menu.parent(label) == parent
    and target < menu.size()
    and not menu.is_within(target, label)
  claim distance(menu, label, target) == 1 + distance(menu, parent, target)
  decreases target

  if target > label and menu.parent(target) is some(above) {
    way_out_is_up(menu, label, parent, above)
  }
}

proof fn descent_stays_inside(menu: Menu, walk: Walk, first: Size, last: Size) {
  require first <= last < walk.clicks.size and every click in walk.clicks { click.opens(menu) }
  claim menu.is_within(walk.clicks[last].to, walk.clicks[first].to)
  decreases last

  if last > first { descent_stays_inside(menu, walk, first, last - 1) }
}

proof fn item_holds_only_itself(menu: Menu, item: Label, label: Label) {
  require menu.is_item(item)
  claim menu.is_within(label, item) == (label == item)
  decreases label

  if menu.parent(label) is some(parent) { item_holds_only_itself(menu, item, parent) }
}

proof fn home_holds_all(menu: Menu, label: Label) {
  claim if label < menu.size() { menu.is_within(label, home) }
  decreases label

  if menu.parent(label) is some(parent) { home_holds_all(menu, parent) }
}

proof fn parent_holds_more(menu: Menu, child: Label, parent: Label, label: Label) {
  require menu.parent(child) == parent
  claim if menu.is_within(label, child) { menu.is_within(label, parent) }
  decreases label

  if menu.parent(label) is some(above) { parent_holds_more(menu, child, parent, above) }
}

proof fn stays_on_right_path(menu: Menu, answers: [Label], walk: Walk, count: Size) {
  require count <= walk.clicks.size and any answer in answers { answer < menu.size() }
  require every i in 0..count { mark(menu, answers, walk.clicks[i]) != :astray }
  claim is_on_right_path(menu, answers, walk.place_after(count))
  decreases count

  if count == 0 {
    prove every answer in answers { answer >= menu.size() or menu.is_within(answer, home) } by {
      home_holds_all(menu, answer)
    }
  } else if walk.clicks[count - 1].goes_back(menu) {
    click = walk.clicks[count - 1]
    stays_on_right_path(menu, answers, walk, count - 1)
    prove every answer in answers {
      not menu.is_within(answer, click.from) or menu.is_within(answer, click.to)
    } by {
      parent_holds_more(menu, click.from, click.to, answer)
    }
  }
}
