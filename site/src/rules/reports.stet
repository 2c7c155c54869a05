// A label's reports: the tasks that it wrongly attracts or is right for, and what those people did.
import ./back_outs { back_outs_within, backs_out_at }
import ./lures { wrong_choices }
import ./menu { Label, Menu }
import ./ranking { Count, figure_for, is_ranked }
import ./study { Run, Study }
import ./traffic { Split, first_strays_at, opens }
import ./verdict { Outcome, is_on_right_path }

// What one label did for one task.
pub data Report {
  key task_id: Size,
  attempts: Size,           // All the attempts at the task.
  opened: Size,             // Those that opened the label.
  wrong_turns: Size,        // Those whose first wrong turn it was.
  backed_out: List<Count>,  // Where they backed out, at the label or under it.
  expected: List<Count>,    // The wrong items that were chosen.
  endings: Split,
}

// Whether the report's figures are true of a task's `attempts`, and its places and endings of those
// that it `followed`.
spec fn Report.is_true(self, menu: Menu, label: Label, attempts: [Run], followed: [Run]) -> Bool {
  opaque

  @attempts == attempts.size
    and @opened == attempts.count(run => opens(run, label, :onward) or opens(run, label, :astray))
    and @wrong_turns == attempts.count(run => first_strays_at(run, label))
    and is_ranked(@backed_out)
    and is_ranked(@expected)
    and every place: Label {
      figure_for(@backed_out, place)
        == if menu.is_within(place, label) {
          followed.count(run => backs_out_at(run, place))
        } else {
          0
        }
    }
    and every place: Label {
      figure_for(@expected, place)
        == followed.count(run => run.verdict.outcome == :wrong and run.end == place)
    }
    and every outcome: Outcome {
      @endings.count(outcome) == followed.count(run => run.verdict.outcome == outcome)
    }
}

spec fn attempts_at(runs: [Run], task_id: Int) -> [Run] {
  runs.filter(run => run.task_id == task_id)
}

spec fn is_attracted(runs: [Run], task_id: Int, label: Label) -> Bool {
  any run in runs { run.task_id == task_id and opens(run, label, :astray) }
}

// Every task that wrongly led someone to `label` has a report, with the worst first. Each follows
// the attempts that opened the label.
pub fn wrongly_attracted(study: Study, runs: [Run], label: Label) -> List<Report> {
  // A task is listed if, and only if, one of its attempts went astray by opening the label.
  claim every it in result { is_attracted(runs, it.task_id, label) }
  claim every id in 0..study.tasks.size {
    if is_attracted(runs, id, label) {
      any it in result { it.task_id == id }
    }
  }

  claim every it in result {
    attempts = attempts_at(runs, it.task_id)
    it.is_true(study.menu, label, attempts, attempts.filter(run => opens(run, label, :astray)))
  }

  claim every later, b in result {
    every earlier in 0..later {
      result[earlier].task_id != b.task_id and result[earlier].opened >= b.opened
    }
  }

  var reports = List<Report>()
  for task_id in 0..study.tasks.size {
    invariant every it in reports { is_attracted(runs, it.task_id, label) }
    invariant every later, b in reports {
      b.task_id < task_id and every earlier in 0..later { reports[earlier].task_id != b.task_id }
    }

    attempts = runs.filter(run => run.task_id == task_id)
    lured = attempts.filter(run => opens(run, label, :astray))
    if not lured.is_empty() {
      reports.push(report(study.menu, label, task_id, attempts, lured))
    }
  }

  reports.sort_by(it => -Int(it.opened))
  reports
}

// Every task that `label` is the right way for has a report. Each follows all of the task's
// attempts, since those that never came here show where else the item was expected.
pub fn rightly_served(study: Study, runs: [Run], label: Label) -> List<Report> {
  claim every id, each_task in study.tasks {
    result.count(it => it.task_id == id)
      == if is_on_right_path(study.menu, each_task.destinations(), label)
          and attempts_at(runs, id).size > 0 {
            1
          } else {
            0
          }
  }

  claim every it in result {
    attempts = attempts_at(runs, it.task_id)
    it.task_id < study.tasks.size and it.is_true(study.menu, label, attempts, attempts)
  }

  var reports = List<Report>()
  for task_id, each_task in study.tasks {
    attempts = runs.filter(run => run.task_id == task_id)
    if is_on_right_path(study.menu, each_task.destinations(), label) and not attempts.is_empty() {
      reports.push(report(study.menu, label, task_id, attempts, attempts))
    }
  }

  reports
}

fn report(menu: Menu, label: Label, task_id: Size, attempts: [Run], followed: [Run]) -> Report {
  claim result.task_id == task_id and result.is_true(menu, label, attempts, followed)

  Report {
    task_id,
    attempts: attempts.size,
    opened: attempts.count(run => opens(run, label, :onward) or opens(run, label, :astray)),
    wrong_turns: attempts.count(run => first_strays_at(run, label)),
    backed_out: back_outs_within(menu, label, followed),
    expected: wrong_choices(followed),
    endings: Split(followed),
  }
}
