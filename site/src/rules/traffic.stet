// Picks out attempts and counts them. Every figure here counts attempts, and never clicks, so
// someone who opens a label three times adds one to its traffic.
import ./menu { Label, Menu }
import ./study { Run }
import ./verdict { Mark, Outcome }

// A part that's none lets everything through.
pub data Filter { task_id: Size? = none, outcome: Outcome? = none, kind: Text? = none }

pub fn Filter.admits(self, run: Run) -> Bool {
  (@task_id is none or @task_id == run.task_id)
    and (@outcome is none or @outcome == run.verdict.outcome)
    and (@kind is none or @kind == run.kind)
}

pub fn Filter.apply(self, runs: [Run]) -> List<Run> {
  // An attempt is left out only if it differs from something that's chosen.
  claim result == runs.filter(run => {
    not ((@task_id is some(id) and id != run.task_id)
      or (@outcome is some(outcome) and outcome != run.verdict.outcome)
      or (@kind is some(kind) and kind != run.kind))
  })

  runs.filter(run => @admits(run))
}

// How some attempts divide among the outcomes.
pub data Split { direct: Size, roundabout: Size, wrong: Size, abandoned: Size }

pub fn Split.new(runs: [Run]) -> Split {
  // No attempt is left out, or counted twice.
  claim result.direct + result.roundabout + result.wrong + result.abandoned == runs.size
  claim every outcome: Outcome {
    result.count(outcome) == runs.count(run => run.verdict.outcome == outcome)
  }

  // These are the two sides of a success rate.
  claim result.found() == runs.count(run => run.verdict.outcome is :direct | :roundabout)
  claim result.total() == runs.size

  var split = Split { direct: 0, roundabout: 0, wrong: 0, abandoned: 0 }
  for run in runs {
    match run.verdict.outcome {
      :direct => split.direct += 1
      :roundabout => split.roundabout += 1
      :wrong => split.wrong += 1
      :abandoned => split.abandoned += 1
    }
  }

  split
}

pub fn Split.count(self, outcome: Outcome) -> Size {
  match outcome {
    :direct => @direct
    :roundabout => @roundabout
    :wrong => @wrong
    :abandoned => @abandoned
  }
}

pub fn Split.found(self) -> Size { @direct + @roundabout }

pub fn Split.total(self) -> Size { @found() + @wrong + @abandoned }

// Rounds to the nearest whole percent, but keeps 0% for nobody and 100% for everybody.
pub fn percent(part: Size, whole: Size) -> Text {
  if whole == 0 { "–" } else { "{whole_percent(part, whole)}%" }
}

pub fn whole_percent(part: Size, whole: Size) -> Int {
  require whole > 0
  claim if part <= whole {
    (result == 0) == (part == 0) and (result == 100) == (part == whole)
  }

  // It's within half a point, unless that would make it nobody or everybody.
  spec error = result * whole - 100 * part
  claim 2 * error <= whole or (result == 1 and part > 0)
  claim 2 * error > -Int(whole) or (result == 99 and part < whole)

  rounded = (200 * Int(part) + whole) / (2 * Int(whole))
  if 0 < part < whole { rounded.clamp(1, 99) } else { rounded }
}

pub fn opens(run: Run, label: Label, mark: Mark) -> Bool {
  claim result == any step in run.verdict.steps { step.to == label and step.mark == mark }

  run.verdict.steps.any(step => step.to == label and step.mark == mark)
}

pub fn first_strays_at(run: Run, label: Label) -> Bool {
  spec steps = run.verdict.steps
  claim result == any at, step in steps {
    step.to == label and step.mark == :astray and every i in 0..at { steps[i].mark != :astray }
  }

  run.verdict.wrong_turn()?.to == label
}

// What happened at one label.
pub data Traffic {
  onward: Size,       // Opened it on the way to an answer.
  astray: Size,       // Opened it though it has no answer.
  wrong_turns: Size,  // Made their first wrong turn by opening it.
  endings: Split,     // Ended their attempt there.
}

pub fn Traffic.new(runs: [Run], label: Label) -> Traffic {
  claim result.onward == runs.count(run => opens(run, label, :onward))
  claim result.astray == runs.count(run => opens(run, label, :astray))
  claim result.wrong_turns == runs.count(run => first_strays_at(run, label))
  claim every outcome: Outcome {
    result.endings.count(outcome)
      == runs.count(run => run.end == label and run.verdict.outcome == outcome)
  }

  // A label is never blamed for more wrong turns than it led astray.
  claim result.wrong_turns <= result.astray

  Traffic {
    onward: runs.count(run => opens(run, label, :onward)),
    astray: runs.count(run => opens(run, label, :astray)),
    wrong_turns: runs.count(run => first_strays_at(run, label)),
    endings: Split(runs.filter(run => run.end == label)),
  }
}

pub fn Traffic.opened(self) -> Size { @onward + @astray }

// The traffic at each of the menu's labels.
pub fn traffic_through(menu: Menu, runs: [Run]) -> List<Traffic> {
  claim result.size == menu.size() and every label, it in result { it == Traffic(runs, label) }

  List.filled_by(menu.size(), label => Traffic(runs, label))
}
