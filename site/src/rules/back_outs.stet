// Where people opened a label and at once went back. Those that were wrong clicks are dead ends.
import ./menu { Label, Menu }
import ./ranking { Count, figure_for, is_ranked, tally_attempts }
import ./study { Run }

pub spec fn backs_out_at(run: Run, label: Label) -> Bool {
  steps = run.verdict.steps
  any i in 1..steps.size {
    steps[i - 1].mark != :back and steps[i].mark == :back and steps[i].from == label
  }
}

// The further clicks on Back that take someone out of a branch don't add to these.
fn back_outs(run: Run) -> List<Label> {
  claim every label: Label { result.has(label) == backs_out_at(run, label) }

  steps = run.verdict.steps
  var labels = List<Label>()
  for i in 1..steps.size {
    if steps[i - 1].mark != :back and steps[i].mark == :back { labels.push(steps[i].from) }
  }

  labels
}

// Ranks the places at `label` or under it by how many attempts backed out there.
pub fn back_outs_within(menu: Menu, label: Label, runs: [Run]) -> List<Count> {
  claim every place: Label {
    figure_for(result, place)
      == if menu.is_within(place, label) { runs.count(run => backs_out_at(run, place)) } else { 0 }
  }

  claim is_ranked(result)

  tally_attempts(runs, run => back_outs(run).filter(place => menu.holds(label, place)))
}

spec fn hits_dead_end(run: Run, label: Label) -> Bool {
  any at, step in run.verdict.steps { step.to == label and run.verdict.is_dead_end(at) }
}

fn dead_ends_hit(run: Run) -> List<Label> {
  claim every label: Label { result.has(label) == hits_dead_end(run, label) }

  var labels = List<Label>()
  for at, step in run.verdict.steps {
    if run.verdict.is_dead_end(at) { labels.push(step.to) }
  }

  labels
}

// Ranks the labels by how many attempts hit them as a dead end.
pub fn dead_ends(runs: [Run]) -> List<Count> {
  // An attempt adds at most one to a label, however often it goes there.
  claim every label: Label {
    figure_for(result, label) == runs.count(run => hits_dead_end(run, label))
  }

  claim every count in result {
    any run in runs { hits_dead_end(run, count.label) }
  }

  claim is_ranked(result)

  tally_attempts(runs, run => dead_ends_hit(run))
}
