// Which labels drew people off the right path, and which items they wrongly chose.
import ./menu { Label }
import ./ranking { Count, figure_for, is_ranked, tally }
import ./study { Run }
import ./traffic { first_strays_at }

// Ranks the labels by how many first wrong turns they caused.
pub fn lures(runs: [Run]) -> List<Count> {
  // An attempt that went astray is counted once, however many wrong labels it opened.
  claim result.sum(count => count.attempts)
    == runs.count(run => run.verdict.wrong_turn_at is not none)

  // Each label's figure is the one that it has on the tree.
  claim every label: Label {
    figure_for(result, label) == runs.count(run => first_strays_at(run, label))
  }

  claim is_ranked(result)

  prove every label: Label {
    runs.filter_map(run => run.verdict.wrong_turn()?.to).count(it => it == label)
      == runs.count(run => first_strays_at(run, label))
  } by {
    wrong_turns_add_up(runs, label)
  }

  tally(runs.filter_map(run => run.verdict.wrong_turn()?.to))
}

proof fn wrong_turns_add_up(runs: [Run], label: Label) {
  claim runs.filter_map(run => run.verdict.wrong_turn()?.to).count(it => it == label)
    == runs.count(run => first_strays_at(run, label))

  if runs.size > 0 { wrong_turns_add_up(runs[..runs.size - 1], label) }
}

// A wrong choice is someone saying that this is where they expected the item to live.
pub fn wrong_choices(runs: [Run]) -> List<Count> {
  claim every label: Label {
    figure_for(result, label)
      == runs.count(run => run.verdict.outcome == :wrong and run.end == label)
  }

  claim is_ranked(result)

  tally(runs.filter(run => run.verdict.outcome == :wrong).map(run => run.end))
}
