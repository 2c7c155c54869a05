// Counts attempts by label, with the commonest first.
import ./menu { Label }
import ./study { Run }

pub data Count { key label: Label, attempts: Size }

// The figure that a list gives for `label`, which is 0 if it isn't listed.
pub spec fn figure_for(counts: [Count], label: Label) -> Int {
  counts.sum(count => if count.label == label { count.attempts } else { 0 })
}

// The commonest label comes first, and labels that tie keep the menu's order. None is listed twice,
// or with a 0.
pub spec fn is_ranked(counts: [Count]) -> Bool {
  every later, b in counts {
    b.attempts > 0 and every earlier in 0..later {
      a = counts[earlier]
      a.label != b.label
        and (a.attempts > b.attempts or (a.attempts == b.attempts and a.label < b.label))
    }
  }
}

pub fn tally(labels: [Label]) -> List<Count> {
  claim result.sum(count => count.attempts) == labels.size
  claim every label: Label { figure_for(result, label) == labels.count(it => it == label) }
  claim every count in result { labels.has(count.label) }
  claim is_ranked(result)

  var counts = List<Count>()
  for label in labels {
    invariant every later, b in counts {
      b.attempts > 0 and every earlier in 0..later { counts[earlier].label != b.label }
    }

    if counts.find_where(count => count.label == label) is some(i) {
      counts[i].attempts += 1
    } else {
      counts.push(Count { label, attempts: 1 })
    }
  }

  counts.sort_by(count => (-Int(count.attempts), count.label))
  counts
}

// Ranks the labels that `labels_of` gives for each attempt.
pub fn tally_attempts(runs: [Run], labels_of: fn(Run) -> List<Label>) -> List<Count> {
  // An attempt adds at most one to a label, however often it goes there.
  claim every label: Label {
    figure_for(result, label) == runs.count(run => labels_of(run).has(label))
  }

  claim every count in result {
    any run in runs { labels_of(run).has(count.label) }
  }

  claim is_ranked(result)

  var labels = List<Label>()
  for done, run in runs {
    invariant every label: Label {
      labels.count(it => it == label) == runs[..done].count(it => labels_of(it).has(label))
    }

    labels += without_repeats(labels_of(run))
  }

  tally(labels)
}

fn without_repeats(labels: [Label]) -> List<Label> {
  claim every label: Label {
    result.count(it => it == label) == if labels.has(label) { 1 } else { 0 }
  }

  var distinct = List<Label>()
  for label in labels {
    if not distinct.has(label) { distinct.push(label) }
  }

  distinct
}
