// Sets two rounds side by side, task by task.
import ./names { reading }
import ./pairing { pair_tasks, tasks_pair }
import ./study { Run, Study }
import ./traffic { Split }
import ./verdict { Outcome }

pub table Round | label: Str {
  before        | "Before"
  after         | "After"
}

pub fn Round.other(self) -> Round {
  if self == :before { :after } else { :before }
}

// Something that each round has its own of.
pub data Both<T> { before: T, after: T }

pub fn Both.of(self, round: Round) -> read T {
  if round == :before { @before } else { @after }
}

// Before's kinds of user, and then those that only After has.
pub fn kinds_of_both(before: Study, after: Study) -> List<Text> {
  known = Set.of(before.kinds().map(kind => reading(kind)))
  before.kinds() + after.kinds().filter(kind => not known.has(reading(kind)))
}

// A round that lacks the kind has no such attempts.
pub fn runs_of_kind(study: Study, kind: Text?) -> List<Run> {
  claim result
    == study.runs().filter(run => kind is not some(chosen) or reading(run.kind) == reading(chosen))

  words = reading(kind else return study.runs())
  study.runs().filter(run => reading(run.kind) == words)
}

// How one task came out in one round.
pub data Score { key task_id: Size, split: Split }

// The score is worked out from `study`, and nothing else.
spec fn Score.is_true(self, study: Study, kind: Text?) -> Bool {
  @task_id < study.tasks.size
    and @split == Split(runs_of_kind(study, kind).filter(run => run.task_id == @task_id))
}

fn scores(study: Study, kind: Text?) -> List<Score> {
  claim result.size == study.tasks.size
  claim every id, score in result { score.task_id == id and score.is_true(study, kind) }

  runs = runs_of_kind(study, kind)
  List.filled_by(study.tasks.size, task_id => {
    Score { task_id, split: Split(runs.filter(run => run.task_id == task_id)) }
  })
}

spec fn are_unpaired(listed: [Score], others: [Size?]) -> Bool {
  every id, other in others {
    (other is none) == any score in listed { score.task_id == id }
  }
}

pub data Comparison { pairs: List<Both<Score>>, unpaired: Both<List<Score>> }

pub fn compare(before: Study, after: Study, kind: Text?) -> Comparison {
  // A round's figures come from its own file alone.
  claim every pair in result.pairs {
    pair.before.is_true(before, kind) and pair.after.is_true(after, kind)
  }

  claim every score in result.unpaired.before { score.is_true(before, kind) }
  claim every score in result.unpaired.after { score.is_true(after, kind) }

  // Each task that has a pair is set beside it, in Before's order.
  claim every pair in result.pairs {
    tasks_pair(before, after, pair.before.task_id, pair.after.task_id)
  }

  claim every id in 0..before.tasks.size {
    every other in 0..after.tasks.size {
      if tasks_pair(before, after, id, other) {
        any pair in result.pairs { pair.before.task_id == id and pair.after.task_id == other }
      }
    }
  }

  claim every i in 1..result.pairs.size {
    result.pairs[i - 1].before.task_id < result.pairs[i].before.task_id
  }

  // The rest are listed apart.
  claim are_unpaired(result.unpaired.before, pair_tasks(before, after))
  claim are_unpaired(result.unpaired.after, pair_tasks(after, before))

  (earlier, later) = (scores(before, kind), scores(after, kind))
  (forward, back) = (pair_tasks(before, after), pair_tasks(after, before))
  var pairs = List<Both<Score>>()
  for id, other in forward {
    invariant every pair in pairs { pair.before.task_id < id }
    invariant every done in 0..id {
      forward[done] is none or any pair in pairs {
        pair.before.task_id == done and forward[done] == pair.after.task_id
      }
    }

    if other is some(other_id) {
      pairs.push(Both { before: earlier[id], after: later[other_id] })
    }
  }

  Comparison {
    pairs,
    unpaired: Both {
      before: earlier.filter(score => forward[score.task_id] is none),
      after: later.filter(score => back[score.task_id] is none),
    },
  }
}

pub data Overall { task_count: Size, splits: Both<Split> }

// A task that only one round tried would tilt that round's rate, so it's left out.
pub fn Comparison.overall(self) -> Overall {
  spec pooled = @pairs.filter(it => it.before.split.total() > 0 and it.after.split.total() > 0)
  claim result.task_count == pooled.size
  claim every outcome: Outcome {
    result.splits.before.count(outcome) == pooled.sum(it => it.before.split.count(outcome))
      and result.splits.after.count(outcome) == pooled.sum(it => it.after.split.count(outcome))
  }

  tried = @pairs.filter(it => it.before.split.total() > 0 and it.after.split.total() > 0)
  Overall {
    task_count: tried.size,
    splits: Both {
      before: pool(tried.map(it => it.before.split)),
      after: pool(tried.map(it => it.after.split)),
    },
  }
}

fn pool(splits: [Split]) -> Split {
  Split {
    direct: splits.sum(it => it.direct),
    roundabout: splits.sum(it => it.roundabout),
    wrong: splits.sum(it => it.wrong),
    abandoned: splits.sum(it => it.abandoned),
  }
}

// Swapping the rounds pairs the same tasks, and gives each round the same figures.
pub proof fn swapping_mirrors_each_pair(one: Study, other: Study, kind: Text?) {
  claim if compare(one, other, kind) returns forward and compare(other, one, kind) returns back {
    every pair in forward.pairs {
      any mirror in back.pairs { mirror.before == pair.after and mirror.after == pair.before }
    }
  }

  if compare(one, other, kind) returns forward and compare(other, one, kind) returns back {
    prove every pair in forward.pairs {
      any mirror in back.pairs { mirror.before == pair.after and mirror.after == pair.before }
    } by {
      prove tasks_pair(other, one, pair.after.task_id, pair.before.task_id)
    }
  }
}
