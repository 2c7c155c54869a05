// Where people first went wrong at one task, in each of two rounds.
import ./comparison { Both, runs_of_kind }
import ./lures { Count }
import ./menu { Label }
import ./pairing { pair_labels }
import ./study { Study }
import ./traffic { first_strays_at }
import ./verdict { is_on_right_path }

// What a label was in one round. A count of 0 means that it could have lured people, and didn't.
pub type Figure = absent | right_path(Label) | counted(Count)

pub fn Figure.label(self) -> Label? {
  match self {
    :absent => none
    :right_path(label) => label
    :counted(count) => count.label
  }
}

fn Figure.attempts(self) -> Int {
  if self is :counted(count) { count.attempts } else { 0 }
}

fn sum_of(turn: Both<Figure>) -> Int { turn.before.attempts() + turn.after.attempts() }

spec fn turns_at(study: Study, task_id: Size, kind: Text?, label: Label) -> Int {
  runs_of_kind(study, kind).count(run => run.task_id == task_id and first_strays_at(run, label))
}

// The figure is worked out from `study`, and nothing else.
spec fn Figure.is_true(self, study: Study, task_id: Size, kind: Text?) -> Bool {
  answers = study.tasks[task_id].destinations()
  match self {
    :absent => true
    :right_path(label) => is_on_right_path(study.menu, answers, label)
    :counted(count) => not is_on_right_path(study.menu, answers, count.label)
      and count.attempts == turns_at(study, task_id, kind, count.label)
  }
}

// A figure for each of the menu's labels.
fn figures_in(study: Study, task_id: Size, kind: Text?) -> List<Figure> {
  require task_id < study.tasks.size
  claim result.size == study.menu.size()
  claim every label, it in result { it.label() == label and it.is_true(study, task_id, kind) }

  runs = runs_of_kind(study, kind).filter(run => run.task_id == task_id)
  answers = study.tasks[task_id].destinations()
  List.filled_by(study.menu.size(), label => {
    if is_on_right_path(study.menu, answers, label) { return Figure.right_path(label) }
    Figure.counted(Count { label, attempts: runs.count(run => first_strays_at(run, label)) })
  })
}

// Every label that was a first wrong turn in either round. Ties keep the order of Before's menu,
// and then After's.
pub fn wrong_turns(studies: Both<Study>, task_ids: Both<Size>, kind: Text?) -> List<Both<Figure>> {
  require task_ids.before < studies.before.tasks.size and task_ids.after < studies.after.tasks.size

  // A round's figures come from its own file alone.
  claim every turn in result {
    turn.before.is_true(studies.before, task_ids.before, kind)
      and turn.after.is_true(studies.after, task_ids.after, kind)
  }

  // The largest sum comes first, and a label that caught nobody isn't listed.
  claim every turn in result { sum_of(turn) > 0 }
  claim every i in 1..result.size { sum_of(result[i - 1]) >= sum_of(result[i]) }

  earlier = figures_in(studies.before, task_ids.before, kind)
  later = figures_in(studies.after, task_ids.after, kind)
  pairs = pair_labels(studies.before.menu, studies.after.menu)
  var turns = List<Both<Figure>>()
  for label, before in earlier {
    turns.push(Both { before, after: if pairs[label] is some(it) { later[it] } else { :absent } })
  }

  for label, after in later {
    if not pairs.has(label) { turns.push(Both { before: :absent, after }) }
  }

  turns.filter(turn => sum_of(turn) > 0).sorted_by(turn => -sum_of(turn))
}
