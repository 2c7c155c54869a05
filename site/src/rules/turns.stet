// Where people first went wrong at one task, in each of two rounds.
import ./comparison { Both, runs_of_kind }
import ./menu { Label }
import ./pairing { pair_labels }
import ./ranking { Count }
import ./study { Study }
import ./traffic { first_strays_at }
import ./verdict { is_on_right_path }

// What a label was in one round. A count of 0 means that it could have lured people, and didn't.
pub type Figure = absent | right_path(Label) | counted(Count)

pub fn Figure.label(self) -> Label? {
  match self {
    :absent => none
    :right_path(label) => label
    :counted(count) => count.label
  }
}

fn Figure.attempts(self) -> Int {
  if self is :counted(count) { count.attempts } else { 0 }
}

fn sum_of(turn: Both<Figure>) -> Int { turn.before.attempts() + turn.after.attempts() }

spec fn turns_at(study: Study, task_id: Size, kind: Text?, label: Label) -> Int {
  runs_of_kind(study, kind).count(run => run.task_id == task_id and first_strays_at(run, label))
}

spec fn is_lure(study: Study, task_id: Size, kind: Text?, label: Label) -> Bool {
  turns_at(study, task_id, kind, label) > 0
    and not is_on_right_path(study.menu, study.tasks[task_id].destinations(), label)
}

// The figure is worked out from `study`, and nothing else.
spec fn Figure.is_true(self, study: Study, task_id: Size, kind: Text?) -> Bool {
  answers = study.tasks[task_id].destinations()
  match self {
    :absent => true
    :right_path(label) => is_on_right_path(study.menu, answers, label)
    :counted(count) => not is_on_right_path(study.menu, answers, count.label)
      and count.attempts == turns_at(study, task_id, kind, count.label)
  }
}

// A figure for each of the menu's labels.
fn figures_in(study: Study, task_id: Size, kind: Text?) -> List<Figure> {
  require task_id < study.tasks.size
  claim result.size == study.menu.size()
  claim every label, it in result { it.label() == label and it.is_true(study, task_id, kind) }

  runs = runs_of_kind(study, kind).filter(run => run.task_id == task_id)
  answers = study.tasks[task_id].destinations()
  List.filled_by(study.menu.size(), label => {
    if is_on_right_path(study.menu, answers, label) { return Figure.right_path(label) }
    Figure.counted(Count { label, attempts: runs.count(run => first_strays_at(run, label)) })
  })
}

spec fn is_paired(turn: Both<Figure>, pairs: [Label?]) -> Bool {
  match turn.before.label() {
    some(label) => label < pairs.size and pairs[label] == turn.after.label()
    none => turn.after.label() is some(label) and not pairs.has(label)
  }
}

// Every label that was a first wrong turn in either round. Ties keep the order of Before's menu,
// and then After's.
pub fn wrong_turns(studies: Both<Study>, task_ids: Both<Size>, kind: Text?) -> List<Both<Figure>> {
  require task_ids.before < studies.before.tasks.size and task_ids.after < studies.after.tasks.size

  // A round's figures come from its own file alone.
  claim every turn in result {
    turn.before.is_true(studies.before, task_ids.before, kind)
      and turn.after.is_true(studies.after, task_ids.after, kind)
  }

  // A row's two labels are a pair, and a label is only "not in this menu" if it has no pair.
  claim every turn in result {
    is_paired(turn, pair_labels(studies.before.menu, studies.after.menu))
  }

  // No first wrong turn is left out.
  claim every label in 0..studies.before.menu.size() {
    if is_lure(studies.before, task_ids.before, kind, label) {
      any turn in result { turn.before.label() == label }
    }
  }

  claim every label in 0..studies.after.menu.size() {
    if is_lure(studies.after, task_ids.after, kind, label) {
      any turn in result { turn.after.label() == label }
    }
  }

  // The largest sum comes first, and a label that caught nobody isn't listed.
  claim every turn in result { sum_of(turn) > 0 }
  claim every i in 1..result.size { sum_of(result[i - 1]) >= sum_of(result[i]) }

  earlier = figures_in(studies.before, task_ids.before, kind)
  later = figures_in(studies.after, task_ids.after, kind)
  pairs = pair_labels(studies.before.menu, studies.after.menu)
  ranked(side_by_side(earlier, later, pairs))
}

// A row for each of Before's labels, and then for each of After's that has no pair.
fn side_by_side(earlier: [Figure], later: [Figure], pairs: [Label?]) -> List<Both<Figure>> {
  proved require pairs.size == earlier.size
    and every it in pairs { it is not some(other) or other < later.size }
  proved require every label, it in earlier { it.label() == label }
  proved require every label, it in later { it.label() == label }
  claim every row in result {
    is_paired(row, pairs)
      and (row.before is :absent or earlier.has(row.before))
      and (row.after is :absent or later.has(row.after))
  }

  claim every it in earlier {
    any row in result { row.before == it }
  }

  claim every it in later {
    any row in result { row.after == it }
  }

  var rows = List.filled_by(earlier.size, label => {
    Both {
      before: earlier[label],
      after: if pairs[label] is some(it) { later[it] } else { Figure.absent },
    }
  })

  for label, after in later {
    if not pairs.has(label) { rows.push(Both { before: :absent, after }) }
  }

  rows
}

fn ranked(rows: [Both<Figure>]) -> List<Both<Figure>> {
  claim every row in result { rows.has(row) and sum_of(row) > 0 }
  claim every row in rows { sum_of(row) == 0 or result.has(row) }
  claim every i in 1..result.size { sum_of(result[i - 1]) >= sum_of(result[i]) }

  rows.filter(row => sum_of(row) > 0).sorted_by(row => -sum_of(row))
}
