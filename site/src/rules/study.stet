// A whole navigation test: the menu, what people were asked to find, and what they did.
import ./menu { Label, Menu }
import ./verdict { Verdict, judge }
import ./walk { Attempt }

// `answers` are where the file says that the item is, and `supposed` are the places that what-ifs
// have added.
pub data Task { name: Text, prompt: Text, answers: List<Label>, supposed: List<Label> = [] }

// Attempts are judged by these. A view that lists them has to say which are only supposed.
pub fn Task.destinations(self) -> List<Label> {
  claim every label: Label {
    result.has(label) == (@answers.has(label) or @supposed.has(label))
  }

  @answers + @supposed
}

// One volunteer's go at the task whose position in the study is `task_id`.
pub data Trial { volunteer: Text, kind: Text, task_id: Size, attempt: Attempt }

// The promises in promises.stet need attempts that fit the menu, and tasks that can be done.
pub data Study { name: Text, menu: Menu, tasks: List<Task>, trials: List<Trial> }
  where tasks.all(it => not it.answers.is_empty() and it.answers.all(label => menu.is_item(label)))
    and trials.all(trial => trial.task_id < tasks.size and trial.attempt.fits(menu))

// The kinds of user, in the order that they first appear.
pub fn Study.kinds(self) -> List<Text> {
  var kinds = List<Text>()
  for trial in @trials {
    if not kinds.has(trial.kind) { kinds.push(trial.kind) }
  }

  kinds
}

pub fn Study.volunteer_count(self) -> Size { Set.of(@trials.map(trial => trial.volunteer)).size }

// Supposes that a task had one more correct destination.
pub data WhatIf { task_id: Size, answer: Label }

pub fn Study.can_suppose(self, what_if: WhatIf) -> Bool {
  what_if.task_id < @tasks.size
    and @menu.is_item(what_if.answer)
    and not @tasks[what_if.task_id].answers.has(what_if.answer)
}

// People's clicks stay as they were recorded, and so do the answers.
pub fn Study.supposing(self, what_ifs: [WhatIf]) -> Study {
  claim identical(result, Study { ..self, tasks: result.tasks })
    and result.tasks.size == @tasks.size
  claim every id, it in @tasks {
    identical(result.tasks[id], Task { ..it, supposed: result.tasks[id].supposed })
  }

  // A task gains just the items that were supposed for it, and none of its own answers is one.
  claim every id, it in @tasks {
    every answer: Label {
      result.tasks[id].supposed.has(answer)
        == (it.supposed.has(answer)
          or (@menu.is_item(answer)
            and not it.answers.has(answer)
            and what_ifs.has(WhatIf { task_id: id, answer })))
    }
  }

  var tasks = @tasks
  for what_if in what_ifs {
    if @can_suppose(what_if) { tasks[what_if.task_id].supposed.push(what_if.answer) }
  }

  Study { ..self, tasks }
}

// A trial with its verdict. `id` is its position in the study, and `end` is where it ended.
pub data Run {
  key id: Size,
  volunteer: Text,
  kind: Text,
  task_id: Size,
  end: Label,
  verdict: Verdict,
}

pub fn Study.run_of(self, id: Size, trial: Trial) -> Run {
  Run {
    id,
    volunteer: trial.volunteer,
    kind: trial.kind,
    task_id: trial.task_id,
    end: trial.attempt.walk.place(),
    verdict: judge(@menu, @tasks[trial.task_id].destinations(), trial.attempt),
  }
}

pub fn Study.runs(self) -> List<Run> {
  // Each trial is judged once, by the destinations of its own task.
  claim result.size == @trials.size
  claim every id, trial in @trials {
    result[id].id == id
      and result[id].volunteer == trial.volunteer
      and result[id].kind == trial.kind
      and result[id].task_id == trial.task_id
      and result[id].end == trial.attempt.walk.place()
      and result[id].verdict == judge(@menu, @tasks[trial.task_id].destinations(), trial.attempt)
  }

  List.filled_by(@trials.size, id => @run_of(id, @trials[id]))
}
