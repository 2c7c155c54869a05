// A whole navigation test: the menu, what people were asked to find, and what they did.
import ./menu { Label, Menu }
import ./verdict { Verdict, judge }
import ./walk { Attempt }

// `answers` are the task's correct destinations.
pub data Task { name: Text, prompt: Text, answers: List<Label> }

// One volunteer's go at the task whose position in the study is `task_id`.
pub data Trial { volunteer: Text, kind: Text, task_id: Size, attempt: Attempt }

// The promises in promises.stet need attempts that fit the menu, and tasks that can be done.
pub data Study { name: Text, menu: Menu, tasks: List<Task>, trials: List<Trial> }
  where tasks.all(it => not it.answers.is_empty() and it.answers.all(label => menu.is_item(label)))
    and trials.all(trial => trial.task_id < tasks.size and trial.attempt.fits(menu))

// The kinds of user, in the order that they first appear.
pub fn Study.kinds(self) -> List<Text> {
  var kinds = List<Text>()
  for trial in @trials {
    if not kinds.has(trial.kind) { kinds.push(trial.kind) }
  }

  kinds
}

pub fn Study.volunteer_count(self) -> Size { Set.of(@trials.map(trial => trial.volunteer)).size }

// Supposes that a task had one more correct destination.
pub data WhatIf { task_id: Size, answer: Label }

pub fn Study.can_suppose(self, what_if: WhatIf) -> Bool {
  what_if.task_id < @tasks.size
    and @menu.is_item(what_if.answer)
    and not @tasks[what_if.task_id].answers.has(what_if.answer)
}

// People's clicks stay as they were recorded, and only the answers change.
pub fn Study.supposing(self, what_ifs: [WhatIf]) -> Study {
  claim identical(result, Study { ..self, tasks: result.tasks })
    and result.tasks.size == @tasks.size
  claim every id, it in @tasks {
    identical(result.tasks[id], Task { ..it, answers: result.tasks[id].answers })
  }

  // A task keeps its own answers, and gains just the items that were supposed for it.
  claim every id, it in @tasks {
    every answer: Label {
      result.tasks[id].answers.has(answer)
        == (it.answers.has(answer)
          or (@menu.is_item(answer) and what_ifs.has(WhatIf { task_id: id, answer })))
    }
  }

  var tasks = @tasks
  for what_if in what_ifs {
    if @can_suppose(what_if) { tasks[what_if.task_id].answers.push(what_if.answer) }
  }

  Study { ..self, tasks }
}

// A trial with its verdict. `id` is its position in the study, and `end` is where it ended.
pub data Run {
  key id: Size,
  volunteer: Text,
  kind: Text,
  task_id: Size,
  end: Label,
  verdict: Verdict,
}

pub fn Study.run_of(self, id: Size, trial: Trial) -> Run {
  Run {
    id,
    volunteer: trial.volunteer,
    kind: trial.kind,
    task_id: trial.task_id,
    end: trial.attempt.walk.place(),
    verdict: judge(@menu, @tasks[trial.task_id].answers, trial.attempt),
  }
}

pub fn Study.runs(self) -> List<Run> {
  // Each trial is judged once, by the answers of its own task.
  claim result.size == @trials.size
  claim every id, trial in @trials {
    result[id].id == id
      and result[id].volunteer == trial.volunteer
      and result[id].kind == trial.kind
      and result[id].task_id == trial.task_id
      and result[id].end == trial.attempt.walk.place()
      and result[id].verdict == judge(@menu, @tasks[trial.task_id].answers, trial.attempt)
  }

  List.filled_by(@trials.size, id => @run_of(id, @trials[id]))
}
