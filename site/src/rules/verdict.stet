// How one attempt is judged: what each click was, how it came out, and where it first went wrong.
import ./menu { Label, Menu, home }
import ./walk { Attempt, Click }

pub table Outcome | label: Str   | meaning: Str {
  direct          | "Direct"     | "Found it first time"
  roundabout      | "Roundabout" | "Went back, then found it"
  wrong           | "Wrong"      | "Chose something else"
  abandoned       | "Abandoned"  | "Gave up"
}

pub fn Outcome.is_success(self) -> Bool { self is :direct | :roundabout }

// Going back is never counted as a mistake, even from the right branch, since it may be the way to
// another of the task's answers.
pub type Mark = onward | astray | back

pub data Step { from: Label, to: Label, mark: Mark }

// `wrong_turn_at` is the position of the first step that went astray, if any did.
pub type Verdict {
  pub readonly steps: List<Step>,
  pub readonly outcome: Outcome,
  pub readonly wrong_turn_at: Size?,
}
  claim match @wrong_turn_at {
    some(at) => at < @steps.size
      and @steps[at].mark == :astray
      and every earlier in 0..at { @steps[earlier].mark != :astray }
    none => every step in @steps { step.mark != :astray }
  }

pub fn Verdict.wrong_turn(self) -> Step? { @steps[try @wrong_turn_at] }

// Whether the step at `at` opened a wrong label, and the person at once went back. A step toward an
// answer is never wrong, even if they did.
pub fn Verdict.is_dead_end(self, at: Size) -> Bool {
  at + 1 < @steps.size and @steps[at].mark == :astray and @steps[at + 1].mark == :back
}

// Whether one of the task's correct destinations is `label`, or is somewhere under it.
pub fn is_on_right_path(menu: Menu, answers: [Label], label: Label) -> Bool {
  claim result == any answer in answers { menu.is_within(answer, label) }

  answers.any(answer => menu.holds(label, answer))
}

pub fn mark(menu: Menu, answers: [Label], click: Click) -> Mark {
  claim (result == :back) == click.goes_back(menu)
  claim (result == :astray)
    == (not click.goes_back(menu)
      and every answer in answers { not menu.is_within(answer, click.to) })

  if click.goes_back(menu) { return :back }
  if is_on_right_path(menu, answers, click.to) { :onward } else { :astray }
}

pub fn judge(menu: Menu, answers: [Label], attempt: Attempt) -> Verdict {
  spec clicks = attempt.walk.clicks
  spec chose = attempt.ending == :chose
  spec is_correct = answers.has(attempt.walk.place())
  spec went_back = any click in clicks { click.goes_back(menu) }

  // These four conditions never overlap, and they leave no attempt out.
  claim (result.outcome == :direct) == (chose and is_correct and not went_back)
  claim (result.outcome == :roundabout) == (chose and is_correct and went_back)
  claim (result.outcome == :wrong) == (chose and not is_correct)
  claim (result.outcome == :abandoned) == (attempt.ending == :gave_up)

  claim result.steps.size == clicks.size
  claim every i, click in clicks {
    result.steps[i] == Step { from: click.from, to: click.to, mark: mark(menu, answers, click) }
  }

  steps = attempt.walk.clicks.map(click => {
    Step { from: click.from, to: click.to, mark: mark(menu, answers, click) }
  })

  outcome: Outcome = match attempt.ending {
    :gave_up => :abandoned
    :chose if not answers.has(attempt.walk.place()) => :wrong
    :chose if steps.any(step => step.mark == :back) => :roundabout
    :chose => :direct
  }

  Verdict { steps, outcome, wrong_turn_at: steps.find_where(step => step.mark == :astray) }
}
