// Sets the two rounds side by side. It's given them as they were recorded, with no what-ifs.
import icons { Icon }
import ../address
import ../dashboard
import ../rules/comparison { Both, Overall, Round, Score, compare }
import ../rules/progress { Change, fewest_attempts }
import ../rules/study { Study }
import ../rules/verdict { Outcome }
import ./scores { ChangeBadge, Points, Success }
import ./task_detail { TaskDetail }
import ./task_table { TaskTable, task_button_id }

pub view ComparisonPage(studies: Both<Study>) {
  live kind = dashboard.filter.kind
  live figures = compare(studies.before, studies.after, @kind)
  live chosen =
    @figures.pairs.find_where(it => dashboard.filter.task_id == it.of(address.round).task_id)

  // The details may be a long way from the task's row, so the focus goes there and comes back.
  fn choose(at: Size) {
    if @chosen == at {
      dashboard.show_task(none)
      Window.focus(task_button_id(at))
    } else {
      dashboard.show_task(@figures.pairs[at].of(address.round).task_id)
      Window.scroll_into_view("task-detail")
      Window.focus("task-detail")
    }
  }

  <main class="comparison">
    <hgroup>
      <h2>"Did the new menu work?"</h2>
      <p>
        "Before is " <b>{studies.before.name}</b> ", and After is " <b>{studies.after.name}</b> "."
      </p>
    </hgroup>
    if not dashboard.what_ifs.is_empty() {
      <p class="left-out" role="status">
        <Icon name={icons.flask_conical}/>
        "What-ifs are left out of the comparison. Yours are still on in {address.round.label}."
      </p>
    }
    <Kinds/>
    <div class="findings">
      <Pooled overall={@figures.overall()}/>
      <section class="sheet tasks" aria-label="Task by task">
        <header>
          <h3>"Task by task"</h3>
          <ul class="bar-key" aria-label="Key to the bars">
            for outcome in Outcome.all { <li data-outcome={outcome}>{outcome.label}</li> }
          </ul>
        </header>
        if not @figures.pairs.is_empty() { <p>"Choose a task to see where people went wrong."</p> }
        <TaskTable
          studies={studies}
          pairs={@figures.pairs}
          chosen={@chosen}
          on.choose={choose(value)}
        />
      </section>
      for round in Round.all if not @figures.unpaired.of(round).is_empty() {
        <Unpaired round={round} study={studies.of(round)} scores={@figures.unpaired.of(round)}/>
      }
    </div>
    <div class="notes">
      if @chosen is some(at) {
        pair = @figures.pairs[at]
        <TaskDetail
          studies={studies}
          task_ids={Both { before: pair.before.task_id, after: pair.after.task_id }}
          kind={@kind}
          on.close={choose(at)}
        />
      }
      <Meanings/>
    </div>
  </main>
}

view Kinds() {
  live chosen = dashboard.filter.kind

  <div class="kinds" role="group" aria-label="Kinds of user">
    <span class="eyebrow" aria-hidden="true">"Kinds of user"</span>
    <button class="plain" aria-pressed={@chosen is none} on.click={dashboard.show_kind(none)}>
      "Everyone"
    </button>
    for kind in dashboard.compared_kinds {
      <button
        class="plain"
        aria-pressed={@chosen == kind}
        on.click={dashboard.show_kind(if @chosen == kind { none } else { kind })}
      >
        {kind}
      </button>
    }
  </div>
}

view Pooled(overall: Overall) {
  <section class="sheet overall" aria-label="Overall">
    <h3>"Overall"</h3>
    <dl>
      for round in Round.all {
        <div><dt>{round.label}</dt><dd><Success split={overall.splits.of(round)}/></dd></div>
      }
      <div><dt>"Points"</dt><dd><Points splits={overall.splits}/></dd></div>
    </dl>
    <p>
      "Covers {overall.task_count.with_noun("task", "tasks")} with attempts in both rounds. "
      "It has no verdict, since one person does many tasks."
    </p>
  </section>
}

view Unpaired(round: Round, study: Study, scores: [Score]) {
  <section class="sheet unpaired" aria-label="Only in {round.label}">
    <h3>"Only in {round.label}"</h3>
    <ul>
      for score in scores {
        <li><b>{study.tasks[score.task_id].name}</b><Success split={score.split}/></li>
      }
    </ul>
  </section>
}

view Meanings() {
  <section class="sheet meanings" aria-label="What the verdicts mean">
    <h3>"What the verdicts mean"</h3>
    <p>
      "A rate is the share of attempts that found the item, and points are After's rate less "
      "Before's. Rates move from round to round by luck alone, so each task's counts are put to "
      "a statistical test, the N−1 test."
    </p>
    <dl>
      for change in Change.all {
        <dt><ChangeBadge change={change}/></dt>
        <dd>{meaning(change)}</dd>
      }
    </dl>
  </section>
}

fn meaning(change: Change) -> Text {
  match change {
    :better => "The rate rose. If nothing had changed, luck would make a gap this big less than about 1 time in 20."
    :worse => "The rate fell, by a gap that's just as unlikely to be luck."
    :chance => "Luck could explain the gap. There may still be a real change, which would take more people to show."
    :too_few => "A round has fewer than {fewest_attempts} attempts, which isn't enough to judge by."
  }
}
