// The tasks, kinds of user and outcomes to click on. Each one's figures follow the other filters,
// and a second click on one clears it.
import ../dashboard
import ../rules/traffic { Filter, Split, percent }
import ../rules/verdict { Outcome }
import ./split_bar { SplitBar }

// Success rates would all be 0% or 100% within one outcome, so that filter is left out of a split.
fn split_for(filter: Filter) -> Split {
  Split(Filter { ..filter, outcome: none }.apply(dashboard.runs))
}

pub view TaskList() {
  live chosen = dashboard.filter.task_id

  <section class="choices" id="tasks">
    <h2 class="eyebrow">"Tasks" <small>"Found it"</small></h2>
    <div>
      <Choice
        name="All tasks"
        filter={Filter { ..dashboard.filter, task_id: none }}
        is_chosen={@chosen is none}
        on.choose={dashboard.show_task(none)}
      />
      for id, each_task in dashboard.study.tasks key id {
        <Choice
          name={each_task.name}
          filter={Filter { ..dashboard.filter, task_id: id }}
          is_chosen={@chosen == id}
          on.choose={dashboard.show_task(if @chosen == id { none } else { id })}
        />
      }
    </div>
  </section>
}

pub view KindList() {
  live chosen = dashboard.filter.kind

  <section class="choices" id="kinds">
    <h2 class="eyebrow">"Kinds of user" <small>"Found it"</small></h2>
    <div>
      <Choice
        name="Everyone"
        filter={Filter { ..dashboard.filter, kind: none }}
        is_chosen={@chosen is none}
        on.choose={dashboard.show_kind(none)}
      />
      for kind in dashboard.study.kinds() {
        <Choice
          name={kind}
          filter={Filter { ..dashboard.filter, kind }}
          is_chosen={@chosen == kind}
          on.choose={dashboard.show_kind(if @chosen == kind { none } else { kind })}
        />
      }
    </div>
  </section>
}

view Choice(name: Str, filter: Filter, is_chosen: Bool, on.choose) {
  live split = split_for(filter)
  live success = percent(@split.found(), @split.total())

  <button class="plain choice" aria-pressed={is_chosen} on.click={on.choose()}>
    <span class="name">{name}</span>
    <span class="rate">{@success}</span>
    <SplitBar split={@split}/>
  </button>
}

pub view OutcomeTiles() {
  live split = split_for(dashboard.filter)
  live chosen = dashboard.filter.outcome

  <div class="outcomes" role="group" aria-label="Outcomes" class.has-choice={@chosen is not none}>
    for outcome in Outcome.all {
      count = @split.count(outcome)
      <button
        class="plain outcome"
        data-outcome={outcome}
        aria-pressed={@chosen == outcome}
        on.click={dashboard.show_outcome(if @chosen == outcome { none } else { outcome })}
      >
        <span class="count">{count}</span>
        <span class="name">"{outcome.label} " <small>{percent(count, @split.total())}</small></span>
        <span class="meaning">{outcome.meaning}</span>
      </button>
    }
  </div>
}
