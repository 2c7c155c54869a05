// While any what-if is on, this says so above the figures that it changes.
import icons { Icon }
import ../dashboard
import ../rules/traffic { Filter, Split, percent }

pub view WhatIfs() {
  <div class="what-ifs" role="status" tabindex="-1">
    for task_id, subject in dashboard.study.tasks key task_id {
      supposed = dashboard.what_ifs.filter(what_if => what_if.task_id == task_id)
      if supposed.is_empty() { continue }
      places = supposed.map(what_if => dashboard.study.menu.full_name(what_if.answer))
      before = dashboard.split_before_what_ifs(task_id)
      after = Split(Filter { task_id }.apply(dashboard.runs))
      <div class="what-if">
        <Icon name={icons.flask_conical}/>
        <p>
          "If “{subject.name}” were also in " <b>{places.join(" and ")}</b> ", "
          <b>{success(after)}</b>
          " of everyone would have found it, up from {success(before)}."
        </p>
        <button
          class="small"
          aria-label="Undo for “{subject.name}”"
          on.click={dashboard.withdraw_what_ifs(task_id)}
        >
          "Undo"
        </button>
      </div>
    }
  </div>
}

fn success(split: Split) -> Text { percent(split.found(), split.total()) }
