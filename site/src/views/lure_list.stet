// Ranks the labels at which people first left the right path.
import ../dashboard
import ../in_view/show_label { pick_label }
import ../rules/menu { Label, home }
import ../rules/names { noted }
import ../rules/ranking { Count }
import ../rules/traffic { first_strays_at }
import ../rules/verdict { is_on_right_path }

pub view LureList(ranking: [Count]) {
  if ranking.first() is some(worst) {
    <ol class="lures">
      for lure in ranking { <Lure lure={lure} most={worst.attempts}/> }
    </ol>
  } else {
    <p class="empty">"No label lured anyone here."</p>
  }
}

view Lure(lure: Count, most: Size) {
  <li>
    <button class="plain" on.click={pick_label(lure.label)}>
      <span class="name">{dashboard.label_names[lure.label]}</span>
      <span class="count">{lure.attempts}</span>
      <span class="bar" style.width="{100.0 * F64(lure.attempts) / F64(most)}%"></span>
      <small>{context(lure.label)}</small>
    </button>
  </li>
}

// For one task, this names the right labels that were on the same screen. Otherwise it names the
// tasks that went wrong.
fn context(label: Label) -> Text {
  menu = dashboard.study.menu
  if dashboard.current_task is some(current) {
    siblings = menu.children(menu.parent(label) else home)
    right = siblings.filter(sibling => is_on_right_path(menu, current.destinations(), sibling))
    names = right.map(sibling => noted(menu.name(sibling), current.supposed.has(sibling)))
    return "instead of {names.join(" or ")}"
  }

  caught = dashboard.shown.filter(run => first_strays_at(run, label)).map(run => run.task_id)
  task_count = Set.of(caught).size
  if task_count == 1 {
    "in “{dashboard.study.tasks[caught[0]].name}”"
  } else {
    "in {task_count} tasks"
  }
}
