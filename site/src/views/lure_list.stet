// Ranks the labels at which people first left the right path, and those that were dead ends.
import icons { Icon }
import ../dashboard
import ../in_view/show_label { pick_label }
import ../rules/back_outs { dead_ends }
import ../rules/lures { lures, wrong_choices }
import ../rules/menu { Label, home }
import ../rules/names { noted }
import ../rules/ranking { Count }
import ../rules/traffic { first_strays_at }
import ../rules/verdict { is_on_right_path }
import ./panel { Panel }
import ./places { Places }

pub view LureList() {
  live ranking = lures(dashboard.shown)
  live strayed = @ranking.sum(lure => lure.attempts)
  live attempts = dashboard.shown.size.with_noun("attempt", "attempts")

  <Panel
    title="First wrong turns"
    can_close={false}
    detail="{@strayed} of {@attempts} left the right path."
  >
    view beside_title() {
      <button class="link jump" aria-label="Go to the dead ends" on.click={go_to_dead_ends()}>
        "Dead ends"<Icon name={icons.arrow_down}/>
      </button>
    }
    if @ranking.first() is some(worst) {
      <ol class="lures">
        for lure in @ranking { <Lure lure={lure} most={worst.attempts}/> }
      </ol>
    } else {
      <p class="empty">"No label lured anyone here."</p>
    }
    if dashboard.filter.task_id is some(task_id) {
      <div class="expected">
        <h3 class="eyebrow">"Where they expected it"</h3>
        <Places
          counts={wrong_choices(dashboard.shown)}
          otherwise="Nobody chose a wrong item."
          what_if_for={task_id}
        />
      </div>
    }
    <section class="dead-ends" id="dead-ends" aria-label="Dead ends" tabindex="-1">
      <h3 class="eyebrow">"Dead ends"</h3>
      <Places
        counts={dead_ends(dashboard.shown)}
        otherwise="Nobody hit a dead end."
        has_short_names
      />
    </section>
  </Panel>
}

// A long ranking pushes them out of sight.
fn go_to_dead_ends() {
  Window.scroll_into_view("dead-ends")
  Window.focus("dead-ends")
}

view Lure(lure: Count, most: Size) {
  <li>
    <button class="plain" on.click={pick_label(lure.label)}>
      <span class="name">{dashboard.label_names[lure.label]}</span>
      <span class="count">{lure.attempts}</span>
      <span class="bar" style.width="{100.0 * F64(lure.attempts) / F64(most)}%"></span>
      <small>{context(lure.label)}</small>
    </button>
  </li>
}

// For one task, this names the right labels that were on the same screen. Otherwise it names the
// tasks that went wrong.
fn context(label: Label) -> Text {
  menu = dashboard.study.menu
  if dashboard.current_task is some(current) {
    siblings = menu.children(menu.parent(label) else home)
    right = siblings.filter(sibling => is_on_right_path(menu, current.destinations(), sibling))
    names = right.map(sibling => noted(menu.name(sibling), current.supposed.has(sibling)))
    return "instead of {names.join(" or ")}"
  }

  caught = dashboard.shown.filter(run => first_strays_at(run, label)).map(run => run.task_id)
  task_count = Set.of(caught).size
  if task_count == 1 {
    "in “{dashboard.study.tasks[caught[0]].name}”"
  } else {
    "in {task_count} tasks"
  }
}
