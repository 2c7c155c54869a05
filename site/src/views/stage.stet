// The card that holds the tree, under its key or the controls of a replay.
import icons { Icon }
import page { Rect }
import ../dashboard
import ../in_view/boxes { box_of }
import ../replay
import ./transport { Transport }
import ./tree { Legend, Tree }

pub view Stage() {
  live task_id: Size? = if replay.followed is some(run) {
    run.task_id
  } else {
    dashboard.filter.task_id
  }

  <section class="stage sheet" id="stage" aria-label="Traffic">
    <div class="toolbar" tabindex="-1">
      if replay.is_open {
        <Transport/>
      } else if dashboard.shown.is_empty() {
        <p class="nobody">"No attempt fits these filters."</p>
        <button class="small" on.click={dashboard.clear_filters()}>"Clear the filters"</button>
      } else {
        <button class="primary small" on.click={replay.start()}>
          <Icon name={icons.play}/>"Replay"
        </button>
        <Legend/>
      }
    </div>
    <Tree runs={replay.cast} subject={@task_id.map(id => dashboard.study.tasks[id])}/>
    if replay.is_open {
      <p class="caption">
        "Each dot is an attempt. It's a ring until it ends, and then takes its outcome's color."
        if replay.attempts_per_dot > 1 {
          " Only one attempt in {replay.attempts_per_dot} is drawn."
        }
      </p>
    }
  </section>
}

pub fn stage_box() -> Rect { box_of("#stage") }

pub fn toolbar_box() -> Rect { box_of(".toolbar") }
