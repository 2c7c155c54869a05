// The panel that shows until something is selected. It has the lures, where people expected the
// chosen task's item, and the dead ends.
import icons { Icon }
import ../dashboard
import ../rules/back_outs { dead_ends }
import ../rules/lures { lures, wrong_choices }
import ./lure_list { LureList }
import ./panel { Panel }
import ./places { Places }

pub view OverviewPanel() {
  live ranking = lures(dashboard.shown)
  live strayed = @ranking.sum(lure => lure.attempts)
  live attempts = dashboard.shown.size.with_noun("attempt", "attempts")

  <Panel
    title="First wrong turns"
    can_close={false}
    detail="{@strayed} of {@attempts} left the right path."
  >
    view beside_title() {
      <button class="link jump" aria-label="Go to the dead ends" on.click={go_to_dead_ends()}>
        "Dead ends"<Icon name={icons.arrow_down}/>
      </button>
    }
    <LureList ranking={@ranking}/>
    if dashboard.filter.task_id is some(task_id) {
      <div class="expected">
        <h3 class="eyebrow">"Where they expected it"</h3>
        <Places
          counts={wrong_choices(dashboard.shown)}
          otherwise="Nobody chose a wrong item."
          what_if_for={task_id}
        />
      </div>
    }
    <section class="dead-ends" id="dead-ends" aria-label="Dead ends" tabindex="-1">
      <h3 class="eyebrow">"Dead ends"</h3>
      <Places
        counts={dead_ends(dashboard.shown)}
        otherwise="Nobody hit a dead end."
        has_short_names
      />
    </section>
  </Panel>
}

// A long ranking pushes them out of sight.
fn go_to_dead_ends() {
  Window.scroll_into_view("dead-ends")
  Window.focus("dead-ends")
}
