// Follows one attempt: the screen that the person was looking at, and each click that they made.
import page
import ../dashboard
import ../in_view/boxes { box_of, pixels }
import ../replay
import ../rules/crowd { click_count, place_after }
import ../rules/study { Run }
import ./panel { Panel }
import ./phone { Phone, Press, hinted_button }

pub view RunPanel(run: Run) {
  live subject = dashboard.study.tasks[run.task_id]
  live outcome = run.verdict.outcome

  // This runs on each frame of a replay, and not while it's paused or over.
  task show_latest_click {
    restart on replay.clicks, replay.phase

    await next_draw()
    center_in("seen", hinted_button)
    center_in("clicks", "[aria-current]")
  }

  <Panel
    class="low"
    title={run.volunteer}
    detail="{run.kind} · {@subject.name}"
    on.close={replay.stop()}
  >
    <p class="ruling">
      <span class="verdict" data-outcome={@outcome}>{@outcome.label}</span>
      " {explain(run)}"
    </p>
    <div class="seen" id="seen">
      <Phone inert place={place_after(run, replay.clicks)} hint={next_press(run, replay.clicks)}/>
    </div>
    <ol class="clicks" id="clicks">
      for number in 1..=click_count(run) {
        <li>
          <button
            class="plain"
            aria-current={if number == replay.clicks { "step" }}
            class.later={number > replay.clicks}
            data-mark={run.verdict.steps.get(number - 1)?.mark}
            on.click={replay.seek(number)}
          >
            {describe_click(run, number)}
            if run.verdict.wrong_turn_at == number - 1 { " " <b>"First wrong turn"</b> }
          </button>
        </li>
      }
    </ol>
  </Panel>
}

// Scrolls a box of the panel until the selector's match is in its middle, or to its top if there's
// none. The page stays where it is.
fn center_in(id: Str, selector: Str) {
  content = page.rect("#{id} > *") else return
  target = page.rect("#{id} {selector}") else content
  spare = max(box_of("#{id}").height - target.height, 0.0)
  Window.scroll(id, 0, pixels(target.y - content.y - spare / 2.0))
}

fn explain(run: Run) -> Text {
  menu = dashboard.study.menu
  if run.verdict.wrong_turn() is some(turn) {
    return "Left the right path at {menu.name(turn.from)}, for {menu.name(turn.to)}."
  }

  if run.verdict.outcome == :direct { "Went straight there." } else { "Never left a right path." }
}

fn next_press(run: Run, clicks: Int) -> Press? {
  if clicks >= click_count(run) { return none }
  match run.verdict.steps.get(clicks) {
    some(step) => if step.mark == :back { :back } else { :open(step.to) }
    none => if run.verdict.outcome == :abandoned { :give_up } else { :choose }
  }
}

fn describe_click(run: Run, number: Int) -> Text {
  name = dashboard.study.menu.name(place_after(run, number))
  match next_press(run, number - 1) else panic("the run has that many clicks") {
    :open(_) => "Opened {name}"
    :back => "Back to {name}"
    :choose => "Chose {name}"
    :give_up => "Gave up at {name}"
  }
}
