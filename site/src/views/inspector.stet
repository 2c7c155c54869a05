// The panel beside the tree. It ranks the lures until there's something more particular to show.
import page { Rect }
import ../dashboard
import ../in_view/boxes { box_of, right }
import ../in_view/lift_report
import ../replay
import ./label_panel { LabelPanel }
import ./overview_panel { OverviewPanel }
import ./run_panel { RunPanel }
import ./stage { stage_box }

pub view Inspector() {
  <section
    class="inspector sheet"
    id="inspector"
    aria-label="Details"
    tabindex="-1"
    class.raised={dashboard.label is not none or replay.followed is not none}
    class.reporting={dashboard.label is not none}
    class.lifted={lift_report.is_lifted}
  >
    if dashboard.label is some(label) {
      <LabelPanel key={label} label={label}/>
    } else if replay.followed is some(run) {
      <RunPanel key={run.id} run={run}/>
    } else {
      <OverviewPanel/>
    }
  </section>
}

pub fn inspector_box() -> Rect { box_of("#inspector") }

pub fn is_inspector_beside_tree() -> Bool { inspector_box().x >= right(stage_box()) }

pub fn focus_inspector() { Window.focus("inspector") }
