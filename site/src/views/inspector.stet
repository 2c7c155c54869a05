// The panel beside the tree. It ranks the lures until there's something more particular to show.
import ../dashboard
import ../replay
import ../viewport
import ./label_panel { LabelPanel }
import ./lure_list { LureList }
import ./run_panel { RunPanel }

pub view Inspector() {
  <section
    class="inspector sheet"
    id="inspector"
    aria-label="Details"
    tabindex="-1"
    class.raised={dashboard.label is not none or replay.followed is not none}
    class.lifted={viewport.is_report_lifted}
  >
    if dashboard.label is some(label) {
      <LabelPanel key={label} label={label}/>
    } else if replay.followed is some(run) {
      <RunPanel key={run.id} run={run}/>
    } else {
      <LureList/>
    }
  </section>
}
