// A label has to stay where it was clicked, so it's the report that moves.
import ../address
import ../dashboard
import ../rules/menu { Label }
import ../views/inspector { inspector_box, is_inspector_beside_tree }
import ../views/label_panel { first_figure_box }
import ../views/tree { label_box }
import ./boxes { bottom, window_height }

// Whether the report floats at the top of the window, in place of where it usually is.
pub var is_lifted = false

task place_report {
  restart on dashboard.label, address.round

  keep_report_off(dashboard.label)
}

// Lifts the report if it would cover the label, or start too low to be read. It goes back once
// scrolling has made room.
pub action keep_report_off(shown: Label?) {
  restart if running

  loop {
    @is_lifted = false
    label = shown else return
    await next_draw()
    @is_lifted = if is_inspector_beside_tree() {
      bottom(first_figure_box()) > window_height()
    } else {
      inspector_box().overlaps(label_box(label))
    }

    if not @is_lifted { return }
    await Window.wait_for(["scroll", "resize"])
  }
}
